// How far a member's bench goes, and which operation would take it furthest.
import server/backend { User }
import ../share/standing { Standing }
import ./outlook { Outlook }
import ./planner/unlock
import ./state { State }

pub data Tally { key standing: Standing, projects: Size }

// An operation that's beyond the bench, and how many projects it would bring within reach.
pub data Tip { key id: Text, name: Text, usual_tools: Text, projects: Size }

// `by_jig` has the ids of the operations that aren't ticked, but that jigs could give.
pub data Advice { tallies: List<Tally>, tips: List<Tip>, by_jig: List<Text> }

const max_tips = 3

export query for_bench(user: User, db: State) -> Advice { advice_for(Outlook(db, user)) }

fn advice_for(outlook: Outlook) -> Advice {
  projects = outlook.reach.recipes.keys().filter(id => outlook.is_project(id))
  Advice {
    tallies: Standing.all.map(standing => {
      Tally { standing, projects: outlook.with_standing(projects, standing).size }
    }),
    tips: best_tips(outlook),
    by_jig: outlook.reach.operations.keys().filter(id => not outlook.reach.tools.has(id)),
  }
}

fn best_tips(outlook: Outlook) -> List<Tip> {
  var tips = unlock.posts_by_operation(outlook.reach).map((id, posts) => {
    operation = outlook.operation(id)
    projects = posts.count(post => outlook.is_project(post))
    Tip { id, name: operation.name, usual_tools: operation.usual_tools, projects }
  })

  tips.retain(tip => tip.projects > 0)
  tips.sort_by(tip => (-Int(tip.projects), tip.name[..]))
  tips.truncate(max_tips)
  tips
}
