// The board: every project or jig, in three lanes by what the reader's bench can do.
import text_search
import server/backend { User }
import ../share/kind { Kind }
import ../share/standing { Standing }
import ./outlook { Outlook }
import ./planner/plan { Plan }
import ./state { Post, State }

pub data Filter { kind: Kind = :project, search: Text = "", only_mine: Bool = false }

// Which page of each lane to show, counting from 1.
pub data Pages { ready: Int = 1, after_jigs: Int = 1, out_of_reach: Int = 1 }

// The lists have the titles of the jigs to build first, and the names of operations.
pub data Card {
  key id: Text,
  title: Text,
  summary: Text,
  author: Text,
  photo: Text?,  // its version
  jigs: List<Text>,
  is_fewest: Bool,
  lacking: List<Text>,
  provides: List<Text>,
  is_built: Bool,
  is_turned_down: Bool,
}

pub data Lane {
  key standing: Standing,
  total: Size,
  page: Size,
  page_count: Size,
  cards: List<Card>,
}

const page_size = 8
const max_search_bytes = 200

// Whether a card says just what its post's plan does, and is in the lane for that plan.
spec fn Card.is_true(self, standing: Standing, outlook: Outlook) -> Bool {
  outlook.visible.posts.row(@id) is some(post)
    and @title == post.title
    and outlook.are_names(@provides, post.provides)
    and @is_built == outlook.visible.bench.built.has(@id)
    and @is_turned_down == outlook.is_turned_down(@id)
    and standing == plan.standing(outlook.reach, post.needs)
    and @shows(plan.for_post(outlook.reach, @id), outlook)
}

spec fn Card.shows(self, planned: Plan, outlook: Outlook) -> Bool {
  @is_fewest == planned.is_fewest
    and outlook.are_names(@lacking, planned.lacking)
    and @jigs.size == planned.steps.size
    and every i, id in planned.steps {
      outlook.visible.posts.row(id)?.title == @jigs[i] and not outlook.is_turned_down(id)
    }
}

// Whether a lane counts each of the posts that stands there, and has a full page of true cards.
spec fn Lane.is_true(self, found: [Text], outlook: Outlook) -> Bool {
  @total == found.count(id => outlook.stands(id, @standing))
    and @cards.size == min(page_size, @total - (@page - 1) * page_size)
    and every card in @cards { found.has(card.id) and card.is_true(@standing, outlook) }
}

spec fn are_true(shown: [Lane], found: [Text], outlook: Outlook) -> Bool {
  shown.size == Standing.all.size and every i, lane in shown {
    lane.standing == Standing.all[i] and lane.is_true(found, outlook)
  }
}

export query lanes(user: User, db: State, filter: Filter, pages: Pages) -> List<Lane> {
  spec seen = Outlook(db, user)
  claim succeeds and are_true(result, matching_ids(seen, filter), seen)
  claim if succeeds {
    every lane in result {
      every card in lane.cards { not db.is_hidden(card.id) }
    }
  }

  lanes_of(Outlook(db, user), filter, pages)
}

fn lanes_of(outlook: Outlook, filter: Filter, pages: Pages) -> List<Lane> {
  claim succeeds and are_true(result, matching_ids(outlook, filter), outlook)

  found = matching_ids(outlook, filter)
  Standing.all.map(standing => lane_of(outlook, found, standing, pages.of_lane(standing)))
}

fn lane_of(outlook: Outlook, found: [Text], standing: Standing, asked_page: Int) -> Lane {
  proved require every id in found { outlook.reach.recipes.has(id) }
  claim succeeds and result.standing == standing and result.is_true(found, outlook)

  ids = outlook.with_standing(found, standing)
  page_count = max(1, ids.size.ceil_div(page_size))

  // A page may have gone since the reader asked for it.
  page = asked_page.clamp(1, page_count)
  shown = ids[(page - 1) * page_size..min(page * page_size, ids.size)]
  cards = shown.map(id => card(outlook, id))
  Lane { standing, total: ids.size, page, page_count, cards }
}

fn Pages.of_lane(self, standing: Standing) -> Int {
  match standing {
    :ready => @ready
    :after_jigs => @after_jigs
    :out_of_reach => @out_of_reach
  }
}

// These come newest first.
fn matching_ids(outlook: Outlook, filter: Filter) -> List<Text> {
  claim every id in result { outlook.visible.posts.row(id)?.kind == filter.kind }
  claim result.all_distinct(id => id)
  claim if filter.search.is_empty() and not filter.only_mine {
    every id: Text {
      result.has(id) == (outlook.visible.posts.row(id)?.kind == filter.kind)
    }
  }

  words = text_search.fold(filter.search.first_bytes(max_search_bytes)).words().list()
  prove if filter.search.is_empty() { words.is_empty() }
  found = outlook.visible.posts.filter_map((_, post) => {
    is_match = post.kind == filter.kind
      and (not filter.only_mine or post.author_id == outlook.visible.reader_id)
      and (words.is_empty() or has_words(outlook, post, words))

    if is_match { some(()) } else { none }
  })

  found.keys().reversed()
}

fn has_words(outlook: Outlook, post: Post, words: [Str]) -> Bool {
  operations = outlook.names(post.needs + post.provides).join(" ")
  author = outlook.author(post)
  text = text_search.fold("{post.title} {post.summary} {author} {operations}")
  words.all(word => text.contains(word))
}

fn card(outlook: Outlook, id: Text) -> Card {
  claim if outlook.reach.recipes.has(id) {
    succeeds
      and result.id == id
      and result.is_true(plan.standing(outlook.reach, outlook.reach.recipes[id].needs), outlook)
  }

  (post, planned) = (outlook.post(id), plan.for_post(outlook.reach, id))
  Card {
    id,
    title: post.title,
    summary: post.summary,
    author: outlook.author(post),
    photo: post.photo?.version,
    jigs: planned.steps.map(jig_id => outlook.post(jig_id).title),
    is_fewest: planned.is_fewest,
    lacking: outlook.names(planned.lacking),
    provides: outlook.names(post.provides),
    is_built: outlook.visible.bench.built.has(id),
    is_turned_down: outlook.is_turned_down(id),
  }
}
