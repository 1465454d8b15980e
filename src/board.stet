// The board: every project or jig, in three lanes by what the reader's bench can do.
import text_search
import server/backend { User }
import ../share/kind { Kind }
import ../share/standing { Standing }
import ./outlook { Outlook }
import ./planner/plan
import ./state { Post, State }

pub data Filter { kind: Kind = :project, search: Text = "", only_mine: Bool = false }

// Which page of each lane to show, counting from 1.
pub data Pages { ready: Int = 1, after_jigs: Int = 1, out_of_reach: Int = 1 }

// The lists have the titles of the jigs to build first, and the names of operations.
pub data Card {
  key id: Text,
  title: Text,
  summary: Text,
  author: Text,
  photo: Text?,  // its version
  jigs: List<Text>,
  is_fewest: Bool,
  lacking: List<Text>,
  provides: List<Text>,
}

pub data Lane {
  key standing: Standing,
  total: Size,
  page: Size,
  page_count: Size,
  cards: List<Card>,
}

const page_size = 8
const max_search_bytes = 200

export query lanes(user: User, db: State, filter: Filter, pages: Pages) -> List<Lane> {
  lanes_of(Outlook(db, user), filter, pages)
}

fn lanes_of(outlook: Outlook, filter: Filter, pages: Pages) -> List<Lane> {
  found = matching_ids(outlook, filter)
  Standing.all.map(standing => {
    ids = outlook.with_standing(found, standing)
    page_count = max(1, ids.size.ceil_div(page_size))

    // A page may have gone since the reader asked for it.
    page = pages.of_lane(standing).clamp(1, page_count)
    shown = ids[(page - 1) * page_size..min(page * page_size, ids.size)]
    cards = shown.map(id => card(outlook, id))
    Lane { standing, total: ids.size, page, page_count, cards }
  })
}

fn Pages.of_lane(self, standing: Standing) -> Int {
  match standing {
    :ready => @ready
    :after_jigs => @after_jigs
    :out_of_reach => @out_of_reach
  }
}

// These come newest first.
fn matching_ids(outlook: Outlook, filter: Filter) -> List<Text> {
  words = text_search.fold(filter.search.first_bytes(max_search_bytes)).words().list()
  var ids = List<Text>()
  for row in outlook.visible.posts.all() {
    post = row.value()
    if post.kind != filter.kind
        or (filter.only_mine and post.author_id != outlook.visible.reader_id) {
      continue
    }

    if words.is_empty() or has_words(outlook, post, words) { ids.push(row.key()) }
  }

  ids.reversed()
}

fn has_words(outlook: Outlook, post: Post, words: [Str]) -> Bool {
  operations = outlook.names(post.needs + post.provides).join(" ")
  author = outlook.author(post)
  text = text_search.fold("{post.title} {post.summary} {author} {operations}")
  words.all(word => text.contains(word))
}

fn card(outlook: Outlook, id: Text) -> Card {
  (post, planned) = (outlook.post(id), plan.for_post(outlook.reach, id))
  Card {
    id,
    title: post.title,
    summary: post.summary,
    author: outlook.author(post),
    photo: post.photo?.version,
    jigs: planned.steps.map(jig_id => outlook.post(jig_id).title),
    is_fewest: planned.is_fewest,
    lacking: outlook.names(planned.lacking),
    provides: outlook.names(post.provides),
  }
}
