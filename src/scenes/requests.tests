// What a member sends to the server or asks of it, with no page.
import calls { Edit, Seen, Upload }
import codec
import server/scenarios { Reply, TestClient }
import ../../share/kind { Kind }
import ../advice
import ../bench
import ../board { Filter, Pages }
import ../build_list
import ../guide
import ../jigs { Receipt }
import ../posts { Details }

// Says "I've built this" of a post as it is now.
pub fn build(member: TestClient, id: Text) -> Receipt? {
  provides: List<Text> = member.send(Server.posts.show(id)).details.provides
  member.send(Server.jigs.mark_built(id, Seen.of(provides)))
}

pub fn rewrite(author: TestClient, id: Text, details: Details) {
  saved = author.send(Server.posts.show(id)).details
  _ = author.send(Server.posts.update(id, Edit.of(saved, details)))
}

pub fn delete_post(author: TestClient, id: Text) {
  author.send(Server.posts.delete(id, Seen.of(author.send(Server.posts.show(id)).details)))
}

// This is a GIF of one pixel.
pub const pixel: List<u8> =
  codec.from_base64("R0lGODlhAQABAIAAAP///wAAACwAAAAAAQABAAACAkQBADs=") else never

pub fn picture(bytes: [u8] = pixel) -> Upload<3_000_000> {
  Upload { client_file_name: "a.gif", client_content_type: "image/gif", bytes }
}

// How many posts are in each of the three lanes.
pub fn lane_totals(reader: TestClient, filter: Filter = Filter {}) -> List<Int> {
  reader.send(Server.board.lanes(filter, Pages {})).map(lane => Int(lane.total))
}

// All that a reader is told about these posts, including each refusal.
pub fn replies(reader: TestClient, ids: [Text]) -> List<Text> {
  var all: List<Reply> = [
    reader.post_call(Server.advice.for_bench()),
    reader.post_call(Server.bench.tools()),
    reader.post_call(Server.bench.is_bare()),
    reader.post_call(Server.bench.jigs()),
    reader.post_call(Server.build_list.show()),
  ]

  for kind in Kind.all {
    for search in ["", "sam"] {
      all.push(reader.post_call(Server.board.lanes(Filter { kind, search }, Pages {})))
    }
  }

  for id in ids {
    all.extend([
      reader.post_call(Server.posts.show(id)),
      reader.post_call(Server.posts.to_edit(id)),
      reader.post_call(Server.guide.for_post(id)),
      reader.post_call(Server.jigs.benefits(id)),
      reader.post_call(Server.build_list.has(id)),
    ])
  }

  all.map(reply => "{reply.status()} {reply.body}")
}
