// Bringing back a deleted post.
import calls { Seen }
import server/scenarios { TestClient, anonymous }
import ./account { joined, signed_in }
import ./jigs { rewrite }
import ./main { play }
import ./operations { Wording }
import ./posts { delete_post }
import ./shop { Shop }

with scenarios

const too_late = "Only the last post that you deleted can be brought back."

fn offer_to(member: TestClient) -> Text? { member.send(Server.posts.last_deleted())?.title }

test "only its author can bring a post back, and nobody else learns that there's one" {
  play(() => {
    (shop, ann) = (Shop(), joined("ann"))
    id = shop.project(ann, "Shelf", ["rip"])
    shelf = ann.send(Server.posts.show(id))
    delete_post(ann, id)
    for other in [joined("bo"), signed_in("admin")] {
      expect offer_to(other) is none
      for asked in [copy id, "x"] {
        expect other.send(Server.posts.bring_back(asked)) fails e and e.message == too_late
      }
    }

    expect anonymous().send(Server.posts.bring_back(id)) fails e and e.kind is :signed_out
    expect offer_to(ann) == "Shelf"
    ann.send(Server.posts.bring_back(id))
    expect ann.send(Server.posts.show(id)) == shelf and offer_to(ann) is none
  })
}

test "bringing a post back again undoes no edit, and leaves the next offer alone" {
  play(() => {
    (shop, ann) = (Shop(), joined("ann"))
    (id, stool) = (shop.project(ann, "Shelf", ["rip"]), shop.project(ann, "Stool", ["rip"]))
    delete_post(ann, id)
    ann.send(Server.posts.bring_back(id))
    rewrite(ann, id, shop.details("Oak shelf", ["bore"]))
    delete_post(ann, stool)
    ann.send(Server.posts.bring_back(id))
    expect ann.send(Server.posts.show(id)).details.title == "Oak shelf" and offer_to(ann) == "Stool"
  })
}

test "a deleted post doesn't keep an operation listed, and can't come back without it" {
  play(() => {
    (shop, ann, admin) = (Shop(), joined("ann"), signed_in("admin"))
    id = shop.jig(ann, "Sled", needs: ["rip"], provides: ["miter"])
    delete_post(ann, id)
    name: Text = each("rip", "miter")
    wording = Wording { name, category: :cutting }
    admin.send(Server.operations.remove(shop.id(name), Seen.of(wording)))

    expect ann.send(Server.posts.bring_back(id)) fails e
      and e.message
        == "“Sled” can't be brought back, since one of its operations is no longer on the list."
    expect ann.send(Server.posts.show(id)) fails e and e.kind is :not_found
    expect offer_to(ann) == "Sled"
  })
}
