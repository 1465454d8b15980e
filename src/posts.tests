import server/scenarios { anonymous }
import ./account { joined, signed_in }
import ./main { play }
import ./shop { Shop }

with scenarios

test "any member can read a post, but only its author can change or delete it" {
  play(() => {
    (shop, ann) = (Shop(), joined("ann"))
    id = shop.project(ann, "Shelf", ["rip"])
    (shelf, stool) = (shop.details("Shelf", ["rip"]), shop.details("Stool", ["bore"]))
    (updating, deleting) =
      (Server.posts.update(id, Edit.of(shelf, stool)), Server.posts.delete(id, Seen.of(shelf)))

    for other in [joined("bo"), signed_in("admin")] {
      shown = other.send(Server.posts.show(id))
      expect shown.details == shelf and shown.author == "ann" and not shown.may_change
      expect other.send(updating) fails e and e.message == "Only its author can change a post."
      expect other.send(deleting) fails e and e.message == "Only its author can change a post."
    }

    expect anonymous().send(Server.posts.show(id)) fails e and e.kind is :signed_out
    expect ann.send(Server.posts.show(id)).may_change
    _ = ann.send(updating)
    expect ann.send(Server.posts.show(id)).details == stool

    // She last saw it as a shelf, on another device.
    expect ann.send(deleting) fails e and e.code == "changed_elsewhere"
    ann.send(Server.posts.delete(id, Seen.of(stool)))
    expect ann.send(Server.posts.show(id)) fails e and e.kind is :not_found
  })
}

test "a post is refused, new or edited, if its operations make no sense" {
  play(() => {
    (shop, ann) = (Shop(), joined("ann"))
    (shelf, sled) = (shop.details("Shelf", ["rip"]), shop.details("Sled", ["rip"], ["bore"]))
    mistakes: List<(Kind, Details, Text)> = [
      (:project, shop.details("Air", []), "Choose at least one operation that it needs."),
      (:project, sled, "Only a jig can provide an operation."),
      (:project, shop.details("Twice", ["rip", "rip"]), "Name each operation only once."),
      (:project, Details { ..shelf, needs: ["x"] }, "One of these operations is no longer"),
      (:jig, Details { ..sled, provides: ["x"] }, "One of these operations is no longer"),
      (:jig, shelf, "Choose at least one operation that it provides."),
    ]

    for (kind, wrong, message) in mistakes {
      right = if kind is :jig { sled } else { shelf }
      updating = Server.posts.update(ann.send(Server.posts.add(kind, right)), Edit.of(right, wrong))
      expect ann.send(updating) fails e and e.message.starts_with(message)
      expect ann.send(Server.posts.add(kind, wrong)) fails e and e.message.starts_with(message)
    }
  })
}
