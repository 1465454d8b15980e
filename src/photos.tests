import test_tabs { css }
import server/scenarios { anonymous, becomes_true }
import ./account { joined, signed_in }
import ./main { play }
import ./posts
import ./scenes/requests { delete_post, picture, pixel }
import ./scenes/shop { Shop }

with scenarios

test "only its author changes a post's photo, and only members see it" {
  play(() => {
    (ann, bo) = (joined("ann"), joined("bo"))
    id = Shop().project(ann, "Shelf", ["rip"])
    expect ann.send(Server.photos.set(id, picture("<script>"))) fails e
      and e.message == "That file isn't a picture."
    ann.send(Server.photos.set(id, picture()))
    expect bo.get("/photos/{id}").status() == 200
    expect anonymous().get("/photos/{id}").status() == 401

    removing = Server.photos.remove(id, Seen.of(ann.send(Server.posts.show(id)).photo))
    for other in [copy bo, signed_in("admin")] {
      expect other.send(Server.photos.set(id, picture())) fails e and e.kind is :forbidden
      expect other.send(removing) fails e and e.kind is :forbidden
    }

    ann.send(Server.photos.set(id, picture()))
    expect ann.send(removing) fails e and e.code == "changed_elsewhere"
  })
}

test "a photo is redrawn, shown on the board, kept through an edit, and removed" with test_tabs {
  play(() => {
    ann = joined("ann")
    id = Shop().project(ann, "Shelf", ["rip"])
    tab = ann.open_tab("/posts/{id}")
    tab.add_file("shelf.gif", "image/gif", concat([pixel, "taken at 1 Elm Street"]))
    tab.type(css("input[type=file]"), "shelf.gif")
    expect becomes_true(20s, () => tab.is_visible("Change the photo"))
    sent = ann.get("/photos/{id}")
    expect sent.header("content-type") == "image/jpeg" and not sent.contains("Elm Street")

    tab.click("Edit")
    tab.type("Title", "Oak shelf")
    tab.click("Save")
    tab.click("Board")
    expect tab.count(css(".post-card img")) == 1
    tab.click("Oak shelf")
    tab.click("Remove the photo")
    tab.click("Remove")
    expect tab.is_visible("Add a photo") and ann.get("/photos/{id}").status() == 404
  })
}

test "a deleted post's photo counts toward the 200 MB, until another post is deleted" {
  set_time_limit(3m)
  play(() => {
    (shop, ann) = (Shop(), joined("ann"))
    large = concat([pixel, List.filled(3_000_000 - pixel.size, u8(0))])
    ids = List.filled_by(68, i => shop.project(ann, "Shelf {i}", ["rip"]))
    for id in ids[..66] { ann.send(Server.photos.set(id, picture(large))) }
    one_more = Server.photos.set(ids[66], picture(large))

    delete_post(ann, ids[0])
    expect ann.send(one_more) fails e and e.code == "over_quota"
    ann.send(Server.posts.bring_back(ids[0]))
    expect ann.get("/photos/{ids[0]}").bytes() == large

    for id in [ids[0], ids[67]] { delete_post(ann, id) }
    ann.send(one_more)
  })
}
