import calls { Seen }
import test_tabs { css }
import server/scenarios { checkpoint }
import ./account { joined }
import ./main { play }
import ./posts
import ./scenes/screens { eventually, has_doubt, steps_in, verdict_in }
import ./scenes/shop { Shop }
import ./scenes/workshop { Workshop, bookcase, miter_box, stool, track }

with scenarios

test "a jig that two projects on the list need is listed once" with test_tabs {
  play(() => {
    (shop, ann, bo) = (Shop(), joined("ann"), joined("bo"))
    _ = shop.jig(ann, "Sled", needs: ["rip"], provides: ["crosscut"])
    _ = shop.jig(ann, "Miter box", needs: ["crosscut"], provides: ["miter"])
    frame = shop.project(ann, "Frame", ["miter", "crosscut"])
    (box, bowl) = (shop.project(ann, "Box", ["crosscut"]), shop.project(ann, "Bowl", ["turn"]))
    shop.tick(bo, ["rip"])

    tab = bo.open_tab("/list")
    expect tab.is_visible("Find a project")
    for id in [box, frame, bowl] {
      tab.visit("/posts/{id}")
      tab.click("Add to my list")
      expect tab.is_visible("Take off my list")
    }

    tab.click("My list")
    expect tab.texts(css(".entry a")) == ["Box", "Frame", "Bowl"]
    expect tab.texts(css(".entry small"))
      == ["Build a jig first", "Build a jig first", "Out of reach"]
    expect verdict_in(tab) == "You lack 1 operation"

    tab.click("Remove Bowl")
    expect verdict_in(tab) == "You can build the whole list after 2 jigs"
    expect steps_in(tab) == ["Sled", "Miter box", "Your projects"]
    expect tab.texts(css(".steps > li:last-child li")) == ["crosscut step 1", "miter step 2"]

    ann.send(Server.posts.delete(frame, Seen.of(shop.details("Frame", ["miter", "crosscut"]))))
    expect eventually(() => steps_in(tab) == ["Sled", "Your projects"])
    expect tab.texts(css(".entry a")) == ["Box"]
  })
}

test "a list has a plan for all that it doesn't lack, and a project that's added again goes last"
    with test_tabs {
  play(() => {
    workshop = Workshop()
    for title in [bookcase, stool] { workshop.set_wanted(workshop.id(title)) }
    tab = workshop.maya.open_tab("/list")
    expect tab.texts(css(".entry a")) == [bookcase, stool]
    expect tab.texts(css(".gap strong")) == ["Cut a true circle", "Turn on a lathe"]
    jigs = tab.texts(css(".steps h3 a"))
    expect jigs.size == 4 and not has_doubt(tab)
    expect jigs.has(track) and jigs.has(miter_box) and jigs.has("Drill guide block")

    tab.click("Remove {bookcase}")
    workshop.set_wanted(workshop.id(bookcase))
    expect eventually(() => tab.texts(css(".entry a")) == [stool, bookcase])
  })
}

test "a list takes a project once, and never a jig or a post that has gone" {
  play(() => {
    (shop, ann) = (Shop(), joined("ann"))
    box = shop.project(ann, "Box", ["rip"])
    for _ in 0..2 { ann.send(Server.build_list.set_wanted(box, true)) }
    sled = shop.jig(ann, "Sled", needs: ["rip"], provides: ["miter"])
    expect ann.send(Server.build_list.set_wanted(sled, true)) fails e and e.kind is :invalid
    expect ann.send(Server.build_list.set_wanted("x", true)) fails e and e.kind is :not_found
    expect ann.send(Server.build_list.show()).entries.map(entry => entry.id) == [box]
  })
}

test "the server's log doesn't say which project a member has put on their list" {
  play(() => {
    (shop, ann, bo) = (Shop(), joined("ann"), joined("bo"))
    (box, since) = (shop.project(ann, "Box", ["rip"]), checkpoint())
    bo.send(Server.build_list.set_wanted(box, true))
    expect not since.was_logged(box)
  })
}
