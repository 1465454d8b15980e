import calls { Seen }
import tasks
import test_tabs { css }
import server/scenarios { wait }
import ./account { joined, signed_in }
import ./guide { Guide }
import ./jigs
import ./main { play }
import ./operations { Wording }
import ./posts
import ./scenes/requests { build, rewrite }
import ./scenes/screens { eventually }
import ./scenes/shop { Shop }

with scenarios

test "a member's ticks are saved, counted and their own" with test_tabs {
  play(() => {
    (_, tab) = (Shop(), joined("ann").open_tab("/bench"))
    for name in ["rip", "turn", "bore", "turn"] { tab.click(name) }
    tab.reload()
    expect tab.is_checked("rip") and tab.is_checked("bore") and not tab.is_checked("turn")
    expect tab.texts(css("#ticked")) == ["2 of 6 ticked"]
    expect joined("bo").open_tab("/bench").texts(css("#ticked")) == ["0 of 6 ticked"]
  })
}

test "a tick shows at once, and goes back if it can't be saved" with test_tabs {
  play(() => {
    (_, tab) = (Shop(), joined("ann").open_tab("/bench"))
    tab.set_network(:offline)
    tab.click("rip")
    expect tab.is_checked("rip")
    wait(1m)
    expect not tab.is_checked("rip")
  })
}

test "an operation that's removed leaves every bench, and can't be ticked again" {
  play(() => {
    (shop, ann) = (Shop(), joined("ann"))
    shop.tick(ann, ["rip", "turn"])
    seen = Seen.of(Wording { name: "turn", category: :cutting })
    signed_in("admin").send(Server.operations.remove(shop.id("turn"), seen))
    expect ann.send(Server.bench.tools()) == [shop.id("rip")]
    expect shop.tick(ann, ["turn"]) fails e and e.message == "That operation has been removed."
  })
}

test "ticks that are sent at the same time are all kept" {
  play(() => {
    (shop, ann) = (Shop(), joined("ann"))
    ids = ["bore", "miter", "rip", "turn"].map(name => shop.id(name))
    _ = tasks.map_index(ids.size, i => ann.post_call(Server.bench.set_tool(ids[i], true)))
    expect ann.send(Server.bench.tools()).sorted() == ids.sorted()
  })
}

test "a bench lists its jigs, and names the earliest beside each operation" with test_tabs {
  play(() => {
    (shop, ann) = (Shop(), joined("ann"))
    box = shop.jig(ann, "Box", needs: ["rip"], provides: ["crosscut", "miter"])
    hook = shop.jig(ann, "Hook", needs: ["rip"], provides: ["crosscut"])
    sled = shop.jig(ann, "Sled", needs: ["rip"], provides: ["miter"])
    tab = ann.open_tab("/bench")
    expect tab.count(css("#my-jigs li")) == 0
    for id in [hook, box, sled] { _ = build(ann, id) }
    expect eventually(() => tab.texts(css("#my-jigs a")) == ["Hook", "Box", "Sled"])
    expect tab.texts(css("#my-jigs small"))[1] == "Gives you: crosscut, miter"

    tab.click("miter")
    expect tab.texts(css(".tick:has(.badge) :is(.name, .badge)"))
      == ["crosscut", "your Hook", "miter", "your Box"]
    expect tab.texts(css("#ticked")) == ["1 of 6 ticked"]

    tab.click("Take it off my bench: Hook")
    expect tab.texts(css("#my-jigs a")) == ["Box", "Sled"]
    expect tab.texts(css(".tick .badge")) == ["your Box", "your Box"]
  })
}

test "a jig whose operations have all been removed stays, and leaves the bench bare"
    with test_tabs {
  play(() => {
    (shop, ann) = (Shop(), joined("ann"))
    lathe = shop.jig(ann, "Lathe", needs: ["rip"], provides: ["turn"])
    _ = build(ann, lathe)
    ann.send(Server.posts.delete(lathe, Seen.of(shop.details("Lathe", ["rip"], ["turn"]))))
    tab = ann.open_tab("/")
    expect not tab.is_visible("Start with your tools")

    seen = Seen.of(Wording { name: "turn", category: :cutting })
    signed_in("admin").send(Server.operations.remove(shop.id("turn"), seen))
    expect eventually(() => tab.is_visible("Start with your tools"))
    tab.click("My bench")
    expect tab.texts(css("#my-jigs :is(strong, a, small)"))
      == ["Lathe", "What it gave you is no longer listed."]
  })
}

test "jigs that are built and turned down at the same time are all kept, once each" {
  play(() => {
    (shop, ann) = (Shop(), joined("ann"))
    sled = shop.jig(ann, "Sled", needs: ["rip"], provides: ["miter"])
    box = shop.jig(ann, "Box", needs: ["rip"], provides: ["miter"])
    simulate(only: [], () => {
      receipts = tasks.map_index(4, i => match i {
        0 | 1 => build(ann, sled)
        2 => build(ann, box)
        else => {
          ann.send(Server.jigs.set_turned_down(sled, true))
          none
        }
      })

      mine = ann.send(Server.bench.jigs())
      expect receipts.count(receipt => receipt is not none) == 2
      expect mine.built.map(jig => jig.title).sorted() == ["Box", "Sled"]
      expect mine.turned_down.map(link => link.title) == ["Sled"]
    })
  })
}

// ## Against a model

type Skill = bore | miter | turn
type Which = Int where 0 <= it < 2

type Act =
  | tick(Skill, Bool)
  | build(Which)
  | build_and_undo(Which)
  | take_off(Which)
  | turn_down(Which, Bool)
  | rewrite(Which, Skill)

type Acts = List<Act> where 6 <= it.size <= 16

data ModelJig { number: Which, title: Text, gives: List<Text> }

// The ticket's rules for a bench, on a board of two jigs that need only what's always ticked.
data Model {
  posts: List<ModelJig>,
  ticks: Set<Text> = Set(),
  built: List<ModelJig> = [],
  turned_down: Set<Int> = Set(),
}

fn Model.build(edit self, number: Which) {
  post = @posts[number]
  at = @built.find_where(jig => jig.number == number) else return @built.push(post)
  added = post.gives.filter(it => not @built[at].gives.has(it))
  if not added.is_empty() {
    @built[at] = ModelJig { ..post, gives: @built[at].gives + added }
  }
}

fn Model.source_of(self, skill: Text) -> Text {
  if @ticks.has(skill) { return "tools" }
  if @built.first_where(jig => jig.gives.has(skill)) is some(jig) { return "your {jig.title}" }
  givers = @posts.filter(post => post.gives.has(skill))
  if givers.any(post => not @turned_down.has(post.number)) { return "step" }
  if givers.is_empty() { "lacking" } else { "turned down" }
}

fn sources_in(plan: Guide) -> List<Text> {
  plan.needs.map(need => match need.source {
    :tools => "tools"
    :built(title) => "your {title}"
    :step(_) => "step"
    :lacking if plan.gaps.any(gap => gap.id == need.id and gap.turned_down.size == 1) =>
      "turned down"
    :lacking => "lacking"
  })
}

test "a bench and its plans follow the model through any series of changes" (acts: Acts) {
  set_time_limit(2m)
  play(() => {
    (shop, ann, skills) = (Shop(), joined("ann"), Skill.all.map(it => Text(it.name)))
    var model = Model {
      posts: [
        ModelJig { number: 0, title: "A", gives: ["bore"] },
        ModelJig { number: 1, title: "B", gives: ["bore", "miter"] },
      ],
    }

    ids = model.posts.map(post => shop.jig(ann, post.title, ["rip"], post.gives))
    project = shop.project(ann, "Project", skills)
    shop.tick(ann, ["rip"])
    for i, act in acts {
      match act {
        :tick(skill, is_on) => {
          ann.send(Server.bench.set_tool(shop.id(skill.name), is_on))
          if is_on { model.ticks.add(skill.name) } else { model.ticks.swap_remove(skill.name) }
        }
        :build(n) => {
          _ = build(ann, ids[n])
          model.build(n)
        }
        :build_and_undo(n) => if build(ann, ids[n]) is some(receipt) {
          ann.send(Server.jigs.undo_built(ids[n], receipt))
        }
        :take_off(n) => {
          ann.send(Server.jigs.take_off(ids[n]))
          model.built.retain(jig => jig.number != n)
        }
        :turn_down(n, is_down) => {
          ann.send(Server.jigs.set_turned_down(ids[n], is_down))
          if is_down { model.turned_down.add(n) } else { model.turned_down.swap_remove(n) }
        }
        :rewrite(n, skill) => {
          model.posts[n] = ModelJig { number: n, title: "Jig {i}", gives: [Text(skill.name)] }
          rewrite(ann, ids[n], shop.details("Jig {i}", ["rip"], model.posts[n].gives))
        }
      }

      expect ann.send(Server.bench.jigs()).built.map(jig => (jig.id, jig.title, jig.provides))
        == model.built.map(jig => (ids[jig.number], jig.title, jig.gives))
      expect sources_in(ann.send(Server.guide.for_post(project)))
        == skills.map(it => model.source_of(it))
    }
  })
}
