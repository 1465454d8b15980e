// The first screen: what this reader can build now, after some jigs, and not yet.
import icons { Icon }
import widgets/toasts
import ../../share/direction { isolated }
import ../../share/kind { Kind }
import ../../src/bench
import ../../src/board { Filter, Pages }
import ../../src/outlook { Link }
import ../../src/posts
import ../../src/starter_set
import ./lane { LaneView }
import ./layout { Shell }
import ./starter_offer { StarterOffer }

view BoardScreen(
  edit kind: Kind = :project,
  edit search: Text = "",
  edit only_mine: Bool = false,
  edit ready: Int = 1,
  edit after_jigs: Int = 1,
  edit out_of_reach: Int = 1,
) at "/" in Shell {
  live lanes = await Server.board.lanes(
    Filter { kind: @kind, search: @search, only_mine: @only_mine },
    Pages { ready: @ready, after_jigs: @after_jigs, out_of_reach: @out_of_reach },
  )
  live is_bench_bare = await Server.bench.is_bare()
  live is_new_board = await Server.starter_set.is_offered()
  live last_deleted = await Server.posts.last_deleted()
  live is_filtered = @only_mine or not @search.is_blank()

  fn turn_to_first_pages() { (@ready, @after_jigs, @out_of_reach) = (1, 1, 1) }

  if @is_new_board {
    <h1>"Set up the board"</h1>
    <StarterOffer/>
    <p>"Or " <a href="/operations">"write your own list"</a> "."</p>
    return
  }
  <header>
    <h1>"{@kind.title}s your bench can build"</h1>
    <a class="button" href="/new/jig">"Post a jig"</a>
    <a class="button primary" href="/new/project"><Icon name={icons.plus}/> "Post a project"</a>
  </header>
  if @is_bench_bare { <EmptyBench/> }
  <div class="row filters">
    <div class="segmented">
      for choice in Kind.all {
        <button
          aria-pressed={choice == @kind}
          on.click={
            @kind = choice
            turn_to_first_pages()
          }
        >
          "{choice.title}s"
        </button>
      }
    </div>
    <input
      type="search"
      aria-label="Search"
      placeholder="Title, operation or author"
      value={edit @search}
      on.input={turn_to_first_pages()}
    />
    <label>
      <input type="checkbox" checked={edit @only_mine} on.change={turn_to_first_pages()}/>
      "Only my posts"
    </label>
  </div>
  if @only_mine and @last_deleted is some(deleted) { <BringBackOffer deleted={deleted}/> }
  if @lanes.all(lane => lane.total == 0) {
    <p class="empty">
      if @is_filtered { "No {@kind.name}s match." } else { "Nobody has posted a {@kind.name} yet." }
    </p>
  } else {
    <div class="lanes">
      for lane in @lanes {
        <LaneView
          lane={lane}
          on.turn={match lane.standing {
            :ready => @ready = value
            :after_jigs => @after_jigs = value
            :out_of_reach => @out_of_reach = value
          }}
        />
      }
    </div>
  }
}

view EmptyBench() {
  <div class="card row prompt">
    <div>
      <strong>"Start with your tools"</strong>
      <p>"Tick the operations that you can do, and this board sorts itself around your bench."</p>
    </div>
    <a class="button end" href="/bench"><Icon name={icons.hammer}/> "Set up my bench"</a>
  </div>
}

view BringBackOffer(deleted: Link) {
  <div class="card row prompt" id="bring-back">
    <p>"Your last deleted post is kept until you delete another."</p>
    <button
      class="end"
      on.click={
        await Server.posts.bring_back(deleted.id)
        toasts.show("Your post is back.", kind: :success)
      }
    >
      <Icon name={icons.undo_2}/>
      "Bring back “{isolated(deleted.title)}”"
    </button>
  </div>
}
