// Proves that nobody can tell what's on another's bench or build list. Each export that reads a
// bench is run on two states that differ only in other people's, and has to do the same in both.
// main.stet claims that there are no other such exports. Nothing calls this code.
import calls { Seen }
import server/backend { User }
import ./advice
import ./bench
import ./board { Filter, Pages }
import ./build_list
import ./guide
import ./jigs { Receipt }
import ./state { State }

pub type Query =
  | advice
  | tools
  | is_bare
  | jigs
  | lanes(Filter, Pages)
  | build_list
  | is_wanted(id: Text)
  | guide(id: Text)
  | benefits(id: Text)

pub type Mutation =
  | set_tool(id: Text, is_ticked: Bool)
  | set_wanted(id: Text, is_wanted: Bool)
  | mark_built(id: Text, seen: Seen<List<Text>>)
  | undo_built(id: Text, receipt: Receipt)
  | take_off(id: Text)
  | set_turned_down(id: Text, is_turned_down: Bool)

// A refusal could give something away too, so those are compared as replies are.
type Outcome<T, E> = replied(T) | refused(E)

fn outcome<T, E>(call: fn() -> T fails E) -> Outcome<T, E> {
  :replied(call() catch failure { return :refused(failure) })
}

spec fn look_alike(a: State, b: State, user: User) -> Bool {
  a.has_same_board(b) and a.has_same_bench(b, user.id)
}

// Other people's benches make no difference to what a user is sent, whatever that user's role.
pub fn no_query_tells(a: State, b: State, user: User, query: Query) -> ProofOnly<Bool>
    fails nothing {
  claim if look_alike(a, b, user) { result }

  match query {
    :advice => agree(a, b, db => advice.for_bench(user, db))
    :tools => agree(a, b, db => bench.tools(user, db))
    :is_bare => agree(a, b, db => bench.is_bare(user, db))
    :jigs => agree(a, b, db => bench.jigs(user, db))
    :lanes(filter, pages) => agree(a, b, db => board.lanes(user, db, filter, pages))
    :build_list => agree(a, b, db => build_list.show(user, db))
    :is_wanted(id) => agree(a, b, db => build_list.has(user, db, id))
    :guide(id) => agree(a, b, db => guide.for_post(user, db, id))
    :benefits(id) => agree(a, b, db => jigs.benefits(user, db, id))
  }
}

fn agree<T, E>(a: State, b: State, ask: fn(State) -> T fails E) -> ProofOnly<Bool> {
  (first, second) = (outcome(() => ask(a)), outcome(() => ask(b)))
  proof_only(identical(first, second))
}

// Nor do they make any to a mutation's reply, or to what the user can see after it.
pub fn no_mutation_tells(
  edit a: State,
  edit b: State,
  user: User,
  mutation: Mutation,
) -> ProofOnly<Bool> fails nothing {
  claim if look_alike(old a, old b, user) { result and look_alike(a, b, user) } by {
    cases mutation
  }

  (first, second) =
    (outcome(() => send(edit a, user, mutation)), outcome(() => send(edit b, user, mutation)))

  // Each of these takes most of one search, so they get a step each.
  spec holds =
    not look_alike(old a, old b, user) or (identical(first, second) and look_alike(a, b, user))
  prove if mutation is :set_tool(..) { holds }
  prove if mutation is :set_wanted(..) { holds }
  prove if mutation is :mark_built(..) { holds }
  prove if mutation is :set_turned_down(..) { holds }
  proof_only(identical(first, second))
}

// Nothing from a user's own bench is copied to where someone else could see it.
pub fn no_mutation_shows(edit db: State, user: User, mutation: Mutation, other: User) {
  claim other.id == user.id or look_alike(db, old db, other)

  _ = send(edit db, user, mutation)
}

fn send(edit db: State, user: User, mutation: Mutation) -> Receipt? {
  match mutation {
    :set_tool(id, is_ticked) => bench.set_tool(user, edit db, id, is_ticked)
    :set_wanted(id, is_wanted) => build_list.set_wanted(user, edit db, id, is_wanted)
    :mark_built(id, seen) => return jigs.mark_built(user, edit db, id, seen)
    :undo_built(id, receipt) => jigs.undo_built(user, edit db, id, receipt)
    :take_off(id) => jigs.take_off(user, edit db, id)
    :set_turned_down(id, is_turned_down) => jigs.set_turned_down(user, edit db, id, is_turned_down)
  }

  none
}
