# Notes

## Open questions
- **Can an editor take down a bad post?** The spec says that only its author can change a post, so
  nobody else can edit or delete one. An editor can disable the author's account, and the post stays.
- **Does a jig that you've already built count as a tool?** Here it does, but only when you say so:
  "I've built this" ticks the operations that it provides, as if you'd ticked them yourself.
- **Which series of jigs is shown when several would do?** The spec doesn't say, so it's one with the
  fewest jigs. On a very tangled board that search gives up, and the series then just has no jig to
  spare.

## Rules that always hold
Who may see and do what:
- A visitor can join and sign in, and sees nothing of the board.
- A member reads every post and the list of operations, posts projects and jigs, and keeps a bench
  and a build list.
- Only an editor or an admin changes the list of operations. They can also invite and disable
  members, and only an admin gives out roles.
- Only its author can change or delete a post, and nobody can post in someone else's name.
- Nobody else can see or change what's on your bench or your build list, not even an admin.

Plans:
- A project is only called buildable when each operation that it needs is covered by your tools or
  by an earlier step. The same goes for each jig on the way.
- No jig helps build itself, directly or through other jigs.
- A jig that's needed twice is listed once, in one project's plan and across a build list.
- You're only told that you lack an operation when no series of jigs could give it to you.
- When a post is changed or deleted, everyone's plans follow.

Posts:
- A post only names operations that are on the list, so one that's in use can't be removed.
- Every post needs at least one operation. A jig provides at least one, and a project provides none.
- No two operations have the same name, whatever their capitals.

## Other rules
- A post stays a project or a jig, as it was first posted. It can name up to 30 operations that it
  needs, and 30 that it provides.
- Each lane of the board has its newest posts first, but those that are out of reach go by how few
  operations you lack.
- A renamed operation keeps its ticks and its posts. A removed one goes from every bench.
- The ticks from a jig that you've built stay on your bench if its post is changed or deleted.
- Only projects go on a build list, and one that's deleted leaves it.
- A post can have one photo, and a member 200 MB of them. The page shrinks each, which also drops
  where it was taken. A file that's sent without the page is kept as it came.
