# Notes

## Open questions
- **Within README.md's limit, which gives way if the fewest jigs can't be found in a second?** The
  second does, since the search never gives up there. Drawn boards take up to 5 ms a plan. But 60
  jigs that were bred to defeat this very search take 2 s a plan, and 17 s for a board screen with
  eight such projects (slow/bred_board.py). Bred for the starter set's 22 operations, they take
  0.15 s a plan. A member could post those on a board with no other useful jigs, and one more
  useful jig ends it, by taking the board past the limit. The alternative is to cap the work here
  too, so that such a plan says "There may be a shorter way."
- **May two members have the same name?** They may, and a post shows only the name. So a newcomer
  can join as "Admin", or as a trusted author, and readers can't tell their jigs apart. The
  alternative is to refuse a name that's taken, which a second John Smith would have to work around.
- **Should a member's posts be limited, or hidden once they're disabled?** Neither is done. Anyone
  can join and send thousands of posts in seconds, and those stay on the board and in everyone's
  plans for good, since only their author can delete them.

## Rules that always hold
Who may see and do what:
- A visitor can join and sign in, and sees nothing of the board.
- A member reads every post and the list of operations, posts projects and jigs, and keeps a bench
  and a build list.
- Only an editor or an admin changes the list of operations. They can also invite and disable
  members, and only an admin gives out roles.
- Only its author can change or delete a post, so an editor can't take one down. Nobody can post
  from someone else's account.
- Nobody else can see or change what's on your bench or your build list, not even an admin. The
  server's log says who saved a change to one, but not what it was about.

Plans:
- A project is only called buildable when each operation that it needs is covered by your tools or
  by an earlier step. The same goes for each jig on the way.
- No jig helps build itself, directly or through other jigs.
- A jig that's needed twice is listed once, in one project's plan and across a build list.
- A plan that doesn't say "There may be a shorter way." has the fewest jigs that could do the job.
  Within README.md's limit, none says that.
- Putting projects on your list never costs more jigs than their own plans have between them.
- No plan has a jig to spare, even if the others were built in another order.
- You're only told that you lack an operation when no series of jigs could give it to you.
- When a post is changed or deleted, everyone's plans follow.

Posts:
- A post only names operations that are on the list, so one that's in use can't be removed.
- Every post needs at least one operation. A jig provides at least one, and a project provides none.
- No two operations have the same name, whatever their capitals.

## Other rules
- A post stays a project or a jig, as it was first posted. It can name up to 30 operations that it
  needs, and 30 that it provides.
- Each lane of the board has its newest posts first, but those that are out of reach go by how few
  operations you lack.
- A renamed operation keeps its ticks and its posts. A removed one goes from every bench.
- "I've built this" ticks what the jig provides, as if you'd ticked those yourself. They stay on your
  bench if its post is changed or deleted.
- A card that lists jigs says "There may be a shorter way." whenever its post's plan does.
- The plan for a post that's out of reach has the fewest jigs for the rest of what it needs.
- Every screen answers within a second on a board of 2,000 posts, whatever is on the bench. The
  first open question has the exception.
- Only projects go on a build list, and one that's deleted leaves it.
- A post can have one photo, and a member 200 MB of them. The page shrinks each, which also drops
  where it was taken. A file that's sent without the page is kept as it came.
