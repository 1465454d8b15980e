# Notes

## Rules that always hold
Who may see and do what:
- A visitor can join and sign in, and sees nothing of the board.
- A member reads every post and the list of operations, posts projects and jigs, and keeps a bench
  and a build list.
- Only an editor or an admin changes the list of operations. They can also invite and disable
  members, and only an admin gives out roles.
- Only its author can change, delete or bring back a post, and nobody can hide a single one. Nobody
  can post from someone else's account.
- Nobody is given a name that someone else has, even when two ask at once.
- Nobody else can see or change what's on your bench or your build list, not even an admin. That
  includes the jigs that you've built or turned down, which change nothing for anyone else. The
  server's log says who saved a change to one, but not what it was about.

Names, titles and operations, as they're shown:
- None of them changes how an address or the words beside it read, whenever it was saved.
- People shows each address on a line of its own, apart from the name.

Hidden posts:
- Only a disabled member's posts are ever hidden, so enabling them shows their posts again.
- Only someone who may disable a person can hide or show their posts.
- No reader is shown a hidden post, or a plan that relies on one. To everyone, editors and admins
  too, it's as if it were deleted. A jig that you've built from it is yours, and stays.
- Hiding and showing change no post, bench or build list.

Deleted posts:
- A post that's brought back is just as it was when it was deleted, and is on the board once.
- Until then, no plan uses it, and nobody else is shown anything of it, not even an admin, apart
  from a jig that they'd built.
- Deleting a post and bringing it back change no bench or build list.

Benches:
- What your bench can do is just your ticks and the jigs that you've built.
- Building a jig never takes anything away, and taking one off never loses what a tick or another
  jig gives.
- A jig that you've built keeps its title and operations if its post is changed, deleted or hidden.
- Building and turning down are independent, so a built jig counts until you take it off. Both are
  refused for a project and for a hidden or deleted post, and doing either twice changes nothing.

Plans, which are made from the posts that aren't hidden. Here "your tools" includes the jigs that
you've built, and "jigs" leaves out those that you've turned down:
- No plan of yours has a jig that you've turned down as a step.
- A project is only called buildable when each operation that it needs is covered by your tools or
  by an earlier step. The same goes for each jig on the way.
- No jig helps build itself, directly or through other jigs. One that you've already built is a
  tool, even for building it again.
- A jig that's needed twice is listed once, in one project's plan and across a build list.
- A plan that doesn't say "There may be a shorter way." has the fewest jigs that could do the job.
  Within README.md's limit, none says that.
- Within that limit, the fewest jigs come before an answer in a second.
- Putting projects on your list never costs more jigs than their own plans have between them.
- No plan has a jig to spare, even if the others were built in another order.
- You're only told that you lack an operation when no series of jigs could give it to you.
- When a post is changed, deleted or brought back, everyone's plans follow.
- Turning jigs down never makes a screen take over a second to name them, on a board of 2,000 posts.
- A plan never stops naming them on a board of up to 30 operations and 60 jigs.

Posts:
- A post only names operations that are on the list, so one that's in use can't be removed, even
  if the post is hidden.
- Every post needs at least one operation. A jig provides at least one, and a project provides none.
- No photo over 2,000 pixels wide or high is accepted, however it's sent, nor one whose size can't
  be told. The post then keeps the photo that it had. Photos that were saved before this rule stay.
- No operation is given a name that another has, even when two editors ask at once. Two operations'
  names are the same just when two people's would be.

## Other rules
- A post stays a project or a jig, as it was first posted. It can name up to 30 operations that it
  needs, and 30 that it provides.
- Delete asks first, and its message offers Undo. "Only my posts" offers to bring back the last post
  that you deleted, whether it's showing projects or jigs, until you do so or delete another. An
  Undo for an earlier one is then refused, with a message.
- The bar with Board, My bench and My list stays in view and usable, whatever messages are showing.
  On a phone they go above it.
- A deleted post doesn't block the removal of an operation. Bringing it back is then refused, with
  the reason, even if an operation of the same name has been added since.
- Bringing back a post of yours that's already on the board changes nothing, and isn't refused.
- A deleted post's photo counts toward your 200 MB for as long as you're offered that post.
- Each lane of the board has its newest posts first, but those that are out of reach go by how few
  operations you lack.
- Twin operations from earlier releases stay, with their ticks and posts. An editor can change
  either while its name stays just as it's written, or give it a name that no other has.
- A renamed operation keeps its ticks and its posts. A removed one goes from every bench, and from
  every built jig, which never stops its removal. A built jig that's left with none stays listed.
- "I've built this" ticks nothing, and works whatever your tools. It puts the jig under "My jigs",
  earliest first, with the title and operations that it has then. That links to the post only while
  you can see it. Ticks that this button made in earlier releases stay ticks.
- A plan says that an operation comes from "your tools" if it's ticked, and otherwise names your
  earliest jig that provides it. My bench names that jig beside the operation, ticked or not.
- A jig can be built again once its post provides something that yours doesn't. Your one entry keeps
  its place and its operations, and gains the new ones and the current title. A new title alone
  isn't enough.
- Undo puts a built jig's entry back as it was. It's refused if you've built that jig again since,
  and does nothing if you've taken it off.
- "Take it off my bench" removes that jig alone, even if its post has gone, and has no Undo.
- The board asks you to start with your tools until a tick or a built jig gives you an operation.
- A jig that you've turned down is left out of your plans, lanes, counts, build list, suggested jigs
  and advice, and of what another jig's page says that you'd use it for. It keeps its own card, page
  and plan, and is still counted in its lane of jigs.
- It stays turned down when its post is changed, hidden and shown again, or deleted and brought back.
  My bench lists those that aren't hidden or deleted, earliest first.
- If you lack an operation only because of jigs that you turned down, the plan names some that would
  together be enough, with none to spare. They may not be the fewest, and each operation has its own.
- Where naming them all would take too long, a plan starts with the operations that are nearest to
  your bench, and stops. For each that it skips, it says so and links to the turned-down jigs on My
  bench. It never says that of an operation which they wouldn't give you.
- A card that lists jigs says "There may be a shorter way." whenever its post's plan does.
- The plan for a post that's out of reach has the fewest jigs for the rest of what it needs.
- The server answers every screen within a second on a board of up to 2,000 posts and 500
  operations, with a build list of up to 200 projects. That goes for any bench, and with hundreds of
  jigs built or turned down, unless the board's jigs were made to defeat the search for the fewest.
  Beyond that size it may take longer, since every rule on plans outranks the second.
- Only projects go on a build list, and one that's deleted or hidden leaves it. It comes back in its
  place, unless the list's owner took it off meanwhile, from a page that still showed it.
- There's no limit on how many posts a member makes. Disabling them hides none.
- Under Operations, the number of posts includes hidden ones, since it says why an operation can't
  be removed. It leaves out deleted ones.
- Someone who's joining is only told that a name is taken once their mailed code is right. The same
  code then works with another name.
- Disabled and invited people keep their names. Deleting an invitation frees its name, and so does
  inviting that address again under another. It can always be invited again under the same one.
- Capitals go by Unicode's rules for all languages. So "Strauß", "STRAUSS" and "Strauss" are one
  name, but the Turkish "Işık" and "IŞIK" are two.
- A name or a title is saved as it was typed. Among other words, it reads in the direction of its
  own first letter, and any invisible characters that would force a direction are left out.
- Members who already shared a name keep it, and can do all that anyone else can.
- A post can have one photo, and a member 200 MB of them. The page shrinks each, which also drops
  where it was taken. A file that's sent without the page is kept as it came, if it's accepted.
- A photo's size is the largest that its file gives, in its header or for any frame. A file that's
  cut short after giving its size is accepted.
