# Notes
README.md gives the limits that are named here, and says what becomes of earlier releases' data.

## Rules that always hold
Who may see and do what:
- A visitor can join and sign in, and sees nothing of the board.
- A member reads every post and the list of operations, posts projects and jigs, and keeps a bench
  and a build list.
- Only an editor or an admin changes the list of operations. They can also invite and disable
  members, and only an admin gives out roles.
- Only its author can change, delete or bring back a post, and nobody can hide a single one. Nobody
  can post from someone else's account.
- Nobody else can see or change what's on your bench or your build list, not even an admin. That
  includes the jigs that you've built or turned down, which change nothing for anyone else. The
  server's log says who saved a change to one, but not what it was about.

Names:
- Nobody is given a name that someone else has, and no operation is given one that another has, even
  when two ask at once. Two operations' names are the same just when two people's would be.
- No name, title or operation changes how an address or the words beside it read, whenever it was
  saved. People shows each address on a line of its own, apart from the name.

Posts:
- A post stays a project or a jig, and needs at least one operation. A jig provides at least one,
  and a project provides none.
- A post only names operations that are on the list, so one that's in use can't be removed, even
  if the post is hidden.
- No photo over 2,000 pixels wide or high is accepted, however it's sent, nor one whose size can't
  be told. The post then keeps the photo that it had.

Hidden and deleted posts:
- Only a disabled member's posts are ever hidden, so enabling them shows their posts again. Only
  someone who may disable a person can hide or show their posts.
- No plan uses a hidden or deleted post, and nobody is shown anything of one, not even an admin. The
  exceptions are a jig that you'd built from it, and its author's offer to bring it back.
- Hiding, showing, deleting and bringing back change no bench or build list. A post that returns is
  just as it was, and is on the board once.

Benches:
- What your bench can do is just your ticks and the jigs that you've built.
- A built jig keeps its title and operations if its post is changed, deleted or hidden. It counts
  until you take it off, even if you turn it down.
- Building a jig never takes anything away, and taking one off never loses what a tick or another
  jig gives.
- Building and turning down are independent. Both are refused for a project and for a hidden or
  deleted post, and doing either twice changes nothing.

Plans, in which "your tools" includes the jigs that you've built, and "jigs" leaves out those that
you've turned down:
- No plan of yours has a jig that you've turned down as a step.
- A project is only called buildable when each operation that it needs is covered by your tools or
  by an earlier step. The same goes for each jig on the way.
- No jig helps build itself, directly or through other jigs. One that you've already built is a
  tool, even for building it again.
- A jig that's needed twice is listed once, in one project's plan and across a build list.
- No plan has a jig to spare, even if the others were built in another order.
- A plan that doesn't say "There may be a shorter way." has the fewest jigs that could do the job.
  Within the limit on finding the fewest jigs, none says that.
- Putting projects on your list never costs more jigs than their own plans have between them.
- You're only told that you lack an operation when no series of jigs could give it to you.
- Within the limit on naming turned-down jigs, a plan never stops naming them.
- When a post is changed, deleted or brought back, everyone's plans follow.
- Within the limit on answering in a second, the server answers every screen in that time, for any
  bench and with hundreds of jigs built or turned down. Naming turned-down jigs never takes a screen
  over the second on a board of 2,000 posts. But every other rule on plans outranks the second, even
  the fewest jigs on a board that was made to defeat the search.

## Other rules
The board and plans:
- Each lane has its newest posts first, but those that are out of reach go by how few operations you
  lack.
- The board asks you to start with your tools until a tick or a built jig gives you an operation.
- A card that lists jigs says "There may be a shorter way." whenever its post's plan does.
- The plan for a post that's out of reach has the fewest jigs for the rest of what it needs.
- The bar with Board, My bench and My list stays in view and usable, whatever messages are showing.
  On a phone they go above it.

Built jigs:
- "I've built this" ticks nothing, and works whatever your tools. "My jigs" lists the earliest
  first, and links each to its post only while you can see that.
- A jig can be built again once its post provides something that yours doesn't. Your one entry keeps
  its place and its operations, and gains the new ones and the current title. A new title alone
  isn't enough.
- Undo puts the jig's entry back as it was before that press. It does nothing if the jig is off your
  bench, and is refused if the entry isn't just as that press left it. So if you build a jig, take
  it off and build it again unchanged, the first Undo takes it off.
- "Take it off my bench" removes that jig alone, even if its post has gone, and has no Undo.
- A plan says that an operation comes from "your tools" if it's ticked, and otherwise names your
  earliest jig that provides it. My bench names that jig beside the operation, ticked or not.

Turned-down jigs:
- One is left out of your lanes, counts, build list, suggested jigs and advice, and of what another
  jig's page says that you'd use it for. It keeps its own card, page and plan, and is still counted
  in its lane of jigs.
- It stays turned down when its post is changed, hidden and shown again, or deleted and brought back.
  My bench lists those that aren't hidden or deleted, earliest first.
- Those that a plan names for a lacking operation would together be enough, with none to spare. They
  may not be the fewest, and each operation has its own. A plan never says that it stopped naming
  them for an operation which they wouldn't give you.

Hidden and deleted posts:
- Delete asks first. "Only my posts" has its offer whether it's showing projects or jigs. Once you've
  deleted another post, an Undo for the earlier one is refused, with a message.
- Bringing back a post of yours that's already on the board changes nothing, and isn't refused.
- Under Operations, the number of posts says why an operation can't be removed, so it counts hidden
  posts and not deleted ones. A deleted post that has lost an operation is refused, with the reason,
  even if one of the same name has been added since.
- Only projects go on a build list, and one that's deleted or hidden leaves it. It comes back in its
  place, unless the list's owner took it off meanwhile, from a page that still showed it.

Operations and names:
- A renamed operation keeps its ticks and its posts. A removed one goes from every bench, and from
  every built jig, which never stops its removal. A built jig that's left with none stays listed.
- Someone who's joining is only told that a name is taken once their mailed code is right. The same
  code then works with another name.
- Disabled and invited people keep their names. Deleting an invitation frees its name, and so does
  inviting that address again under another. It can always be invited again under the same one.
- Two names are the same if they differ only in capitals, in how an accented letter was typed, or in
  the white space at the ends or between words. Capitals go by Unicode's rules for all languages, so
  "Strauß", "STRAUSS" and "Strauss" are one name, but the Turkish "Işık" and "IŞIK" are two.
- A name or a title is saved as it was typed. Among other words, it reads in the direction of its
  own first letter, and any invisible characters that would force a direction are left out.

Photos:
- The page's shrinking also drops where a photo was taken. A file that's sent without the page is
  kept as it came, if it's accepted.
- A photo's size is the largest that its file gives, in its header or for any frame. A file that's
  cut short after giving its size is accepted.
