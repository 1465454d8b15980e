# Projects Your Bench Can Build

A workshop board for hobbyists. Tick the operations that your tools can do, and it sorts every project into those that you can build now, those that you can build after a series of other members' jigs, and the rest, with what you lack for each. Your build list gets one plan for all of its projects, and your bench says which operation is worth getting next. NOTES.md has the rules and the open questions.

## The limit on finding the fewest jigs
A plan has the fewest jigs on any board of up to 30 operations and 60 jigs, where a jig needs up to four operations and provides one or two. That goes for any bench, and any number of projects. Operations that you've ticked or can't reach don't count toward the limit, and nor do jigs that you couldn't build or that would give you nothing.

On a larger or more tangled board, the search gets a fixed amount of work, which is often still enough. If it isn't, the plan is the shortest that was found, has no jig to spare, and says "There may be a shorter way."

## Starting it

    ADMIN_EMAIL=you@example.com ADMIN_PASSWORD=a-long-password stet run --watch

Open http://127.0.0.1:8081, sign in as that admin, and load the starter set of operations or write your own. Anyone can then join, with a code that's mailed to them, which `stet run` prints. An admin makes editors under People, in the account menu, and can demote or disable any other admin. The server also starts with no settings, but nobody can list operations until there's an admin.

`stet prove` checks the proofs, and `stet test --scripts` runs the tests. They need Node 22.15 or later, Chromium and Python 3.

## What's proved
For the planner, with any tools and any posts:
- All that each step of a plan needs is covered by the tools or an earlier step. So is all that the project needs, apart from what the plan says is lacking.
- No jig is listed twice, and none is in its own plan.
- If a plan is marked as having the fewest jigs, no shorter series would cover as much of what's needed.
- A list's plan has no more jigs than its projects' own plans have between them, counting each once.
- An operation is only called lacking if no series of jigs at all would cover it.
- A post stands as "Build it now" exactly when the tools cover it, and as "Out of reach" exactly when its plan lacks something.

For every mutation on the server, assuming that Stet's store works as it says:
- Only its author changes or deletes a post, and nobody posts in another's name.
- Only an editor or an admin changes the list of operations, and only its owner changes a bench or a build list.
- A post can only be given operations that are listed, and one that a post names can't be removed.

## What's only tested
- That the planner is given the reader's own ticks and the current posts, and that the screens show its answers, say "There may be a shorter way." unless a plan has that mark, and follow other people's changes. Nothing about the page is proved.
- That the planner always finishes, that every plan within the limit is marked as having the fewest jigs, and that one without the mark has no jig to spare. These are tried on drawn boards.
- That the advice on what to get next is right, which is compared with a slower model.
- That the server answers within a second. test/large_board.py times it, and checks its plans, on two boards of 2,000 posts. Within the limit nothing caps the search's time, and NOTES.md has the slowest that's known.
- That nobody can tell what's on another's bench or list. The compiler checks that only one function can look inside one, and a test compares what others are sent with and without it.
- That allowed changes succeed, including after crashes, lost replies and races, and all of search, photos and accounts.

## Finding your way
- src/state.stet has the saved data and its rules, and src/access.stet says who may see and do what.
- src/planner/ works out the plans. Start with series.stet, which says what it means for one to work, and plan.stet, which has the promises. shortest.stet is the search, and position.stet explains why it misses nothing.
- The other files in src/ export what the screens in site/src/ call, and the .tests files are beside them.

The page uses Stet's look, data table, pagination, MultiSelect, dialogs, menus, toasts and uploads. It leaves out tabs, since the three lanes are meant to be seen together and Projects or Jigs is one filter among several. It leaves out tree_view too, since a tree would repeat a jig that two steps need.

## Putting it online
Stet's pages are experimental, and `stet doc KNOWN.pages` lists their known bugs.

For a hosting service, run `stet release --verify --target x86_64-linux-gnu` and then `stet deploy docker`, which adds a Dockerfile and out/backup. Ship everything in out/, and give it these settings. `stet doc DEPLOY BACKUPS` has the rest.
- HOST=0.0.0.0 serves other machines, and PORT is 8080 by default. HOSTS lists the names that people call it by, separated by commas, such as notes.example.com or a router's nas.lan or nas.fritz.box. The server refuses any other, apart from an address or a local name such as localhost.
- STET_BEHIND_PROXY=https says that a proxy in front of it handles TLS. With no proxy, as on a local network, set it to `none`. Passwords and cookies then travel unencrypted.
- DATA is the folder that it saves in, which has to be on a disk that lasts. After the first start, set DATA_THERE=1, so that it won't start empty if that disk is missing. Back it up with `out/backup --from FOLDER --to NEW_FOLDER`, and never with cp.
- ADMIN_EMAIL and ADMIN_PASSWORD add an admin. Use an address that's yours, since its mail can reset the password. If no admin can sign in, a new address adds another.
- SMTP is the mail relay's HOST:PORT, and SMTP_LOGIN is user:password@HOST if it needs a login. MAIL_FROM is the sender's address, and SITE_URL is where a mail's links lead.
