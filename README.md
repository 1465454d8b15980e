# Projects Your Bench Can Build

This is a web app that shows a club's hobbyists which workshop projects their tools can manage, including those that become possible once they've built another member's jig. A jig is a homemade fixture that lets a simple tool do a harder job.

Editors keep a list of operations, such as "Crosscut square", and each member ticks those that their own tools can do. That's their *bench*. Members post projects and jigs, naming the operations that each needs and those that a jig provides. The app then gives each reader a *plan* for every post, which says which jigs to build first, in what order, and which operations they'd still lack.

## Try it
With Stet installed, start the server from this folder. It saves its data in data/, and Ctrl-C stops it.

    ADMIN_EMAIL=you@example.com ADMIN_PASSWORD=a-long-password stet run --watch

1. Open http://127.0.0.1:8081, and sign in as `you@example.com` with the password `a-long-password`.
2. Press "Load the starter set", leaving its box ticked. That lists 22 operations, and posts seven jigs and seven projects.
3. Open "My bench", and tick "Cut to rough size", "Sand smooth", "Drill freehand", "Glue and clamp" and "Apply a finish".
4. Open "Board". Its three lanes have two projects under "Build it now", two under "Build a jig first" and three under "Out of reach".
5. Open "Splined picture frame". Its plan says "You can build this after 3 jigs", and has these steps:

| Step | What to build | What it needs, and where that comes from | What it gives you |
|-|-|-|-|
| 1 | Circular saw track | Cut to rough size (your tools), Glue and clamp (your tools) | Rip a straight edge |
| 2 | Crosscut and miter box | Rip a straight edge (step 1), Glue and clamp (your tools) | Crosscut square, Cut true miters |
| 3 | Spline cradle | Cut true miters (step 2), Glue and clamp (your tools) | Slot corners for splines |
| | Splined picture frame | Rip a straight edge (step 1), Cut true miters (step 2), Slot corners for splines (step 3), Glue and clamp (your tools), Sand smooth (your tools) | |

The saw track is built once, though both the miter box and the frame need it.

Anyone can now join, with a code that's mailed to them, which `stet run` prints. The server also starts with no settings, but nobody can list operations until there's an admin.

## What else it does
This is an outline, and NOTES.md has the exact rules.

- **You can plan several projects together.** "My list" is your build list, which gets one plan for all of its projects. My bench says which operation is worth getting next. Nobody else sees your bench or your list.
- **You can say that you've built a jig.** Each step of a plan, and each jig's page, has the button "I've built this", which offers Undo. The jig goes under "My jigs" on My bench, and what it provides counts as your tools do until you press "Take it off my bench".
- **You can turn a jig down.** The button "Not this one" also offers Undo, and has your plans find another way. If there's none, a plan names some turned-down jigs that would give you what you lack. "Use it after all", on My bench or the jig's page, lets your plans use one again.
- **You can bring back the last post that you deleted,** by Undo or under "Only my posts", until you delete another. It returns at its old address, and in its place on the board and on each build list. It can't come back if an editor has since removed one of its operations. So the server, and any backup, still has each member's last deleted post.
- **Admins and editors look after people,** under People in the account menu. An admin makes editors, and can demote or disable any other admin. If a member's posts spoil the board, disable them and then press "Hide their posts". To readers it's then as if those posts were deleted, until you press "Show their posts" or enable the member. Disabling someone hides nothing by itself.
- **A name that's taken is refused,** for a person or an operation. Names that merely look alike are allowed, such as "Maya" and "Máya", or one with a Cyrillic "а" or an invisible character.

## What's proved
A proof covers every input, and a test covers only those that it tries. In short, it's proved that any plan which the server sends can be followed and has no jig to spare, that the calls which read a bench keep it private, and that only its author changes a post. The page and the speed are only tested.

`stet prove` checks the proofs, and `stet test --scripts` runs the tests. They need Node 22.15 or later, Chromium and Python 3.

### Plans
These hold for any tools and any posts.
- All that each step of a plan needs is covered by the tools or an earlier step. So is all that the project needs, apart from what the plan says is lacking.
- No jig is listed twice, and none is in its own plan.
- No plan has a jig to spare, even if the others were built in another order.
- If a plan is marked as having the fewest jigs, no shorter series would cover as much of what's needed. Every plan within [the limit on finding the fewest jigs](#finding-the-fewest-jigs) has that mark.
- A list's plan has no more jigs than its projects' own plans have between them, counting each once.
- An operation is only called lacking if no series of jigs would cover it, leaving aside those that the reader turned down.
- A post stands as "Build it now" exactly when the tools cover it, and as "Out of reach" exactly when its plan lacks something.

### What the server sends to the page
- The planner's tools are just the reader's own ticks and the operations of their built jigs. Its posts are just those that aren't hidden, as they're saved at that moment, except that a jig which the reader turned down provides nothing.
- A jig that the reader turned down is never a step, on a post's page, a card or the build list, and never a suggested jig. Each jig that a plan names as turned down really is. A card says truly whether its jig is built or turned down.
- No plan says that it stopped naming turned-down jigs, on a board of up to 30 operations and 60 jigs. That it names any, and the right ones, is only tested.
- A post's plan and the build list have the planner's steps in its order, what it says is lacking, and its mark for the fewest jigs. Posts' titles and operations' names are the current ones.
- They give every operation that's needed, and say truly where it comes from: a tick, or else the earliest built jig that has it, or else an earlier step, or nowhere.
- A card has the same jigs, lacking operations and mark as its post's plan, and is in the right lane. Each project or jig that isn't hidden is counted once, in its lane. What a search or "Only my posts" finds is only tested.
- The build list has just the projects that its reader put there and that aren't deleted or hidden.
- My bench has each built jig, in order and with its saved title, and links it just if its post isn't hidden or deleted. It lists each turned-down jig that isn't hidden or deleted, and no others.
- None of these is refused, apart from the plan of a post that doesn't exist or is hidden.
- A hidden post is never a card, a step, a suggested jig, a jig that's named as turned down, a project on a list or one of the posts that a jig is needed for. Its own page is refused.

### Benches and build lists
A bench includes its built and turned-down jigs.
- Nothing that you're sent, even a refusal, depends on someone else's bench or list, even if you're an admin. Nothing from yours is saved where others can see it. Both are proved for the fifteen calls that read a bench.
- A tick, a change to the list, "Not this one" and "Use it after all" each change just what they say. So a list's other projects keep their order, even hidden or deleted ones.
- A listed operation can always be ticked. A project can be put on a list just if it isn't hidden or deleted, and no jig can.
- A post can be turned down just if it's a jig that isn't hidden or deleted. The same goes for building it, so long as it still provides what the reader was shown.
- Building a jig takes nothing away, and changes only that jig's entry. A new one goes last, with the post's title and operations. One that's there keeps its place and its operations, and gains the new ones and the current title. If there are none to gain, nothing changes.
- Taking a jig off removes that one alone, and loses nothing that a tick or another jig gives. An Undo changes only its own jig, and never gives the bench an operation.

### Deleted posts
- Deleting takes a post off the board, and keeps it, exactly as it was, as its author's last deleted post. Bringing it back puts just that under its old id, and ends the offer. Neither changes another post, another member's offer, a bench or a build list.
- A post that's off the board can be brought back just if it's the last that you deleted and all its operations are still listed. If it's back already, nothing changes.
- You're offered just your own last deleted post, and no plan uses a deleted post.

### Hidden posts
- Hiding, showing, disabling and enabling change no post, bench, build list or name, nor whether anyone else's posts are hidden.
- Hiding is refused unless the person is disabled. Enabling them shows their posts, and disabling hides none.

### Every change that's saved
- Only its author changes, deletes or brings back a post, and nobody posts from another's account. A post stays a project or a jig.
- Only an editor or an admin changes the list of operations, and only its owner changes a bench or a build list.
- A post can only be given operations that are listed, and one that a post names can't be removed, even if that post is hidden.
- Nobody is given a name that someone else has, and no operation is given one that another has. Which names count as the same is only tested.
- An upload is only saved if its longest side, as the server reads it, is at most 2,000 pixels. Reading that from the file is only tested.

### Where the proofs stop
- Each proof is about calls that end without a panic. Those about the server assume that Stet's store and sign-in work as they say.
- No proof is about speed, or about what the page draws.
- The proofs of privacy don't cover timing. An open page refreshes after any save, so others could tell that somebody saved something.
- Today only fifteen calls read a bench, only two read a deleted post, and only deleting or bringing back a post ends an offer, but that's only partly proved. The compiler stops any other call from using the functions for them in src/state/lookups.stet. It wouldn't notice one that went through a call which is allowed to, or through a new function in src/state.stet or its parts. So a later change could leak a bench or a deleted post with every proof still passing.

## What's checked as it runs
- The planner tries out each series that its search proposes, before it takes out the spare jigs and again after. If one didn't cover what's needed, the request would fail, and no plan would be shown.
- Each save checks that a post needs an operation and provides one just if it's a jig, that only an editor sets someone else's name, and that everyone whose posts are hidden is a disabled member.

## What's only tested
- **The page.** Tests check that it draws what it's sent, says "There may be a shorter way." unless a plan has the mark, and follows other people's changes. src/phone_bar.tests checks that messages leave the navigation bar usable, in six sizes of window.
- **The planner's finishing.** Tests on random boards check that it always ends, and never panics.
- **The details of the board.** Tests check the order of a lane, which cards are on each page, authors' names, which jigs are suggested for a lacking operation and what the reader lacks for those, and which posts a jig is needed for. The advice on what to get next is compared with a slower model.
- **Naming turned-down jigs.** src/planner/regain.tests uses a slower model to check that a plan names them, or says that it stopped, just when they'd give a lacking operation. It also checks that those it names are enough, with none to spare.
- **My bench.** Tests check the ticks that it shows, each jig's operations, the jig that's named beside each operation, the order of the turned-down jigs, the marks on a jig's own page, and that Undo restores a built jig as it was. src/bench.tests puts a bench and a model through random changes.
- **Hidden posts.** Tests check that a hidden post's photo isn't found, and that those who may hide or show someone's posts are those who may disable them. On random boards, src/hiding.tests compares what a reader is sent, advice included, with what they're sent once the same posts are deleted.
- **Deleted posts.** Tests check that a deleted post's photo isn't found, counts toward the 200 MB and returns with the post, and that the post returns to its place in a lane. src/bringing_back.tests also tries restarts, crashes and a race, and compares random deletions with a model.
- **Photos' sizes.** src/photo_limit.tests checks that a size is read rightly from each place that the four formats have for one, and that a photo within the limit is accepted.
- **Reading order.** test/reading_order.py checks that no name, title or operation moves the words beside it, by measuring each character in Chromium on each screen and in each message that has one. It leaves out Stet's own notice that quotes back your unsaved typing.
- **Access.** src/access.tests checks on every route that a visitor sees nothing, that only an admin gives out roles, and that only editors see email addresses. It also sends generated requests until each kind of change has been saved. src/privacy.tests checks that the server's log doesn't say what's on a bench or a build list.
- **Old data.** Each test/old_*.py script starts the server on data that an earlier release saved. They cover shared names, twin operations, a deleted post, ticks that "I've built this" made, a huge photo, and a name and a title that force a direction.
- **Speed.** test/long_list.py times nine deep boards at the limit on answering in a second, and checks the list's plan on one. test/large_board.py times five boards of 2,000 posts, with benches from empty to full, and checks the plans on two. test/hidden_flood.py does both with 5,000 hidden jigs too, and test/many_jigs.py times three boards with hundreds of jigs built or turned down. test/slow_to_name.py times two on which a plan has to stop naming turned-down jigs, and checks the limit of 5,000 names. No test times the browser's drawing.
- **The rest.** Tests check that allowed changes to posts and operations are saved as they were sent, including after crashes, lost replies and races. Search, photos and accounts are otherwise only tested too.

## Limits

### Finding the fewest jigs
A plan has the fewest jigs on any board of up to 30 operations and 60 jigs, where a jig needs up to four operations and provides one or two. That goes for any bench, and any number of projects. Operations that your bench already has or can't reach don't count toward the limit, and nor do jigs that you've turned down, that you couldn't build or that would give you nothing.

Within that limit, the fewest jigs come before an answer in a second, so nothing caps the search's time. Only a board that was made to defeat the search has been slow, as the one in slow/bred_board.py is. An editor can hide the posts of a member who made one.

On a larger or more tangled board, the search gets a fixed amount of work, which is often still enough. If it isn't, the plan is the shortest that was found, has no jig to spare, and says "There may be a shorter way."

### Naming turned-down jigs
A plan never stops naming turned-down jigs on a board of up to 30 operations and 60 jigs. That goes for any bench and any number of projects, however many operations each jig needs and provides.

On a larger board, a plan gets a fixed amount of work for this, which is often still enough, and gives at most 5,000 names in all. It starts with the operations that are nearest to your bench. If it has to stop, it says so for each operation that it skips, and links to the turned-down jigs on My bench.

### Answering in a second
The server answers every screen within a second on a board of up to 2,000 posts and 500 operations, with a build list of up to 200 projects, however many operations each post names. The exception is a board that was made to defeat the search, as above.

Nothing is refused beyond that size, and every rule on plans still holds, but a long list on a deep board takes longer, since it starts from each of its projects' own plans. Where each jig needs 30 operations and provides 30, a list of 200 took 0.4 s with 500 operations and 1.8 s with 1,800. A list of 1,000 took 2.6 s with 1,000 operations. A browser can also take a few seconds to draw a plan of many hundreds of jigs.

### Posts and photos
A post can name up to 30 operations that it needs, and 30 that it provides. A member can make any number of posts, with one photo for each and 200 MB of photos in all. That includes the photo of the deleted post that they could bring back.

A photo is refused, with the reason, if it's over 2,000 pixels wide or high, or if its size can't be told. The page shrinks a camera's photos before it sends them, so only a file that's sent without the page meets this limit. That has to be a PNG, JPEG, GIF or WebP of up to 3 MB.

## Putting it online
Stet's pages are experimental, and `stet doc KNOWN.pages` lists their known bugs.

For a hosting service, run `stet release --verify --target x86_64-linux-gnu` and then `stet deploy docker`, which adds a Dockerfile and out/backup. Ship everything in out/, and give it these settings. `stet doc DEPLOY BACKUPS` has the rest.
- HOST=0.0.0.0 serves other machines, and PORT is 8080 by default. HOSTS lists the names that people call it by, separated by commas, such as notes.example.com or a router's nas.lan or nas.fritz.box. The server refuses any other, apart from an address or a local name such as localhost.
- STET_BEHIND_PROXY=https says that a proxy in front of it handles TLS. With no proxy, as on a local network, set it to `none`. Passwords and cookies then travel unencrypted.
- DATA is the folder that it saves in, which has to be on a disk that lasts. After the first start, set DATA_THERE=1, so that it won't start empty if that disk is missing. Back it up with `out/backup --from FOLDER --to NEW_FOLDER`, and never with cp.
- ADMIN_EMAIL and ADMIN_PASSWORD add an admin. Use an address that's yours, since its mail can reset the password. If no admin can sign in, a new address adds another. They're called "Admin", or if that's taken, "Admin 2" or the first number after it that's free.
- SMTP is the mail relay's HOST:PORT, and SMTP_LOGIN is user:password@HOST if it needs a login. MAIL_FROM is the sender's address, and SITE_URL is where a mail's links lead.

## Upgrading
Back up before you upgrade, since you may not be able to go back.
- Releases from before "My jigs" refuse data that this one has saved a bench in.
- Releases that couldn't bring back a post won't start on data that has one to bring back, unless you tell them to drop it, as their log explains. Posts that were deleted under those releases can't be brought back.

Data from earlier releases opens as it is, even where today's rules would refuse it.
- Ticks stay ticks, including those that "I've built this" used to make.
- Members who shared a name still do, and can do all that anyone else can.
- Two operations that have the same name both stay, with their ticks and posts. An editor can change either while its name stays just as it's written, or give it a name that no other has.
- Photos that are over the limit stay, until their authors change or remove them.

## Finding your way
- src/state.stet has the saved data, and src/state/rules.stet has the rules for changing it. src/access.stet says who may see and do what, and src/privacy.stet proves that benches stay private.
- src/planner/ works out the plans. Start with series.stet, which says what it means for one to work, and plan.stet, which has the promises. shortest.stet is the search, position.stet explains why it misses nothing, and fewest_limit.stet states the limit on finding the fewest jigs. regain.stet picks the turned-down jigs to name, and decides when to stop.
- src/guide.stet, with its parts in src/guide/, puts a plan in the words that a reader sees.
- The other files in src/ export what the screens in site/src/ call. The proofs/ folders under src/ have the lemmas.
- The .tests files are beside the code, and share the helpers in src/scenes/. The scripts in test/ run the built server, and share those in test/support/.

The page uses Stet's look, data table, pagination, MultiSelect, dialogs, menus, toasts and uploads. It leaves out tabs, since the three lanes are meant to be seen together and Projects or Jigs is one filter among several. It leaves out tree_view too, since a tree would repeat a jig that two steps need. The jigs on My bench are plain lists and not data tables, since they have one order, which matters, and no columns to sort by.
