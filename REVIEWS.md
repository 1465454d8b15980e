# Reviews

## 2027-01-09, of commit 2b9b643
I found three bugs. Two are slow screens on very large boards, and one is a small slip in Undo. I saw no wrong plan and nothing shown to the wrong member.

### What I tried
- On the built server, 30 drawn histories of three members posting, deleting, bringing back, building, turning down and listing, with hiding and kills among them. I compared 21,824 plans with a brute-force model, and the lists, lanes, advice and offers too. All agreed.
- Six callers deleting and bringing back one post at once, 200 times. The longest texts, odd ids and page numbers, and searches with accents and other scripts. Invitations by the wrong rank, and to taken or disabled addresses.
- On the page, Delete and Undo with lost replies and offline, a post deleted and brought back under an unsaved edit, and long titles on a phone.
- Times on 17 large boards, 500 random boards within README.md's limit (the slowest plan took 0.03 s), and 50,000 jigs from one member on the starter set (0.5 s). The machine had 8 cores.

I didn't try backups, a real mail relay or a full disk.

### Bugs, worst first
**1. A build list takes 18 s, and the board 2 s, on a board of under 2,000 posts.**
- Input: 500 operations, numbered from 0, and the reader ticks operation 0. Jig k of 1,800, counting from 0, has the level L = 1 + k × 499 / 1800, rounded down. It needs 30 operations below L, and provides L and 29 below it, drawn at random, or all of them where there are fewer. Project k of 199 needs just operation 1 + (k + 1) × 498 / 199, rounded down. The reader lists the projects in that order, and turns nothing down.
- Right answer: NOTES.md says that every screen answers within a second on a board of 2,000 posts. Its exception is for jigs made to defeat the search for the fewest, and these are only deep and wide.
- What it did: `build_list/show` took 1.5 s with 50 projects, 4 s with 100 and 18 s with 199. `board/lanes` took 1.9 s. With 200 operations in place of 500, the full list took 5 s.
- It also happens where there's no choice of jigs to search. Take the 900 jigs of case 7 in the ticket "Bring back the post that I just deleted", turn none down, and list 900 projects that need one operation each, in order. That took 1.4 s.

**2. A long plan takes 3 to 4 s to appear.**
- Input: that ticket's case 7, before Maya turns anything down. It has 901 operations in an order, and she ticks the first. Each of the rest has one jig, which needs 20 earlier ones, drawn at random. Her list has 30 projects that cover all 900.
- Right answer: within a second, by the same rule.
- What it did: in Chromium, My list took 2.9 and 4.1 s to appear, though the server answered in 0.2 s. The first project's page took 2.5 and 3.3 s. With every jig turned down, as the case has it, the list took 0.8 s.

**3. A late Undo takes off a jig that has been built again.**
- Input: on a jig's page, press "I've built this". Press "Take it off my bench" on My bench, go back, and press "I've built this" again. Then press the first message's Undo, which lasts 10 s.
- Right answer: a refusal, and the jig stays. NOTES.md says that Undo is "refused if you've built that jig again since".
- What it did: `jigs/undo_built` accepted the first build's receipt, and the jig left the bench with no message. Little is lost, since it can be built again.

### For the owner to decide
README.md or NOTES.md names each of these gaps. I tried them, and each could hurt a user.
- **An editor can make a deleted post unrecoverable without knowing it.** Sam deletes the only post that names an operation, so it shows 0 posts, and an editor removes it. Sam is still offered the post, but is refused, and can't read his instructions to post them afresh. This is NOTES.md's open question.
- **A stranger can post under what looks like a member's name.** With Sam already a member, I joined as "Sam" with a zero-width space at its end or in its middle, with a soft hyphen, and with a Cyrillic "а". Each could post. Members see only names, so they can't tell whose jig they're about to build.
- **One member can slow the board for others.** With the 60 jigs and 8 projects of slow/bred_board.py, the board took 16 s for a reader who had ticked its first operation. A reader with no ticks wasn't held up. It lasts until an editor works out whose posts to hide.

## 2027-01-09, a second review, of commit 9bc3f81
I looked where the review above didn't, and found two bugs. One lets a stranger show an admin a false address, and the other is small. I saw no lost data. The program hasn't changed since that review, so its three bugs are still open.

### What I tried
All of it was on the built server, with Chromium for the page.
- **Storage:** a restart after 6,000 large saves, the store's files cut short or missing, a second server on the same folder, and a folder reached through a link. It kept everything or refused to start, and it logged lost photos. With a limit on file size standing in for a full disk, it refused saves, kept all that it had confirmed, and recovered.
- **Mail,** through a small SMTP relay of my own: an outage with a restart during it, refused, deferred and stalled addresses among good ones, and odd settings.
- **Photos:** huge, thin, rotated, empty and cut-short files, slow and offline uploads, the 200 MB limit, and an upload racing a deletion 200 times.
- **Accounts:** two admins demoting each other at once 400 times, and disabling each other 15 times. Joining with an invited or taken address, a reset link after being disabled, and a session that ends under a form or an open bench.
- **The page:** drafts over a reload and a change of member, one post's operations edited on two devices, an operation removed under an open form, Back under Delete's question, double clicks, ten open tabs and odd addresses. My bench with 900 operations and 2,000 posts, and People with 2,000 invitations, each appeared within 0.4 s.

I couldn't try `out/backup` or the Dockerfile, since this toolchain lacks the tool that `stet deploy` needs. I didn't try a relay with TLS or a login, and didn't check the planner's answers again.

### Bugs, worst first
**1. A stranger can make People show someone else's address as theirs.**
- Input: "Ed Moss" is a member, at ed.moss@example.com. A stranger joins by the form, with the address moc.elpmaxe@ssom.de, which is Ed's backwards. Their name is "Ed Moss", a space, and U+202E, the invisible right-to-left override. The admin opens People.
- Right answer: the stranger's row shows moc.elpmaxe@ssom.de. README.md allows names that look alike, so the address is all that an admin has to go by. src/account.stet gives that as the reason for mailing a code.
- What it did: both rows read "Ed Moss (ed.moss@example.com)", and I could see no difference. Each has "Make admin", which acts without asking, and an admin can disable all the others. An exact copy needs an address that's still one when it's reversed, and a mailbox there. Any other is shown backwards.
- The same name garbles other members' plans. A step for the stranger's jig read "A jig by Ed Moss ehtal a no nruT :uoy sevig hcihw ,".

**2. An extra space lets an operation be listed twice.**
- Input: load the starter set, and add the operation `Rip a  straight edge`, with two spaces after "a". Sam posts a project that needs the new one. Maya has ticked the original.
- Right answer: the addition is refused as already on the list, as it is when the extra space is at either end. NOTES.md says that no two operations have the same name, and the page draws these two the same. People's names already ignore such a space.
- What it did: Operations listed "Rip a straight edge" twice, and Maya's plan said that she lacks "Rip a straight edge". An editor can rename the copy, but can't remove it while Sam's post names it.

### For the owner to decide
- **One member's photos can use gigabytes of every reader's memory.** NOTES.md says that a file that's sent without the page is kept as it came. I sent four black PNGs of 22,000 by 22,000 pixels and 59 KB each, as the photos of four new projects. When another member opened the board, Chromium went from 0.5 GB to 4.7 GB for a few seconds. With small photos it stayed at 0.5 GB. I didn't try a phone, which may not have that much.
