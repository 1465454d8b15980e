# Reviews

## 2027-01-09, of commit 2b9b643
I found three bugs. Two are slow screens on very large boards, and one is a small slip in Undo. I saw no wrong plan and nothing shown to the wrong member.

### What I tried
- On the built server, 30 drawn histories of three members posting, deleting, bringing back, building, turning down and listing, with hiding and kills among them. I compared 21,824 plans with a brute-force model, and the lists, lanes, advice and offers too. All agreed.
- Six callers deleting and bringing back one post at once, 200 times. The longest texts, odd ids and page numbers, and searches with accents and other scripts. Invitations by the wrong rank, and to taken or disabled addresses.
- On the page, Delete and Undo with lost replies and offline, a post deleted and brought back under an unsaved edit, and long titles on a phone.
- Times on 17 large boards, 500 random boards within README.md's limit (the slowest plan took 0.03 s), and 50,000 jigs from one member on the starter set (0.5 s). The machine had 8 cores.

I didn't try backups, a real mail relay or a full disk.

### Bugs, worst first
**1. A build list takes 18 s, and the board 2 s, on a board of under 2,000 posts.**
- Input: 500 operations, numbered from 0, and the reader ticks operation 0. Jig k of 1,800, counting from 0, has the level L = 1 + k × 499 / 1800, rounded down. It needs 30 operations below L, and provides L and 29 below it, drawn at random, or all of them where there are fewer. Project k of 199 needs just operation 1 + (k + 1) × 498 / 199, rounded down. The reader lists the projects in that order, and turns nothing down.
- Right answer: NOTES.md says that every screen answers within a second on a board of 2,000 posts. Its exception is for jigs made to defeat the search for the fewest, and these are only deep and wide.
- What it did: `build_list/show` took 1.5 s with 50 projects, 4 s with 100 and 18 s with 199. `board/lanes` took 1.9 s. With 200 operations in place of 500, the full list took 5 s.
- It also happens where there's no choice of jigs to search. Take the 900 jigs of case 7 in the ticket "Bring back the post that I just deleted", turn none down, and list 900 projects that need one operation each, in order. That took 1.4 s.

**2. A long plan takes 3 to 4 s to appear.**
- Input: that ticket's case 7, before Maya turns anything down. It has 901 operations in an order, and she ticks the first. Each of the rest has one jig, which needs 20 earlier ones, drawn at random. Her list has 30 projects that cover all 900.
- Right answer: within a second, by the same rule.
- What it did: in Chromium, My list took 2.9 and 4.1 s to appear, though the server answered in 0.2 s. The first project's page took 2.5 and 3.3 s. With every jig turned down, as the case has it, the list took 0.8 s.

**3. A late Undo takes off a jig that has been built again.**
- Input: on a jig's page, press "I've built this". Press "Take it off my bench" on My bench, go back, and press "I've built this" again. Then press the first message's Undo, which lasts 10 s.
- Right answer: a refusal, and the jig stays. NOTES.md says that Undo is "refused if you've built that jig again since".
- What it did: `jigs/undo_built` accepted the first build's receipt, and the jig left the bench with no message. Little is lost, since it can be built again.

### For the owner to decide
README.md or NOTES.md names each of these gaps. I tried them, and each could hurt a user.
- **An editor can make a deleted post unrecoverable without knowing it.** Sam deletes the only post that names an operation, so it shows 0 posts, and an editor removes it. Sam is still offered the post, but is refused, and can't read his instructions to post them afresh. This is NOTES.md's open question.
- **A stranger can post under what looks like a member's name.** With Sam already a member, I joined as "Sam" with a zero-width space at its end or in its middle, with a soft hyphen, and with a Cyrillic "а". Each could post. Members see only names, so they can't tell whose jig they're about to build.
- **One member can slow the board for others.** With the 60 jigs and 8 projects of slow/bred_board.py, the board took 16 s for a reader who had ticked its first operation. A reader with no ticks wasn't held up. It lasts until an editor works out whose posts to hide.
