# Reviews

## 2027-01-09, at 0be461a
I found three bugs, all in the mail, and each needs a relay that's down or refuses a mail. I found none in the trades, the move list, the seating or the privacy of rankings.

**What I tried.** On the built server, with a relay of my own: a visitor, someone with no desk and an employee on each query of the office; another person's move; closing, ticking and seating from several callers at once; a kill during the moves; inviting an address again, in capitals or once disabled; odd desk names and ranges; and a closing time in 9999. With 2,000 people, 200 desks on offer and about 30 choices each, closing took 0.03 s, all 1,986 moves could be followed, nobody was worse off, and no desk was wasted. In scenes: odd titles, ranking on a slow or dead network, a double press, a tick during the wrap-up's question, a desk that's taken while a dialog has it picked, and outages of the relay from minutes to 80 hours.

### Bugs, worst first
Ann, Bo, Cy and Di sit at A, B, C and D, E is empty, and S is the spare. In 1 and 2, Ann and Bo are to swap, and then Cy and Di, as in `two_loops`. The closing's mail has gone, and no move is ticked.

**1. A mover is told that they keep their desk, when a new move list moves them.**
- Input: the relay goes down, and the manager wraps up. They open another reshuffle with the same title, as the dialog suggests. Ann ranks B, Bo ranks A, and it closes an hour later. The relay comes back.
- Right: Bo isn't told that he keeps his desk, since he's moving to A. NOTES.md says that a mail that's no longer true when it's sent is dropped, and spells that out for a cancellation.
- Seen: Bo gets "Your new desk is A", and after it "“Spring swap” was wrapped up before your loop began, so you keep your desk. Please don't move, or go back if you already have." That stays his latest mail until it's his turn.

**2. A mail about a move can be lost for good, which leaves a wrong one as the latest.**
- Input: the relay goes down, the manager wraps up, and the relay comes back 80 hours later, as after a long weekend.
- Right: Ann is told that her move is called off. NOTES.md says that each mover is, and drops only mail that's no longer true.
- Seen: a day later, her latest mail is still "Move from A to S, which is empty now."
- If Ann ticks move 1 in place of the wrap-up, Bo is never told that it's his turn, so the whole office waits. After an outage of 70 hours he is told. His mail is also given up, on the first try, if the relay answers "552 5.2.2 Mailbox full" once. Only the server's log says so.

**3. "You keep your desk" is sent to someone who hasn't kept it.**
- Input: nobody has ranked. The relay goes down, and the manager closes ranking, frees Cy's desk and moves Bo to E. The relay comes back.
- Right: neither is told that they keep their desk, since that's no longer true when it's sent.
- Seen: both get "You keep your desk." Likewise, if Di's desk is freed while the opening mail is waiting, she still gets "Rank the desks… You'll get one of them or keep your own", though she can't rank.

### For the owner to decide
These follow the rules as they're written, but could hurt someone. I tried each.
- **A manager can leave people out of the trading without their being told.** Ann, Bo and Cy each put F, which was on offer, first. The manager freed every desk but Ann's, closed ranking, and at once seated the others at their old desks as newcomers. Ann got F with no draw to win, which also showed her favorite of the desks on offer. Bo and Cy got no mail about it, not even the closing's, and have no result. Should freeing a desk while ranking is open send a mail?
- **A manager can test a guess at a ranking through a colleague who hasn't accepted their invitation.** Ann ranked Di's desk. The manager withdrew Di's invitation, invited an account of their own to D, and ranked A from it. The move list showed that Ann had ranked D, and a wrap-up called it off. README.md names this gap.
- **Someone who is disabled during the moves still has their desk after the wrap-up,** until a manager remembers to free it. Should the wrap-up free it?
- **The desk that a finished chain leaves can't go to a newcomer before the wrap-up.** It's the open question in NOTES.md. In an office whose only other empty desk is the spare, a new hire still has to wait.
- **The first screen can name a desk that's no longer yours.** Di was moved to F after the wrap-up, and hers still said "You keep D", under "It's over." It shows that result until the next reshuffle opens.
- **Whoever runs the server can see who entered.** The log has the account's id for each edit of a ranking, as README.md says.

## 2027-01-09, a second review, at 2c737b3
I looked where the first didn't: the page in a real browser, the accounts, and the saved files. I found one bug, in the navigation. The code hasn't changed since the first review, so its three bugs are still open.

**What I tried.**
- In Chromium, on the built server: setting up an office and running a whole reshuffle, dragging a ranking, Back and a second tab after signing out, printing, phone widths, long and right-to-left names, and closing times at a change of the clocks. A colleague's page gets nothing when someone edits a ranking, except a new count of entrants.
- In scenes: leaving the screen or signing out with picks unsent, a session that ends under an open ranking, a demotion under an open page, an expired invitation, and confirming a closing after its reshuffle was replaced.
- On the built server: upgrading from c24919a and 99b870e while ranking is open and partway through a loop, a second server on the same folder, each of the store's files cut short, ADMIN_EMAIL set to an employee's address, odd addresses, and a relay that puts off 10 of 40 recipients.
- With 1,000 people and 1,200 desks: a ranking of 1,100 desks loaded in 2 s, and the move list of one loop of everyone showed in under 1 s. With 1,000 clients following changes as the page does, a pick was saved in under 1 s.

### The bug
**1. "Reshuffle" in the navigation does nothing.**
- Input: sign in, go to Office, History, People or your account, and click "Reshuffle", the first link in the navigation. In a scene, that's `joined("ann").open_tab("/account").click("Reshuffle")`.
- Right: it opens the first screen, which is where people rank desks and see their turn. README.md says that the navigation is links, so that each screen has an address.
- Seen: the screen and the address stay as they were, with no message, for an employee or an admin, on a desktop or a phone. The console has "Error: this link has data that doesn't fit in its address, such as an empty part of its path", and the scene fails with that as a panic. The Tab key skips the link. The logo still leads to the first screen.

### For the owner to decide
These break no rule, but could hurt someone. I tried each.
- **A mover who is disabled as their turn comes is never mailed about it, even once they're enabled.** Bo was disabled, Ann ticked move 1, and Bo was enabled a minute later. A day on he had no mail, and every later move waits for his. Should enabling someone tell them where they stand?
- **A manager isn't told that an invitation has expired, or was never sent.** After eight days the People screen still says "Invited", though the link is dead and its owner can neither join nor rank until they're invited again. Inviting josé@example.com succeeds through a relay that only takes ASCII addresses, and only the server's log says that the mail was given up.
- **Two people with one name look the same in the move list.** With two called Sam Lee, it read "Sam Lee, A2 → A4" and "Sam Lee, A3 → A2", so a manager who ticks off their moves has only the desks to go by.
- **An area's capitals can't be corrected directly, once it has two desks.** Changing a desk's area from "east wing" to "East Wing" closes the dialog as if it were saved, and leaves "east wing".
