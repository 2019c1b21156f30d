# Notes

## Open questions
- **Should empty desks be on offer?** The brief only has trades between people. Handing out an empty desk needs an order of priority, which it doesn't give. So only occupied desks can be ranked, and a manager gives out empty ones by hand.
- **How much may the result give away?** The move list shows that each mover ranked their new desk, even if their loop is then called off. With my own ranking I can work out a little more: if I ranked only Ann's desk and she stays, she didn't rank mine. Everyone also sees how many people have entered, as it changes, which in a very small office can show who. We take all that to be within "rankings are visible only to their authors". The count could be hidden.
- **Is a manager trusted not to rig a closing?** One who seats accounts of their own at the other desks, has them all rank Ann's, and closes, sees Ann's first choice in the move list. They can then call the loop off. Everyone can see the odd seating, but nothing stops it. Locking the seating while ranking is open would, at the cost that's in the next question.
- **May a manager reseat someone while ranking is open?** We allow it, since people join and leave. The promise of no worse desk is then about the desk that they have at closing, which may be worse than the one that they entered with. If the seating were locked, a newcomer would have to wait for a desk.
- **Should more be emailed?** Nobody is mailed when the closing time is brought forward, when a reshuffle is canceled, or when they're seated or reseated while ranking is open. So someone who doesn't look at the page can miss the closing, or not find out that their ranking is on hold.
- **Should undoing be limited?** Someone whose turn it is can tick and undo as often as they like, and each time the next mover is mailed.

## Rules that always hold
1. Everyone keeps their desk, or gets one that they ranked above it, even if the reshuffle is wrapped up early.
2. Nobody but me can see or change my ranking: not a colleague, a manager or an admin, and not after closing either.
3. No desk has two owners, and nobody has two desks.
4. Following the move list in order never sends anyone to an occupied desk. It takes one spare desk, which is empty again after each loop, and no other empty one.
5. The trades are those of top trading cycles: everyone points at their favorite remaining desk, and those who form a loop swap.
6. No ranking changes after the closing time, and a move list never changes once it's out.
7. The desk that I ranked is the desk that I get: none is edited or removed during a reshuffle.

## Who may do what
| Who | May |
|-|-|
| A visitor | Join or sign in |
| Someone who has joined, and has no desk | See their own account, and nothing of the office |
| An employee with a desk | See the desks, who sits at them and the move lists. Rank desks. Tick off their own moves, and undo one until the next is made |
| A facilities manager | All of that, though they need a desk to rank. List desks and seat people. Open, reschedule, close, cancel and wrap up a reshuffle. Tick off anyone's move. Invite and disable employees |
| An admin | All of that, and give out roles |

## Other rules
- One reshuffle is under way at a time. It closes by itself at its closing time, or earlier if a manager says so, and can't be opened again. The closing time can only be changed until it has passed.
- A ranking lists only desks that its author would take over their own. Someone who ranks nothing hasn't entered, and keeps their desk.
- If I'm reseated after I've ranked, my ranking is on hold until I confirm it for my new desk, and I can't add to it meanwhile. If I don't confirm, I stay put. If the new desk is one that I ranked, only those above it are kept, and if there are none, I have nothing to confirm.
- A ranked desk that's empty at closing is skipped.
- The spare is an empty desk that the manager picks on opening, and can't be changed. Nobody can be seated there while ranking is open.
- Moves are ticked off strictly in order, and each tick updates who sits where. Nothing else changes the seating until the reshuffle is wrapped up.
- A manager can wrap up between loops, which calls off the loops that are left, but never in the middle of one.
- Disabling someone frees their desk, unless the moves are under way. A manager then ticks off their moves, and frees the desk afterward.
- Everyone with a desk is emailed when ranking opens and when it closes, and each mover when it's their turn, when an undo takes that back, and if their loop is called off. No mail has any of a ranking.
- No two desks have the same name, ignoring case.
