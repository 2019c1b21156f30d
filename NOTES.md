# Notes

## Open questions
None.

## Rules that always hold
1. Everyone keeps their desk, or gets one that they ranked above it, wherever the reshuffle is wrapped up.
2. Only its author can see or change a ranking: not a colleague, a manager or an admin, and not after the closing either. Nothing that anyone else is shown or mailed tells of it or of the draw, beyond who gets which desk and the count of entrants. That goes for the order and grouping of the moves, and for who gets a mail.
3. No desk has two owners, and nobody has two desks.
4. Following the move list in order never sends anyone to an occupied desk. It takes one spare desk, which is empty again after each loop, and no other empty one that wasn't on offer.
5. The trades are those of top trading cycles: everyone points at their favorite remaining desk, and those who form a cycle get what they point at. A free desk points at the remaining person who is earliest in the draw. A desk is free if it's on offer or its owner has been given another, until someone is given it.
6. No desk goes to waste: once all the moves are made, nobody whose ranking counted has ranked, above the desk that they end at, an empty one that was on offer or that a mover left.
7. The draw is a random order of everyone with a desk at the closing. Every order is equally likely, afresh for each reshuffle, and nobody can choose or see it, then or later.
8. No ranking changes after the closing time, and a move list never changes once it's out.
9. The desk that someone ranked is the desk that they get: none is edited or removed during a reshuffle.
10. While ranking is open, a desk is never handed from one person to another, unless the first one's invitation was withdrawn.
11. Only a manager can seat, move or free a newcomer, and that changes nobody else's desk, and neither the move list nor whose turn it is. A newcomer is anyone who had no desk when ranking closed, even if they had one earlier and ranked from it.
12. A mail is true when it's sent, and each mover's latest says where they stand, even after an outage of weeks. Nobody who can sign in is left out by a freed desk without being told.
13. Every link in the navigation opens its screen.

## Other rules
README.md gives the rest, including how long a mail is tried.

### Who may do what
| Who | May |
|-|-|
| A visitor | Join or sign in |
| Someone who has joined, and has no desk | See their own account, and nothing of the office |
| An employee with a desk | See the desks, who sits at them, which are on offer, and the move lists. Rank desks. Tick off their own moves, and undo one until the next is made |
| A facilities manager | All of that, though they need a desk to rank. List desks, seat people, and see whom an empty desk is kept for. Open a reshuffle and pick its offer, and reschedule, close, cancel and wrap it up. Tick off anyone's move. Invite and disable employees |
| An admin | All of that, and give out roles |

### Desks
- No two desks have the same name, ignoring case.
- While ranking is open, a desk is kept for the first person who has it, at the opening or later, even if they're disabled. It can be freed and given back to them, and one person may have several kept. That ends at the closing or a cancellation, or for an invitee's desks, when their invitation is withdrawn. A desk that has been empty since the opening can go to anyone, unless it's the spare or on offer.
- Disabling someone frees their desk, unless the moves are under way and they had a desk at the closing. A manager then ticks off their moves.

### Opening and ranking
- Ranking closes by itself at its closing time, or earlier if a manager says so. That time can only be changed until it has passed.
- When a manager opens a reshuffle, nothing is on offer at first, and they can pick all the empty desks in one go. If the offer has the spare, an occupied desk or one that isn't there, nothing opens.
- An offer ends with its reshuffle, and until then the floor marks each of its desks that's empty. If there is one, the opening mail says how many desks it has, and the ranking page explains the draw. A reshuffle from a release that had no offers has nothing on offer.
- A ranking lists only desks that its author would take over their own, and that are occupied or on offer. Any other that's empty at the closing, even a kept one, is skipped. Someone who ranks nothing hasn't entered.
- If someone is reseated after they've ranked, their ranking is on hold until they confirm it for their new desk, and they can't add to it meanwhile. If they don't confirm, they stay put. If the new desk is one that they ranked, only those above it are kept, and if there are none, they have nothing to confirm.

### Moving
- Among the loops, and among the chains, the one with the oldest occupied desk comes first. A chain may be a single move, and leaves its last mover's desk empty.
- Moves are ticked off strictly in order, and each tick updates who sits where. The latest can be undone, any number of times. Until the wrap-up, anyone who had a desk at the closing can't have their invitation withdrawn, whether they move or not.
- A manager can seat a newcomer at an empty desk, invite one to it, move them to another, or free theirs. That includes a desk that was kept, on offer or added since. They can't have the spare even if no move uses it, or the desk that a finished chain left, until the wrap-up. A refusal names the desk or the person, and says why.
- A seated newcomer sees the floor and the move list, has no result, and isn't counted in the results or the history. Seating them sends no mail but an invitation. They keep their desk after any wrap-up.
- A manager can wrap up whenever the spare is empty, so partway through a chain but never through a loop. Those who have moved stay where they are, and only they count as having got a better desk.

### Mail
Disabled people get no mail. A later closing time, a new title or a freed desk sends none. A mail that has had to wait is dropped if it's no longer true:

| A mail about | Goes to | Is dropped if, as it's sent |
|-|-|-|
| The opening | Everyone with a desk | They have no desk, or ranking is over or its closing time has passed |
| An earlier closing time | Everyone with a desk | The same, or the time has been put back to what it was, or later |
| Their desk | Anyone who is seated or reseated while ranking is open, even at a desk that they had before | The same as for the opening |
| A cancellation | Everyone with a desk | They have no desk, or are on a later move list |
| The closing | Everyone with a desk | They have no desk, or a later reshuffle has opened. A mover's is also dropped after the wrap-up, and anyone else's if they've been given another desk |
| Being left out | Anyone whose desk was freed while ranking was open, and who has none at the closing, in the same words whether or not they ranked | A later reshuffle has opened. Being seated since doesn't drop it |
| Where they stand | Each mover when it's their turn, when an undo takes that back, and if their move is called off | They've made all of their moves, and aren't on a later list |

- A call-off or a cancellation says that someone keeps their desk, or should go back to it, only if they still have the one that they had at the closing or the cancellation. A cancellation from a release that didn't record the desk never says so.
- Someone who has a move on a later list gets no mail about an earlier one's moves. In place of one that's waiting, they're told where they stand on the latest list that has them: to move, not to move yet, that it's called off, or that they have no move left.
- While the relay is down, each person has at most one mail to come about the time, one about their desk, and one for each title that was canceled.
