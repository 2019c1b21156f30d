# Notes

## Open questions
None.

## Rules that always hold
1. Everyone keeps their desk, or gets one that they ranked above it, wherever the reshuffle is wrapped up.
2. Nobody but me can see or change my ranking: not a colleague, a manager or an admin, and not after closing either.
3. No desk has two owners, and nobody has two desks.
4. Following the move list in order never sends anyone to an occupied desk. It takes one spare desk, which is empty again after each loop, and no other empty one that wasn't on offer.
5. The trades are those of top trading cycles: everyone points at their favorite remaining desk, and those who form a loop swap. A free desk points at the remaining person who is earliest in the draw. A desk is free if it's on offer or its owner has been given another, until someone is given it.
6. No ranking changes after the closing time, and a move list never changes once it's out.
7. The desk that I ranked is the desk that I get: none is edited or removed during a reshuffle.
8. While ranking is open, a desk is never handed from one person to another, unless the first one's invitation was withdrawn.
9. Neither the words of a mail nor who gets it tells anything of a ranking, beyond what the move list shows.
10. No desk goes to waste: once all the moves are made, nobody whose ranking counted has ranked, above the desk that they end at, an empty one that was on offer or that a mover left.
11. The draw is a random order of everyone with a desk at closing. Every order is equally likely, afresh for each reshuffle, and nobody can choose or see it, then or later.
12. Nothing that anyone is shown or mailed tells of the draw or another's ranking, beyond who gets which desk and the count of entrants. That goes for the order and grouping of the moves too.
13. Seating, moving or freeing a newcomer changes nobody else's desk, and neither the move list nor whose turn it is. A newcomer is anyone who had no desk when ranking closed, even if they had one earlier and ranked from it.
14. Only a manager can give a newcomer a desk, or take it away.
15. Every link in the navigation opens its screen.
16. Nobody who can sign in is left out by a freed desk without being told.
17. A mail is true when it's sent, and each mover's latest says where they stand, even after an outage of weeks.

## Who may do what
| Who | May |
|-|-|
| A visitor | Join or sign in |
| Someone who has joined, and has no desk | See their own account, and nothing of the office |
| An employee with a desk | See the desks, who sits at them, which are on offer, and the move lists. Rank desks. Tick off their own moves, and undo one until the next is made |
| A facilities manager | All of that, though they need a desk to rank. List desks, seat people, and see whom an empty desk is kept for. Open a reshuffle and pick its offer, and reschedule, close, cancel and wrap it up. Tick off anyone's move. Invite and disable employees |
| An admin | All of that, and give out roles |

## Other rules
- One reshuffle is under way at a time. It closes by itself at its closing time, or earlier if a manager says so, and can't be opened again. The closing time can only be changed until it has passed.
- A ranking lists only desks that its author would take over their own. Someone who ranks nothing hasn't entered, and keeps their desk.
- If I'm reseated after I've ranked, my ranking is on hold until I confirm it for my new desk, and I can't add to it meanwhile. If I don't confirm, I stay put. If the new desk is one that I ranked, only those above it are kept, and if there are none, I have nothing to confirm.
- Only an occupied desk or one on offer can be ranked. Any other that's empty at closing, even a kept one, is skipped.
- On opening, the manager picks which empty desks are on offer: none at first, or all in one go. The spare, an occupied desk or one that isn't there is refused, and nothing opens.
- The offer can't be changed, and ends with its reshuffle. One that was opened by an earlier release has nothing on offer. While ranking is open, nobody can be seated at or invited to a desk on offer.
- The floor marks a desk as on offer for as long as it's empty and its reshuffle is under way. The opening mail says how many are, if any, and the ranking page then explains the draw.
- While ranking is open, a desk is kept for the first person who has it, at the opening or later, even if they're disabled. It can be freed and given back to them, and one person may have several kept. That ends at the closing or a cancellation, or for an invitee's desks, when their invitation is withdrawn. A desk that has been empty since the opening can go to anyone, unless it's the spare or on offer.
- The spare is an empty desk that the manager picks on opening, and can't be changed. Nobody can be seated there while ranking is open.
- The move list has the loops first and then the chains, each whole, and within each kind, the one with the oldest occupied desk comes first. A chain starts with a move to a desk on offer, may be just that move, never uses the spare, and leaves its last mover's desk empty.
- Moves are ticked off strictly in order, and each tick updates who sits where. Until the wrap-up, nothing else changes the desk of anyone who had one at the closing, whether they move or not, and their invitation can't be withdrawn.
- While people are moving, a manager can seat a newcomer at an empty desk, invite one to it, move them to another, or free theirs. That includes a desk that was kept, on offer or added since. It leaves out the spare, even if no move uses it, and every desk that a move goes to or from, even a move that's been made. A refusal names the desk or the person, and says why.
- A seated newcomer sees the floor and the move list, has no result, and isn't counted in the results or the history. Seating them sends no mail but an invitation. They keep their desk after any wrap-up.
- A manager can wrap up whenever the spare is empty, so partway through a chain but never through a loop. Those who have moved stay where they are, and only they count as having got a better desk. The other moves are called off.
- Disabling someone frees their desk, unless the moves are under way and they had a desk at the closing. A manager then ticks off their moves, and frees the desk afterward.
- Everyone with a desk is emailed when ranking opens and when it closes, and each mover when it's their turn, when an undo takes that back, and if their move is called off.
- Anyone whose desk was freed while ranking was open, and who has none at the closing, is emailed then that they were left out, in the same words whether or not they ranked, and even if they've been seated since. Like the closing's other mail, it's dropped once a later reshuffle has opened.
- Everyone with a desk is also emailed when the closing time is brought forward, and when a reshuffle is canceled. Anyone who is seated or reseated while ranking is open is emailed their desk, even one that they had before. A later time, a new title or a freed desk sends nothing.
- Disabled people get no mail, and one that's no longer true when it's sent is dropped. Those about the opening, the time, the desk and a cancellation are dropped for someone who has no desk by then. The first three are dropped once ranking is over, and the one about the time also if it has been put back to what it was, or later. The one about a cancellation is dropped for someone on a later move list.
- A mail says that someone keeps their desk only if, as it's sent, they have the one that they had at the closing or the cancellation. Otherwise the closing's mail is dropped, and a call-off or a cancellation goes without those words, or any about going back. A cancellation that an earlier release queued always goes without them.
- Someone who has a move on a later list gets no mail about an earlier one's moves. In place of one that's waiting, they're told where they stand on the latest list that has them: to move, not to move yet, that it's called off, or that they have no move left. Otherwise someone who has made all of their moves is told nothing more about their turn.
- A reshuffle's mail is tried for 30 days, unless it stops being true. A full mailbox counts as an outage, and holds up nobody else's mail. README.md says which refusals end a mail.
- While the relay is down, each person has at most one mail to come about the time, one about their desk, and one for each title that was canceled.
- No two desks have the same name, ignoring case.
- The owner has decided that the move list and the live count of entrants are fine as they are. The list shows that each mover ranked their new desk, and that nobody's counted ranking put a desk that could be had and ends empty above what they got. In a very small office the count can show who entered.
- The owner has decided that undoing stays unlimited, though each tick and undo mails the next mover. So a newcomer can't have the desk that a finished chain left empty until the wrap-up.
- The owner has decided that the other things that REVIEWS.md puts to them stay as they are. So enabling someone sends nothing, even if they missed their turn's mail, or were left out, while they were disabled.
