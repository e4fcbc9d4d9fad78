# Notes

## Open questions
None.

## Rules that always hold
Who may see and do what:
- A worker sees only their own record and requests, and can change nothing but their own sizes. They're never shown a stock count or a place in the queue.
- A storekeeper sees every record, the shelf and the log. Only they or a supervisor record issues, exchanges, corrections, deliveries and stock counts, or make and cancel requests.
- Nobody serves themselves, whatever their role. That covers an issue, an exchange, an undo, a request, and a move to or from their own record.
- Only a supervisor sets allowances, enters earlier issues, sees next month's claims, changes a name, and manages people.
- People join only by invitation.
- Once a supervisor who could sign in is demoted or has left, no invitation that was waiting gives more than a worker's access, unless a supervisor gives it a role afterwards.

The allowance:
- No issue or move takes a worker over their allowance for the preceding twelve months, even if they're already wearing the piece. The one exception is an earlier issue that's dated before the day that it's entered, which still counts against later ones.
- An issue at the counter is dated the day that it's recorded, and each piece comes free on its own anniversary.
- An exchanged garment keeps the date of the one it replaces, so an exchange uses none of the allowance.
- No piece is exchanged on or after its anniversary, by the store's days.

The shelf:
- Nothing is handed out that isn't on the shelf.
- A move leaves the piece on exactly one record, and every count on the shelf as it was. One that's refused changes nothing.
- Each issue, exchange and undo is in the log, under its worker, with the garment, size and quantity that their record has.
- What's on the shelf is what the log adds up to. The log says who made each entry, and is never rewritten.

The waiting list:
- In each size, the shelf's pieces are held for the oldest requests, one each, and those are ready. No request is ready while an older one for that garment and size is waiting.
- A piece that's held for a request is handed out for nothing else. It goes on nobody else's record, unless its issue is undone first.
- Nobody ever has more issue requests for a garment than they can draw that day.
- Each request is handed over once at most, however many people press its button, and one that has ended never comes back.

Running it:
- README.md's steps work as they're written.

## Other rules
The allowance:
- A supervisor may set their own allowance.
- Cutting an allowance takes nothing back. A worker who is over theirs draws again once they're under it.
- Days follow the store's time zone, which is UTC until a supervisor sets it. A piece from February 29 comes free on March 1.
- A job can be removed only when nobody who is still here has it.

At the counter:
- An exchange may be for another size of the same garment, and the damaged piece doesn't go back on the shelf. A piece that has come free has no Exchange button, and an exchange that's sent anyway is told that it needs an issue.
- A supervisor can undo a piece's latest issue or exchange however old it is, even once the piece has come free.
- An earlier issue is from the last twelve months, and takes nothing off the shelf. One from before today is recorded even if the worker has no allowance, and the supervisor is told if it leaves them over today's.
- An issue or an exchange is refused whole if too few pieces can be taken, and says so if some are being held.

Sizes and the shelf:
- A storekeeper can set anyone's usual size, which isn't logged. An earlier issue's size counts from the start of its day at the store.
- A worker can see which sizes the store carries, and whether their usual size is out of stock. That means that none is available, and none is held for them, whether for an issue or an exchange.
- Sizes are saved in capitals, and each garment can have up to 500. One can be removed only while there are none of it on the shelf and it has no requests, and comes back if an undo returns one.
- A delivery names each size only once.
- The shelf's count includes what's held. If a count finds fewer, the newest requests wait again.

Moves:
- Whoever may undo an issue can move its piece to another worker who is still here, even from the record of someone who has left. The choice shows names and email addresses, and leaves out whoever is choosing.
- Only a piece that was issued at the counter today, and has no exchange, can be moved or has a Move button. That goes by the piece's date, even if the time zone has changed since.
- A piece that was held for a request when it was issued has no Move button either, and a move of it is refused with that reason, whoever it's to. The rest of its issue can be moved. So can a piece whose move has ended a request, or that was issued before the store recorded which were held.
- The log shows an undo (+1) under the first worker and an issue (−1) under the second, both made by whoever moved the piece. It can then be exchanged, undone or moved again.
- A move works even if none of that size is available, or the size has been removed, which it doesn't bring back.
- A move is refused if the piece has changed since it was shown, and its form stays open to say so.

Requests:
- A request is for one piece in a size that the store carries, even one that's in stock, and for someone who is still here. It's for an issue, or for the exchange of a particular piece. Asking for two makes two requests, or neither.
- A piece can have one exchange request, made before its anniversary. On that day it becomes an issue request, and keeps its place and the day that it was asked.
- A request keeps no note, so the damage is noted when the exchange is handed over.
- Hand over is an ordinary issue or exchange, on the day that it's collected, and ends the very request that was pressed. It's refused if that isn't ready, or has ended or become an issue request since it was shown, and its form stays open to say so.
- An issue from the worker's record fills their ready issue requests in that size, oldest first, and takes the rest from what's available.
- An exchange takes the piece that's held for it, if it's that size, or else an available one. It ends its request either way.
- A move ends the second worker's oldest issue request for that garment and size, whether or not it's ready. Only then do any others end that no longer fit.
- A worker's requests end when they leave or their invitation is withdrawn. An exchange request ends when its piece's issue is undone.
- If a worker has more issue requests for a garment than they can draw, the newest end until the rest fit. That goes for any reason, including an anniversary, a change of time zone, and a supervisor's cut in their own allowance.

Next month:
- It's the next calendar month. What could be claimed is all that workers who are still here could draw by its last day, including what's free already.
- Every request counts as free today. An exchange counts only if it has been requested, and then even if its piece comes free before the month ends, since the worker could take both.
- What could be claimed in an unknown size is shown apart, and isn't in the order list.
- In the order list, a size such as 9.5 or 32R has an apostrophe before it, so that a spreadsheet doesn't turn any size into a date.

People:
- The sign-in screen tells someone with no account to ask a supervisor.
- Someone who has been invited can be served before they accept, and their invitation then can't be withdrawn.
- Inviting an address again sends a new link, and sets the role, and any job, that the form gives. It's refused under another name.
- When a supervisor is demoted or marked as left, every storekeeper and supervisor who has yet to accept becomes a worker, whoever invited them, and even if they've been marked as left. Their links, jobs and records stay, and whoever made the change is told their names. Demoting a supervisor who has already left takes those roles again. It doesn't happen if the supervisor never accepted, or is marked as left a second time.
- Someone who has left can't sign in. Their record is kept, and an entry on it can still be undone.

Forms:
- A form in a dialog closes by Cancel or Escape, and not by a click beside it.
