# Notes

## Open questions
None.

## Rules that always hold
Who may see and do what:
- A worker sees only their own record, and can change nothing but their own sizes.
- A storekeeper sees every record, the shelf and the log. They record issues, exchanges, deliveries and stock counts.
- Only a supervisor sets allowances, sees next month's claims, and manages people.
- Nobody records an issue, an exchange or a correction for themselves, whatever their role. So another storekeeper or a supervisor serves the storekeeper. Nor does anyone move a piece to or from their own record.
- Only a storekeeper or a supervisor makes or cancels a request on the waiting list, and never their own.
- A worker sees their own requests and which are ready, but no place in the queue, no stock counts, and nobody else's requests.
- People join only by invitation.
- Once a supervisor who could sign in is demoted or has left, no invitation that was waiting gives more than a worker's access, unless a supervisor gives it a role afterwards.

The allowance:
- No issue at the counter, and no earlier issue dated the day that it's entered, takes a worker over their allowance for the preceding twelve months, counting every slip on their record.
- No move takes a worker over their allowance, even if they're already wearing the piece.
- Each piece comes free on its own anniversary.
- An exchanged garment keeps the date of the one it replaces, so an exchange uses none of the allowance.
- No piece is exchanged on or after its anniversary, by the store's days.
- An issue is dated the day that it's recorded. Only a supervisor can enter an earlier one.

The shelf:
- Nothing is handed out that isn't on the shelf. A move hands out nothing, since the garment has already gone.
- A move leaves the piece on exactly one record, and every count on the shelf as it was.
- A move that's refused changes nothing.
- Each issue, exchange and undo is in the log, under its worker, with the garment, size and quantity that their record has.
- What's on the shelf is what the log adds up to. The log says who made each entry, and is never rewritten.

The waiting list:
- In each size, the shelf's pieces are held for the oldest requests, one each, and those are ready. No request is ready while an older one for that garment and size is waiting.
- A piece that's held for a request is handed out for nothing else. It goes on nobody else's record, unless its issue is undone first.
- Nobody ever has more issue requests for a garment than they can draw that day.
- Each request is handed over once at most, however many people press its button.
- A request that has ended never comes back.

Running it:
- README.md's steps work as they're written.

## Other rules
- A worker's allowance is their job's, unless they've been given their own. With neither, they can draw nothing.
- A supervisor may set their own allowance, but someone else has to issue it.
- A piece from February 29 comes free on March 1.
- Cutting an allowance takes nothing back. The worker draws again once they're under the new limit.
- A worker's usual size is the last that they were given or chose. An earlier issue counts from the start of its day at the store.
- A storekeeper can set anyone's usual size, and that isn't logged.
- A worker can see which sizes the store carries, and whether their usual size is out of stock, but no counts. Out of stock means that none is available, and none is held for them, whether for an issue or an exchange.
- An exchange may be for another size of the same garment. The damaged piece doesn't go back on the shelf.
- A piece that has come free has no Exchange button. An exchange that's sent anyway is told that the piece needs an issue. Its earlier exchanges can still be undone.
- A piece's latest issue or exchange can be undone, which returns the garment to the shelf, even after a count. A storekeeper has 24 hours to do that, and a supervisor has no limit.
- A supervisor can enter an earlier issue, from the last twelve months. It takes nothing off the shelf, and only a supervisor can undo it.
- An earlier issue that's dated before today is recorded whatever the allowance, even if the worker has none, and counts like any other piece. The supervisor is told if it leaves the worker over today's allowance. The worker draws again once they're under the limit.
- The sign-in screen tells someone with no account to ask a supervisor.
- Only a supervisor can change a name.
- Someone who has been invited can be served before they accept, and their invitation then can't be withdrawn.
- Inviting an address again sends a new link, and sets the role, and any job, that the form gives. It's refused under another name.
- When a supervisor is demoted or marked as left, every storekeeper and supervisor who has yet to accept becomes a worker, whoever invited them, and even if they've been marked as left. Their links, jobs and records stay, and whoever made the change is told their names. Demoting a supervisor who has already left takes those roles again. It doesn't happen if the supervisor never accepted, or is marked as left a second time.
- Someone who has left can't sign in or be given anything. Their record is kept, and an entry on it can still be undone.
- Days follow the store's time zone, which is UTC until a supervisor sets it. A change of time zone leaves each piece's date alone.
- Sizes are saved in capitals, and each garment can have up to 500. One can be removed only while there are none of it on the shelf and it has no requests, and comes back if an undo returns one.
- A delivery names each size only once.
- Next month is the next calendar month. What could be claimed is all that workers could draw by its last day, including what's free already.
- Next month counts each issue request in the size asked for, and the rest of what that worker could claim in their usual size. Each exchange request adds one in its size. Both kinds count as free today.
- Next month counts an exchange request even if its piece comes free before the month ends, since the worker could take both.
- Next month's figures leave out other exchanges, and those who have left. What could be claimed in an unknown size is shown apart, and isn't in the order list.
- In the order list, a size such as 9.5 or 32R has an apostrophe before it, so that a spreadsheet doesn't turn any size into a date.
- A job can be removed only when nobody who is still here has it.
- A form in a dialog closes by Cancel or Escape, and not by a click beside it.

Moves:
- Whoever may undo an issue can move its piece to another worker who is still here, even from the record of someone who has left. The choice shows names and email addresses, and leaves out whoever is choosing.
- Only a piece that was issued at the counter today from available stock, and has no exchange, can be moved or has a Move button. That goes by the piece's date, even if the time zone has changed since.
- A piece that was held for a request when it was issued has no Move button. A move of it is refused, whoever it's to, and says why. Its issue can still be undone.
- If an issue took both held and available pieces, as many as were available can be moved. One from available stock stays movable, even after a move of it has ended a request. A piece that was issued before the store recorded which were held counts as available.
- A move is refused if the piece has changed since it was shown. Its form stays open to say so.
- The piece leaves the first record as if its issue had been undone. It's on the second as an issue made now, in the same size, and can be exchanged, undone or moved again.
- A move works even if none of that size is available, or the size has been removed, which it doesn't bring back.
- The second worker's oldest issue request for that garment and size ends, whether or not it's ready. Only then do any others end that no longer fit.
- The log shows an undo (+1) under the first worker and an issue (−1) under the second, both made by whoever moved it.

Requests:
- A request is for one piece in a size that the store carries, even one that's in stock, and for someone who is still here. It's for an issue, or for the exchange of a particular piece. Asking for two makes two requests, or neither.
- A piece can have one exchange request, made before its anniversary. On that day it becomes an issue request, and keeps its place and the day that it was asked.
- A request uses no allowance, moves no stock, isn't logged, and leaves the usual size alone. It keeps no note, so the damage is noted when the exchange is handed over.
- The shelf's count includes what's held. If a count finds fewer, the newest requests wait again.
- Handing over is an ordinary issue or exchange, on the day that it's collected. If too few can be taken, it's refused whole, and says so if pieces are being held.
- Hand over ends the very request that was pressed. An issue from the worker's record fills their ready issue requests in that size, oldest first, and takes the rest from what's available.
- An exchange takes the piece that's held for it, if it's that size, or else an available one. It ends its request either way.
- Hand over is refused if its request isn't ready, or has ended or become an issue request since it was shown. Its form stays open to say so.
- A worker's requests end when they leave or their invitation is withdrawn. An exchange request ends when its piece's issue is undone.
- If a worker has more issue requests for a garment than they can draw, the newest end until the rest fit. That goes for any reason, including an anniversary, a change of time zone, and a supervisor's cut in their own allowance.
