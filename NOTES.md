# Notes

## Open questions
- **Should demoting a supervisor who has already left take the roles from waiting invitations again?** It does, since only a supervisor who never accepted is an exception. The alternative is to leave them alone, as that supervisor couldn't sign in.

## Rules that always hold
Who may see and do what:
- A worker sees only their own record, and can change nothing but their own sizes.
- A storekeeper sees every record, the shelf and the log. They record issues, exchanges, deliveries and stock counts.
- Only a supervisor sets allowances, sees next month's claims, and manages people.
- Nobody records an issue, an exchange or a correction for themselves, whatever their role. So another storekeeper or a supervisor serves the storekeeper.
- People join only by invitation.
- Once a supervisor who could sign in is demoted or has left, no invitation that was waiting gives more than a worker's access, unless a supervisor gives it a role afterwards.

The allowance:
- No issue at the counter, and no earlier issue dated the day that it's entered, takes a worker over their allowance for the preceding twelve months, counting every slip on their record.
- Each piece comes free on its own anniversary.
- An exchanged garment keeps the date of the one it replaces, so an exchange uses none of the allowance.
- No piece is exchanged on or after its anniversary, by the store's days.
- An issue is dated the day that it's recorded. Only a supervisor can enter an earlier one.

The shelf:
- Nothing is handed out that isn't on the shelf.
- Each issue, exchange and undo is in the log, under its worker, with the garment, size and quantity that their record has.
- What's on the shelf is what the log adds up to. The log says who made each entry, and is never rewritten.

## Other rules
- A worker's allowance is their job's, unless they've been given their own. With neither, they can draw nothing.
- A supervisor may set their own allowance, but someone else has to issue it.
- A piece from February 29 comes free on March 1.
- Cutting an allowance takes nothing back. The worker draws again once they're under the new limit.
- A worker's usual size is the last that they were given or chose. An earlier issue counts from the start of its day at the store.
- A storekeeper can set anyone's usual size, and that isn't logged.
- A worker can see which sizes the store carries, and whether their usual size is out of stock, but no counts.
- An exchange may be for another size of the same garment. The damaged piece doesn't go back on the shelf.
- A piece that has come free has no Exchange button. An exchange that's sent anyway is told that the piece needs an issue. Its earlier exchanges can still be undone.
- A piece's latest issue or exchange can be undone, which returns the garment to the shelf, even after a count. A storekeeper has 24 hours to do that, and a supervisor has no limit.
- A supervisor can enter an earlier issue, from the last twelve months. It takes nothing off the shelf, and only a supervisor can undo it.
- An earlier issue that's dated before today is recorded whatever the allowance, even if the worker has none, and counts like any other piece. The supervisor is told if it leaves the worker over today's allowance. The worker draws again once they're under the limit.
- The sign-in screen tells someone with no account to ask a supervisor.
- Only a supervisor can change a name.
- Someone who has been invited can be served before they accept, and their invitation then can't be withdrawn.
- Inviting an address again sends a new link, and sets the role, and any job, that the form gives. It's refused under another name.
- When a supervisor is demoted or marked as left, every storekeeper and supervisor who has yet to accept becomes a worker, whoever invited them, and even if they've been marked as left. Their links, jobs and records stay, and whoever made the change is told their names. That doesn't happen if the supervisor never accepted, or is marked as left a second time.
- Someone who has left can't sign in or be given anything. Their record is kept, and an entry on it can still be undone.
- Days follow the store's time zone, which is UTC until a supervisor sets it. A change of time zone leaves each piece's date alone.
- Sizes are saved in capitals, and each garment can have up to 500. One can be removed only while there are none of it on the shelf, and comes back if an undo returns one.
- A delivery names each size only once.
- Next month is the next calendar month. What could be claimed is all that workers could draw by its last day, including what's free already.
- Next month's figures leave out exchanges and those who have left. What could be claimed in an unknown size is shown apart, and isn't in the order list.
- In the order list, a size such as 9.5 or 32R has an apostrophe before it, so that a spreadsheet doesn't turn any size into a date.
- A job can be removed only when nobody who is still here has it.
- A form in a dialog closes by Cancel or Escape, and not by a click beside it.
