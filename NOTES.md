# Notes

## Open questions
- **May a piece be exchanged after its anniversary?** The brief sets no limit, so it may, any number of times. The replacement keeps the old date, and so uses none of the allowance. A worker who hands in old pieces therefore gets new ones on top of their whole allowance. The alternative is to treat that as an issue.
- **What is "next month"?** It's taken to be the next calendar month. What could be claimed is all that workers could draw by its last day, so it includes what's free already and hasn't been drawn.
- **Who serves the storekeeper?** Another storekeeper or a supervisor, since a supervisor can do all that a storekeeper can. A supervisor may set their own allowance, but someone else has to issue it.
- **When does a piece from February 29 come free?** On March 1, once twelve full months have passed.
- **Should people be able to create their own accounts?** They can, under any name, and the app can't tell that two accounts are one person's. So a storekeeper whose second account is given a job can issue to it, and a supervisor can arrange that alone. Allowing only invitations (share/joining.stet) would leave just the supervisor's way.
- **Should a supervisor's invitations end when they're demoted or leave?** They don't. One who had invited their own second address as a supervisor can use that link for a week, and get back in. Until that's decided, look through People when removing a supervisor.
- **Should an undo return stock that has been counted since?** It does. That's right if the garment was handed out, but if it never left the shelf, the count had it already, and the shelf shows one too many until the next count. The alternative is to ask at each such undo.
- **Should a change of time zone move an anniversary?** Pieces keep their dates, so a supervisor who changes the zone can free them up to 26 hours sooner. The alternative is to fix the zone at the first issue.

## Rules that always hold
Who may see and do what:
- A worker sees only their own record, and can change nothing but their own sizes.
- A storekeeper sees every record, the shelf and the log. They record issues, exchanges, deliveries and stock counts.
- Only a supervisor sets allowances, sees next month's claims, and manages people.
- Nobody records an issue, an exchange or a correction for themselves, whatever their role.

The allowance:
- No issue at the counter, and no earlier issue dated the day that it's entered, takes a worker over their allowance for the preceding twelve months, counting every slip on their record.
- Each piece comes free on its own anniversary.
- An exchanged garment keeps the date of the one it replaces, so an exchange uses none of the allowance.
- An issue is dated the day that it's recorded. Only a supervisor can enter an earlier one.

The shelf:
- Nothing is handed out that isn't on the shelf.
- Each issue, exchange and undo is in the log, under its worker, with the garment, size and quantity that their record has.
- What's on the shelf is what the log adds up to. The log says who made each entry, and is never rewritten.

## Other rules
- A worker's allowance is their job's, unless they've been given their own. With neither, they can draw nothing.
- Cutting an allowance takes nothing back. The worker draws again once they're under the new limit.
- A worker's usual size is the last that they were given or chose. An earlier issue counts from the start of its day at the store.
- A storekeeper can set anyone's usual size, and that isn't logged.
- A worker can see which sizes the store carries, and whether their usual size is out of stock, but no counts.
- An exchange may be for another size of the same garment. The damaged piece doesn't go back on the shelf.
- A piece's latest issue or exchange can be undone, which returns the garment to the shelf. A storekeeper has 24 hours to do that, and a supervisor has no limit.
- A supervisor can enter an earlier issue, from the last twelve months. It takes nothing off the shelf, and only a supervisor can undo it.
- An earlier issue that's dated before today is recorded whatever the allowance, even if the worker has none, and counts like any other piece. The worker draws again once they're under the limit.
- Anyone can create an account, and starts as a worker with no allowance. Only a supervisor can change a name.
- Someone who has been invited can be served before they accept, and their invitation then can't be withdrawn.
- Inviting an address again sends a new link, and sets the role, and any job, that the form gives. It's refused under another name.
- Someone who has left can't sign in or be given anything. Their record is kept, and an entry on it can still be undone.
- Days follow the store's time zone, which is UTC until a supervisor sets it.
- Sizes are saved in capitals, and each garment can have up to 500. One can be removed only while there are none of it on the shelf, and comes back if an undo returns one.
- A delivery names each size only once.
- Next month's figures leave out exchanges and those who have left. What could be claimed in an unknown size is shown apart, and isn't in the order list.
- In the order list, a size such as 9.5 or 32R has an apostrophe before it, so that a spreadsheet doesn't turn any size into a date.
- A job can be removed only when nobody who is still here has it.
- A form in a dialog closes by Cancel or Escape, and not by a click beside it.
