# Reviews

## January 8, 2027, at 8776a58

**No bug found.**

### What was tried
- **On the built server:** calls by a visitor, a worker and a storekeeper to what isn't theirs. Then 6,000 random changes from six callers at once, with moves, counts and changes of time zone among them. None got a 500, the shelf and each worker's number of pieces agreed with the log, nobody ended over their allowance, and a `kill -9` lost nothing. Also data saved before the waiting list existed, and restarts with ADMIN_EMAIL naming a demoted supervisor, a worker and an invitee.
- **At size:** 2,000 workers, 500 sizes, 20,000 issues and 4,000 requests. Each list came in under 0.1 s, and each screen in under 0.5 s.
- **In Chromium:** Move by mouse, by keyboard and at a phone's width, forms left open during another's change, a delivery form with 500 sizes, and the order list with sizes such as `9.5` and `=1+1`.
- **In scenes:** odd names, addresses, sizes, numbers, dates and time zones; February 29; screens left open past midnight; and a move whose reply is lost, or whose worker has just left.

### For the owner to decide
Each of these was seen. None counts as a bug, since the ticket, README.md or NOTES.md allows it or leaves it open. The likeliest to hurt come first.

1. **Should a worker get their place back after an issue that wasn't theirs?** Ann and then Cy wait for boots in 9, and one pair comes. Sam records it as Ann's handover, but gives it to Bo, and moves it there. Ann now has no boots and no request, and nothing says so. Added again, she's behind Cy. A wrong issue in another size ends her request too, and a move doesn't restore it.
2. **Should Move last as long as Undo?** The ticket's own story still happens if the slip is noticed the next morning. Sam's undo holds the pair for Cy, and the issue to Bo, who's wearing it, is refused.
3. **Should a move go over the allowance?** This is the open question in NOTES.md. If Bo's boots are already drawn, the move is refused, so Ann stays charged for a pair that Bo has.
4. **Should Waiting show email addresses, as Move does?** Two workers named Ann who wait for boots in 9 have identical rows and Hand over forms. Only opening each record tells them apart, and the wrong handover leads to 1.
5. **Should Undo warn that the size has been counted since?** One pair is issued by mistake and stays on the shelf, a count finds 1, and the issue is undone. The shelf says 2, and two waiting workers are both told that theirs is ready. README.md says to count again, but the screen doesn't.
6. **Is one person with two accounts acceptable?** Sue invites her second address as a supervisor, accepts, and each account issues to the other. That account is still a supervisor after Sue is marked as left. A worker who's marked as left and invited at a new address also starts with a whole allowance.
7. **Does a wrong server clock need guarding against?** Set back across an anniversary, it brings back an exchange request that had ended, and leaves an issue request for someone who can draw nothing. Boots issued while it was two years fast count for three years.
8. **Should the log keep the order in which things happened when the time zone changes?** Sam issues a shirt at 02:00 UTC on March 1, Sue sets America/Chicago, and Sam undoes it. The history has the undo on February 28, before its issue, and Log has no link to March until the store's midnight.
