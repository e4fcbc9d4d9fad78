# Reviews

## January 8, 2027, a second review, at 0cd6776

**Three bugs found.** None loses data or breaks a rule of the store.

### Bugs
1. **The app can't be released as README.md says.**
   - Input: on a clean checkout, the first step of "Putting it online", `stet release --verify --target x86_64-linux-gnu`.
   - Right answer: a release in out/, since README.md tells the owner to ship that.
   - What it did: it exited with 1 and built nothing, saying `FAILED at src/access.tests:21: a release needs each route tested, or listed as :untested`. It names `time_zone/change` and `waiting/ask_for_exchange`. It did so both times, and so did a plain `stet release`. The gate doesn't catch this, since `stet test --thorough` passes that test with a note. Tried by hand, both routes refuse a worker.
2. **An invitation's printed link opens a blank page, when the app is started as README.md says.**
   - Input: start it with `stet run --watch`, as in "Starting it". Sign in on port 8081, invite Ann, and open the link that's printed.
   - Right answer: the "Choose a password" form, since README.md gives those links as the way that everyone else joins.
   - What it did: the link names port 8080, where Chromium's page was still empty after 15 seconds, with no message. It works if 8080 is changed to 8081 by hand. The links from a plain `stet run` work too.
3. **In a narrow window, pressing a job's Edit icon can press Remove.**
   - Input: open Allowances in a window 700 or 390 pixels wide, and click the middle of a job's pencil with a mouse.
   - Right answer: "Edit this job", as in a wide window.
   - What it did: it asked "Remove the job Aaa?", or did nothing if someone has that job. The right half of the pencil presses Remove. On a touch screen 360 to 768 pixels wide, about a fifth of it does, and a tap in the middle works.

### What was tried
The first review covered the counter, races and size, so this one looked elsewhere.
- **README.md's own steps** for starting and releasing it. `stet deploy docker` and the release's verification aren't installed on this machine, so those and out/backup weren't tried.
- **Mail, through a local relay:** 300 invitations while it was down, which all arrived once afterwards, and an address that it refuses. Links that were used, replaced or withdrawn, or whose invitee had left, were all refused.
- **Accounts:** two supervisors demoting each other at once, 200 times, which always left one. Also another's call replayed, a call from another site, staff screens fetched by a worker, a session that ends under an open form, and Back and Forward on a shared computer.
- **Saved data:** a folder reached through a link worked. One that was cut short, damaged, missing its journal or in use by another server was refused, with the reason.
- **In Chromium:** the staff's screens at five widths from 320 to 1,024 pixels, other languages and time zones, numbers such as `1.000`, searches with accents, a reload in mid-form, a job or size removed under an open form, and a choice that's typed but not picked.

### For the owner to decide
Each of these was seen, and NOTES.md allows it or leaves it open. The likeliest to hurt come first.

1. **Should a cut in an allowance warn that it ends requests?** Sue saves a job with 0 boots by mistake, and puts it back to 1 at once. All three boot requests of that job's workers are gone for good, though they were ready. The form says only that nobody has to give anything back, and nothing says who was waiting. An earlier issue that uses up the allowance ends a request silently too.
2. **Should a storekeeper be able to cancel the requests ahead of their own?** Sam is third in line for one pair of boots. He cancels the other two requests, and the pair is held for him. The log has nothing, so whoever hands it over can't tell.
3. **Should a mistyped address be correctable?** The relay refuses an invitation, but People still says Invited, and only the server's output shows the failure. Once that worker has been served, the invitation can't be withdrawn, even after an undo, and no screen changes an address. So they can never see that record.
4. **Should Next month ask for a size that the store has dropped?** Ben's usual size is XS, which is then removed. Next month shows 5 short in XS, with no sign that it's no longer carried.

## January 8, 2027, at 8776a58

**No bug found.**

### What was tried
- **On the built server:** calls by a visitor, a worker and a storekeeper to what isn't theirs. Then 6,000 random changes from six callers at once, with moves, counts and changes of time zone among them. None got a 500, the shelf and each worker's number of pieces agreed with the log, nobody ended over their allowance, and a `kill -9` lost nothing. Also data saved before the waiting list existed, and restarts with ADMIN_EMAIL naming a demoted supervisor, a worker and an invitee.
- **At size:** 2,000 workers, 500 sizes, 20,000 issues and 4,000 requests. Each list came in under 0.1 s, and each screen in under 0.5 s.
- **In Chromium:** Move by mouse, by keyboard and at a phone's width, forms left open during another's change, a delivery form with 500 sizes, and the order list with sizes such as `9.5` and `=1+1`.
- **In scenes:** odd names, addresses, sizes, numbers, dates and time zones; February 29; screens left open past midnight; and a move whose reply is lost, or whose worker has just left.

### For the owner to decide
Each of these was seen. None counts as a bug, since the ticket, README.md or NOTES.md allows it or leaves it open. The likeliest to hurt come first.

1. **Should a worker get their place back after an issue that wasn't theirs?** Ann and then Cy wait for boots in 9, and one pair comes. Sam records it as Ann's handover, but gives it to Bo, and moves it there. Ann now has no boots and no request, and nothing says so. Added again, she's behind Cy. A wrong issue in another size ends her request too, and a move doesn't restore it.
2. **Should Move last as long as Undo?** The ticket's own story still happens if the slip is noticed the next morning. Sam's undo holds the pair for Cy, and the issue to Bo, who's wearing it, is refused.
3. **Should a move go over the allowance?** This is the open question in NOTES.md. If Bo's boots are already drawn, the move is refused, so Ann stays charged for a pair that Bo has.
4. **Should Waiting show email addresses, as Move does?** Two workers named Ann who wait for boots in 9 have identical rows and Hand over forms. Only opening each record tells them apart, and the wrong handover leads to 1.
5. **Should Undo warn that the size has been counted since?** One pair is issued by mistake and stays on the shelf, a count finds 1, and the issue is undone. The shelf says 2, and two waiting workers are both told that theirs is ready. README.md says to count again, but the screen doesn't.
6. **Is one person with two accounts acceptable?** Sue invites her second address as a supervisor, accepts, and each account issues to the other. That account is still a supervisor after Sue is marked as left. A worker who's marked as left and invited at a new address also starts with a whole allowance.
7. **Does a wrong server clock need guarding against?** Set back across an anniversary, it brings back an exchange request that had ended, and leaves an issue request for someone who can draw nothing. Boots issued while it was two years fast count for three years.
8. **Should the log keep the order in which things happened when the time zone changes?** Sam issues a shirt at 02:00 UTC on March 1, Sue sets America/Chicago, and Sam undoes it. The history has the undo on February 28, before its issue, and Log has no link to March until the store's midnight.
