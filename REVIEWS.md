# Reviews

## 2027-01-07: independent review
**No bug was found.** One thing that README.md called proved was only partly so (see Claims).

### What was tried
All of it ran against the real server and Postgres.
- **Numbers:** about 7,400 ordinary boards for their symmetry, crowded and one-tail boards, the largest board, and odd JSON numbers.
- **Text:** names of 200 emoji, control characters, quotes and look-alikes, through saving, filtering, paging and the sheet. Odd ids, codes and paths.
- **Strangers and browsers:** another member's layout, a removed member, a stale cookie, another site's POST and link, and redirects from the sign-in form.
- **Repeats and races:** 16 saves with one key, keys repeated after a delete or a removal, 40 members saving, joining and leaving at once, and races for the last place in both quotas. Joining was raced 1,000 times against a removal and 1,000 against the club's closing, since the tests try few orders. Nobody was left inside.
- **Failures:** 400 saves, each retried under its key while the database's connections were being cut. Each was saved exactly once.
- **Size:** 10,000 of the largest layouts in one account, and a small club among 300,000 layouts. The slowest page of a list took 0.17 s.
- **Not tried:** a browser or a printer, since there was none. Nobody has yet seen the sheet on paper.

### Claims
Slips were planted to see what the claims permit.
- Closing a club without the organizer's check left every claim true. New claims now refuse that.
- Letting every member in as an organizer still leaves them true. Tests catch it, and README.md says so.
- Reading a club's layouts outside the transaction that let the caller in was refused.

### For the owner to decide
SPEC.md allows each of these, so they were left as they are. The likeliest to hurt someone come first. The owner has since had 1, 2, 3 and 5 changed, and accepted the rest. NOTES.md has today's rules.
1. **A crowded board gets tails that can't be cut.** A 2 in board with 8 tails, a ratio of 3 and a smallest pin of 1/4 in gets tails of 1/64 in. It's marked `pins_widened`, and the sheet says only that the tails were narrowed. It could be refused instead, or tails could have a minimum.
2. **A half-pin can be far smaller than the smallest pin, with no warning.** A 1 in board with one tail, a ratio of 31 and a smallest pin of 1/4 in gets half-pins of 1/64 in, marked `as_asked`. They could be held to half the minimum.
3. **A browser can't sign out.** Whoever prints from a shared computer leaves it signed in for 30 days. The next person can read their layouts, and gets a 404 in JSON for a sheet of their own. The sheet could have a button to sign out, or its form could begin a shorter session.
4. **Anyone who gets hold of a club's code can look and leave.** They can read every member's layouts, and once they've left, the club's lists don't show that they came. Leaving also ends the code for those who were invited. The organizer could approve each member instead.
5. **Many joints are a sixty-fourth off being symmetrical.** That was 44% of boards from 2 to 24 in with 2 to 8 tails, such as 382/64 with 5 tails at a ratio of 2.5, whose pins are 22, 22, 21 and 22. It matters to someone who marks from the other edge. The odd sixty-fourth could go to the middle piece, a little further from the ratio.
6. **The quota doesn't bound the disk that one account uses.** The reply to a save with an `Idempotency-Key` is kept for a day, even if the layout is deleted. Saving and deleting the largest layout added 1 MB a second, where a full quota is about 120 MB. Anyone may sign up, so a public service needs a rate limit, here or in its proxy.
7. **The first start after upgrading from the first release can be slow.** It checks every stored layout before it serves, which took 135 s for 300,000 ordinary layouts and 20,000 of the largest.
8. **Layouts' ids show how many the others have saved in all,** as NOTES.md says.

## 2027-01-07: second review, after sloped joints and `half_pin`
**No bug was found.** README.md called three things proved that are partly only tested (see below).

### What was tried
All of it ran against the built server and Postgres. Boards are given as width, tail count, ratio and smallest pin.
- **Numbers:** 120,000 square and sloped boards, with and without `half_pin`, many at the edge of refusal, checked against the tickets in exact fractions. Odd JSON numbers, and repeated, misspelled and misplaced fields.
- **Sheets:** 1,337 layouts were saved, reopened and measured: the table, the labels, the shaded area, and each line across the joins. The largest boards saved and printed in 20 ms or less.
- **Strangers and browsers:** an outsider and a member who had left, at layouts and sheets. Signing in and out at odd paths, from another site, and on top of someone else's session.
- **Text:** look-alike names and 200-character ones, filtered and paged one at a time.
- **Repeats and races:** 16 saves with one key, that key with another `half_pin`, 400 saves by one member from 40 callers, and 30 members joining and saving at once.
- **Restarts:** 800 saves, each retried under its key, while the server was killed and its connections cut six times. Each was saved exactly once.
- **Upgrades:** the releases from before slopes and before `half_pin` kept serving while this one started on their database. Their layouts, sheets and retried saves stayed the same byte for byte.
- **Not tried:** a browser or a printer, since there was none. Nobody has yet seen the sheet on paper.

### Claims
These slips were planted together in a copy, and every claim was still proved. README.md now says that each job is only tested.
- Saving refused every board with a `half_pin`. "Refused exactly when" is proved of /calculate alone.
- A refusal gave a width that was a sixty-fourth too much.
- A member who left a club removed everyone else instead, and set its code. Whoever joined became an organizer.
- A saved row left out its `half_pin`. README.md already said that reopening is only tested.

### For the owner to decide
None of these breaks SPEC.md or NOTES.md. The likeliest to hurt someone come first. The owner has since accepted 1, and had 4 changed.
1. **A half-pin that the ticket allows can be refused.** 384, 4, 3, 16 with a `half_pin` of 7 gets 422 `half_pin_too_small`.
2. **A rollback to before slopes prints a sloped layout as a square one, with no warning.** 400, 4, 3, 8 with a `half_pin` of 20, a thickness of 48 and a slope of 8 prints square marks and no baseline. README.md tells whoever runs the server, but the maker at the printer isn't told. Such a rollback could be ruled out.
3. **An old lopsided layout's sheet doesn't say that it's lopsided.** 382, 5, 2.5, 8 from before rule 7 has pins 22, 22, 21, 22. Its sheet looks like a new one, so a maker who has learned to use either edge will be a sixty-fourth off. It could have a warning.
4. **The advice in a refusal can lead to another refusal.** 128, 8, 3, 16 with a `half_pin` of 8 needs 256, and is told to "use narrower half-pins or a smaller pin". Narrower ones get `half_pin_too_small`. Four tails would fit, but "use fewer tails" is only said of a square board without a `half_pin`.
5. **On thin wood the sheet names a slope that it doesn't draw.** A thickness of 12 and a slope of 8 are drawn at 1 in 6, and 4 and 20 at 1 in 4. The sheet gives the slope asked for and the run, as the ticket says. A bevel set to that slope misses the baseline's mark by under a sixty-fourth. The sheet could give the drawn slope too.

## 2027-01-07: third review, of accounts, several copies and restores
**No bug was found.** This one left the numbers and the sheet's drawings to the second review. It didn't check the claims against README.md.

### What was tried
All of it ran against the real server and Postgres.
- **Accounts:** 30 odd names and 12 odd passwords, through both JSON and the sign-in form. Two password changes raced with four logins, 25 times, and only the winner's session was left. Sessions were aged to either side of 30 days. A session's last use is only recorded about once a minute, which can change which one a 21st ends.
- **Browsers' headers and a proxy:** other cookies, `Origin: null`, links from another site, and signing in, printing and signing out with `HOSTS` and `STET_BEHIND_PROXY=https`.
- **Lists:** clubs with the same name, paged one at a time, another list's `after`, and odd limits and filters.
- **Keys:** one `Idempotency-Key` across routes, members and a password change, and on starting, joining and leaving a club. A repeated removal didn't remove someone who had joined again.
- **Three copies on one database:** they started together on an empty schema, and took 3,000 saves from 60 members at once. Each of 100 keys, sent to all three at once, saved one layout. A removal or a sign-out at one held at once at the others, and so did the limit of 100 clubs.
- **A failing database:** it went silent, and it lost its answer to 20 commits. Each of those saves got 503 "it may have been done", and was stored once.
- **Another writer:** the database refused all ten bad rows, such as arrays with nulls or shifted bounds.
- **A dump and restore:** square, sloped and `half_pin` layouts and their sheets came back byte for byte.
- **A large club:** 301 members with 150,000 layouts, paged to the end while they saved. None was repeated, and the slowest page took 0.16 s. It closed cleanly during 300 saves.
- **Not tried:** a browser or a printer, since there was none. Nobody has yet seen the sheet on paper.

### For the owner to decide
An owner could fairly accept each of these. The likeliest to hurt someone come first. The owner has since had 1, 2, 5 and 6 changed.
1. **A new password doesn't shut out someone who had your session.** Eve finds Ann signed in at a shared computer, and joins her to Eve's club. Ann changes her password, and Eve still reads the layouts that Ann saves afterward. The only sign is one more entry in `GET /clubs`, which can have the same name as Ann's own club. A code that Eve made for Ann's club still works too. Joining could ask for the password.
2. **Restoring a backup undoes sign-outs and removals, and README.md doesn't warn of it.** After a plain `pg_restore`, a cookie that had been signed out opened its sheet, and a removed member read the club's layouts. A lost layout's id went to the next one saved, so an old link shows another joint. Marking the restore as a copy (`stet doc SQL-OPERATIONS.backups`) ended the sessions. README.md could give that step, and say to repeat the removals.
3. **One member can pass for another.** "bob" and "bоb", with a Cyrillic о, can both sign up and join a club. Its list of layouts gives only `saved_by`, so theirs look the same. The organizer could also remove the wrong one.
4. **A club whose organizer forgets their password can't be run.** Nobody else can make a code or remove a member, and the organizer's layouts stay on show. The members can only leave and start another. A club could have a second organizer.
5. **A filter that isn't understood lists everything.** `GET /layouts?project=` and `?Project=Desk` give every project's layouts with 200, though `?project=%20` gets 400. A club's list ignores `?project=Desk`. A script that deletes what it lists would delete them all. These could get 400.
6. **Signing in at a mistyped sheet ends in JSON.** `/layouts/12x/sheet` shows the form, but the right password gets a 404 in JSON, and doesn't sign in. At a number that has no layout, it leads on to the sheet's address as usual.
