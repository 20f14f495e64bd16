# Dovetail Layout Calculator

An HTTP service that lays out hand-cut dovetails in whole sixty-fourths of an inch. Members save layouts by project, print full-size marking sheets, and see the layouts of the others in their clubs. SPEC.md is the brief, and NOTES.md has the rules that were added since.

## Running it
Build it with `stet build`, which writes tmp/main, or `stet release`, which writes a release to out/. It needs Postgres 14 or later, and creates its tables as it starts.

    DATABASE_URL=postgres://localhost/dovetails tmp/main

To try it on a development database instead, run `kit/bin/with-database tmp/main`.

It listens on 127.0.0.1:8080, unless you set `HOST` or `PORT`. In production, set `HOSTS` to its host names, and put it behind a TLS proxy with `STET_BEHIND_PROXY=https`. Anyone may sign up and saves have no rate limit, so **a public service needs a rate limit in its proxy.**

When you upgrade from a release from before layouts had to be symmetrical, stop its copies first. Once this one has started, the database refuses their thin or lopsided layouts, and those saves get 500. A release from before sloped joints still runs on this one's database, but shows and prints a sloped layout as a square one with the widths of its end. One from before `half_pin` also runs on it, and shows and prints each layout as it was saved, but leaves `half_pin` out of its board. Leave no copy running of a release that asks for no password to join a club or make its code.

## Backing up and restoring
Take a backup at any time, even while the server runs. It has everyone's layouts and the hashes of their passwords, so keep it private.

    pg_dump -Fc -f dovetails.dump "$DATABASE_URL"

To restore it, stop every copy of the server. Make an empty database that the server's role owns, as with `createdb -O ROLE NAME`, and set `DATABASE_URL` to it. Then run both of these, **before any copy starts on it:**

    pg_restore --no-owner --single-transaction -d "$DATABASE_URL" dovetails.dump
    psql -d "$DATABASE_URL" -c "update st_origin set is_copy = true"

Now start the server. The second command marked the data as a copy, so that start ends every session and club code in it. Members sign in again, and organizers make new codes. Start this release or a later one, since an earlier one would use up the mark and keep the codes. Set the mark after any other kind of restore too, such as from a snapshot. An ordinary restart or upgrade needs no mark, and ends no session or code.

A restore undoes everything else that happened since the backup, so tell the members:
- **Removals, departures and password changes since the backup must be repeated.** So must closing a club or deleting a layout. Until then, whoever was removed or left is back in their club and can read its layouts, and an old password works again.
- **A lost layout's id can be reused.** Layouts saved since the backup are gone, so an old link to one may show a different joint.

## Using it
**Every length is in sixty-fourths,** so a 6 in board is 384 and a 1/8 in pin is 8. `ratio` is a tail's width divided by a full pin's. Sign up, and lay out a board:

    curl -c cookies 127.0.0.1:8080/signup --json '{"name": "ann", "password": "sharp chisels only"}'
    curl -b cookies 127.0.0.1:8080/calculate --json '{"width": 384, "tail_count": 4, "ratio": 3, "min_pin": 8}'

```json
{"board": {"width": 384, "tail_count": 4, "ratio": 3.000, "min_pin": 8}, "fit": "as_asked",
 "half_pins": [12, 12], "tails": [72, 72, 72, 72], "pins": [24, 24, 24],
 "marks": [12, 84, 108, 180, 204, 276, 300, 372]}
```

Each list runs from left to right, and `marks` are measured from the left edge. A new layout reads the same from either edge. `min_pin` is the least for every tail and full pin, and half of it for a half-pin. `fit` is `pins_widened` if the ratio would have made the pins smaller than that, and `tails_widened` if it would have made the tails so. A board that has no room for its pieces gets 422, with the code `too_narrow`, the width that it would need, and the changes that could each make it fit.

For a sloped joint, add both the pin board's `thickness` (1 to 384) and a `slope` (2 to 20, where 8 is 1 in 8). The four lists are then measured at the tail board's end, where a tail has to be at least `min_pin` and two runs. The `run` is how far each side of a tail moves inward on its way to the baseline. With `"thickness": 48, "slope": 8`, the reply above also has:

```json
{"run": 6, "baseline": {"half_pins": [18, 18], "tails": [60, 60, 60, 60], "pins": [36, 36, 36],
                        "marks": [18, 78, 114, 174, 210, 270, 306, 366]}}
```

To choose the width of both half-pins, add a `half_pin`. On a sloped joint that's their width at the end. The tails and full pins share the wood between them, and `ratio` and `fit` are about those alone. A board of 400 with 4 tails, a ratio of 3 and `"half_pin": 20` gets tails of 72 and pins of 24. **A `half_pin` still has to be at least half of `min_pin`,** or it gets 422 with the code `half_pin_too_small`.

Save a layout, and then open http://127.0.0.1:8080/layouts/1/sheet in a browser, sign in there and print at 100%. At a shared computer, press "Sign out" afterward.

    curl -b cookies 127.0.0.1:8080/layouts --json '{"project": "Tool chest", "name": "Sides", "board": {"width": 384, "tail_count": 4, "ratio": 3, "min_pin": 8}}'

| Route | JSON body | What it does |
|-|-|-|
| `POST /signup`, `POST /login` | `name`, `password` | Begins a session, which is kept in a cookie |
| `POST /logout` | | Ends it |
| `POST /password` | `old_password`, `new_password` | Changes your password, and ends your other sessions |
| `POST /calculate` | `width`, `tail_count`, `ratio`, `min_pin`, and perhaps `half_pin`, and `thickness` with `slope` | Lays out a board, and saves nothing |
| `POST /layouts` | `project`, `name`, `board` | Lays out a board, and saves the layout |
| `GET /layouts`, `GET /layouts?project=Desk` | | Lists your layouts, newest first |
| `GET /projects` | | Lists your projects, and counts their layouts |
| `GET /layouts/:id`, `GET /layouts/:id/sheet` | | Reopens one of yours, or shows its marking sheet |
| `DELETE /layouts/:id` | | Deletes it |
| `POST /clubs` | `name` | Starts a club, with you as its organizer |
| `POST /clubs/:club/code` | `password` | Gives the organizer a new code to hand out |
| `POST /clubs/join` | `code`, `password` | Joins a club, **whose members can then see all of your layouts** |
| `GET /clubs`, `GET /clubs/:club/members` | | Lists your clubs, or the members of one |
| `GET /clubs/:club/layouts` | | Lists its members' layouts, newest first |
| `GET /clubs/:club/layouts/:id`, `GET /clubs/:club/layouts/:id/sheet` | | Opens one, or shows its marking sheet |
| `DELETE /clubs/:club/members/:id` | | Leaves the club, or lets the organizer remove someone |
| `DELETE /clubs/:club` | | Lets the organizer close the club |
| `POST /layouts/:id/sheet/logout`, `POST /clubs/:club/layouts/:id/sheet/logout` | | A sheet's "Sign out" button. Ends the session, and leads back to the sheet |
| `GET /healthz` | | Says whether the server is up |

Joining a club and making its code take your own `password`, so that someone who finds you signed in can't do either. A wrong one gets 403 with the code `bad_password`.

A list is `{"items": […], "next": "…"}`. For its next page, pass `next` as `?after=`, and for a shorter one pass `?limit=`. A list of layouts takes nothing else, apart from `project` on your own. Any other parameter, or an empty `project`, gets 400 with its name in `field`. To retry a save without saving twice, send the same `Idempotency-Key` header.

## What's proved, and what's tested
The numbers are those of the rules in NOTES.md. The proofs can't see what a SQL statement does, so what's stored and read back is checked by the database or only tested.

### The calculation (1 to 4)
These are proved in src/layout.stet, for every board within the limits. A sloped joint is measured at its end, unless the line says otherwise. An *exact width* is what the ratio gives a piece before rounding. With a `half_pin`, it's a share of the wood between the half-pins.
- The tails, the pins and both half-pins add up to exactly the board's width, and each is at least a sixty-fourth.
- The half-pins are equal, and exactly the `half_pin` if there is one. No two tails differ by more than a sixty-fourth, and nor do any two full pins.
- Every full pin is at least the minimum, `min_pin`, and each half-pin at least half of it. No tail is under the *least tail*, which is the minimum, plus two runs if the joint is sloped.
- The marks fall exactly between the pieces.
- The calculation refuses a board exactly when no widths at all could meet those rules. If the `half_pin` is under half of the minimum, that's the reason. Otherwise the board is too narrow, and the calculation finds the least width that would do.
- For a board that's too narrow, fewer tails, narrower half-pins, a smaller pin or a slope that's nearer to square is found to help exactly when some such change, by itself, gets a layout.
- The widths and the marks are the same from either edge, and no board is refused for the sake of that.
- `fit` is `pins_widened` exactly when a pin's exact width is under the minimum, and `tails_widened` exactly when a tail's is under the least tail. But a single tail between chosen half-pins is always `as_asked`.
- When it's `as_asked`, every piece but a chosen half-pin is within a sixty-fourth of its exact width. With a `half_pin`, if the exact widths of a tail and a pin are both whole, they're kept.
- When it's `pins_widened`, every full pin is the minimum, and a half-pin that wasn't chosen is half of that, rounded up. When it's `tails_widened`, every tail is the least tail. A widened piece in the joint's middle is a sixty-fourth more than that, just where symmetry needs it.
- Whatever the fit, a half-pin that wasn't chosen is within a sixty-fourth of half of each full pin.
- A layout has a run and a baseline exactly when its board is sloped. The run is the thickness divided by the slope, to the nearest sixty-fourth with a half rounded up, and at least 1.
- At the baseline each tail is two runs narrower, each full pin two runs wider and each half-pin one run wider. There too, every tail and full pin is at least the minimum, the pieces add up to the board's width, the marks fall exactly between them, and all read the same from either edge.
- A sloped joint that's `as_asked` has the square joint's widths, unless that would put a tail under the least tail.
- The calculation never panics.

It's also proved that /calculate's handler returns that result, and refuses only when the calculation does. The limits on each number, and that a thickness and a slope come together, are checked as a request is read. These are only tested:
- Reading the request and writing the reply, including a refusal's code, its wording, the width that it names, and that it suggests just the changes that were found to help.
- That the wider pieces go at the ends.

### Saved layouts (1 to 3, and 5)
It's proved that only two functions in src/access.stet can write layouts, one to add and one to delete. The first is only ever given a layout whose widths meet rules 1 to 3. `POST /layouts` gives it what the calculation made of the board that was sent. That saving accepts every board that /calculate does, if the names are valid and the member has room, is only tested.

**The database checks these at each commit,** even when another program writes to it (src/database.stet):
- Every stored layout adds up, has matching half-pins, even pieces and the right marks, and has no full pin that's too small.
- Every new one has widths that meet all of rules 1 to 3. If it's sloped, its baseline is its end moved in by its run, with no tail that's too small.
- A saved layout is never updated.

It's only tested that those checks refuse bad rows and accept good ones. So is that a layout reopens as it was saved, with any `half_pin`, run and baseline, even if an earlier release saved it.

### Who sees and deletes a layout (6)
These are proved for every route, in src/main.stet and src/access.stet:
- You can add and delete only your own layouts. Outside a club, you can read only your own.
- You can read a club's layouts only if you're found among its members, in the same transaction.
- The functions for making a club's code, closing it and removing someone else refuse you unless you were let in as its organizer, in the same transaction.

The proofs trust the server library to say who is signed in, to find a membership, and to limit each statement to the rows that were asked for. They also trust src/access.stet to name the column that has a layout's owner. These are only tested:
- That joining takes the club's latest code, and that each caller is let in with their own role.
- That joining, leaving, removing and closing change the right memberships, even in races. Joining and leaving write to a club without its organizer, so no proof stops them from changing its code or its other members.
- That no reply to an outsider depends on a hidden layout, apart from the counter of ids (see NOTES.md).

### Signing out (7)
It's proved that the function behind the button only succeeds once the library has logged its caller out. The rest is only tested: that the button reaches that function, that the cookie then stops working while other sessions don't, that another site can't press it, and that the 404 page is the same for every sheet.

### A borrowed session (8)
It's proved for every route that the functions for joining a club and for making its code are only called once the library has confirmed that caller's password, in the same request. These are only tested: the replies to a missing, a wrong and a right password, and the limit on guesses. No proof stops the statements that start, leave or close a club from setting a code or adding a member.

### Restoring (9)
It's only tested that a restore ends sessions and codes, and that a restart doesn't. test/server.py runs the commands above on the built server's database.

### Only tested
Accounts, the sign-in form, the quotas, the lists (10) and the marking sheet (5) are only tested. The tests measure the sheet's 6 in line, marks, shading and labels, and follow each sloped line across the joins. They work out from its style that each drawing and the table fit whole on Letter and A4, and that the "Sign out" button is left off the paper. For the width of text, they assume a wide font. They fail on any element or style that src/printout.tests doesn't know. They don't run a browser or a printer, so still check the 6 in line against your rule.
