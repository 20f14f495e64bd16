# Dovetail Layout Calculator

This is an HTTP service for furniture makers who cut dovetails by hand. You give it a board's width and the joint that you want. It gives you every pin and tail in whole sixty-fourths of an inch, adding up exactly to the board, and a full-size sheet to mark the wood from. You can save layouts by project, and share them with a woodworking club.

## Your first dovetail
You need Stet, curl, and Postgres 14 or later installed. In this folder, build the server and start it on a development database:

    stet build
    kit/bin/with-database tmp/main

In another terminal in the same folder, sign up and lay out a board. **Every length is in sixty-fourths,** so this is a 6 in board with four tails. Each tail is three times as wide as a pin, and the smallest pin that you can chop is 1/8 in.

    curl -c tmp/cookies 127.0.0.1:8080/signup --json '{"name": "ann", "password": "sharp chisels only"}'
    curl -b tmp/cookies 127.0.0.1:8080/calculate --json '{"width": 384, "tail_count": 4, "ratio": 3, "min_pin": 8}'

```json
{"board": {"width": 384, "tail_count": 4, "ratio": 3.000, "min_pin": 8}, "fit": "as_asked",
 "half_pins": [12, 12], "tails": [72, 72, 72, 72], "pins": [24, 24, 24],
 "marks": [12, 84, 108, 180, 204, 276, 300, 372]}
```

Each list runs from left to right, and the `marks` are measured from the left edge. Now save the layout:

    curl -b tmp/cookies 127.0.0.1:8080/layouts --json '{"project": "Tool chest", "name": "Sides", "board": {"width": 384, "tail_count": 4, "ratio": 3, "min_pin": 8}}'

The reply has its `id`, which is 1 on a new database. Open http://127.0.0.1:8080/layouts/1/sheet in a browser, and sign in there as ann. Print the sheet at 100%, and **check its 6 in line against your rule** before you mark any wood. At a shared computer, press "Sign out" afterward.

## Other joints
**When the ratio doesn't fit.** `min_pin` is the least width for every tail and full pin, and half of it is the least for a half-pin. If the ratio would make the pins or the tails smaller, they're widened, and `fit` says `pins_widened` or `tails_widened`. A board that has no room for its pieces gets 422 with the code `too_narrow`. The reply gives the width that it would need, and the changes that could each make it fit.

**A sloped joint.** Add both the pin board's `thickness` (1 to 384) and a `slope` (2 to 20, where 8 is 1 in 8). The four lists are then measured at the tail board's end. The `run` is how far each side of a tail moves inward on its way to the baseline, so at the end a tail needs `min_pin` and two runs. With `"thickness": 48, "slope": 8`, the reply above also has:

```json
{"run": 6, "baseline": {"half_pins": [18, 18], "tails": [60, 60, 60, 60], "pins": [36, 36, 36],
                        "marks": [18, 78, 114, 174, 210, 270, 306, 366]}}
```

**Half-pins of your own width.** Add a `half_pin`, which on a sloped joint is their width at the end. The tails and full pins share the wood between them, and `ratio` and `fit` are about those alone. A board of 400 with 4 tails, a ratio of 3 and `"half_pin": 20` gets tails of 72 and pins of 24. **A `half_pin` still has to be at least half of `min_pin`,** or it gets 422 with the code `half_pin_too_small`.

## The routes
| Route | JSON body | What it does |
|-|-|-|
| `POST /signup`, `POST /login` | `name`, `password` | Begins a session, which is kept in a cookie |
| `POST /logout` | | Ends it |
| `POST /password` | `old_password`, `new_password` | Changes your password, and ends your other sessions |
| `POST /calculate` | `width`, `tail_count`, `ratio`, `min_pin`, and perhaps `half_pin`, and `thickness` with `slope` | Lays out a board, and saves nothing |
| `POST /layouts` | `project`, `name`, `board` | Lays out a board, and saves the layout |
| `GET /layouts`, `GET /layouts?project=Desk` | | Lists your layouts, newest first |
| `GET /projects` | | Lists your projects, and counts their layouts |
| `GET /layouts/:id`, `GET /layouts/:id/sheet` | | Reopens one of yours, or shows its marking sheet |
| `DELETE /layouts/:id` | | Deletes it |
| `POST /clubs` | `name` | Starts a club, with you as its organizer |
| `POST /clubs/:club/code` | `password` | Gives the organizer a new code to hand out |
| `POST /clubs/join` | `code`, `password` | Joins a club, **whose members can then see all of your layouts** |
| `GET /clubs`, `GET /clubs/:club/members` | | Lists your clubs, or the members of one |
| `GET /clubs/:club/layouts` | | Lists its members' layouts, newest first |
| `GET /clubs/:club/layouts/:id`, `GET /clubs/:club/layouts/:id/sheet` | | Opens one, or shows its marking sheet |
| `DELETE /clubs/:club/members/:id` | | Leaves the club, or lets the organizer remove someone |
| `DELETE /clubs/:club` | | Lets the organizer close the club |
| `POST /layouts/:id/sheet/logout`, `POST /clubs/:club/layouts/:id/sheet/logout` | | A sheet's "Sign out" button. Ends the session, and leads back to the sheet |
| `GET /healthz` | | Says whether the server is up |

Joining a club and making its code take your own `password`, so that someone who finds you signed in can't do either. A wrong one gets 403 with the code `bad_password`.

A list is `{"items": […], "next": "…"}`. For its next page, pass `next` as `?after=`, and for a shorter one pass `?limit=`. A list of layouts takes nothing else, apart from `project` on your own. Any other parameter, or an empty `project`, gets 400 with its name in `field`. To retry a save without saving twice, send the same `Idempotency-Key` header.

## What's proved, and what's only tested
`stet prove` checks the proofs, which hold for every input. `stet test --scripts` runs the tests, which only try some. The numbers below are those of the rules in NOTES.md, which adds to the brief in SPEC.md.

### The calculation (rules 1 to 4)
These are proved for every board within the limits. You can read them in `lay_out` in src/layout.stet, and in src/layout/rules.stet and advice.stet.
- **The joint fits.** The pieces add up to exactly the board's width, the marks fall exactly between them, and it reads the same from either edge. The half-pins match, and are the `half_pin` if you gave one. No two tails differ by more than a sixty-fourth, and nor do any two full pins.
- **You can chop it.** No piece is under its least width.
- **No refusal is needless.** A board is refused exactly when no widths could meet those rules, and the calculation never panics. For a board that's too narrow, it finds the least width that would do, and exactly those of its four suggestions that can each get a layout.
- **It keeps to your ratio.** When `fit` is `as_asked`, each piece that the ratio sets is within a sixty-fourth of its exact width. Between chosen half-pins, it's exact if a tail's and a pin's exact widths are both whole.
- **The ratio gives way no more than it must.** Pins or tails are widened exactly when their exact width is too small, and `fit` says so. They get just their least, apart from a middle one that symmetry may make a sixty-fourth more. Whatever the fit, a half-pin that you didn't choose is within a sixty-fourth of half of each full pin.
- **A slope keeps it right.** The run is the thickness divided by the slope, to the nearest sixty-fourth with a half rounded up, and at least 1. Each side of a tail moves in by one run. At the baseline the joint still adds up, reads the same from either edge, and has no tail or full pin under `min_pin`. A sloped joint that's `as_asked` has the square joint's widths at its end, unless a tail would be too narrow.

It's also proved that /calculate's handler returns that result, and refuses only when the calculation does. Reading the request and writing the reply are only tested, including the limits on each number and all that a refusal says. So is putting the wider pieces at the ends.

### Saved layouts (rules 1 to 3, and 5)
It's proved that only two functions can write layouts, one to add and one to delete. The first is only ever given widths that meet rules 1 to 3, and `POST /layouts` gives it what the calculation made of your board. The proofs can't see what SQL does, so **the database checks each row itself,** even one that another program writes. It refuses a new layout whose widths, marks or baseline break rules 1 to 3, and any change to a saved one.

Those checks are only tested. So is that every board with a layout can be saved, and reopens as it was, even if an earlier release saved it.

### Who can do what (rules 6 to 9)
These are proved in src/main.stet, access.stet and accounts.stet:
- On every route, you can add and delete only your own layouts. You can read other people's only through a club that you were just found to be in.
- The functions that make a club's code, close it or remove someone else refuse all but its organizer.
- The functions that join a club or make its code are only called once your password has been confirmed, in the same request.
- The function behind "Sign out" only succeeds once the server library has logged you out.

Those proofs trust that library to say who is signed in, to find a membership and to limit each statement to the right rows. They also trust src/access.stet to name the column that has a layout's owner. These are only tested:
- Joining takes the club's latest code, and each member is let in with their own role.
- Starting, joining, leaving, removing and closing change just the right memberships and codes, even in races. No proof stops their statements from adding a member or setting a code.
- No reply to an outsider depends on a hidden layout, apart from the counter of ids that NOTES.md describes.
- The "Sign out" button ends that session alone, and another site can't press it.
- A restore ends every session and club code, and a restart ends none. test/server.py runs the commands below to check it.

### Everything else is only tested
That includes accounts, the limit on guessing passwords, the sign-in form, the quotas, the lists (rule 10) and the marking sheet (rule 5). The tests measure the sheet's lines, shading and labels, and work out that it fits on Letter and A4. They don't run a browser or a printer, which is why you should check the 6 in line.

## Running it for others
`stet release` writes a release to out/. Set `DATABASE_URL` to its database, such as `postgres://localhost/dovetails`, and it creates its tables as it starts.

It listens on 127.0.0.1:8080, unless you set `HOST` or `PORT`. In production, set `HOSTS` to its host names, and put it behind a TLS proxy with `STET_BEHIND_PROXY=https`. Anyone may sign up and saves have no rate limit, so **a public service needs a rate limit in its proxy.**

When you upgrade, take care with any copy of an older release that's still running:
- **Leave none running that asks for no password** to join a club or make its code.
- **Stop any from before layouts had to be symmetrical** first. Once this release has started, the database refuses their thin or lopsided layouts, and those saves get 500.
- One from before sloped joints shows and prints a sloped layout as a square one, with the widths of its end.
- One from before `half_pin` shows and prints each layout as it was saved, but leaves `half_pin` out of its board.

## Backing up and restoring
Take a backup at any time, even while the server runs. It has everyone's layouts and the hashes of their passwords, so keep it private.

    pg_dump -Fc -f dovetails.dump "$DATABASE_URL"

To restore it, stop every copy of the server. Make an empty database that the server's role owns, as with `createdb -O ROLE NAME`, and set `DATABASE_URL` to it. Then run both of these, **before any copy starts on it:**

    pg_restore --no-owner --single-transaction -d "$DATABASE_URL" dovetails.dump
    psql -d "$DATABASE_URL" -c "update st_origin set is_copy = true"

Now start the server. The second command marked the data as a copy, so that start ends every session and club code in it. Members sign in again, and organizers make new codes. Don't start a release from before restores ended club codes, since it would use up the mark and keep the codes. Set the mark after any other kind of restore too, such as from a snapshot. An ordinary restart or upgrade needs no mark, and ends no session or code.

A restore undoes everything else that happened since the backup, so tell the members:
- **Removals, departures and password changes since the backup must be repeated.** So must closing a club or deleting a layout. Until then, whoever was removed or left is back in their club and can read its layouts, and an old password works again.
- **A lost layout's id can be reused.** Layouts saved since the backup are gone, so an old link to one may show a different joint.
