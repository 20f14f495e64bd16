# Notes

## Open questions
- **Should starting a club take the password too?** The owner's rule is that a session alone "can't put me in a club", but only joining and making a code were to ask for one. So `POST /clubs` doesn't, and a borrowed session can make me the organizer of a new club. Nobody else can get into it without my password, so it shows them nothing.

## Rules that must always hold
1. My pins, tails and half-pins add up to exactly my board's width, and the marks fall exactly between them.
2. The two half-pins match. No two tails differ by more than a sixty-fourth, and nor do any two full pins.
3. No full pin is smaller than I can chop. In a new layout no tail is either, and no half-pin is under half of that, rounded up, even if I chose its width.
4. I'm refused, with the reason, exactly when no layout can meet those rules and rule 12. If my ratio had to give way, I'm told.
5. A layout that I saved reopens just as it was, and its sheet prints at full size.
6. Only I and the people who are now in a club with me can see my layouts, and only I can delete them.
7. A new layout reads the same from either edge. No board is refused for the sake of this.
8. Once I've signed out, that browser can't open my layouts.
9. No tail or full pin of a sloped joint is narrower than I can chop, at the end or the baseline. I'm refused exactly when that's impossible.
10. At the baseline too, the pieces add up to my board's width and read the same from either edge.
11. A sloped layout reopens as I saved it, and its sheet draws each line where the layout says.
12. If I give a half-pin width, both half-pins of my layout are exactly that wide.
13. Someone with my session but not my password can't put me in a club with anyone else, or make a code for mine.
14. Once a backup is restored as README.md says, no session or club code from it works. An ordinary restart or upgrade ends neither.
15. A list of layouts never ignores a filter that I gave it.
16. Each change that a `too_narrow` refusal suggests can, by itself, get me a layout.

## Other rules
- A board's width and the minimum pin may each be up to 100 feet, and a joint may have up to 1,000 tails. A ratio is from 0.001 to 1000, with at most three decimal places. Anything else gets 400, and is never rounded.
- A sloped joint has both a thickness, from 1 to 384, and a slope, from 2 to 20 with at most three decimal places. One alone, or any other value, gets 400. That includes null. A slope may be sent in quotes, as a ratio may.
- A board may have a `half_pin`, a whole number from 1 to 76,800. Any other value gets 400, including null.
- A `half_pin` that breaks rule 3 gets 422 `half_pin_too_small`, with the least that would do. That comes before `too_narrow`, since no wider board would help.
- A `too_narrow` reason ends by suggesting, in this order: fewer tails if one would fit, narrower half-pins if there's a `half_pin` and the least allowed would fit, a smaller pin if 1 would fit, and a slope that's nearer to square if it's sloped and 20 would fit. If none would, it suggests a wider board.
- The run is the thickness divided by the slope, to the nearest sixty-fourth with a half rounded up, and at least 1. The lines follow the run, so on thin wood they can be well off the slope that was asked for.
- The ratio and rules 1 to 4, 7 and 12 apply at a sloped joint's end, where a tail's least width is the minimum and two runs. At the baseline each side of a tail has moved inward by one run.
- A sloped joint that's `as_asked` has the square joint's widths at the end, if those tails are all wide enough. If rounding left one too narrow, it's rounded the other way, and every piece is still within a sixty-fourth of the ratio's.
- The ratio is an aim, and gives way to the minimums. With one tail and no `half_pin`, the ratio's pin is the two half-pins together.
- With a `half_pin`, the ratio and `fit` are about the tails and full pins alone, which share the wood between the half-pins. When it's `as_asked`, each is within a sixty-fourth of its exact width, and if both exact widths are whole, they're kept. A single tail takes all of that wood, and is always `as_asked`.
- Pins or tails that have to be widened are the least allowed. The joint's middle piece is a sixty-fourth more than that only where symmetry needs it.
- Without a `half_pin`, a half-pin is always within a sixty-fourth of half of each full pin.
- The wider tails and pins go in pairs at the two ends, with an odd one in the middle.
- A saved layout keeps its widths, its run and its baseline, and is never worked out again, even if its board would now be refused or laid out differently. So one from before rule 7 may be a sixty-fourth off, and has to be marked from the left. To change one, save another and delete the first.
- A project is just the name that layouts are saved under, matched exactly. Names of projects, layouts and clubs have 1 to 200 characters, can't be blank, and needn't be unique.
- An empty `after` means a list's first page. Only the lists of layouts refuse unknown parameters, and those of projects, clubs and members skip them.
- A member may keep 10,000 layouts and be in 100 clubs.
- Saves have no rate limit. A reply that's kept for a retry takes room for a day, and doesn't count toward the member's quota.
- Everyone's layouts are numbered from one counter, so the gaps between a member's own ids show how many the others have saved in all. They don't show whose, or what.
- Only a saved layout has a marking sheet. Without a slope, it shows square marks across the board. A board of over 7 in is drawn in strips to join. A mark that's too near its neighbor has no label, but is still in the sheet's table.
- A sloped layout's sheet shows the tail board's face at full size both ways, with the end above the baseline and the pins shaded. A line that crosses a join is on both strips, each as far as the join. The sheet states the thickness, the slope and the run, and that the drawing is also the pin board's end grain.
- On that sheet the end's marks are labeled above and the baseline's below. From the left, each gets a label unless it's less than 1/8 in from the last that did. The table has each piece's start, finish and width at both, in inches alone.
- Every marking sheet has a "Sign out" button, on screen and never on paper. It ends that session alone, and shows the sign-in form for the same sheet, even if the layout is gone or the session had already ended. Another site can't press it.
- Someone who isn't signed in gets the sign-in form at any sheet's address, even a mistyped one. The right password signs them in and leads back to that address, and a wrong one shows the form with a warning.
- A club's code and one's own password are enough to join it, and joining shows the club all of one's layouts, including the earlier ones. There are no private layouts.
- Joining and making a code check the password before the code, the club or the caller's role, and ignore an `Idempotency-Key`. Wrong passwords there and at `POST /password` are counted together. After five in quick succession each try has to wait, and after ten it gets 429.
- A club has one code at a time, which any number of people can use. It ends when the organizer makes another, and when anyone leaves or is removed, so that they can't come back unasked.
- A club's organizer can't leave it or hand it on. Closing a club leaves everyone's layouts alone.
- A layout or a club that isn't yours to see gets 404, as if it didn't exist. For a sheet, that's a page with the "Sign out" button.
- Anyone may sign up. A session lasts 30 days, and a member may have 20, after which a new one ends the one that was used longest ago. A forgotten password can't be reset, since the service has no addresses to write to.
