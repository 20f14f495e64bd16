# Notes

## Rules that must always hold
1. My pins, tails and half-pins add up to exactly my board's width, and the marks fall exactly between them. A new layout reads the same from either edge, and no board is refused for the sake of that. On a sloped joint, all of this holds at both the end and the baseline.
2. The two half-pins match, and if I chose their width, they're exactly that wide. No two tails differ by more than a sixty-fourth, and nor do any two full pins.
3. No full pin is smaller than I can chop. In a new layout no tail is either, at the end or the baseline, and no half-pin is under half of that, rounded up, even if I chose its width. I'm refused, with the reason, exactly when no layout can meet this and rules 1 and 2. If my ratio had to give way, I'm told.
4. Each change that a `too_narrow` refusal suggests can, by itself, get me a layout.
5. A layout that I saved reopens just as it was. Its sheet prints at full size, and draws each line where the layout says.
6. Only I and the people who are now in a club with me can see my layouts, and only I can delete them.
7. Once I've signed out, that browser can't open my layouts.
8. Someone with my session but not my password can't put me in a club with anyone else, or make a code for mine.
9. Once a backup is restored as README.md says, no session or club code from it works. An ordinary restart or upgrade ends neither.
10. A list of layouts never ignores a filter that I gave it.

## Other rules
### Boards and layouts
- A board's width, its smallest pin and its `half_pin` may each be from 1 to 76,800 sixty-fourths, which is 100 feet. A joint may have up to 1,000 tails, and a ratio is from 0.001 to 1000.
- A ratio or a slope has at most three decimal places, and may be sent in quotes. The other numbers are whole. Any value outside its limits gets 400 and is never rounded. So does a null, or a thickness or a slope without the other.
- A `half_pin_too_small` refusal gives the least that would do. It comes before `too_narrow`, since no wider board would help.
- A `too_narrow` reason ends by suggesting, in this order: fewer tails if one would fit, narrower half-pins if there's a `half_pin` and the least allowed would fit, a smaller pin if 1 would fit, and a slope that's nearer to square if it's sloped and 20 would fit. If none would, it suggests a wider board.
- A sloped joint's lines follow its rounded run, so on thin wood they can be well off the slope that was asked for.
- With one tail and no `half_pin`, the ratio's pin is the two half-pins together. A single tail between chosen half-pins takes all of the wood between them, and is always `as_asked`.
- The wider tails and pins go in pairs at the two ends, with an odd one in the middle.

### Saving and listing
- A saved layout is never worked out again, even if its board would now be refused or laid out differently. So one from before layouts were symmetrical may be a sixty-fourth off, and has to be marked from the left. To change one, save another and delete the first.
- A project is just the name that layouts are saved under, matched exactly. Names of projects, layouts and clubs have 1 to 200 characters, can't be blank, and needn't be unique.
- A list's `limit` is from 1 to 100, and an empty `after` means its first page. The lists of projects, clubs and members skip a parameter that they don't know.
- A member may keep 10,000 layouts and be in 100 clubs. A reply that's kept for a retry takes room for a day, and doesn't count toward that.
- Everyone's layouts are numbered from one counter, so the gaps between a member's own ids show how many the others have saved in all. They don't show whose, or what.

### The marking sheet
- Only a saved layout has a sheet. A board of over 7 in is drawn in strips to join, and a mark or a line that meets a join is on both strips.
- A square joint's marks are labeled above and below in turn. A mark has no label if it's less than 1/8 in from the last mark on its side, whether or not that one has a label. The table has every piece.
- A sloped joint's sheet shows the tail board's face at full size both ways, with the end above the baseline and the pins shaded. It states the thickness, the slope and the run, and that the drawing is also the pin board's end grain.
- On that sheet the end's marks are labeled above and the baseline's below. From the left, each gets a label unless it's less than 1/8 in from the last that did. The table has each piece's start, finish and width at both, in inches alone.
- Every sheet has a "Sign out" button, on screen and never on paper. It ends that session alone, and shows the sign-in form for the same sheet, even if the layout is gone or the session had already ended. Another site can't press it.
- Someone who isn't signed in gets the sign-in form at any sheet's address, even a mistyped one. The right password signs them in and leads back to that address, and a wrong one shows the form with a warning.

### Clubs and accounts
- Joining a club shows it even the layouts that were saved earlier. There are no private layouts.
- Joining and making a code check the password before the code, the club or the caller's role, and ignore an `Idempotency-Key`. Wrong passwords there and at `POST /password` are counted together. After five in quick succession each try has to wait, and after ten it gets 429.
- A club has one code at a time, which any number of people can use. It ends when the organizer makes another, and when anyone leaves or is removed, so that they can't come back unasked.
- A club's organizer can't leave it or hand it on. Closing a club leaves everyone's layouts alone.
- A layout or a club that isn't yours to see gets 404, as if it didn't exist. For a sheet, that's a page with the "Sign out" button.
- A session lasts 30 days, and a member may have 20, after which a new one ends the one that was used longest ago. A forgotten password can't be reset, since the service has no addresses to write to.
