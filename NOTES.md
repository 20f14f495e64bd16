# Notes

## Open questions
- **Is the ratio a rule, or an aim?** SPEC.md refuses a board "when no layout meets these rules", and the ratio isn't one of them. So when the ratio would make the pins smaller than the minimum, the pins are widened to the minimum, the tails take what's left, and the layout says so. On a crowded board that can leave tails that are narrower than the pins. The other reading is to refuse such a board.
- **How small may a tail or a half-pin be?** SPEC.md gives a minimum only for full pins, so the others need just one sixty-fourth. A joint with one tail has no full pin, so the minimum plays no part in it.
- **Who gets into a club, and what do they see?** SPEC.md doesn't say. Here a member joins with a code from the club's organizer, and joining shows the club all of their saved layouts, including the earlier ones. There are no private layouts.
- **Should a browser be able to sign out?** Signing in at a marking sheet begins an ordinary session, and no page ends it. So a shared computer stays signed in as whoever last printed from it.
- **Should a joint read the same from either edge?** SPEC.md only has the half-pins match. Here the ratio comes first, which leaves many joints a sixty-fourth off.
- **Should saves have a rate limit?** There's none. A reply that's kept for a retry takes room for a day, and doesn't count toward the member's quota.
- **May members learn how busy the service is?** Everyone's layouts are numbered from one counter, so the gaps between a member's own ids show how many the others have saved in all. They don't show whose, or what. Hiding that would take random ids, and so a new form of address for a sheet.

## Rules that must always hold
1. My pins, tails and half-pins add up to exactly my board's width, and the marks fall exactly between them.
2. The two half-pins match. No two tails differ by more than a sixty-fourth, and nor do any two full pins.
3. No full pin is smaller than I can chop.
4. I'm refused, with the reason, exactly when no layout can meet those rules. If my ratio had to give way, I'm told.
5. A layout that I saved reopens just as it was, and its sheet prints at full size.
6. Only I and the people who are now in a club with me can see my layouts, and only I can delete them.

## Other rules
- A board's width and the minimum pin may each be up to 100 feet, and a joint may have up to 1,000 tails. A ratio is from 0.001 to 1000, with at most three decimal places. Anything else gets 400, and is never rounded.
- Pins or tails that have to be widened get no more than they need. A lone tail on a board of even width needs two sixty-fourths, so that the half-pins can match.
- A half-pin is half a full pin, to within a sixty-fourth, unless the board has no room for that. Then it's as wide as there's room for.
- The wider tails and pins go in pairs at the two ends, with an odd one in the middle. If there's no middle one, the joint is a sixty-fourth off being the same from either edge, so always mark from the left.
- A saved layout keeps its widths, and is never worked out again. To change one, save another and delete the first.
- A project is just the name that layouts are saved under, matched exactly. Names of projects, layouts and clubs have 1 to 200 characters, can't be blank, and needn't be unique.
- A member may keep 10,000 layouts and be in 100 clubs.
- Only a saved layout has a marking sheet. It shows square marks across the board, since SPEC.md gives no slope. A board of over 7 in is drawn in strips to join. A mark that's too near its neighbor has no label, but is still in the sheet's table.
- A club has one code at a time, which any number of people can use. It ends when the organizer makes another, and when anyone leaves or is removed, so that they can't come back unasked.
- A club's organizer can't leave it or hand it on. Closing a club leaves everyone's layouts alone.
- A layout or a club that isn't yours to see gets 404, as if it didn't exist.
- Anyone may sign up. A session lasts 30 days, and a member may have 20, after which a new one ends the one that was used longest ago. A forgotten password can't be reset, since the service has no addresses to write to.
