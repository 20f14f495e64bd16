# Notes

## Open questions
- **Is the ratio a rule, or an aim?** SPEC.md refuses a board "when no layout meets these rules", and the ratio isn't one of them. So when the ratio would make the pins smaller than the minimum, the pins are widened to the minimum, the tails take what's left, and the layout says so. On a crowded board that can leave tails that are narrower than the pins. The other reading is to refuse such a board.
- **How small may a tail or a half-pin be?** SPEC.md gives a minimum only for full pins, so the others need just one sixty-fourth. A joint with one tail has no full pin, so the minimum plays no part in it.
- **Who gets into a club, and what do they see?** SPEC.md doesn't say. Here a member joins with a code from the club's organizer, and joining shows the club all of their saved layouts, including the earlier ones. There are no private layouts.

## Rules that must always hold
1. My pins, tails and half-pins add up to exactly my board's width, and the marks fall exactly between them.
2. The two half-pins match. No two tails differ by more than a sixty-fourth, and nor do any two full pins.
3. No full pin is smaller than I can chop.
4. I'm refused, with the reason, exactly when no layout can meet those rules. If my ratio had to give way, I'm told.
5. A layout that I saved reopens just as it was, and its sheet prints at full size.
6. Only I and the people who are now in a club with me can see my layouts, and only I can delete them.
