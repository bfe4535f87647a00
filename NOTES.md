# Notes

## Open questions
None.

## Rules that must always hold
1. Nothing floats, and no two things share a place: each pot stands on the floor or a shelf, and each shelf on posts.
2. A piece goes only where it can still be carried from the door, and a refusal never calls an open bay closed.
3. We all start with the same pieces, take turns and obey the same rules, and the door is bricked up only when nobody can place anything.
4. Heat and ash divide in whole units, and none is made or lost on the way to the chimney.
5. Only the final layout and the wood decide a firing. Who owns a pot, the order of loading and luck play no part.
6. A result tells the truth about the other pots. Each that it names really did shelter that pot or turn flame toward it, singly or together with others, and none is listed twice. When they changed its amount by 2 or more, it tells of a change in that direction.
7. Nothing is given away early: no color or price before its row of the door is down, and not who fills an order until the last row is.
8. A potter's money is exactly their takings, which are the sum of their pots' prices, plus their orders, each counted once. Every dollar offered for orders is paid to one pot that earned it, still on offer, or lapsed at the season's end.
9. A pot that's shown as leading an order is the best fine or prize pot of that glaze and shape in the kiln as it's drawn, and the figure is its own.
10. No wood burns twice in a season.
11. Leaving and coming back changes nothing: the same choices bring the same deals, orders and rivals' replies.
12. A file that doesn't hold a season that the rules allow is never played from, and is left untouched.
13. Nothing is lost in silence. A save never replaces something that this game didn't read or write there, short of two saves at the same instant. Quitting never loses a step without telling me, and being killed loses one step at most.
14. Every letter and figure can be read, in 16, 256 and full color.

## Other rules
**Loading**
- Two bays are open in the first round. Gaps further back stay open for as long as they can be reached. The seed decides who goes first.
- A potter's six pots are two of each glaze and two of each shape. An urn never has celadon.
- A shelf is two bays long. Each end needs the floor or a shelf one or two levels below. Posts take no room.
- A shelf whose back end is in an open bay, and its front end in a closed one, is refused in the closed bay's name, whatever else is wrong with the place: "B3: The shelf would reach into bay C, which isn't open yet."
- A piece is carried through gaps, sideways or up and down, and never through a shelf. An urn needs a passage two levels high. A shelf goes wherever a cup could, even down a shaft one bay wide, and both its ends have to be within reach.
- Nobody may pass, and a pot that's never placed earns nothing.
- Even the last pot has a forecast, which is then its final grade. Rule 7 allows that, although a player can work out the price from it.
- Mei plays for her own takings and orders, and Bruno also likes to spoil other people's. Their skill can be changed at any time, and carries over to the next firing and the next season.

**Firing**
- With any wood, a pot keeps 1/6 of the heat and 1/3 of the ash that meet it. Of the rest, a cup turns 1/4, a jar 1/2 and an urn 3/4, in equal halves, to the nearest gaps above and below in its bay. If only one side has a gap, that gets both halves, and if neither has, it all slips by.
- Turned flame passes shelves and other pots on its way to a gap. Shelves stop only the drift, by which 1/12 of the heat rises a level in each bay and 1/5 of the ash sinks.
- Every share is rounded down, and the remainder stays in its stream.
- An urn is graded by the stronger of its two levels. Celadon is shielded only if the very next pot toward the door on its level is bigger, and within two bays.

**Results**
- The door comes down from the top, and each row of bricks uncovers one level of pots. An urn's color and price show when its foot is uncovered.
- The sums above the opening door are takings alone. In a season, the takings page names the firing's winner by takings and orders together, and they show as money on the next season page.
- Each list in a result names the strongest pot first, and equals from the back and then from the floor. Pots are given by owner, shape and place, even those still behind the bricks. If those wouldn't all fit, both lists go by place alone, and no name is dropped.
- A shield goes by size and distance alone, so it may also be listed as turning flame toward the pot that it shields.

**Seasons and saving**
- A single game has no orders, and isn't saved.
- A rival picks an unused wood at random, by the seed. An order's shape is that of one of the two pots dealt with its glaze, each as likely as the other. A new season's seed comes from the seed of the one before it.
- The wood becomes a step at the Enter that starts the loading, whoever picks it, and turning to the last page is a step. Lighting the fire, turning to the takings and asking about a new season aren't. So you come back to the loaded kiln if no row was down, to the open kiln if you left at the takings, and to the last page with no question.
- A saved season is allowed if each step was legal when it was taken. A rival's wood or move needn't be the one that they'd have chosen.
- FILE counts as changed if any byte differs, even if it holds the same season. Bytes that a failed save may have left there count as this game's own.
- A signal or a closed terminal tries a failed save once more, as q does, and prints the same line if it fails. The program then ends by that signal. After a save that succeeded, no way of ending looks at FILE again.

**The terminal**
- A paste counts as a key, and so withdraws the question. A key that the terminal library doesn't know, such as the keypad's 5 without Num Lock, is ignored even there.
- A character that's too like its background is lightened or darkened until it isn't. In 16 and 256 colors that goes for the pictures too: the posts and the shading get 1.5 to 1, and the rest 1.1 to 1.
