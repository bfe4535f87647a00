# Notes

## Open questions
- **What is a "row" of the door?** It's taken to be a row of bricks. The kiln is drawn from the side, so the bricks come off from the top, and each row uncovers one level of pots.
- **How strictly does the kiln fill from the back?** If only reach limited it, the first potter would take the best place by the fire. So one more bay opens each round, and gaps further back stay open for as long as they can be reached.
- **Which pots does a result name?** Almost every pot nearer the fire makes some tiny difference, so a result names those that made a noticeable one.

## Rules that must always hold
1. Nothing floats, and no two things share a place: each pot stands on the floor or a shelf, and each shelf on posts.
2. A piece goes only where it can still be carried from the door, and my rivals obey the same rules as I do.
3. Heat and ash divide in whole units, and none is made or lost on the way to the chimney.
4. Only the final layout decides a firing. Who owns a pot, the order of loading and luck play no part.
5. A pot that a result names really did shelter that pot, or turn flame toward it.
6. We all start with the same pieces and take turns, and the door is bricked up only when nobody can place anything.
7. No color or price is given away before its row of the door is down, and my takings are the sum of my pots' prices.
