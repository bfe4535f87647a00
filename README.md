# Places in the Shared Kiln

A placement game for the terminal. You and two computer potters, Mei and Bruno, load one wood-fired kiln from the back to the door, a pot or a shelf at a time. Copper wants fierce heat, ash glaze wants drifting ash, and celadon wants shelter behind a bigger pot. Every pot turns flame toward some pots and away from others. Then the door comes down a row at a time, and whoever's pots fetch the most wins.

    stet build
    tmp/main              # a new deal
    tmp/main --seed 8     # the same deal every time

It needs a terminal of at least 80 by 24. The first page gives the rules and the prices.

| Key | What it does |
|-|-|
| Tab, or 1 to 7 | Picks a piece. On the rules page, Tab changes your rivals' skill |
| Arrows | Move the piece. After the firing, they go through the pots' results |
| Space | Jumps to the next place where the piece fits |
| Enter | Places it. Later it lights the fire, takes down a row and shows the takings |
| f | Shows heat or ash |
| n | Starts a new firing, from the takings |
| ? and q | Show the rules, and quit |

A tip: the fire is at the door, so whatever is loaded later stands between your pot and the flame. Place celadon early, and watch which urns your rivals still hold.

## Which pots a result names
A pot's amount is its heat, or its ash for an ash glaze. Other pots are named in one of two ways.

- **Singly.** "Sheltered by:" and "Flame turned by:" name each pot that changes the amount by 2 or more, compared with firing the kiln without that one pot. Its figure is the change.
- **Together.** Pots in a row cover for each other, so there may be no such pot. Then the amount is compared with what the pot would get alone, with the same shelves. If they differ by 2 or more, "Sheltered together (-N) by:" or "Flame turned together (+N) by:" gives the difference, and names each pot that would move the amount that way by 2 or more as the only other pot. If none would, the result says only "Other pots together changed it by -N." or "+N."

Otherwise it says that no other pot sheltered it or turned flame toward it. Credit can't be shared exactly, so the figures needn't add up to the difference that all the other pots made.

## What's proved
- Every pot stands on the floor or a shelf, and every shelf has something to stand its posts on. No pot overlaps another pot, a shelf or the roof, and no shelves overlap.
- A piece is placed only where there's a route for it from the door, and the search for routes misses none. What counts as room to pass is only tested.
- No heat or ash is made or lost: all that enters a bay is kept by its pots or goes on. A firing is given nothing but the layout, and can't use the clock or luck.
- More heat never lowers a copper pot's price or raises a celadon pot's, and more ash never lowers an ash pot's.
- The other pots are found to have done nothing to a pot only if its amount is within 1 of what it would get alone, with the same shelves. A figure for pots together is exactly that difference, and each pot named with it would move the amount that way by 2 or more as the only other pot. Reading a pot's amount from a firing, and putting the result into words, are only tested.
- A turn takes one piece from the mover's hand and none from anyone else's, and a refused move changes nothing. Loading ends only when every bay is open and nobody has a move that the rules accept.
- The results that the opening hands to the screen are exactly those of the levels that have been uncovered.

## What's only tested
- That the rules accept the placements that they should, the deal, the order of turns, and that a game ends.
- How much each pot keeps and turns, and that owners, glazes and the order of loading don't change it.
- The grades, prices and takings.
- That the right pots are named singly, that none is missing from those named together, and their order.
- The rivals, the screens and the keys. A rival's move goes through the same check as yours, on every turn.
