# Places in the Shared Kiln

A placement game for the terminal. You and two computer potters, Mei and Bruno, load one wood-fired kiln from the back to the door, a pot or a shelf at a time. Copper wants fierce heat, ash glaze wants drifting ash, and celadon wants shelter behind a bigger pot. Every pot turns flame toward some pots and away from others. Then the door comes down a row at a time, and whoever's pots fetch the most wins.

    stet build
    tmp/main              # a new deal
    tmp/main --seed 8     # the same deal every time

It needs a terminal of at least 80 by 24, and waits while the terminal is smaller. The first page gives the rules and the prices.

| Key | What it does |
|-|-|
| Tab, or 1 to 7 | Picks a piece. On the rules page, Tab changes your rivals' skill |
| Arrows | Move the piece. After the firing, they go through the pots' results |
| Space | Jumps to the next place where the piece fits |
| Enter | Places it. Later it lights the fire, takes down a row and shows the takings |
| f | Shows heat or ash |
| n | Starts a new firing, from the takings |
| ? and q | Show the rules, and quit |

A tip: the fire is at the door, so whatever is loaded later stands between your pot and the flame. Place celadon early, and watch which urns your rivals still hold.

## Which pots a result names
A pot's amount is its heat, or its ash for an ash glaze. Other pots are named in one of two ways.

- **Singly.** "Sheltered by:" and "Flame turned by:" name each pot that changes the amount by 2 or more, compared with firing the kiln without that one pot. Its figure is the change.
- **Together.** Pots in a row cover for each other, so leaving out one at a time can miss what they did. A pot's whole change is its amount less what it would get alone, with the same shelves. If that's 2 or more either way, and no pot that's named singly goes that way, "Sheltered together (-N) by:" or "Flame turned together (+N) by:" gives it. That line names each pot that would move the amount that way by 2 or more as the only other pot, except those that are named singly. If no pot is left, it's "Other pots together changed it by -N." or "+N."

If both apply, the "together" line comes first. If neither does, the result says that no other pot sheltered it or turned flame toward it.

The limit is that one small cause that goes the right way may stand for a larger joint one, which is then left out. And credit can't be shared exactly, so the figures needn't add up to the whole change.

## What's proved
The proofs cover every call that returns. That the program never panics or hangs is only tested.

**Loading**
- Every pot stands on the floor or a shelf, and every shelf has something to stand its posts on. No pot overlaps another pot, a shelf or the roof, and no shelves overlap.
- A move is accepted exactly when the piece is in the mover's hand, its bays are open, it has room and support, and there's a way to carry it in from the door. If a place is refused, the reason is true, and a bay that it calls closed is closed.
- A turn takes the piece that was played out of the mover's hand, and puts it in the place that was chosen. Nothing else in the kiln or in any hand changes, and a refused move changes nothing.
- The kiln starts empty, and everyone starts with the same six pots and three shelves. Which six they are is only tested.
- Turns go round in order, and only a potter with no move is skipped. After a turn, loading ends exactly when every bay is open and nobody has a move.
- A rival's choice is a legal move. Rivals never play from your hand, or you from theirs.

**Firing**
- The heat and ash on every level of every bay are exactly what the shares in NOTES.md give. None is made or lost: all that enters a bay is kept by its pots or goes on.
- What enters a bay depends only on the shelves, and on the shapes of the pots nearer the door. A firing is given nothing but the layout, and can't use the clock or luck.
- Each pot gets exactly one result. Its amount is what that layout gives it, and it's shielded exactly when the rules say so. Its grade comes from its glaze and those two alone. Where each grade begins, and what it fetches, are only tested.
- More heat never lowers a copper pot's price or raises a celadon pot's, and more ash never lowers an ash pot's.

**Results**
- The pots found singly, or together, are exactly those that "Which pots a result names" describes, with exactly those figures. Each is nearer the fire than the pot that it affected, and none is listed twice.
- When the other pots changed a pot's amount by 2 or more, a change in that direction is found, singly or together.
- The opening is of the kiln that was loaded. It hands the screen one true result for each pot whose foot is uncovered, and no other result. The only pots that it gives the screen to draw are those that show above the bricks. What's then drawn is only tested.

The claims read the kiln through src/grid.stet, and the flame through src/shares.stet. The game calls neither, so keep them apart from the code that they judge.

## What's only tested
- The shapes and glazes in the deal, that the first potter has a move, and that a game ends.
- The grades, prices and takings, which pot is given as a shield, and that causes are listed strongest first. Whole games are compared with a plain model, in src/model.tests.
- That the opening's screen gives nothing away. Kilns that differ only in the covered pots' glazes have to look the same, colors and all. The build also stops that screen from asking the firing for results, by the limits in package.stet.
- The wording of results and refusals, the ledger, the other screens and the keys, including which piece you're holding.
- How well the rivals play.
