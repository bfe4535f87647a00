# Places in the Shared Kiln

A placement game for the terminal. You and two computer potters, Mei and Bruno, load one wood-fired kiln from the back to the door, a pot or a shelf at a time. Copper wants fierce heat, ash glaze wants drifting ash, and celadon wants shelter behind a bigger pot. Every pot turns flame toward some pots and away from others. Then the door comes down a row at a time, and whoever's pots fetch the most wins.

    stet build
    tmp/main                 # a new deal
    tmp/main --seed 8        # the same deal every time
    tmp/main --season FILE   # three firings, saved in FILE

It needs a terminal of at least 80 by 24, and waits while the terminal is smaller. The first page gives the rules and the prices.

In 16, 256 and full color, each letter and figure has a contrast of at least 3 to 1 with its background, as WCAG measures it, and the shading and the posts show. That's judged by xterm's standard colors on black, so a terminal with other colors may give less. `NO_COLOR=1` turns the colors off.

| Key | What it does |
|-|-|
| Tab, or 1 to 7 | Picks a piece. On the rules page, Tab changes your rivals' skill |
| Arrows | Move the piece, or choose the wood. After the firing, they go through the pots' results |
| Space | Jumps to the next place where the piece fits |
| Enter | Starts the loading from a season page, and places the piece. Later it lights the fire, takes down a row and shows the takings |
| f | Shows heat or ash |
| n | Starts a new firing, from the takings. In a season it goes to the season page. On the last page it asks whether to start a new season in place of the saved one |
| y | Answers yes to that. q and Ctrl-C still quit, and any other key only withdraws the question |
| s | Explains seasons, on the rules page |
| ? and q | Show the rules, and quit |

A tip: the fire is at the door, so whatever is loaded later stands between your pot and the flame. Place celadon early, and watch which urns your rivals still hold.

## Seasons
`--season FILE` plays three firings, each with a fresh deal. The seed decides who loads first, and each later firing starts with the next potter round. Your money is your takings plus your orders. The most money wins the season, and ties share it. A season page comes before each firing, and another after the last.

**Wood.** On that page the poorest potter picks the wood, and ties go to the latest in that firing's turn order. No wood burns twice in a season, and a single game always burns mixed. This is what enters at the door, from level 1 up:

| Wood | Heat | Ash |
|-|-|-|
| mixed | 70 70 60 50 40 | 10 20 30 40 40 |
| oak | 85 85 80 60 40 | 10 10 20 30 40 |
| pine | 40 50 60 70 80 | 30 35 45 50 40 |
| apple | 40 60 60 40 20 | 30 30 30 30 30 |

**Orders.** Each firing has one order for each glaze, for a shape that was dealt with it. They're written on the kiln's floor while you load. Only a fine or prize pot of that glaze and shape can fill one, and the best does: most heat for copper, most ash for ash, least heat for celadon. Ties go to the pot nearer the back, then the lower. Orders are settled when the last row is down. One pays $20 on top of the pot's price. If nobody fills it, all its pay is added to that glaze's next order, or lapses after the third firing.

**Leaders.** While you load, the floor gives the wood, and then each order with the pot that leads it:

    mixed wood  ▲urn $20 Mei A1 62     ∴jar $40 none          ○cup $20 You C1 6

▲ is copper, ∴ is ash and ○ is celadon. So the order for a copper urn pays $20, and Mei's pot on A1 would fill it, with 62 heat, if nothing more were loaded. The figure is ash for an ash glaze, and heat for the others. "none" means that no pot would fill it. A piece that you hold counts where it fits, as in the flow numbers, so the pot in your hand can lead. Later pieces can change any leader, by beating it or by changing the flame that reaches it.

Who really fills an order isn't told until the last row is down. So all three say "hidden" once the kiln is loaded, and while you hold a piece where it would end the loading.

**Leaving and coming back.** The season is saved as it starts, and after each step: a wood, a piece, a row, a new firing or a change of skill. If FILE exists, `--seed` is ignored, and Enter on the rules page goes on from the last step. If FILE can't be read or created, or doesn't hold a season that the rules allow, the program names it, exits with 1 and leaves it untouched. If a later save fails, play goes on, and the screen says "Not saved" until one succeeds. Each later step tries again, and so do q and Ctrl-C. If that last try fails, a line on standard error names FILE and gives the reason, and q exits with 1. Ctrl-C always exits with 130.

A save fails, and leaves FILE untouched, if FILE holds anything but what this game last read or wrote there. So if two games play from one FILE, the first to save keeps it. A missing FILE is created again. Two saves at the same instant may not be told apart, and then one can replace the other.

FILE is JSON, and holds just the seed, the skill and the steps. The steps are taken again when you come back, and each is checked against the rules.

## Which pots a result names
A pot's amount is its heat, or its ash for an ash glaze. Other pots are named in one of two ways.

- **Singly.** "Sheltered by:" and "Flame turned by:" name each pot that changes the amount by 2 or more, compared with firing the kiln without that one pot. Its figure is the change.
- **Together.** Pots in a row cover for each other, so leaving out one at a time can miss what they did. A pot's whole change is its amount less what it would get alone, with the same shelves. If that's 2 or more either way, and no pot that's named singly goes that way, "Sheltered together (-N) by:" or "Flame turned together (+N) by:" gives it. That line names each pot that would move the amount that way by 2 or more as the only other pot, except those that are named singly. If no pot is left, it's "Other pots together changed it by -N." or "+N."

If both apply, the "together" line comes first. If neither does, the result says that no other pot sheltered it or turned flame toward it.

The limit is that one small cause that goes the right way may stand for a larger joint one, which is then left out. And credit can't be shared exactly, so the figures needn't add up to the whole change.

## What's proved
The proofs are about the answers that the rules give. That each key asks for the right one, that the screens draw it, and that the program never panics or hangs are only tested.

**Loading**
- Every pot stands on the floor or a shelf, and every shelf has something to stand its posts on. No pot overlaps another pot, a shelf or the roof, and no shelves overlap.
- A move is accepted exactly when the piece is in the mover's hand, its bays are open, it has room and support, and there's a way to carry it in from the door. If a place is refused, the reason is true, and a bay that it calls closed is closed.
- A turn takes the piece that was played out of the mover's hand, and puts it in the place that was chosen. Nothing else in the kiln or in any hand changes, and a refused move changes nothing.
- The kiln starts empty, and everyone starts with the same six pots and three shelves. Which six they are is only tested.
- Turns go round in order, and only a potter with no move is skipped. After a turn, loading ends exactly when every bay is open and nobody has a move.
- A rival's choice is a legal move. Rivals never play from your hand, or you from theirs.

**Firing**
- The heat and ash on every level of every bay are exactly what the wood's figures above and the shares in NOTES.md give. None is made or lost: all that enters a bay is kept by its pots or goes on.
- What enters a bay depends only on the wood, the shelves, and the shapes of the pots nearer the door. A firing is given nothing but the layout and the wood, and can't use the clock or luck.
- Each pot gets exactly one result. Its amount is what that layout gives it, and it's shielded exactly when the rules say so. Its grade comes from its glaze and those two alone. Where each grade begins, and what it fetches, are only tested.
- More heat never lowers a copper pot's price or raises a celadon pot's, and more ash never lowers an ash pot's.

**Results**
- The pots found singly, or together, are exactly those that "Which pots a result names" describes, with exactly those figures. Each is nearer the fire than the pot that it affected, and none is listed twice.
- When the other pots changed a pot's amount by 2 or more, a change in that direction is found, singly or together.
- The kiln that's opened is the one that was loaded, with its wood and its orders. While the door comes down, the screen is given one true result for each pot whose foot is uncovered, and no other result. The only pots that it's given to draw are those that show above the bricks.

**Seasons**
- An order goes to the best fine or prize pot of its glaze and shape, with ties broken as above. It's unfilled only if there's no such pot.
- The screen is told who filled the orders once the last row is down, and no sooner.
- An order's leader is the pot that would fill it if nothing more were loaded, and the figure is that pot's own. The piece that you hold counts exactly when you may put it there, just as Enter would place it.
- The leaders are hidden only when the kiln is loaded, or the piece that you hold would end the loading, and they're always hidden then.
- A potter's money is the price of each of their pots and the pay of each order that they filled, over the finished firings. Leaving the takings for the season page adds exactly one firing, with the pots that were opened, and going between the kiln and the takings adds none.
- Each firing has one order for each glaze. Its pay is $20 for this firing and each earlier one, less what that glaze's orders have already paid. A firing's pay all goes to the potters whose pots filled its orders, or is left unfilled, and what lapses is exactly what was never paid.
- A season finishes three firings at most, and no two of them with the same wood. That's checked each time a firing is finished. A rival's pick is an unused wood.
- Each firing's deal starts with the next potter round. The potter who's named to pick the wood is the poorest, and ties go to the latest in the turn order. That you can't change a rival's pick is only tested.
- Writing a season's seed, skill and steps as JSON loses nothing of them. Reading FILE back into the same game is only tested.
- Opening a season never overwrites a file. A later save goes ahead only if it has just found FILE missing, or holding bytes that the game keeps as its own. That those are the ones that it last read or wrote is only tested.

The claims read the kiln through src/grid.stet, and the flame through src/shares.stet. The game calls neither, so keep them apart from the code that they judge.

## What's only tested
- The shapes and glazes in the deal, that the first potter has a move, and that a game ends.
- The grades, prices and takings, which pot is given as a shield, and that causes are listed strongest first. Whole games are compared with a plain model, in src/model.tests.
- That the opening's screen gives nothing away. Kilns that differ only in the covered pots' glazes have to look the same, colors and all. The build also stops that screen from asking the firing for results, by the limits in package.stet.
- The wording of results and refusals, the ledger, the other screens and the keys, including which piece you're holding.
- That every letter and figure can be read, and that the pictures show. Each page of a season is sent to a terminal of 16, 256 and full color, and every character is measured there.
- That leaving and coming back changes nothing. Whole seasons are played twice, once straight through and once with a save and a return after every step.
- That a damaged or illegal file is refused, that each step is saved, what a kill, a power cut or a failed save does, and that quitting saves the latest steps or says that it couldn't.
- That each firing is played with the season's deal for it, and that each order is for a shape in that deal.
- That the wood and the orders on the screens are the ones that are burned and paid, and who wins the season.
- How the leaders are written, and that they fit. The floor is compared with the plain model on every turn of whole games.
- How well the rivals play, for prices and for orders.
