# Places in the Shared Kiln

This is a placement game for the terminal. You and two computer potters, Mei and Bruno, load one wood-fired kiln from the back to the door, a pot or a shelf at a time. Copper wants fierce heat, ash glaze wants drifting ash, and celadon wants shelter behind a bigger pot. Every pot turns flame toward some pots and away from others. Then the door comes down a row at a time, and whoever's pots fetch the most wins. Potters who tie share the win.

## A first game
In a terminal of at least 80 by 24, run:

    stet build
    tmp/main --seed 8

`--seed 8` gives the same deal every time, and without it you get a new one. The first page gives the rules and the prices. Press Enter, and wait until the top line says "Your turn". Press Enter again to put a shelf on A2, and wait for Mei and Bruno to reply. You now see this:

     Round 2   Your turn              Numbers show heat flowing from the door ‹‹‹
          A       B       C    ░░░░░░░░░░░░░░░░░░░░░░░░░░░░░░░░░░░░░░░░░░░░░░░░
     ‹‹   73      68      64      60      56      52      48      44      40
    5 ▕
      ▕
     ‹‹   67      62      56      55      54      53      52      51      50
    4 ▕
      ▕
     ‹‹  113     117      60      60      60      60      60      60      60
    3 ▕
      ▕
     ‹‹  ▄██▄            ▀██▀     68      69      70      70      70      70
    2 ▕ ▜█B○█▛ ▶ ▜Y○▛ ◀ ▗████▖
      ▕▛▀▀▀▀▀▀▀▀▀▀▀▀▀▀▜ ██M▲██
     ‹‹▌         ▄██▄ ▐ ▜████▛    47      51      55      60      65      70
    1 ▕▌ ▜B○▛   ▜█M○█▛▐  ▜██▛
       ▔▔▔▔▔▔▔▔▔▔▔▔▔▔▔▔▔▔▔▔▔▔▔▔▔▔▔▔▔▔▔▔▔▔▔▔▔▔▔▔▔▔▔▔▔▔▔▔▔▔▔▔▔▔▔▔▔▔▔▔▔▔▔▔▔▔▔▔▔▔▔▔
     You    1 ○cup   2 ○jar   3 ∴urn   4 ∴cup   5 ▲jar   6 ▲urn   7 shelf×2
     ○ celadon wants shelter: plain ≤40 heat; if shielded, fine ≤20, prize ≤8
     B2 as things stand: 14 heat, shielded by C1: fine
     Would hurt A2
     Mei    put ▲urn on C1,  holds ○cup ∴urn ∴cup ▲jar shelf×3
     Bruno  put ○jar on A2,  holds ∴urn ∴cup ▲jar ▲urn shelf×3
      Tab piece  ←↑↓→ move  Space jump  Enter place  f heat/ash  ? rules  q quit

- **The kiln** is seen from the side. Its nine bays run from A, at the back, to I, by the door, and its five levels go up from the floor. So B2 is the second level of bay B. The shaded bays aren't open yet, and one more opens each round.
- **The numbers** are the heat that flows into each gap, from the fire on the right. They show ash when you press f or pick an ash pot.
- **A pot** bears its potter's initial and its glaze's mark: ▲ is copper, ∴ is ash and ○ is celadon. So `M▲` on C1 is Mei's copper urn, which is two levels tall. A jar stands on B1, and a cup on A1. Your shelf, on its two posts, is the floor of A2 and B2.
- **The piece that you hold** is between ▶ and ◀. Here it's your celadon cup, on B2. Any other place where it fits is marked `··`.
- **Below the kiln** is your hand. Then come what the glaze wants, the grade that the pot would get as things stand, and which pots it would move up or down a grade. If the piece can't go there, you're told why. The rivals' last moves and hands follow, and the bottom line gives the keys.

Now press Enter on each of your eight remaining turns, until the kiln is loaded. Enter then lights the fire, which burns for a few seconds. When the kiln has cooled, press Enter five times to take down the door. The last result is:

     H1, Bruno's urn: oxblood red, prize, $50
     Its copper glaze wanted fierce heat. It got 100 heat.
     Flame turned by: Mei's jar I1 +25

One more Enter shows the takings, which say:

    Bruno wins the firing with $149, $62 more than you.

You can do better by choosing your places. The fire is at the door, so whatever is loaded later stands between your pot and the flame. Place celadon early, and watch which urns your rivals still hold. NOTES.md has the finer rules.

## Keys
| Key | What it does |
|-|-|
| Tab, or 1 to 7 | Picks a piece. On the rules page, Tab changes your rivals' skill. |
| Arrows | Move the piece, or choose the wood. After the firing, they go through the pots' results. |
| Space | Jumps to the next place where the piece fits. |
| Enter | Places the piece. It also starts the loading from a season page, lights the fire or cuts it short, takes down a row, and turns to the takings and back. |
| f | Switches the numbers between heat and ash. |
| n | Starts a new firing, from the takings. In a season it goes to the season page. On the last page it asks whether to start a new season in place of the saved one. |
| y | Answers yes to that. q and Ctrl-C still quit, and any other key, even a capital Y, only withdraws the question. |
| ? | Shows the rules, where s explains seasons. Esc, Enter or ? closes them. |
| q | Quits without asking. |

The game waits while the rules are showing, or the terminal is smaller than 80 by 24.

In 16, 256 and full color, each letter and figure has a contrast of at least 3 to 1 with its background, as WCAG measures it, and the shading and the posts show. That's judged by xterm's standard colors on black, so a terminal with other colors may give less. `NO_COLOR=1` turns the colors off.

## Seasons
`tmp/main --season FILE` plays three firings, each with a fresh deal. The seed decides who loads first, and each later firing starts with the next potter round. Your money is your takings plus your orders. The most money wins the season, and ties share it. A season page comes before each firing, and another after the last.

**Wood.** On that page the poorest potter picks the wood, and ties go to the latest in that firing's turn order. No wood burns twice in a season, and a single game always burns mixed. This is what enters at the door, from level 1 up:

| Wood | Heat | Ash |
|-|-|-|
| mixed | 70 70 60 50 40 | 10 20 30 40 40 |
| oak | 85 85 80 60 40 | 10 10 20 30 40 |
| pine | 40 50 60 70 80 | 30 35 45 50 40 |
| apple | 40 60 60 40 20 | 30 30 30 30 30 |

**Orders.** Each firing has one order for each glaze, for a shape that was dealt with it. They're written on the kiln's floor while you load. Only a fine or prize pot of that glaze and shape can fill one, and the best does: most heat for copper, most ash for ash, least heat for celadon. Ties go to the pot nearer the back, then the lower. Orders are settled when the last row is down. One pays $20 on top of the pot's price. If nobody fills it, all its pay is added to that glaze's next order, or lapses after the third firing.

**Leaders.** While you load, the floor gives the wood, and then each order with the pot that leads it:

    mixed wood  ▲urn $20 Mei A1 62     ∴jar $40 none          ○cup $20 You C1 6

So the order for a copper urn pays $20, and Mei's pot on A1 would fill it, with 62 heat, if nothing more were loaded. The figure is ash for an ash glaze, and heat for the others. "none" means that no pot would fill it. A piece that you hold counts where it fits, as in the flow numbers, so the pot in your hand can lead. Later pieces can change any leader, by beating it or by changing the flame that reaches it.

Who really fills an order isn't told until the last row is down. So all three say "hidden" once the kiln is loaded, and while you hold a piece where it would end the loading.

**Leaving and coming back.** The season is saved as it starts, and after each step: a wood, a piece, a row, a new firing or a change of skill. If FILE exists, `--seed` is ignored, and Enter on the rules page goes on from the last step. If FILE can't be read or created, or doesn't hold a season that the rules allow, the program names it, exits with 1 and leaves it untouched. If a later save fails, play goes on, and the screen says "Not saved" until one succeeds. Each later step tries again, and so do q and Ctrl-C. If that last try fails, a line on standard error names FILE and gives the reason, and q exits with 1. Ctrl-C always exits with 130.

A save fails, and leaves FILE untouched, if FILE holds anything but what this game last read or wrote there. So if two games play from one FILE, the first to save keeps it. A missing FILE is created again. Two saves at the same instant may not be told apart, and then one can replace the other.

FILE is JSON, and holds just the seed, the skill and the steps. The steps are taken again when you come back, and each is checked against the rules.

## Which pots a result names
A pot's amount is its heat, or its ash for an ash glaze. Other pots are named in one of two ways.

- **Singly.** "Sheltered by:" and "Flame turned by:" name each pot that changes the amount by 2 or more, compared with firing the kiln without that one pot. Its figure is the change.
- **Together.** Pots in a row cover for each other, so leaving out one at a time can miss what they did. A pot's whole change is its amount less what it would get alone, with the same shelves. If that's 2 or more either way, and no pot that's named singly goes that way, "Sheltered together (-N) by:" or "Flame turned together (+N) by:" gives it. That line names each pot that would move the amount that way by 2 or more as the only other pot, except those that are named singly. If no pot is left, it's "Other pots together changed it by -N." or "+N."

If both apply, the "together" line comes first. If neither does, the result says that no other pot sheltered it or turned flame toward it.

The limit is that one small cause that goes the right way may stand for a larger change that the pots made together, which is then left out. And credit can't be shared exactly, so the figures needn't add up to the whole change.

## What's proved
The compiler proves these of the answers that the rules give, for every input.

- **Placing.** Every pot and shelf is supported, and none overlaps another or the roof. A move is accepted exactly when the piece is in the mover's hand, its bays are open, it has room and support, and it can be carried in from the door. The reason for a refusal is true.
- **Turns.** The kiln starts empty, and everyone has the same six pots and three shelves. A move takes that piece from the mover's hand to that place, and no other piece moves. A refused move changes nothing. Turns go round in order, only a potter with no move is skipped, and after a turn the loading ends exactly when every bay is open and nobody has a move. Rivals choose legal moves, and never play from your hand, or you from theirs.
- **Flame.** The heat and ash in every place are exactly what the wood's figures above and the shares in NOTES.md give, and none is made or lost. What enters a bay depends only on the wood, the shelves and the shapes of the pots nearer the door.
- **Grades.** Each pot gets one result, with the amount that the layout gives it, and it's shielded exactly when the rules say so. Its grade comes from its glaze and those two alone. More heat never lowers a copper pot's price or raises a celadon pot's, and more ash never lowers an ash pot's.
- **Causes.** The pots and figures that are found are exactly those in "Which pots a result names". Each is nearer the fire than the pot that it affected, and none is listed twice. If the other pots changed an amount by 2 or more, a change in that direction is found.
- **The door.** The kiln that's opened is the one that was loaded, with its wood and orders. The screen is given just the results of the pots whose feet are uncovered, and just the pots that show above the bricks. It's told who filled the orders once the last row is down, and no sooner.
- **Orders.** An order goes to the best fine or prize pot of its glaze and shape, if there is one, with ties broken as above. Its leader is the pot that would fill it now, with that pot's own figure. Your held piece counts exactly when Enter would place it, and the leaders are hidden exactly when the kiln is loaded or that piece would end the loading.
- **Money.** A potter's money is their pots' prices and their orders' pay, over the finished firings. Leaving the takings for the season page adds exactly the firing that was opened, and going between the kiln and the takings adds none. Each firing adds $20 to one order for each glaze, and every dollar is paid to the potter who filled it, carried over or lapsed.
- **Seasons.** Each firing's deal starts with the next potter round. The potter who's named to pick the wood is the poorest, with ties broken as above, and a rival picks an unused one. That there are three firings at most, and no wood burns twice, is checked each time a firing is finished.
- **Saving.** Writing the seed, the skill and the steps as JSON loses nothing. Opening a season never overwrites a file. A later save goes ahead only if it has just found FILE missing, or holding bytes that the game keeps as its own.

## What's only tested
- Tests alone check that each key does the right thing, that the screens draw and word the rules' answers rightly and can be read, and that the program never panics or hangs.
- They check which six pots are dealt, that the first potter has a move, and that a game ends.
- They check where each grade begins, the prices, which pot is given as a shield, the order of the causes, and who wins. Whole games are compared with a slow, plain model.
- They check that the opening's screen gives nothing away. Kilns that differ only in the covered pots' glazes have to look the same, colors and all.
- They check that each firing is played with the season's deal, wood and orders, that each order is for a shape in that deal, and that you can't change a rival's wood.
- They check that each step is saved, that coming back changes nothing, and that a damaged or illegal file is refused. They also check that the bytes that the game keeps as its own are those that it last read or wrote, and what a kill, a power cut, a failed save or quitting does.
- They check how well the rivals play.

`stet prove` runs the proofs, and `stet test --scripts` runs the tests, one of which plays the first game above.
