# Notes

## Open questions
None.

## Rules that must always hold
1. Nothing floats, and no two things share a place: each pot stands on the floor or a shelf, and each shelf on posts.
2. A piece goes only where it can still be carried from the door, and my rivals obey the same rules as I do.
3. Heat and ash divide in whole units, and none is made or lost on the way to the chimney.
4. Only the final layout and the wood decide a firing. Who owns a pot, the order of loading and luck play no part.
5. A pot that a result names really did shelter that pot or turn flame toward it, singly or together with others, and no result lists a pot twice.
6. We all start with the same pieces and take turns, and the door is bricked up only when nobody can place anything.
7. No color or price is given away before its row of the door is down, and my takings are the sum of my pots' prices.
8. When the other pots changed a pot's amount by 2 or more, its result tells of a change in that direction.
9. A refusal never calls an open bay closed.
10. A potter's money is exactly their takings plus their orders, each counted once.
11. Every dollar offered for orders is paid to one pot that earned it, still on offer, or lapsed at the season's end.
12. Nothing tells who fills an order until the last row is down.
13. No wood burns twice in a season.
14. Leaving and coming back changes nothing: the same choices bring the same deals, orders and rivals' replies. Being killed loses one step at most.
15. A file that doesn't hold a season that the rules allow is never played from, and is left untouched.
16. A pot that's shown as leading an order is the best fine or prize pot of that glaze and shape in the kiln as it's drawn, and the figure is its own.
17. Every letter and figure can be read, in 16, 256 and full color.
18. A save never replaces something that this game didn't read or write there, short of two saves at the same instant.
19. Quitting never loses a step without telling me.

## Other rules
- The kiln is 9 bays long and 5 levels high. Two bays are open in the first round, and one more opens each round. Gaps further back stay open for as long as they can be reached. The seed decides who goes first.
- Everyone gets three shelves and the same six pots: two of each glaze and two of each shape. An urn is two levels tall, and never has celadon.
- A shelf is two bays long. Each end needs the floor or a shelf one or two levels below. Posts take no room.
- A shelf whose back end is in an open bay, and its front end in a closed one, is refused in the closed bay's name, whatever else is wrong with the place: "B3: The shelf would reach into bay C, which isn't open yet."
- A piece is carried through gaps, sideways or up and down, and never through a shelf. An urn needs a passage two levels high. A shelf goes wherever a cup could, even down a shaft one bay wide, and both its ends have to be within reach.
- Nobody may pass. A potter with nowhere to put a piece is skipped, and a pot that's never placed earns nothing.
- A game outside a season burns mixed wood, and has no orders. With any wood, a pot keeps 1/6 of the heat and 1/3 of the ash that meet it. Of the rest, a cup turns 1/4, a jar 1/2 and an urn 3/4, in equal halves, to the nearest gaps above and below in its bay. If only one side has a gap, that gets both halves, and if neither has, it all slips by.
- Turned flame passes shelves and other pots on its way to a gap. Shelves stop only the drift, by which 1/12 of the heat rises a level in each bay and 1/5 of the ash sinks.
- Every share is rounded down, and the remainder stays in its stream.
- An urn is graded by the stronger of its two levels. Celadon is shielded only if the very next pot toward the door on its level is bigger, and within two bays.
- While loading, you see the grade that your held pot would get as things stand, and which pots it would move up or down a grade. Rivals' hands are open.
- That forecast is shown even for the last pot, when it's the final grade. Rule 7 forbids showing a color or price early. It doesn't forbid a forecast of the grade, from which a player can work out the price.
- A character that's too like its background is lightened or darkened until it isn't, and backgrounds never change. In 16 and 256 colors that goes for the pictures too: the posts and the shading get 1.5 to 1, and the rest 1.1 to 1.
- A row of the door is a row of bricks. They come off from the top, and each row uncovers one level of pots.
- Each list in a result names the strongest pot first. Ties go to the pot nearer the back, and then to the lower. Pots are given by owner, shape and place. If those wouldn't all fit, both lists go by place alone, and no name is dropped.
- A result may name a pot that's still behind the bricks, by owner, shape and place.
- A shield goes by size and distance alone, so it may also be listed as turning flame toward the pot that it shields.
- An urn's color and price show when its foot is uncovered. Potters who tie share the win.
- Mei plays for her own takings and orders, and Bruno also likes to spoil other people's. Their skill can be changed at any time, and carries over to the next firing and the next season.
- Nothing is saved outside a season, and q never asks before it quits.
- A rival picks an unused wood at random, by the seed. Whoever picks, the wood becomes a step at the Enter that starts the loading.
- An order's shape is that of one of the two pots dealt with its glaze, each as likely as the other.
- During a season's loading, each order shows its leader: the pot that would fill it if nothing more were loaded, or "none". A piece that you hold counts where it fits, and not where it's refused. The figure is the one that grades the pot, whichever of heat and ash the picture shows.
- In a season, the takings page names the firing's winner by takings and orders together.
- The sums above the opening door are takings alone. A firing's takings and orders show as money on the next season page.
- Lighting the fire and turning to the takings aren't steps. So you come back to the loaded kiln if no row was down, and to the open kiln if you left at the takings. Turning to the season's last page is a step.
- Asking about a new season isn't a step, so you come back to the last page with no question. Only a plain y answers it. A capital Y, Ctrl-Z or a paste withdraws it, like any other key. A key that the terminal library doesn't know, such as the keypad's 5 without Num Lock, is ignored there as everywhere.
- The seed of a new season comes from the seed of the one before it.
- A saved season is allowed if each step was legal when it was taken. A rival's wood or move needn't be the one that they'd have chosen.
- A signal or a closed terminal also tries a failed save once more, and prints the same line if it fails. The program then ends by that signal.
- Quitting after a save that succeeded doesn't look at FILE again.
- FILE counts as changed if any byte differs, even if it holds the same season. Bytes that a failed save may have left there count as this game's own.
