# Reviews

## 2027-01-08, at 36782d8
One small bug, in an error message. I found none in the rules, the leaders or the money.

### Bug: a folder given as FILE is called a pipe, a socket or a device
- **Input:** `mkdir saves`, then `tmp/main --season saves` or `tmp/main --season saves/`.
- **Right answer:** name it and exit with 1, as README.md says, with a true reason, such as that it's a folder. Giving the folder that you keep seasons in is an easy slip, and the reason is all that you have to go on.
- **What it did:** it exited with 1 and touched nothing, but said `kiln: can't read or create saves: it's a pipe, a socket or a device that can't be used here`.

### For the owner to decide
I saw each of these. NOTES.md or README.md allows them all, but they could hurt a player.

1. **A save overwrites whatever is in FILE by then, without warning.** I left one game of a new season on its rules page, played a whole firing from the same file in a second terminal, and quit that. One Tab in the first game took the file from 33 steps to none. A season or a text file that's copied over FILE during play is lost the same way. Should a game stop saving, and say so, when FILE has changed under it?
2. **Quitting doesn't try a failed save again.** I moved FILE's folder away, played a round, put the folder back and pressed q. The screen did say "Not saved", but a save would have worked by then. The program exited with 0 and no message, and the round was lost. Should q try once more, or say what's lost?
3. **The last piece of a firing is loaded blind.** This is the open question in NOTES.md. The ticket asks for the leaders wherever a held piece fits, and all three say "hidden" when it would end the loading. The last piece was yours in 90 of 300 randomly loaded kilns. Whoever placed it, it changed which pot filled an order, if any, in 137 of the 300, so it's a move where the leaders matter. The flow numbers and "Would help" and "Would hurt" still show that finished kiln.
4. **Pressing n twice at the third firing's takings wipes the season.** The first n turns to the last page, and the second starts a new season over it in FILE. So you can miss who won, and can't get it back. Should a new season take another key, or ask first?
5. **A shield can be blamed for heating the pot that it shields.** One result read "It got 77 heat, shielded by C1", and under "Flame turned by:" had "Mei's urn C1 +12". Both are right by the rules, since a shield goes by size and distance alone, but it reads as a contradiction. It happened in 4 of 5,206 results.

### What I tried
All of it was in the built program, on a terminal.
- **Against a model of my own,** written from the rules in README.md and NOTES.md: 100 randomly loaded seasons, with the least and greatest seeds among them, and pots left over or stacked high. I compared the leaders and whether the piece fits for 3,768 held pieces, and 5,206 results with their causes. I also compared the takings, the orders' pay, who picks the wood and the money. The leaders on 162 rivals' turns, in three more seasons, matched too.
- **Leaving and coming back:** a season at each skill, played straight through and again with q, Ctrl-C, SIGTERM, SIGHUP or SIGKILL after each step. The saves ended the same. No step took over a second, against masters either.
- **Damaged files:** empty, cut short, doubled, nested in another, with a field missing, unknown or repeated, a row too many or too few, a wood burned twice and a rival's pot played by you. Each was refused and left untouched.
- **Paths:** links to a file and to a folder, a dangling link, a pipe, a device, long and non-UTF-8 names, a file removed or replaced in play, a write that fails part way, and no terminal.
- **Keys:** ten minutes of random keys and pastes while resizing the terminal, a key held down on a rival's turn, and `--seed 8` twice without a season. Nothing panicked, and every save opened again.

## 2027-01-08, a second review, at f84d06f
One bug, in the colors. The code hasn't changed since the review above, so its bug and its questions still stand.

### Bug: the flow numbers are invisible in a 16-color terminal
- **Input:** `env -u COLORTERM TERM=xterm tmp/main --seed 8`, then Enter, and wait for your turn. It's the same with TERM set to linux, screen, screen-256color, tmux or rxvt. So a player can meet it at the Linux console, inside GNU screen, or over ssh from a terminal that calls itself xterm.
- **Right answer:** the 43 heat figures can be read, starting with 72 at A5. The heading says "Numbers show heat flowing from the door", and they're what you choose a place by. README.md asks nothing of the terminal but 80 by 24.
- **What it did:** it drew all 43 in red on the same red (SGR 31 on 41), so the gaps look blank. After f, 14 of the 43 ash figures were gray on the same gray (90 on 100). They included every figure from 34 to 40, and a prize begins at 36. A season's loading screens have the same fault. I saw the red on red in tmux's capture as well as in my own reading of the output.
- With full color, xterm-256color, tmux-256color or `NO_COLOR=1`, no figure was the color of its background. In 256 colors a few come close, such as color 95 on 94: 33 digits in 290 screens.

### What I tried
All of it was in the built program, on a terminal, and found nothing else.
- **The rest of the loading screen, against a model of my own:** the flow numbers, the dots on free places, the pots and shelves drawn, the forecast, and "Would help" and "Would hurt". That was 6,348 held pieces in 40 seasons, some loaded pots first, shelves first or as near the door as allowed. I also compared the season pages, the winners and the unplaced pots, and checked that the arrows reach every result.
- **Against the build from before the leaders (0724a0d):** the same keys at each skill. Single games looked the same, colors and all, and seasons saved the same bytes. The old build's finished seasons opened on the same last page.
- **Rivals:** 24 firings at each skill, against random moves. Mei averaged $148, $173 and $188 from apprentice to master, and Bruno $133, $163 and $179.
- **Keys and terminals:** Enter and q in one write, Enter as a rival finishes, keypad and function keys, Ctrl-Z, bytes that aren't UTF-8, closing the terminal, and 500 by 200.
- **Arguments and files:** `-` or nothing as FILE, bad seeds, and a save that's private, hard-linked, or reformatted with CRLF or a byte order mark. A file in UTF-16, with escape codes, with a million open brackets or of 6 GB was refused within seconds.
