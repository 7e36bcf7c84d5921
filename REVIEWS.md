# Reviews

## 2027-01-08, at 1f5902f
Moves are written as in TICKET.md: `n` is a night, and `s30,9` is the key s at column 30 of row 9. Both bugs were seen in the built program, at 80 by 24. Both are in what the player is told. I found none in the water, the beavers, the verdict or `u`.

### Bugs
1. **When the loudest leak is on a crag, the hint is wrong or missing.** Beavers don't go onto crags, so they can never patch it.
   - Input: game 5, `s5,1 s5,1 s5,1 n s4,2 s4,2 s4,2 n s8,12 n n`, and Tab, which goes to 2,0: "Crag · spilling · loudness 16".
   - It says "The beavers find no timber for the loudest leak. Plant willows near it." It shouldn't ask for willows, since no amount of timber would help. The timber view agrees: from that cell, it veils the whole valley.
   - Input: game 3, `p37,8 w1,1 w4,7 n s7,6 n s5,6 w33,3 n p10,13 p35,7 n n p34,9 s12,5 x5,6 n u n p35,7 n s26,8 n u s7,4 n s9,5 n n w11,15 s3,8 n s38,8 s18,8 n n s9,5 n n s4,4 u n n`. It's day 20, and Tab goes to "Crag · spilling · loudness 19". Press `n` five times.
   - No stick is laid in those five nights, the season runs out, and the hint's line is blank on each day. Idle beavers should get a hint that says why, as they do elsewhere. The project's own test is named "idle beavers always get a hint".
2. **The line about the cursor is cut off in the middle of a number, and so gives a false height.** TICKET.md says that everything fits 80 by 24, and the height is what a player sets a pipe by.
   - Input: game 5, `n n p19,5 n`, and `v` three times with the cursor still on that pipe. The line should end in "height 181 cm", as it does in the plain view. It's "Would dry · Pipe through a dam · 13 cm deep · doesn't lower the pond · height 1".
   - It happens in the plain view too. In game 2, `n p20,8 n x20,8 u w22,5 p19,7 n x19,7 p20,7` ends the line in "height 15" for a pipe at 157 cm.
   - About 800 of 2,068 random games had a cell whose line was too long in the forecast view.

### For the owner to decide
These look deliberate. I saw each of them.
- The forecast leaves out the beavers' work, so it can promise a dry lane on the eve of a muddy dawn. In game 4 after OPENING it says "lane dry", and `n` floods the lane.
- `u` doesn't bring back water, even at once. In the ticket's case 4, the second push in a drought is taken back, and the entrance stays at an unsafe 36 cm.
- A willow that's taken back leaves its sticks and gives back its cutting. In game 3, `w24,10 n n n u` leaves 6 free sticks. That's the open question in NOTES.md.
- `q` and then a digit throws away the game in progress, with no warning and no way back.

### What I tried
- In the built program: the ticket's eight cases, help and the menu, keys after a win, going to the menu and back, shrinking and enlarging the terminal at night, a held key, pasted text and control keys, 2,400 random keys, closing the terminal, and having none.
- Through a caller that isn't committed: about 3,600 random games, played to their end, over all six levels. None panicked.
- In 2,068 of them I watched every tick for a leak opened by taking a stick, a beaver that paces or keeps dropping its load, and a night of no work with no hint. Only the last happened, which is bug 1.
- In the rest, I picked up each stoneless pipe that was called empty or said not to lower its pond, to see whether that was true. One kept a single dry cell from filling, but was rightly said to have no water running through it.

## 2027-01-08, at e6158ec
A second review of the same code, which looks where the first didn't. Moves are written as above. I saw each of these in the built program, at 80 by 24.

### Bugs
1. **On a terminal with 16 colors, the lane can't be seen, and nor can a pipe at night.** README.md says that the game looks best in 24-bit color and can be played with none, and keeping the lane dry is one of the three aims.
   - Input: `env -u COLORTERM TERM=xterm tmp/main`, and `1`. It's the same in games 2 and 3, and with TERM set to `linux`, `screen` or `tmux`.
   - The lane should show as `==`, as help says. Every cell of it is drawn yellow on yellow (`ESC[0;33;43m`), on the same yellow as the hillside, so it can only be found with the cursor. At night it's gray on gray.
   - Input: on that xterm, game 1, OPENING and Space, and Space again after two seconds. The pipe at 30,9 is blue on blue (`ESC[0;34;44m`), and looks like the pond beside it. NOTES.md says that a pipe is shown wherever it is.
   - The lane and the pipe both show with 256 colors, and with NO_COLOR.
2. **A dam on a spring lifts the spring, so each stick makes that leak louder and the beavers build a tower.** SPEC.md says that each patched leak raises the pond until it spills somewhere else. No rule in README.md or NOTES.md makes an exception for a spring.
   - Input: game 3, `s0,6 s0,6 n x0,6 x0,6 n n n n`, with the cursor left there.
   - The patch should make a pond or move the leak. Instead the line reads "Dam of 48 sticks · running · loudness 80 · height 682 cm", and the wetland is 0. The stream runs off the top of a dam that's 4.8 m high, with no water behind it.
   - The stones were picked up after the first night, when 8 sticks had been laid. All five stones on another cell would add only 20, so stones soon can't call the beavers off, though a pipe can. No hint is shown on that day. After four more nights there are 56 sticks, and the hint is to plant willows near it.
   - Two stones on a spring do the same in game 1 (0,6) and game 2 (0,11 or 5,0).
3. **On a pipe, the height view shows ground that's higher than the cursor's height.**
   - Input: game 1, OPENING and `p30,9 p30,9 p30,9`, and `v` twice.
   - The two lines read "height 125 cm" and "Showing the ground that's no higher than the cursor." So anything above 125 cm should be veiled, or else the screen should give the height that the view goes by. It shows 28,13 ("height 129 cm") and 27,13 ("height 145 cm").
4. **A beaver that naps on a pipe hides it for the whole day.** NOTES.md says that a pipe is shown wherever it is.
   - Input: game 1, `s26,8 n p25,9 n`, and move the cursor away. Cell 25,9 shows only a beaver, and there's no `╞╡` anywhere, in the plain view or the forecast. The line about the cursor does name the pipe.
   - It happened on about 100 mornings in 1,200 random games.

### For the owner to decide
- The hints about the lane can ask for a pipe where none helps. In game 5, `s39,10 s39,10 n n s12,4 w28,8 n` says "The lane is forecast to be wet at dawn! Lower that pond." It's rain that will fill a hollow on the lane. No one pipe at any height makes the forecast dry, and nor do any three at the ground. With 36,13 piped to the ground, the hint stays and the dawn is muddy.
- Alt-1 throws away the game in progress, and Alt-q quits, each in one stroke, since they're read as Esc and then a key in the menu. Shift-Left starts game 1 afresh too, if a slow link delays the rest of its bytes by 120 ms after the Esc. This adds to the first review's point about `q` and a digit.
- A willow on a dry stream bed is rightly refused, but the reason given is "A willow needs open ground that isn't under water." See game 4, eleven nights and `w2,6`.

### What I tried
- In the built program: terminals with no color, 16, 256 and 24-bit, reading each cell's colors by day and night; Alt, Ctrl, function and keypad keys, Caps Lock, and an arrow whose bytes come late; Ctrl-Z and a stop of 15 seconds at night, which lose no time; terminals up to 300 by 100; arguments; and a night that's watched, with help and the menu opened, against one that's skipped. It idles at about 3% of a core.
- Through a caller that isn't committed: 1,200 random games over all six levels, with no panic. I tried following each hint about a wet lane or a flooded lodge with every possible pipe, and took back every move at once in a copy of the game.
- No move that was taken back left a dry lane wet. No pipe made a large pond out of nothing in a drought, and none was called misplaced just after lowering more than ten cells of pond.
