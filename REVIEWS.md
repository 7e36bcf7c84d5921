# Reviews

## 2027-01-08, at 1f5902f
Moves are written as in TICKET.md: `n` is a night, and `s30,9` is the key s at column 30 of row 9. Both bugs were seen in the built program, at 80 by 24. Both are in what the player is told. I found none in the water, the beavers, the verdict or `u`.

### Bugs
1. **When the loudest leak is on a crag, the hint is wrong or missing.** Beavers don't go onto crags, so they can never patch it.
   - Input: game 5, `s5,1 s5,1 s5,1 n s4,2 s4,2 s4,2 n s8,12 n n`, and Tab, which goes to 2,0: "Crag · spilling · loudness 16".
   - It says "The beavers find no timber for the loudest leak. Plant willows near it." It shouldn't ask for willows, since no amount of timber would help. The timber view agrees: from that cell, it veils the whole valley.
   - Input: game 3, `p37,8 w1,1 w4,7 n s7,6 n s5,6 w33,3 n p10,13 p35,7 n n p34,9 s12,5 x5,6 n u n p35,7 n s26,8 n u s7,4 n s9,5 n n w11,15 s3,8 n s38,8 s18,8 n n s9,5 n n s4,4 u n n`. It's day 20, and Tab goes to "Crag · spilling · loudness 19". Press `n` five times.
   - No stick is laid in those five nights, the season runs out, and the hint's line is blank on each day. Idle beavers should get a hint that says why, as they do elsewhere. The project's own test is named "idle beavers always get a hint".
2. **The line about the cursor is cut off in the middle of a number, and so gives a false height.** TICKET.md says that everything fits 80 by 24, and the height is what a player sets a pipe by.
   - Input: game 5, `n n p19,5 n`, and `v` three times with the cursor still on that pipe. The line should end in "height 181 cm", as it does in the plain view. It's "Would dry · Pipe through a dam · 13 cm deep · doesn't lower the pond · height 1".
   - It happens in the plain view too. In game 2, `n p20,8 n x20,8 u w22,5 p19,7 n x19,7 p20,7` ends the line in "height 15" for a pipe at 157 cm.
   - About 800 of 2,068 random games had a cell whose line was too long in the forecast view.

### For the owner to decide
These look deliberate. I saw each of them.
- The forecast leaves out the beavers' work, so it can promise a dry lane on the eve of a muddy dawn. In game 4 after OPENING it says "lane dry", and `n` floods the lane.
- `u` doesn't bring back water, even at once. In the ticket's case 4, the second push in a drought is taken back, and the entrance stays at an unsafe 36 cm.
- A willow that's taken back leaves its sticks and gives back its cutting. In game 3, `w24,10 n n n u` leaves 6 free sticks. That's the open question in NOTES.md.
- `q` and then a digit throws away the game in progress, with no warning and no way back.

### What I tried
- In the built program: the ticket's eight cases, help and the menu, keys after a win, going to the menu and back, shrinking and enlarging the terminal at night, a held key, pasted text and control keys, 2,400 random keys, closing the terminal, and having none.
- Through a caller that isn't committed: about 3,600 random games, played to their end, over all six levels. None panicked.
- In 2,068 of them I watched every tick for a leak opened by taking a stick, a beaver that paces or keeps dropping its load, and a night of no work with no hint. Only the last happened, which is bug 1.
- In the rest, I picked up each stoneless pipe that was called empty or said not to lower its pond, to see whether that was true. One kept a single dry cell from filling, but was rightly said to have no water running through it.
