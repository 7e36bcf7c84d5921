# The Sound of a Leak

This is a terminal game about beavers that build wherever they hear running water. You can't give them orders. You drop stones to make the stream noisy, lay pipes to make it quiet, and plant willows for timber. They pile sticks on the loudest leak, the pond rises until it spills somewhere else, and they pile sticks on that.

Your aim is to turn a thin stream into a wetland without flooding the farmer's lane. You win by having a broad wetland, a lodge entrance that's 40 to 70 cm under water and a dry lane, at three dawns in a row. You lose at the third dawn with water on the lane, or when the season ends.

There are three valleys. Games 1 to 3 have them in fair weather, and games 4 to 6 have the same valleys and goals with rain and drought.

## Running it
You need the Stet toolchain, and a terminal of at least 80 by 24. The game looks best in 24-bit color, and can be played with 256 colors, 16 or none. Run these in the project's folder:

    stet build
    tmp/main

### A first pond
1. Press `1` to start Aspen Bottom. The cursor is on the lodge's entrance.
2. Press the right arrow seven times and the down arrow twice, to get to where the hillsides pinch the stream.
3. Press `s` to drop a stone. The beavers can now hear the water there.
4. Press `n` four times, to let four nights pass. They build a dam, and the top of the screen says "✓ Entrance 51 cm deep".
5. Press `p` to lay a pipe through that dam. It goes quiet, and the pond settles at a safe 46 cm.

The wetland isn't broad enough yet, so your next job is to start a second pond with more stones. To watch a night instead of skipping it, press Space.

### The keys
| Key | What it does |
|-|-|
| Arrows, or `h` `j` `k` `l` | Move the cursor, by five cells with Shift |
| Tab | Go to the loudest leak, and then the next |
| `s` | Drop a stone, which is loud in running water. It can't go on a spring |
| `p` | Lay a silent pipe through a dam, or push it lower |
| `w` | Plant a willow |
| `x` | Pick up a stone or a pipe |
| `u` | Take back your last move with `s`, `p`, `w` or `x` |
| `v` | Show the timber in reach of the cursor, the ground below its height, or the forecast |
| Space, `f`, `n` | Start or pause the night, speed it up, skip to dawn |
| `?`, `q` | Help, where Space turns the page, and the menu, where a second `q` quits |

`u` remembers one move, and works wherever the cursor is, even after nights have passed. Time doesn't go back, so dams stay built, dawns stay counted, and a pond that nothing feeds doesn't refill. A willow becomes a cutting again, and leaves any sticks that it has grown on the ground. A pipe that you picked up only goes back if its dam still stands above the height that it had.

## Weather and the forecast
| Game | Rainy nights | Drought nights |
|-|-|-|
| 4, Aspen Bottom | 6, 9, 15, 18 | 11, 12, 16, 20 |
| 5, Two Brooks | 4, 9, 10, 15, 18 | 6, 12, 13, 17 |
| 6, Bare Moor | 5, 11, 17, 22 | 8, 13, 14, 19, 20, 24 |

Weather begins at nightfall and lasts until the next. The bottom line shows the present weather, and that of the next three nights.
- **Rain** (`¦`) backs up the pipes, so each mouth counts as 15 cm higher, up to its dam's top. Any noise is 2 louder, and every hollow fills.
- **Drought** (`∴`) stops the springs, so nothing runs and nothing is heard.

In all six games, a pond that nothing feeds keeps its water, up to its lowest rim. It falls 5 cm at each dawn, and is full again as soon as running water or rain feeds it.

The third press of `v` shows the forecast, which is the water at the coming dawn if no dam were to change. It gives that dawn's wetland, entrance and lane, and marks the cells that would flood (`▲`) or dry (`▼`). It follows your tools as you use them, but leaves out the beavers' work.

## Limits
- A beaver that's on a pipe hides it, and one that naps there hides it all day. The line about the cursor still names the pipe.
- Pressing a game's digit in the menu ends the game in progress, with no warning. Press Enter to go back to your game instead.

## What's proved
`stet prove --thorough` proves these for every valley and every way of playing.

- **The loudest leak.** Whenever a loaded beaver acts, it picks the loudest leak in the valley that it can hear and haul to. It lays its stick if it's there, and otherwise takes a step on the easiest way. It only puts its load down if there's no such leak, and its work makes a dam grow in no other way.
- **Reach.** A beaver can haul a stick to a cell exactly when there's a way there that's short enough, and keeps off the lane and the crags.
- **Nothing is out of date.** The water always fits the dams and pipes as they now stand. The leaks are just the cells that make a noise, each as loud as its fall, spill, springs, stones and the rain make it.
- **The lowest rim.** A pond that's fed stands exactly at its lowest rim. Water at that level has a way out of the valley, and at any lower level it has none.
- **Side pools.** Every hollow beside running water is always full to its lowest rim.
- **Kept water.** No pond ever stands above its lowest rim. No move, stick or nightfall makes one fall, except to a rim that's now lower. Each dawn lowers a pond by at most 5 cm.
- **The forecast.** If you use no tool, and no stick is laid on a dam or taken from one, every cell's water at dawn is just as forecast. That holds whether you watch the night or skip it.
- **Every stick.** The sticks in dams, on the ground and being carried always add up to those cut from trees. Each is moved from one place to one other. Your moves touch none, except that a willow that's taken back leaves its sticks on the ground. New sticks grow only on willows, at most two on each at a dawn.
- **Taking a stick** leaves the same cells running, the same cells under ponds and each pond at the same level.
- **Pipes.** A cell with a pipe is never among the leaks that beavers hear, and a pipe is always inside its dam.
- **Springs.** No dam ever stands on a spring, no stone lies on one, and it's never among the leaks that beavers hear.
- **Deep water.** If no cell has less water than it had, every haul is still possible, and takes no more effort.
- **Stones and pipes.** Your five stones and three pipes are always in hand or in the valley, and only you move them, one at a time. Whatever you've put down can be picked up again while the game lasts, even from under a dam or a pond.
- **Taking back a move.** A move that's taken back at once leaves your supplies, and every stone, pipe and tree, exactly as before it. The water may not be as it was.
- **Taking it back later.** Your last move can be taken back until you make another or the game ends, unless it picked up a pipe whose dam no longer stands above that height. That reverses just that move, and can't be done twice. It never changes the time or the dawns that have been counted, and if it's refused or the game is over, it changes nothing.
- **The verdict.** Each night ends with one judgment, of the valley as it then stands. It's a win exactly when that dawn is the third in a row to meet all three aims, and a stream or pond anywhere on the lane spoils it. A lane that's only marshy counts as dry.
- **Hints.** The hints that ask for willows or stones at the loudest leak are only given if a beaver can walk from the lodge to a leak that's as loud as any in the valley.
- **A refused move** leaves the valley and your supplies as they were.

The proofs are about calls that finish, and don't rule out a crash. Indexes and arithmetic that the compiler hasn't proved safe are checked at run time.

## What's only tested
Everything else is only tested, which `stet test --thorough --scripts` does. These are the parts that you might take to be proved.

- **Beavers.** Tests check that each beaver gets its turns, which of two equally loud leaks it picks, and which stick it fetches. They also check that taking a stick opens no leak, and that the sticks which hold nothing back are still recovered.
- **Running water.** Tests check where the stream runs, how far it falls, how many springs feed it, where a pond spills and the depth behind that spill.
- **Still water.** Tests check that a side pool adds no noise, what's in the other hollows, and which land is marsh. They also check which ponds are fed, that the others do fall by 5 cm, and how those spread.
- **Weather and willows.** Tests check which night has which weather, that drought stops the springs, and which willows grow and by how much.
- **Hints and notices.** Tests check which hint is given, and that its leak is the one that Tab goes to first. They also check the notice that refuses a stone on a spring, and what you're told about a pipe.
- **The screen and the keys.** Nothing about these is proved. Tests check that the screen shows the forecast, and that looking at it changes nothing. They check the key `u`, its cursor and its notice, and that it leaves a paused night paused.
- **The grid.** The proofs about hauling and side pools rely on a table of which cells are side by side, which is tested for every pair.

### How it's tested
Besides worked examples, many tests compare the game with a slow, plain model of the rules in src/model.tests.

- Random games, some of them a whole season long, check every move, tick and dawn against the model: the water and marsh in every cell, where the leaks are and how loud, what each beaver chooses with a load or without, which moves are refused, what taking one back does, how willows grow, and the verdict. They keep their own count of sticks, stones, pipes and cuttings. So do a game that's won, and one where loads are kept overnight.
- Random ground and dams check which hollows fill in each weather, what water is kept, where ponds spill and how loudly, and which sticks are spare.
- Random games check the hints about piping, timber, earshot, leaks that beavers can't get to, drought and the forecast, and random dams check which pipes are called idle.
- Random games are drawn in 16, 256 and 24-bit color, in each light, weather and view, to check that no mark has its background's color. The line about the cursor is drawn for each of their cells, to check that nothing is cut, and that the height view agrees with it.
- Each of the six games is played to a win, and none is won by doing nothing. test/run.stet wins games 1 and 4 in the built program, and takes back a move on the way.

## The code
| In src/ | What it has |
|-|-|
| grid, valley, levels, weather | The cells, the land, the three places and six games, and the kinds of weather |
| drainage, water, sound | Where water goes, where it lies, and how loud it is |
| timber, world, settling | Every stick, the valley as it stands, and keeping its water and leaks up to date |
| tools, undo | The player's moves, and taking one back |
| routes, beaver | Hauling, and what a beaver does next |
| proofs/routes | Why the search for routes is right |
| season, aims | Days, nights and the forecast, and winning and losing |
| advice, pipe_state, description | The hints, whether a pipe is working, and the line about the cursor |
| main, app, view | The terminal, the state of the interface, and the keys |
| layout, panels, pages | Where things go on the screen, the text around the picture, and the menu and help |
| scene, paint, overlay | The picture, its colors, and the three views that `v` shows |

A subject's tests are in the .tests file of the same name, or at the end of its .stet file if they're short. Those of settling are in world.tests. These files of tests have no .stet file.

| In src/ | What it has |
|-|-|
| forecast.tests | The tests of the forecast |
| model.tests | The slow model, which is kept apart from the code that it checks |
| referee.tests | The Referee, which plays beside that model, and its tests of whole games |
| fixtures.tests | Plain valleys, and dams piled up by hand |
| games.tests | Games that are written out as moves, and games played at random |
| player.tests | A player who types keys and reads the screen |
