# The Sound of a Leak

A terminal game about beavers that build wherever they hear running water. You can't give them orders. You drop stones to make the stream noisy, lay pipes to make it quiet, and plant willows for timber. They pile sticks on the loudest leak, the pond rises until it spills somewhere else, and they pile sticks on that.

To win, have a broad wetland, a lodge entrance that's 40 to 70 cm under water and a dry lane, at three dawns in a row. You lose at the third dawn with water on the lane, or when the season ends. There are three valleys.

## Running it
    stet build
    tmp/main

It needs a terminal of at least 80 by 24. It looks best in 24-bit color, and can be played with none.

| Key | What it does |
|-|-|
| Arrows, or `h` `j` `k` `l` | Move the cursor, by five cells with Shift |
| Tab | Go to the loudest leak, and then the next |
| `s` | Drop a stone, which is loud in running water |
| `p` | Lay a silent pipe through a dam, or push it lower |
| `w` | Plant a willow |
| `x` | Pick up a stone or a pipe |
| `v` | Show the timber in reach of the cursor, or the ground below its height |
| Space, `f`, `n` | Start or pause the night, speed it up, skip to dawn |
| `?`, `q` | Help, and the menu, where a second `q` quits |

For a first pond, press `1`, move 7 cells right and 2 down to where the hillsides pinch the stream, and press `s` and then Space. After four nights the entrance is safe, and the dam needs a pipe.

## What's proved
- **The loudest leak.** Given the leaks and what's in reach, a beaver chooses the loudest that it can hear and reach, and chooses none only if there's none. It lays its load only on the leak that it chose, while standing there. Finding the leaks, their loudness, distances and what's in reach is only tested.
- **The lowest rim.** For any heights of ground, dams and pipes, water has a way out of the valley that crosses nothing above a pond's surface, and there's no lower one. That the water settles again after each change is only tested.
- **Side pools.** Once water has settled, every hollow beside running water is full to its lowest rim. Where the stream runs, which cells are side by side, that other hollows stay dry and that a side pool adds no noise are only tested.
- **Every stick.** The sticks in dams, on the ground and being carried always add up to those cut from trees. Each move takes one stick from one place to one other.
- **Taking a stick** leaves the same cells running, the same cells under ponds and each pond at the same level. That it opens no leak, and that the sticks which hold nothing back are still recovered, are only tested.
- **Pipes and deep water.** A cell with a pipe has no loudness. A cell of deeper water never takes more effort to cross.
- **The verdict.** A dawn is judged a win exactly when it's the third in a row to meet all three aims, and a wet cell anywhere on the lane spoils it. That each night ends with that judgment is only tested.
- **A refused move** leaves the valley and your supplies as they were.

## What's only tested
Everything else, including the screen and the keys. Random games check each delivery against a plain model of hearing and hauling, and check the counts of sticks, stones and pipes. Random ground and dams are checked against plain models of which hollows fill and which sticks are spare. Each valley is played to a win, and none is won by doing nothing. test/run.stet wins the first in the built program. Indexes and arithmetic that the compiler hasn't proved safe are checked at run time.

## The code
| In src/ | What it has |
|-|-|
| grid, valley, levels | The cells, the land, and the three maps |
| drainage, water, sound | Where water goes, where it lies, and how loud it is |
| timber, world, tools | Every stick, the valley as it stands, and the player's moves |
| routes, beaver | Hauling, and what a beaver does next |
| season, aims, advice | Days and nights, winning and losing, and hints |
| app, view, scene, paint, lens, panels, pages, main | The interface |
