# Notes

## Rules that must always hold
1. A beaver takes its load to the loudest leak that it can hear and reach.
2. A pond spills at its lowest rim, wherever that now lies.
3. Every stick in a dam was cut from a tree or recovered from an earlier dam. None appears or vanishes.
4. Water that runs through a pipe makes no noise there.
5. Deeper water never makes timber harder to move.
6. I only win with a broad wetland, a safe lodge entrance and a dry lane, and all six games can be won, but none by doing nothing.
7. I never lose a stone or a pipe, and a move that's refused costs me nothing.
8. No hollow beside running water is dry.
9. A beaver never opens a leak or lowers a pond by taking a stick from a dam.
10. If no dam changes and I use no tool, the dawn is exactly as forecast, in every cell. Looking at the forecast changes nothing.
11. A pond that nothing feeds never stands above its lowest rim, and its level falls only at dawn or when that rim is lowered.
12. A move that I take back at once leaves my supplies, and every stone, pipe and tree, exactly as before it.
13. `u` never changes the time or the dawns that have been counted.
14. No dam ever stands on a spring.
15. No hint asks for willows or stones at a leak that the beavers can't get to.
16. The line about the cursor always gives its whole height, and the height view goes by that height.

## Other rules
- Water leaves only by the east edge, and passes only between cells that share a side. A stream runs on to the neighbor where water would stand lowest.
- A hollow that shares a side with running water is full to its lowest rim, even if the stream goes on another way. Such a side pool is still: it doesn't change the stream's course, and adds no spill or loudness anywhere. In all else it's a pond. A hollow that no running water touches is dry, unless it has rain or kept water in it.
- A pond that nothing feeds keeps its water. Each cell keeps its level, or falls at once to its lowest rim if that's lower. Kept water spreads at its level over lower cells beside it, and where two levels meet the higher holds. It falls 5 cm at each dawn, before willows grow and the dawn is judged. It has no spill, and in all else it's a pond. It's full again as soon as running water or rain feeds it.
- Games 4 to 6 are the valleys and goals of games 1 to 3, with rain or drought on set nights. All other nights are fair, and so is day 1. Weather begins at nightfall, when the water settles at once, and lasts until the next nightfall.
- In rain, every hollow is full, as a side pool is, and any noise is 2 louder. For water and marsh, a pipe's mouth counts as 15 cm higher, but no higher than its dam's top. It's still silent, and is laid, pushed and described by its real height.
- In drought, the springs stop, so nothing runs and nothing is heard.
- The three nights that are shown begin with tonight by day, and with tomorrow's by night. They stop at the season's last night, and still show once a game is over.
- The forecast is of the coming dawn, if no dam were to change. A cell would flood if it has no stream or pond now and would have one then, and would dry if it's the other way around. The aims at the top and the line about the cursor stay those of the present.
- Ponds fill at once. Water settles as soon as a stick is laid, and a pond grows slowly because its dam does.
- The wetland is every cell of pond or marsh. Marsh is land beside a pond and at most 10 cm above it. A lane that's only marshy counts as dry. A piped cell is marsh or pond by the height of its mouth, however high the dam is.
- Running water's loudness is the greater of 1 for each 6 cm that it falls and, where a pond spills, 4 plus 1 for each 10 cm of the pond's greatest depth. Each stone adds 4, and a second spring adds 1 to any noise. Ponds are silent, even with stones in them, and so is a spring itself.
- A shoal that's just awash between two hollows at one level isn't a spill. The stream spills after the last of them, and is as loud as the deepest that either spring has crossed on its way there.
- Loudness is measured at the leak, and distance only decides whether a beaver hears it. A leak carries 4 cells for each unit of loudness. Of equally loud leaks, a beaver takes the easiest to get to.
- There are four beavers. Each carries one stick, which raises a dam by 10 cm. They don't cross the lane or crags, and may dam their own lodge.
- A leak is in reach if the haul there is at most 6 cells of land, 8 of marsh, 10 of stream, 14 of shallow pond or 42 of pond that's 25 cm deep, or a mix of those.
- A beaver with no load fetches a stick for the loudest leak that it hears and can supply. A loaded one listens again at each step, and puts its stick down if no leak is left. It forgets one that it can no longer hear. That stick can be used later.
- It goes for the stick that takes least effort to walk to and haul, of those in earshot and reach of that leak. It keeps to that stick while it's there to take, and chooses again when it arrives. On one cell, it takes a loose stick first, then a dam's, then a tree's.
- Beavers recover a dam's top stick if it's under a pond or clear of the water, no pipe runs through that cell, and the water would be just as it was without it: the same cells running, the same cells under ponds, and each pond at the same level. That has to be true at the moment when it's taken. The hint about timber goes by the same rule.
- They fetch nothing in about the last quarter of the night. One that isn't home by dawn naps where it is.
- An aspen has 8 sticks, and doesn't grow back, but a willow can be planted on its stump. A willow gains 2 each dawn, up to 6, if it's within 2 cells of water, not under a dam and in less than 30 cm of it.
- The player has 5 stones, 3 pipes and 2 cuttings, and gets another cutting each morning. Tools work by day or night. Stones and willows can't go on the lane, the lodge or its entrance, and willows can't go on a crag or the stream bed, even where it's dry.
- A stone on a spring is refused with a notice that it's a spring, even when it's dry or under a pond, or no stone is in hand.
- A pipe is laid 5 cm below the highest water beside it, or below the dam's top if that's lower or no water is there. Each push lowers it 5 cm, down to the ground. It carries the whole stream. Where a cell has both, x picks up the stones before the pipe.
- A pipe is shown wherever it is. If it's empty, or holds water but lowers none beside it, the player is told so on laying it and while the cursor is on it. One that only holds a still pond at its level is said to have no water running through it. There's no advice to move that one, or one that would work if the weather were fair. One that would work only in rain still gets that advice.
- `u` takes back the last move with `s`, `p`, `w` or `x`, by day or night, however long ago it was made. Only one is remembered, and neither a refused move nor `u` counts. The cursor goes to its cell, a notice says what was taken back, and the water settles as after any move. Once the game is over, `u` does nothing.
- A stone or a pipe that was put down is then back in hand, and one that was picked up or pushed is back where it was. A willow is a cutting again, and any stump that it stood on is back. Its sticks are left loose on its cell, and those already cut from it stay where they are.
- `u` is refused if there's nothing to take back, or if a pipe that was picked up has no dam standing above its old height. It says why and changes nothing, so that pipe can still be put back if the dam grows again.
- A hint that speaks of the loudest leak means the one that Tab goes to first. The hint to pipe the lodge's pond shows while the entrance is safe and that pond's spill is noisy, unless the lane is wet or forecast wet, or all three aims are met.
- When no walk from the lodge leads to the loudest leak, the hint says so, and to drop stones in running water elsewhere, even if the beavers are busy at a quieter one. Only the hints about the lane, a flooded lodge, piping the lodge's pond, the aims being met and drought come before it.
- When the lane is dry but forecast wet, that hint comes before any other. No hint asks for stones while the present weather is drought.
- The marks for the lane, crags, the dry stream bed, pipes, dams, stones, sticks, trees, stumps, leaks, beavers and the lodge are never drawn in their own background's color, with 16, 256 or 24-bit color. With 16, a bright color counts as its plain form. The texture of grass, marsh and water, rain, dust and a view's veil may blend in.
- The line about the cursor fits 80 columns, with no word or number cut. It always gives what the cell is, its height, any warning about a pipe, and in the forecast whether it would flood or dry. If it's too long, "Pipe through a dam" becomes "Pipe", and then loose sticks, stones, loudness and water are left out, in that order, until it fits. In the forecast, a notice takes its place.
- A cell's height is its pipe's real height in any weather, or else its dam's top, or else the ground. The height view shows a cell exactly when that's no more than the cursor's.
- A refusal or a warning stays until the next key or dawn. Help goes back to the page that opened it.
- The same moves always give the same game. Nothing is saved.
