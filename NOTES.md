# Notes

## Rules that must always hold
A line that's indented below a rule gives its details, which rank with the other rules.

1. A beaver takes its load to the loudest leak that it can hear and reach.
2. A pond spills at its lowest rim, wherever that now lies.
3. Every stick in a dam was cut from a tree or recovered from an earlier dam. None appears or vanishes.
4. Water that runs through a pipe makes no noise there.
5. Deeper water never makes timber harder to move.
6. I only win with a broad wetland, a safe lodge entrance and a dry lane, and all six games can be won, but none by doing nothing.
7. I never lose a stone or a pipe, and a move that's refused costs me nothing.
8. No hollow beside running water is dry.
   - It's full to its lowest rim, even if the stream goes on another way. Such a side pool is a still pond, which doesn't change the stream's course and adds no spill or loudness anywhere. Rain fills every hollow in the same way. Otherwise one that no running water touches is dry, unless it has kept water in it.
9. A beaver never opens a leak or lowers a pond by taking a stick from a dam.
   - It recovers a dam's top stick if that's under a pond or clear of the water, no pipe runs through that cell, and without it the same cells would be running, the same cells under ponds and each pond at the same level. That has to be true at the moment when it's taken. The hint about timber goes by the same rule.
10. If no dam changes and I use no tool, the dawn is exactly as forecast, in every cell. Looking at the forecast changes nothing.
11. A pond that nothing feeds never stands above its lowest rim, and its level falls only at dawn or when that rim is lowered.
    - Such kept water has no spill. It spreads at its level over lower cells beside it, and where two levels meet the higher holds. It drops to a lowered rim at once, and has its dawn's fall before willows grow and the dawn is judged.
12. A move that I take back at once leaves my supplies, and every stone, pipe and tree, exactly as before it.
13. `u` never changes the time or the dawns that have been counted.
14. No dam ever stands on a spring.
    - A spring is silent. A stone on one is refused with a notice that it's a spring, even when it's dry or under a pond, or no stone is in hand.
15. No hint asks for willows or stones at a leak that the beavers can't get to.
16. The line about the cursor always gives its whole height, and the height view goes by that height.
    - A cell's height is its pipe's real height in any weather, or else its dam's top, or else the ground. The view shows a cell exactly when that's no more than the cursor's.

## Other rules

### Water and noise
- Water leaves only by the east edge, and passes only between cells that share a side. A stream runs on to the neighbor where water would stand lowest.
- Ponds fill at once. Water settles as soon as a stick is laid, a pipe is moved or night falls, and a pond grows slowly because its dam does.
- The wetland is every cell of pond or marsh. Marsh is land beside a pond and at most 10 cm above it. A piped cell is marsh or pond by the height of its mouth, with any rain's backing up, however high the dam is.
- Running water's loudness is the greater of 1 for each 6 cm that it falls and, where a pond spills, 4 plus 1 for each 10 cm of the pond's greatest depth. Each stone adds 4, and a second spring adds 1 to any noise. Ponds are silent, even with stones in them.
- A shoal that's just awash between two hollows at one level isn't a spill. The stream spills after the last of them, and is as loud as the deepest that either spring has crossed on its way there.

### Beavers and timber
- There are four beavers. Each carries one stick, which raises a dam by 10 cm. They don't cross the lane or crags, and may dam their own lodge.
- Loudness is measured at the leak, and distance only decides whether a beaver hears it. A leak carries 4 cells for each unit of loudness. Of equally loud leaks, a beaver takes the easiest to get to.
- A leak is in reach if the haul there is at most 6 cells of land, 8 of marsh, 10 of stream, 14 of shallow pond or 42 of pond that's 25 cm deep, or a mix of those.
- A beaver with no load fetches a stick for the loudest leak that it hears and can supply. A loaded one listens again at each step, and puts its stick down if no leak is left. It forgets one that it can no longer hear. That stick can be used later.
- It goes for the stick that takes least effort to walk to and haul, of those in earshot and reach of that leak. It keeps to that stick while it's there to take, and chooses again when it arrives. On one cell, it takes a loose stick first, then a dam's, then a tree's.
- They fetch nothing in about the last quarter of the night. One that isn't home by dawn naps where it is.
- An aspen has 8 sticks, and doesn't grow back, but a willow can be planted on its stump. A willow gains 2 each dawn, up to 6, if it's within 2 cells of water, not under a dam and in less than 30 cm of it.

### Moves
- The player starts with 2 cuttings, and gets another each morning. Tools and `u` work by day or night, and do nothing once the game is over. Stones and willows can't go on the lane, the lodge or its entrance, and willows can't go on a crag or the stream bed, even where it's dry.
- A pipe is laid 5 cm below the highest water beside it, or below the dam's top if that's lower or no water is there. Each push lowers it 5 cm, down to the ground. Both go by its real height, even in rain. It carries the whole stream. Where a cell has both, `x` picks up the stones before the pipe.
- Neither a refused move nor `u` counts as the last move. `u` puts the cursor on that move's cell, and a notice says what was taken back. A stone or a pipe that was put down is then back in hand, and one that was picked up or pushed is back where it was. Any stump that a willow stood on is back, and the sticks already cut from the willow stay where they are.
- A `u` that's refused says why and changes nothing, so a pipe that can't go back now can still do so if its dam grows again.
- The same moves always give the same game.

### What the player is shown
- The hint is the first of these that applies. Where one speaks of the loudest leak, it means the one that Tab goes to first.
  1. The lane is wet, or else is forecast to be.
  2. The lodge is flooded.
  3. All three aims are met.
  4. The present weather is drought, so no hint asks for stones then.
  5. The entrance is safe and its pond's spill is noisy, so that dam should be piped.
  6. No walk from the lodge leads to the loudest leak, so stones should go in running water elsewhere. This shows even if the beavers are busy at a quieter leak.
  7. It's day 1, and no stone is down.
  8. The beavers are idle, because they hear nothing from the lodge, can't hear the loudest leak, or find no timber for it.
- A pipe is shown wherever it is, unless a beaver is on it. If it's empty, or holds water but lowers none beside it, the player is told so on laying it and while the cursor is on it, and on laying it is advised to move it. There's no such advice for one that would work if the weather were fair, or for one that only holds a still pond at its level, which is said to have no water running through it.
- The line about the cursor fits 80 columns, with no word or number cut. It always gives what the cell is, any warning about a pipe, and in the forecast whether it would flood or dry. If it's too long, "Pipe through a dam" becomes "Pipe", and then loose sticks, stones, loudness and water are left out, in that order, until it fits.
- In the forecast, a cell would flood if it has no stream or pond now and would have one at dawn, and would dry if it's the other way around. The aims at the top and the line about the cursor give the present, and a notice takes that line's place.
- Day 1 is fair. The three nights whose weather is shown begin with tonight by day, and with tomorrow's by night. They stop at the season's last night, even if the game has ended before it.
- The marks for the lane, crags, the dry stream bed, pipes, dams, stones, sticks, trees, stumps, leaks, beavers and the lodge are never drawn in their own background's color, with 16, 256 or 24-bit color. With 16, a bright color counts as its plain form. The texture of grass, marsh and water, rain, dust and a view's veil may blend in.
- A refusal or a warning stays until the next key or dawn. Help goes back to the page that opened it.
- Nothing is saved.
