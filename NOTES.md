# Notes

## Open questions
The spec is a short brief, so these were decided without the owner.
- Is "loudest" measured at the leak or at the beaver's ear? At the leak. Distance only decides whether a beaver hears it at all, so the player can tell from one number which leak will win.
- Does a pond take time to fill? No. Water settles as soon as a stick is laid, and a pond grows slowly because its dam does.

## Rules that must always hold
1. A beaver takes its load to the loudest leak that it can hear and reach.
2. A pond spills at its lowest rim, wherever that now lies.
3. Every stick in a dam was cut from a tree or recovered from an earlier dam. None appears or vanishes.
4. Water that runs through a pipe makes no noise there.
5. Deeper water never makes timber harder to move.
6. I only win with a broad wetland, a safe lodge entrance and a dry lane, and every valley can be won.
7. I never lose a stone or a pipe, and a move that's refused costs me nothing.
