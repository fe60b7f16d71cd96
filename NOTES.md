# Notes

## Open questions
SPEC.md is a brief, so these were decided here.
- **Is sunlight still direct after it has been dimmed?** Taken as no. Only sky level 15 falls without fading, so below water or leaves it fades like any other light, even in open air.
- **Does tinted glass color sunlight?** Taken as no. The sky has one level and no color, so glass can only dim it. It does color lamplight.
- **Where is the sky, and what is beyond the loaded world?** The world is loaded in columns of one height, with full sunlight above each. A column that isn't loaded is dark, and no light crosses it.

## Rules that must always hold
1. Once the queues are empty, every level is what lighting the world from scratch would give, whatever was changed and however the work was split over frames.
2. Removing the only lamp leaves none of its glow behind.
3. Direct sunlight falls through open air without fading.
4. The four levels never disturb each other: a red lamp gives no green light, and a level never wraps around.
5. A frame never takes more steps than its allowance, and once the changes stop, any allowance above 0 gets the work done.
6. I'm told of every block whose light changed, so nothing that I've drawn goes stale.
7. Changing a block costs work only where it affects the light, however large the world is.
