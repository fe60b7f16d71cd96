# Notes

## Open questions
SPEC.md is a brief, so these were decided here.
- **Is sunlight still direct after it has been dimmed?** Taken as no. Only sky level 15 falls without fading, so below water or leaves it fades like any other light, even in open air.
- **Does tinted glass color sunlight?** Taken as no. The sky has one level and no color, so glass can only dim it. It does color lamplight.
- **Where is the sky, and what is beyond the loaded world?** The world is loaded in columns of one height, with full sunlight above each. A column that isn't loaded is dark, and no light crosses it.
- **May changes ever get less than seven steps in eight?** Taken as yes, to end one chunk's turn. Lamps that blink right beside a new chunk can keep its turn going for good, and all later columns dark. So after 32,768 steps of changes in one turn, the changes stop until that chunk is lit. A lower number would light such land sooner, but would also stop changes for chunks that are merely slow.

## Rules that must always hold
1. Once the queues are empty, every level is what lighting the world from scratch would give, whatever was changed and however the work was split over frames, even in a column that was lit partway through a repair.
2. Removing the only lamp leaves none of its glow behind.
3. Direct sunlight falls through open air without fading.
4. The four levels never disturb each other: a red lamp gives no green light, and a level never wraps around.
5. A frame keeps to its allowance, apart from the 15 steps saved up for one new chunk, and once the changes stop, any allowance above 0 gets the work done.
6. I'm told of every block whose light changed, so nothing that I've drawn goes stale.
7. Changing a block costs work only where it affects the light, however large the world is.
8. Every column that I load gets its light, however long I go on changing blocks elsewhere. Only light that the unfinished changes can reach may be wrong.
9. While a new column is waiting, new columns get at least one step in every eight. My changes get the rest, and never wait for the world to load.
