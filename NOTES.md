# Notes

## Open questions
SPEC.md is a brief, so these were decided here.
- **Is sunlight still direct after it has been dimmed?** Taken as no. Only sky level 15 falls without fading, so below water or leaves it fades like any other light, even in open air.
- **Does tinted glass color sunlight?** Taken as no. The sky has one level and no color, so glass can only dim it. It does color lamplight.
- **Where is the sky, and what is beyond the loaded world?** The world is loaded in columns of one height, with full sunlight above each. A column that isn't loaded is dark, and no light crosses it.

## Rules that must always hold
1. Once the queues are empty, every level is what lighting the world from scratch would give, whatever was changed and however the work was split over frames, even in a column that was lit partway through a repair.
2. Removing the only lamp leaves none of its glow behind.
3. Direct sunlight falls through open air without fading.
4. The four levels never disturb each other: a red lamp gives no green light, and a level never wraps around.
5. A frame keeps to its allowance, apart from the 15 steps saved up for one new chunk, and once the changes stop, any allowance above 0 gets the work done.
6. I'm told of every block whose light changed, so nothing that I've drawn goes stale.
7. Changing a block costs work only where it affects the light, however large the world is.
8. Every column that I load gets its light, however long I go on changing blocks elsewhere. Only light that the unfinished changes can reach may be wrong.
9. While a new column is waiting, new columns get at least one step in every eight. My changes get the rest, and never wait for the world to load. They may stop so that one chunk's turn can end: once they've taken 32,768 steps in that turn, they wait until it's over. That wait has a limit, and so has what a change adds to a turn, however large the change is.
10. A chunk that's called ready, or is handed to me, has its final light for the world as it stands, in all of its view.
11. A loaded chunk is only kept from being ready by work that's left from a change, load or unload within two columns of its own.
12. If I draw whatever I'm handed, and drop a column's meshes when I unload it, then once the world is settled and there's nothing more to take, surrounded or not, nothing that I've drawn is stale and no loaded chunk is missing unless it's empty.
13. Asking about one chunk costs the same in any size of world. Taking chunks does no lighting, and costs no time for those that aren't on the list. Empty chunks that are left out don't stay on it.
14. A chunk that has anything to draw, even one block, is never left out as empty.
15. Naming an invisible material changes no light, and no update's steps or regions.
16. However I mix the two kinds of take, a chunk that needs drawing and stays ready is handed to me in the end, whatever blinks nearer, so long as I keep making takes that could hand it over.
17. No machine or large change keeps a far change or a far column from getting its light. With any allowance above 0, a change gets its light, and its chunk becomes ready, while any machine more than two columns away keeps running. It may wait for the part of a large change that was queued before it.
18. A take of surrounded chunks only never hands over one that isn't surrounded.
