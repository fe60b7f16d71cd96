# Notes

## Rules that must always hold
1. **The light ends up right.** Once the queues are empty, every level is what lighting the world from scratch would give, so removing the only lamp leaves none of its glow behind. That holds whatever was changed and however the work was split over frames, even in a column that was lit partway through a repair.
2. **Direct sunlight falls through open air without fading.**
3. **The four levels never disturb each other.** A red lamp gives no green light, and a level never wraps around.
4. **A frame keeps to its allowance,** apart from the 15 steps saved up for one new chunk. Once the changes stop, any allowance above 0 gets the work done.
5. **An update's regions cover every block whose light it changed.**
6. **The size of the world doesn't set the cost.** Changing a block costs work only where it affects the light, and asking about one chunk costs the same in any world. A take does no lighting, and spends no time on chunks that aren't on the list. Empty chunks that are left out don't stay on it.
7. **Nothing waits for its light for good.** With any allowance above 0, every loaded column gets its light however long the changes go on, and only light that unfinished changes can reach may be wrong. A change gets its light, and its chunk becomes ready, while any machine more than two columns away keeps running.
   - While a new column is waiting, new columns get at least one step in every eight. Changes get the rest, and never wait for the world to load.
   - A change may wait for the part of a large change that was queued before it.
   - Once changes have taken 32,768 steps in one chunk's turn, they wait until it's over. That wait has a limit, and so has what a change adds to a turn, however large the change is.
8. **A chunk that's called ready, or is handed over, has its final light** for the world as it stands, in all of its view. A loaded chunk is only kept from being ready by work that's left from a change, load or unload within two columns of its own.
9. **Whatever needs drawing is handed over.** A chunk that needs drawing and stays ready comes in the end, whatever blinks nearer and however the two kinds of take are mixed, so long as takes are made that could hand it over. A chunk with even one block to draw is never left out as empty. So if a game draws whatever it's handed, and drops a column's meshes when it unloads it, then once the world is settled and there's nothing more to take, surrounded or not, nothing that it has drawn is stale, and no loaded chunk is missing unless it's empty.
10. **A take of surrounded chunks only never hands over one that isn't surrounded.**
