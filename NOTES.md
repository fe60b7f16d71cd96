# Notes

## Open questions
SPEC.md is a brief, so these were decided here.
- **Is sunlight still direct after it has been dimmed?** Taken as no. Only sky level 15 falls without fading, so below water or leaves it fades like any other light, even in open air.
- **Does tinted glass color sunlight?** Taken as no. The sky has one level and no color, so glass can only dim it. It does color lamplight.
- **Where is the sky, and what is beyond the loaded world?** The world is loaded in columns of one height, with full sunlight above each. A column that isn't loaded is dark, and no light crosses it.
- **Must a step's work be done in the frame that counts it?** Taken as no. A new chunk's 16 steps are saved up and done together, so a frame can run over by 15 steps' work. The alternative is to join a chunk a layer at a time.
- **May a player's changes keep a new column dark for good?** Taken as yes, if they use up every frame's allowance, as 16 lamps that blink in each frame do with 5,000. The alternative is to keep a share for new columns, so that changes show later.
- **Must unloading take the same time however much work is queued?** Taken as no. Unloading 1,024 lamplit columns in random order with no update between takes about 0.1 s, and 4,096 take 1 s. The alternative is an index of the queues, which costs memory for each layer and time in repairs.

## Rules that must always hold
1. Once the queues are empty, every level is what lighting the world from scratch would give, whatever was changed and however the work was split over frames.
2. Removing the only lamp leaves none of its glow behind.
3. Direct sunlight falls through open air without fading.
4. The four levels never disturb each other: a red lamp gives no green light, and a level never wraps around.
5. A frame never takes more steps than its allowance, apart from those saved up for a new chunk, and once the changes stop, any allowance above 0 gets the work done.
6. I'm told of every block whose light changed, so nothing that I've drawn goes stale.
7. Changing a block costs work only where it affects the light, however large the world is.
