# Reviews

## 2027-01-07, at 54b5894
No bug was found.

### What was tried
- 6,000 random games in an optimized build, of 300 moves each: loads, refused loads, unloads, edits, partial updates and takes. The worlds were up to 7 × 7 columns or 5 chunks high, some at the ends of the coordinates, with 3 to 65,536 materials and any of them invisible.
  - Every take matched a separate model of the list, in order (606,000 chunks, 32,000 of them emptied), and no mesh was stale at the end.
  - 522,000 ready views matched tests/plain.stet, and no update altered a ready view. Only work within two columns kept a chunk from being ready.
  - A twin world with nothing invisible had the same steps and regions, and `chunks_to_redraw` matched a plain search.
- The smallest and largest Ints as positions, chunks and regions, the tallest world, the largest allowance, no materials and one too many.
- Blinking machines near the player, far away and beside a new column, and unloading up to 16,384 columns at once.
- README.md's first example in a new program, by `stet add`, the demo, and slow/long_play.stet (1.0 s, and no level differs).

### For the owner to decide
Each of these follows the rules as they're written, but could hurt a user. The worlds are 4 chunks high, of flat columns (stone below y = 16) with air invisible, unless it says otherwise. Lamps glow 15, 14, 11.

1. **Should a column that's replaced get its emptied chunks handed over?** Load column (0, 0) with a stone at (8, 40, 8), settle and take, which gives (0, 0, 0) and (0, 2, 0). Unload it, load it again without the stone, settle and take. That gives (0, 0, 0) alone, as the ticket asks, where a world with nothing invisible gives all four. So a caller who keeps the old meshes until they're replaced has a floating stone for good. Rule 12 only holds if a column's meshes are dropped when it's unloaded, and neither it nor README.md's section on drawing says so.
2. **Should one blinking lamp be able to use up every take?** In a drawn world of 9 × 9 columns, dig out (88, 15, 72) and load column (9, 4). In each frame, switch (64, 16, 64) between a lamp and stone, update with 5,000, and take 4 from (64, 17, 66). After 10,000 frames, neither the hole nor the new land had been handed over, though both were ready: the lamp's chunks are always nearer. Four a frame is the ticket's own rate. When it switches every second frame, both come within four frames.
3. **Should a far machine be able to hold up a player's torch for good?** README.md names this gap. Switch 1,024 blocks, each in a strip of its own and ten columns away, between lamps and stone in each frame, with an allowance of 500. A torch at (8, 16, 8) was still unlit, and its chunk not handed over, after 4,980 frames. With 400 blocks it was lit in 4 frames, and with an allowance of 5,000 at once.
4. **Is it all right that unloading a large world can take seconds?** README.md names this gap too. With columns 16 chunks high that have torchlit caves below y = 64, unloading all of them in a shuffled order, with no update between, took 46 ms for 32 × 32, 0.8 s for 64 × 64 and 12 s for 128 × 128. Row by row, the last took 0.5 s.
5. **Should a chunk be handed over for a block that came and went between two takes?** It is, as the open question in NOTES.md says. That only costs one place in a take.

## 2027-01-07, a second review, at b9d30eb
One bug was found. Below, a flat column is stone below y = 16 and air above, air is invisible, and the world is 16 chunks high.

### Bug: a large change beside one new column keeps all later columns dark until it's finished
**Input.** Load the flat columns with x and z from 0 to 15. Put stone at y = 248 over all of them, and settle. Set that roof back to air. Before any update, load flat column (-1, 0), and then flat column (-100, 0). Update with an allowance of 500 until block (-1600, 16, 0) has sky 15.

**The right answer** is by about update 100. Rule 9 gives new columns one step in every eight, and README.md says that "new land is lit however busy the changes are". By themselves the two columns take 512 steps with the roof gone, and 6,036 with it still on, which is 9 or 97 updates at that share. The change can't reach (-100, 0).

**What it did.** That block was black until update 1,003, after 501,484 steps. That's as long as the whole change takes (477,184 steps), so in effect new columns got no share. With (-2, 0) in place of (-1, 0), it's lit in update 8. The light is right in the end.

The wait grows with the change. These are the updates until the far column is lit:

| Change | Allowance | First column at x = -2 | At x = -1 |
|-|-:|-:|-:|
| Remove a 64 × 64 roof | 500 | 8 | 72 |
| Remove the 256 × 256 roof above | 5,000 | 1 | 104 |
| Remove a 512 × 512 roof | 500 | 8 | 3,844 |
| Put a lamp at y = 15 at every fourth x and z of 8 × 8 columns, in a world 4 chunks high | 500 | 2 | 27 |
| Switch a 128 × 128 roof every 60 updates, starting with its removal, with 8 new columns along its side | 500 | 37 | 1,799 |

Other changes can wait too. In the second row, a torch in column (100, 100) that was broken after 20 updates stayed lit for 84 more, and for just 1 with the first column at x = -2. Rule 9 lets changes stop for a chunk's turn, but this turn lasted as long as the whole roof.

README.md says that a chunk carries a change's light where both are spreading in the same layer. It only gives that as a way for a change to wait, and not for new land to.

### For the owner to decide
1. **Should a traveler who slightly outruns the allowance be left in the dark for good?** Start with 32 × 32 flat columns, settled and drawn, and the player in the middle. Every 16 frames, unload the row behind and load one ahead, which takes 8,192 steps to light. At an allowance of 520 all is well. At 500, which is 2% short, the player's block was black from row 702 to the last, row 1,999, and in the last 1,000 rows no chunk beside or ahead of the player was handed over. At 400 it was black from row 75. Columns are lit in the order that they were loaded, as README.md says, so the steps all go to land that the player has already passed.
2. **Is it all right that drawing a large world takes far longer than lighting it?** Load tests/terrain.stet's landscape all at once, and in each frame update with 5,000 and take 4. For 32 × 32 columns the updates took 29 ms in all, and the takes 0.27 s. For 64 × 64 it was 0.11 s and 4.1 s, and for 96 × 96, 0.25 s and 21 s, or 1.7 ms a frame. Rule 13 allows it, and README.md gives the time of one such take.

### What else was tried, and found right
- 2,000 random games in worlds up to 24 chunks high, with four islands of columns up to 2^56 apart, 4 to 702 materials (256 and 257 among them), whole floors and walls set at once, and the World saved and restored partway through repairs. At the end every level matched tests/plain.stet, every id was as given, `chunk_light` agreed with `light_at`, and no mesh was stale or missing.
- Those games gave the same steps, regions and takes with and without AVX-512. So did the first 100 in a development build and in JavaScript.
- Walks of 2,000 rows, with and without `surrounded_only`. Takes didn't get slower.
- Worlds filled at random with up to 60,000 kinds of lamp or glass. An update of 5,000 took about 1 ms, and at worst 6 ms. While the 96 × 96 landscape's storage grew, no load or update took over 9 ms.
