# Reviews

## 2027-01-07, at 54b5894
No bug was found.

### What was tried
- 6,000 random games in an optimized build, of 300 moves each: loads, refused loads, unloads, edits, partial updates and takes. The worlds were up to 7 × 7 columns or 5 chunks high, some at the ends of the coordinates, with 3 to 65,536 materials and any of them invisible.
  - Every take matched a separate model of the list, in order (606,000 chunks, 32,000 of them emptied), and no mesh was stale at the end.
  - 522,000 ready views matched tests/plain.stet, and no update altered a ready view. Only work within two columns kept a chunk from being ready.
  - A twin world with nothing invisible had the same steps and regions, and `chunks_to_redraw` matched a plain search.
- The smallest and largest Ints as positions, chunks and regions, the tallest world, the largest allowance, no materials and one too many.
- Blinking machines near the player, far away and beside a new column, and unloading up to 16,384 columns at once.
- README.md's first example in a new program, by `stet add`, the demo, and slow/long_play.stet (1.0 s, and no level differs).

### For the owner to decide
Each of these follows the rules as they're written, but could hurt a user. The worlds are 4 chunks high, of flat columns (stone below y = 16) with air invisible, unless it says otherwise. Lamps glow 15, 14, 11.

1. **Should a column that's replaced get its emptied chunks handed over?** Load column (0, 0) with a stone at (8, 40, 8), settle and take, which gives (0, 0, 0) and (0, 2, 0). Unload it, load it again without the stone, settle and take. That gives (0, 0, 0) alone, as the ticket asks, where a world with nothing invisible gives all four. So a caller who keeps the old meshes until they're replaced has a floating stone for good. Rule 12 only holds if a column's meshes are dropped when it's unloaded, and neither it nor README.md's section on drawing says so.
2. **Should one blinking lamp be able to use up every take?** In a drawn world of 9 × 9 columns, dig out (88, 15, 72) and load column (9, 4). In each frame, switch (64, 16, 64) between a lamp and stone, update with 5,000, and take 4 from (64, 17, 66). After 10,000 frames, neither the hole nor the new land had been handed over, though both were ready: the lamp's chunks are always nearer. Four a frame is the ticket's own rate. When it switches every second frame, both come within four frames.
3. **Should a far machine be able to hold up a player's torch for good?** README.md names this gap. Switch 1,024 blocks, each in a strip of its own and ten columns away, between lamps and stone in each frame, with an allowance of 500. A torch at (8, 16, 8) was still unlit, and its chunk not handed over, after 4,980 frames. With 400 blocks it was lit in 4 frames, and with an allowance of 5,000 at once.
4. **Is it all right that unloading a large world can take seconds?** README.md names this gap too. With columns 16 chunks high that have torchlit caves below y = 64, unloading all of them in a shuffled order, with no update between, took 46 ms for 32 × 32, 0.8 s for 64 × 64 and 12 s for 128 × 128. Row by row, the last took 0.5 s.
5. **Should a chunk be handed over for a block that came and went between two takes?** It is, as the open question in NOTES.md says. That only costs one place in a take.
