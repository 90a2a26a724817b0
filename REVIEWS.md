# Reviews

## 2027-01-07, of 699dc80

I called the built library from C++ and C. Times are on the game's clock, at the default pace and speed unless they're given.

**What I tried.** 400,000 random games of my own, on four threads, and 3,000 under the sanitizers. They mixed moments, bumps, runs of undos, changes of speed, ties, effects and frames of no length, extreme piece and cell numbers, and paces from 0 to `Duration::max()`. They checked each cue and resting pose, that an undo takes its turn, and how much each frame played. I also ran 672,000 short games at fixed frame rates, 2,000,000 keys under endless decoration (2 MB), moves of about 100,000 effects in four shapes (under 1.5 s each), refused speeds, and README.md's first sample. One bug turned up.

### Bug: an undo and another key in one frame can skip a whole move

**Input.** The game runs at 60 frames a second. `slide(from, to, duration)` is an effect that moves piece 1.

```cpp
conductor::Conductor level({{1, 0}});
level.report({slide(0, 1, 100ms)});
level.report({slide(1, 2, 500ms)});
level.report({slide(2, 3, 100ms)});
level.advance(16666us);  // The piece is 0.99996 of the way from 0 to 1.
level.undo();
level.report({slide(2, 4, 100ms)});
level.advance(0us);
```

**Right answer.** The last frame takes no time, so it has only the cue to drop move 2, and the piece stays where it is. The hurry is at six times normal speed, which is still fast enough, so the slide from 1 to 2 then takes about 83 ms, or five frames. NOTES.md says that a piece never jumps (rule 5), and that a hurry goes just fast enough.

**What it did.** That frame also finishes move 0, starts and finishes move 1, and starts move 3. The piece jumps to cell 2, and the 500 ms slide is never drawn. With frames of 16,665 µs, the slide is drawn but takes 50 ms, so it's still too fast.

The first three moves needn't come in one frame. With frames of 33,333 µs, report slides of 500, 300 and 100 ms before frames 1, 2 and 4, and undo and report before frame 5: the 300 ms slide is skipped. It's rare, but round durations at a fixed frame rate meet it every time that the keys fall alike. It happened in 1,193 of the 672,000 short games, all of which had an undo and a move in one frame. The build from before `set_speed` does it too. The pieces still end in the right cells, and no cue is lost.

### For the owner to decide

README.md or NOTES.md names each of these, and I saw each happen.

1. **A second key undoes a slow speed.** At speed 25, a slide of 2 s has 7.5 s left after 500 ms. If the player moves that piece again, the rest plays in 100 ms. The ticket asks for this, but it's the beginner who loses the chain reaction. A game can't change `max_lag` during a level, as it can the speed. Should the lag grow at slow speeds?
2. **Decoration can sound long after its key.** Piece 1 slides for 2 s. At once, another move slides piece 2 for 100 ms, with a sparkle and a sound on piece 1. That sound comes at 2,000 ms. As a bump it would have been dropped.
3. **Two quick undos can put a coin back in the wrong place.** Report README.md's slide and coin at 0. At 100, report a move that takes an unrelated piece through two slides, of 10 and 90 ms. Undo twice at 260. The coin comes back while the slide goes from 170 to 120 ms, though it was taken from 200 to 250. Rule 8 allows that, although the two moves share no piece or cell.
4. **Endless decoration goes back for as long as it played.** Undo a move whose glow has played for 10 minutes, and the glow goes on for 10 more, in which the level isn't idle.
5. **`INT64_MAX` as a frame through the C header aborts the game.** It's the natural way to write README.md's `advance(Duration::max())` in C. 2^60 works.
6. **A large move can take the cube of its size, where README.md says the square.** It has three groups of n effects. The first is a chain in cell 0, in which effect i lasts (n − i) × 10 ms and starts at the moment 1 ms of the one before. The second is a separate chain that takes no time and has no cells. The third is decoration in cell 0, all caused by the last of the second. To report, play and undo it took 0.8 s for 750 effects, 46 s for 3,000, and 6 minutes for 6,000. I don't count that as a bug, since I built the move to be slow and found no likely one that is.
7. **Restarting straight after loading freezes the game.** 10,000 reports and 10,000 undos with no frame between took 6.6 s. README.md gives the way around it.
