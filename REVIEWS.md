# Reviews

The bug below, and gaps 3, 4, 8 and 11, have been mended since these reviews.

## 2027-01-07, of 699dc80

I called the built library from C++ and C. Times are on the game's clock, at the default pace and speed unless they're given.

**What I tried.** 400,000 random games of my own, on four threads, and 3,000 under the sanitizers. They mixed moments, bumps, runs of undos, changes of speed, ties, effects and frames of no length, extreme piece and cell numbers, and paces from 0 to `Duration::max()`. They checked each cue and resting pose, that an undo takes its turn, and how much each frame played. I also ran 672,000 short games at fixed frame rates, 2,000,000 keys under endless decoration (2 MB), moves of about 100,000 effects in four shapes (under 1.5 s each), refused speeds, and README.md's first sample. One bug turned up.

### Bug: an undo and another key in one frame can skip a whole move

**Input.** The game runs at 60 frames a second. `slide(from, to, duration)` is an effect that moves piece 1.

```cpp
conductor::Conductor level({{1, 0}});
level.report({slide(0, 1, 100ms)});
level.report({slide(1, 2, 500ms)});
level.report({slide(2, 3, 100ms)});
level.advance(16666us);  // The piece is 0.99996 of the way from 0 to 1.
level.undo();
level.report({slide(2, 4, 100ms)});
level.advance(0us);
```

**Right answer.** The last frame takes no time, so it has only the cue to drop move 2, and the piece stays where it is. The hurry is at six times normal speed, which is still fast enough, so the slide from 1 to 2 then takes about 83 ms, or five frames. NOTES.md says that a piece never jumps (rule 5), and that a hurry goes just fast enough.

**What it did.** That frame also finishes move 0, starts and finishes move 1, and starts move 3. The piece jumps to cell 2, and the 500 ms slide is never drawn. With frames of 16,665 µs, the slide is drawn but takes 50 ms, so it's still too fast.

The first three moves needn't come in one frame. With frames of 33,333 µs, report slides of 500, 300 and 100 ms before frames 1, 2 and 4, and undo and report before frame 5: the 300 ms slide is skipped. It's rare, but round durations at a fixed frame rate meet it every time that the keys fall alike. It happened in 1,193 of the 672,000 short games, all of which had an undo and a move in one frame. The build from before `set_speed` does it too. The pieces still end in the right cells, and no cue is lost.

### For the owner to decide

README.md or NOTES.md names each of these, and I saw each happen.

1. **A second key undoes a slow speed.** At speed 25, a slide of 2 s has 7.5 s left after 500 ms. If the player moves that piece again, the rest plays in 100 ms. The ticket asks for this, but it's the beginner who loses the chain reaction. A game can't change `max_lag` during a level, as it can the speed. Should the lag grow at slow speeds?
2. **Decoration can sound long after its key.** Piece 1 slides for 2 s. At once, another move slides piece 2 for 100 ms, with a sparkle and a sound on piece 1. That sound comes at 2,000 ms. As a bump it would have been dropped.
3. **Two quick undos can put a coin back in the wrong place.** Report README.md's slide and coin at 0. At 100, report a move that takes an unrelated piece through two slides, of 10 and 90 ms. Undo twice at 260. The coin comes back while the slide goes from 170 to 120 ms, though it was taken from 200 to 250. Rule 8 allows that, although the two moves share no piece or cell.
4. **Endless decoration goes back for as long as it played.** Undo a move whose glow has played for 10 minutes, and the glow goes on for 10 more, in which the level isn't idle.
5. **`INT64_MAX` as a frame through the C header aborts the game.** It's the natural way to write README.md's `advance(Duration::max())` in C. 2^60 works.
6. **A large move can take the cube of its size, where README.md says the square.** It has three groups of n effects. The first is a chain in cell 0, in which effect i lasts (n − i) × 10 ms and starts at the moment 1 ms of the one before. The second is a separate chain that takes no time and has no cells. The third is decoration in cell 0, all caused by the last of the second. To report, play and undo it took 0.8 s for 750 effects, 46 s for 3,000, and 6 minutes for 6,000. I don't count that as a bug, since I built the move to be slow and found no likely one that is.
7. **Restarting straight after loading freezes the game.** 10,000 reports and 10,000 undos with no frame between took 6.6 s. README.md gives the way around it.

## 2027-01-07, of b2c44ed

The code is as it was for the review above, so I looked where that one didn't. **I found no new bug.** Its bug is still open, and its input still skips the move.

**What I tried,** all through the C++ header:
- **Living in a game.** A global level used from two source files, levels handed among 40,000 short-lived threads, 500,000 levels in a row (4 MB), a fiber and a thread with 32 KB of stack, a fork, floating-point traps, and a shared object in C++20 that was loaded and unloaded 3,000 times.
- **One change to a game that shouldn't show.** I played 60,000 random games again with other piece and cell numbers, under a glow that was 1,000 hours old, with causes, moments, pieces and cells listed twice, with a refused report before each move, and with the decoration emptied. Some that had no hurry were also played in frames a tenth as long, or four times as long at speed 400. The cues and poses that should match all did.
- **Pieces running into each other.** No two overlapped in 5.6 million frames of the demo's rink, with undos and changes of speed. The demo also took odd arguments under the sanitizers.
- **Large moves, a frame at a time.** Floods of 10,000 tiles, cascades in which each effect has 256 causes, a snake of 10,000 pieces, long walks, and 50,000 pieces whose numbers differ only in their high bits. No report or undo took over 0.4 s, and no frame over about 60 ms.

### For the owner to decide

README.md or NOTES.md allows each of these, and I saw each happen. They go on from the seven above.

8. **A third key can hide a short move after a long one.** At 60 frames a second, report slides of 3 s and 150 ms for one piece, and a third slide five frames later. The hurry stays at 30 times normal speed, so the 150 ms slide takes 5 ms, and the piece goes a whole cell from one frame to the next. The third key's lag left five frames to show it in. NOTES.md says that a hurry doesn't slow down, but a player would call this a jump (rule 5), and ordinary fast play meets it. Should a hurry slow down once its most urgent key is served?
9. **A thud that causes dust isn't a bump.** Piece 1 slides for 2 s. At 100 ms, report a thud on piece 1 and dust that the thud causes, both marked as decoration. The other 1.9 s of the slide play in 100 ms. Without that cause, both are dropped and the slide is left alone. Nothing tells the game that its mark was ignored.
10. **A move that waits for nothing can be hurried.** Piece 1 slides for 1 s. At once, another move slides piece 2 for 1.2 s, and then for 100 ms into the cell that piece 1 left. Nothing would have been held up, yet the 1.3 s play in 400 ms.
11. **A speed that no frame used can leave a hurry behind.** At speed 1,000, report slides of 800 and 300 ms for one piece. Set the speed to 100 and straight back to 1,000, as a game might that sets its option and then overrides it. At 70 ms, set it to 100 and report a third slide. That starts at 120 ms, and without the two calls at 170 ms. A bump is spared when the speed is put back before the frame, but a hurry isn't. In 20,000 random games it showed only where the speed later changed for real.
12. **A hurry piles sounds up.** A walk of 60 steps of 50 ms, each with a sound, and then one more key, gives 9 to 11 of that sound in each of six frames. A game has to merge them itself.
