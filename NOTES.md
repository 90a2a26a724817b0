# Notes

## Open questions about the spec
None.

## What must always hold
1. I never see an effect start before each of its causes has reached its moment, or has finished if it has none.
2. No piece is in two movement animations at once, even where effects overlap, forward or on undo.
3. When the queue empties, every piece is shown in exactly the cell that the game reported.
4. My moves are shown in the order that I made them, bumps included. Only decoration is ever dropped to keep that order, or to hurry.
5. A piece never jumps, and no effect that it waits for is long enough to make it. If I undo while it's moving, it turns around where it is. Changing the speed never makes it jump.
6. However fast I play, and whatever the speed, the picture catches up with me. A hurry is always fast enough for `max_lag`, and never faster than a key press that's held up needs.
7. A bump starts within `max_lag` of my key press, or not at all, even if the speed changes while it waits.
8. Unless an earlier key press is in the way, an undo takes an effect back at the same point of its cause at which I saw it happen. Once a move with a moment has turned around, an unrelated key press never puts the rest of its undo out of step.
9. A move that's played alone, or undone alone after it has finished, gives me the same cues in the same order at every speed.
10. An undone move's decoration never outlasts the rest of its undo by more than a second at normal speed.

## Other rules
These are the ones that neither SPEC.md nor README.md gives. README.md defines their words.

**Moves and cues**
- Several pieces may share a cell. That's for the game's rules to allow or forbid.
- A move with no effects gets a number and can be undone, so the library's undo stays in step with the game's.
- If a cause is given two moments, the effect waits for the later one. At the moment 0, an effect's cues follow its cause's cues to start and sound. At the very end, they follow its cue to finish.
- A long frame loses no cues, and repeated sounds aren't merged.
- The 36,000 years at which times end count at normal speed from when the queue was last empty. So frames that play that much end whatever is playing, even endless decoration. One frame of that length does so at any speed.

**Hurries**
- A key press is held up for a piece or a cell however late in its chain it needs it. So it can cause a hurry, and drop decoration, even if it wouldn't have been delayed.
- A hurry speeds up everything that's playing, related or not. At a slow speed, it may still be slower than normal.
- In a frame that uses up a key press's lag, that key press needs its whole backlog, and the speed for the rest of the frame.

**Decoration and bumps**
- Decoration never causes a hurry. Outside a bump, it may wait longer than `max_lag` for an earlier move's piece or cell.
- Once decoration has started, no backlog or later move cuts it short, so it may still be playing in a cell when the next effect starts there.
- Whether a later move starts sooner than a bump goes by the schedule at normal speed. So the bump is dropped even if a hurry would fit both into one frame.
- A bump that becomes late while it waits is dropped as the next frame begins, so it's kept if the speed is put back before then. A move that's reported in between counts it as late only if a whole `max_lag`, at the speed that's then set, wouldn't reach its start.
- A bump that would only be in time because of a later move's hurry is dropped if that move is undone.

**Undo**
- An undo waits for earlier key presses as a move does, apart from what it turns around. It counts as the newest move, so under a long backlog it drops all the decoration that's waiting.
- A move that's reported during an undo waits for its pieces to get back, even if it repeats the move that was undone.
- At one instant of an undo, the cues of what has turned around come before the others.
- The second that undone decoration is allowed counts from the end of that undo's other effects, leaving out other decoration, or from the undo itself if there are none. Decoration that ends at once has its `turn_around` cue and then its `finish` cue in the next frame, and until then `animations()` lists it at progress 0.
- A move is undone like a film even if only its decoration has a moment.
- What such an undo has turned around is never held back, so it may get back before an effect that it caused.
- For later key presses, such an undo has begun once any of its effects has turned around or started backward, apart from decoration.
