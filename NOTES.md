# Notes

## Open questions about the spec
None.

## What must always hold
1. I never see an effect start before each of its causes has reached its moment, or has finished if it has none.
2. No piece is in two movement animations at once, even where effects overlap, forward or on undo.
3. When the queue empties, every piece is shown in exactly the cell that the game reported.
4. My moves are shown in the order that I made them, bumps included. Only decoration is ever dropped to keep that order, or to hurry.
5. A piece never jumps, and no effect that it waits for is long enough to make it. If I undo while it's moving, it turns around where it is. Changing the speed never makes it jump.
6. However fast I play, and whatever the speed, the picture catches up with me.
7. A bump starts within `max_lag` of my key press, or not at all, even if the speed changes while it waits.
8. Unless an earlier key press is in the way, an undo takes an effect back at the same point of its cause at which I saw it happen.
9. A move that's played alone, or undone alone after it has finished, gives me the same cues in the same order at every speed.
10. A hurry is always fast enough for `max_lag`, and never faster than a waiting key press needs.
11. An undone move's decoration never outlasts the rest of its undo by more than a second at normal speed.
12. Once a move with a moment has turned around, an unrelated key press never puts the rest of its undo out of step.

## Other rules
- Things that happen as one, such as a push, are one effect with several motions.
- A moment is from 0 to its cause's duration, and has to name one of its effect's causes. If a cause is given two moments, the effect waits for the later one.
- At the moment 0, an effect's cues follow its cause's cues to start and sound. At the very end, they follow its cue to finish.
- A cause with a moment is a cause for every other rule.
- A cause is an earlier effect of the same move. To wait for an earlier move's effect, name a piece or a cell that it involved.
- A move may overlap an earlier one, but never begins ahead of it, even if the two are unrelated.
- A move has begun once all of its effects that have no cause have started, apart from decoration. Later moves wait for that, but not for the rest of its chain reaction.
- Related effects of one move take turns in the order that they're listed, even two that have the same cause. But an effect doesn't wait for one in its chain to free a piece or a cell, unless both move the same piece.
- Several pieces may share a cell. That's for the game's rules to allow or forbid.
- A move with no effects gets a number and can be undone, so the library's undo stays in step with the game's.
- A bump holds nothing up and causes no hurry. Like other decoration, it can be dropped by a long backlog, and plays to its end once it has started.
- Whether a later move starts sooner than a bump goes by the schedule at normal speed. So the bump is dropped even if a hurry would fit both into one frame.
- The backlog lasts until earlier moves have freed every piece and cell that a move needs, however late in its chain it needs them. So a move can cause a hurry, and drop decoration, even if it wouldn't have been delayed.
- The default pace is a `max_lag` of 100 ms and a `max_decorated_backlog` of 200 ms.
- A key press that's waiting for earlier ones needs its own backlog played evenly over what's left of its own lag. In a frame that uses up that lag, it needs its whole backlog, and the speed for the rest of the frame.
- A frame plays the most that any waiting key press needs, or what the speed gives if that's more, and no more than that. So a hurry slows down or ends once its most urgent key press is served or undone, or once a faster speed has got ahead of it.
- A hurry speeds up everything that's playing, related or not.
- `max_lag` is on the game's clock at every speed. So at a slow speed, a hurry may be slower than normal.
- A bump is late if one frame, as long as what's left of its lag, wouldn't reach its start.
- Lowering the speed gives a waiting key press no more time. A move or an undo that would now be late is hurried. A bump that would now be late is dropped as the next frame begins, so it's kept if the speed is put back before then. A key press in between goes by the speed that's set when it's made.
- A bump that would only be in time because of a later move's hurry is dropped if that move is undone.
- Decoration that has started isn't cut short by a hurry. Decoration may still be playing in a cell when the next effect starts there.
- Outside a bump, the limit on lag doesn't cover decoration. It may wait longer for an earlier move's piece or cell, and that causes no hurry.
- An undo takes its turn like a move, unless it has begun already as below, and is hurried like one. But what's playing turns around at once. It counts as the newest move, so under a long backlog it drops all the decoration that's waiting.
- Decoration that an undo turns around ends at once if it would get back more than one second after that undo's other effects have finished, or after the undo itself if there are none. That's at normal speed, and leaves out other decoration. The next frame has its `turn_around` cue and then its `finish` cue, and until then `animations()` lists it at progress 0.
- A move that has any moment is undone like a film in reverse, even if only its decoration has one. The film leaves out the stretches in which nothing of that move was playing but decoration.
- In such an undo, what had finished is all put off alike, just until it's that undo's turn and earlier key presses have freed all that any of it needs. The backlog lasts until then, even if nothing had to be put off. What has turned around is never held back, so it may get back before an effect that it caused.
- If such an undo turns around anything but decoration, it has begun already. So what had finished waits for earlier key presses only to free its pieces and cells, and not to begin. Its backlog goes by that too.
- For later key presses, such an undo has begun once any of its effects has turned around or started backward, apart from decoration.
- At one instant of an undo, the cues of what has turned around come before the others.
- A move that's reported during an undo waits for its pieces to get back, even if it repeats the move that was undone.
- A long frame loses no cues, and repeated sounds aren't merged.
- The time for a burst of calls in one frame may grow with the square of their number. README.md has the figures, and a way around it.
- Times end at about 36,000 years. The C++ header passes a longer one as that. Through the C header, a longer one stops the process. They count at normal speed from when the queue was last empty, so frames that play that much end whatever is playing, even endless decoration. One frame of that length does so at any speed.
