# Notes

## Open questions about the spec
- **May an effect overlap its cause?** The spec only says that it never starts before it. Here it waits until the cause has finished. Things that happen as one, such as a push, are one effect with several motions.
- **How far does "never reorders moves" go, when unrelated effects play together?** Here a move may overlap an earlier one, but never begins ahead of it, even if the two are unrelated.
- **Can a cause be in an earlier move?** Here it's an earlier effect of the same move. To wait for an earlier move's effect, name a piece or a cell that it involved.

## What must always hold
1. I never see an effect start before its cause has finished.
2. No piece is in two movement animations at once.
3. When the queue empties, every piece is shown in exactly the cell that the game reported.
4. My moves are shown in the order that I made them. Hurrying only ever drops decoration.
5. A piece never jumps. If I undo while it's moving, it turns around where it is.
6. However fast I play, the picture catches up with me.
