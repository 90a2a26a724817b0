# Puzzle Animation Conductor

A library for C++ puzzle games that schedules the animations of moves that have already happened. The game resolves each move at once and reports its effects. The library plays unrelated effects together, hurries when the player gets ahead, and turns a half-finished effect around on undo. The game keeps its rules, its renderer and its clock.

## Build it and run the demo

    stet release conductor.stet --lib c -o dist/c
    c++ -std=c++17 -O2 -Idist/c cpp/demo.cpp dist/c/libconductor.a -pthread -o dist/demo
    dist/demo
    dist/demo r..z 100

The demo slides a penguin and some crates on ice, and prints the cues and a strip of frames. Its arguments are the keys (`l r u d`, `z` to undo, `.` to wait) and the milliseconds between them. `test/hosts.sh` builds and runs the C++ tests.

## Use it

Include [cpp/conductor.hpp](cpp/conductor.hpp), and compile with `-Icpp -Idist/c` and the archive. A game that has no exceptions can use the C header, `dist/c/conductor.h`. There a time over 2^60 microseconds, such as `INT64_MAX`, stops the process, and an effect's unused fields have to be zero.

```cpp
#include <cstdio>

#include "conductor.hpp"

using namespace std::chrono_literals;

int main() {
  // Piece 1 is in cell 10, and piece 2 in cell 12. The numbers are the game's own.
  conductor::Conductor level({{1, 10}, {2, 12}});

  conductor::Effect slide, knock;
  slide.motions = {{1, 10, 11}};  // Piece, from, to.
  slide.duration = 100ms;
  knock.motions = {{2, 12, 13}};
  knock.causes = {0};  // The slide is effect 0 of this move.
  knock.duration = 100ms;
  knock.sound = 7;
  level.report({slide, knock});

  while (!level.is_idle()) {  // Once a frame:
    for (const conductor::Cue& cue : level.advance(50ms)) {
      if (cue.kind == conductor::CueKind::sound) std::printf("sound %d\n", int(*cue.clip.effect.sound));
    }
    for (const conductor::Pose& pose : level.poses()) {
      // `from` is empty while a piece appears, and `to` while it leaves.
      std::printf("piece %d is %.2f of the way from %d to %d\n", int(pose.piece), pose.progress,
                  int(pose.from.value_or(-1)), int(pose.to.value_or(-1)));
    }
  }
}
```

| Call | What it does |
|-|-|
| `report(effects)` | Queues a move, and returns its number |
| `undo()` | Takes back the latest move. To redo it, report it again |
| `advance(elapsed)` | Lets time pass, and returns the cues in order: `start`, `sound`, `turn_around`, `finish` and `drop` |
| `set_speed(percent)` | Sets the speed, from 10 to 1,000 percent of normal |
| `poses()` | Says where to draw each piece |
| `animations()` | Lists the effects that are playing, with their progress |
| `is_idle()` | Says whether everything has been shown |
| `forget_history()` | Frees what's kept for undo, which otherwise grows with each move |

- **Waiting.** An effect waits until each of its causes has finished or reached its moment, and until earlier effects that involve any of its pieces or cells have finished, with one exception under [Moments](#moments). List the cells that a slide passes through in `cells`, and a piece that it bumps in `pieces`. A move may overlap an earlier one, but doesn't begin ahead of it.
- **Hurrying.** Playback speeds up so that no move waits longer than `Pace::max_lag` (100 ms on the game's clock) for earlier ones. Pass a `Pace` to the constructor to change that. Each key press that's waiting *needs* its own backlog played evenly over what's left of its own lag. A frame plays the most that any of them needs, so a hurry slows down or ends once its most urgent key press is served or undone.
- **Decoration.** An effect marked `is_decoration` holds nothing up. When the backlog is over `Pace::max_decorated_backlog` (200 ms at normal speed), decoration that hasn't started is dropped, apart from the newest move's. The mark is ignored on an effect that moves a piece or causes another.
- **Bumps.** A move whose effects are all decoration, such as a thud against a wall, is a *bump*. An effect of a bump is *late* if one frame, as long as what's left of its `max_lag`, wouldn't reach its start. When a bump is reported, its late effects are dropped. When a later move is reported, a bump's waiting effect is dropped if any effect of that move would start sooner. In a tie it's kept, and starts first. It's also dropped if a lower speed makes it late. A dropped effect has its `drop` cue in the next frame, and never starts or sounds. Its move keeps its number, and can be undone.
- **Undo.** Effects that are waiting are dropped, and those that are playing turn around. Those that have finished play backward, without their sounds or decoration. In a move with no moment, effects go back before their causes. Decoration that turns around ends at once if it would get back more than one second after the rest of the undo, at normal speed.
- **Refusals.** A call throws `conductor::Refused` and changes nothing if a time is negative, a speed is outside its range, an effect that isn't decoration lasts longer than one hour, a cause isn't an earlier effect of its move, a moment is outside its cause's duration or doesn't name one of its effect's causes, a piece is placed twice or moved twice by one effect, or a motion doesn't begin where its piece is. Decoration whose mark isn't ignored, frames and the pace may be of any length.

A key press with a few frames costs about 5 µs, and a frame with 1,000 moving pieces about 0.5 ms. A call goes over the whole queue, so the time for a burst of calls within one frame grows with the square of their number. Undoing 10,000 moves takes 0.25 s, or 6 s if none of them has been shown yet. To load a saved game or to restart a long one, skip each animation with `advance(Duration::max())` after each `report` or `undo`. Then 10,000 take about 20 ms. In a hurry, a frame may also compare each waiting bump with each earlier frame whose key press is still waiting.

### Speed

```cpp
level.set_speed(is_undo_held ? 500 : options.speed);
```

A level begins at 100. At 200 everything takes half as long on the game's clock, and at 50 twice as long, whether it's movement, decoration or undo. Set it at any time. It applies from the next frame on, to what's playing and what's waiting, and stays until it's set again. It isn't a move, so an undo doesn't take it back.

- While there's a hurry, the faster of the two holds, and a speed that gets ahead leaves less to hurry. `max_lag` holds at every speed, so a slow speed is hurried sooner.
- Durations, moments, the limit of one hour and `max_decorated_backlog` are at normal speed, and cues return each effect as it was reported.
- What a frame plays is rounded up to a whole microsecond.

### Moments

To start an effect partway through a cause, give that cause a *moment*: how far it must have played, at normal speed, from 0 to its duration. Here a piece takes a coin as it slides past.

```cpp
conductor::Conductor level({{1, 10}, {2, 12}});

conductor::Effect slide, coin;
slide.motions = {{1, 10, 16}};
slide.cells = {11, 12, 13, 14, 15};
slide.duration = 600ms;
coin.motions = {{2, 12, std::nullopt}};
coin.causes = {0};
coin.moments = {{0, 200ms}};  // Cause, moment.
coin.duration = 50ms;
level.report({slide, coin});  // The coin plays from 200 to 250 ms.

level.advance(1s);
level.undo();  // The coin comes back 350 to 400 ms into the slide's way back.
```

- **Chains.** An effect's *chain* is its causes, their causes, and so on. It doesn't wait for one of those to free a piece or a cell, unless both move the same piece. All other effects that share a piece or a cell take turns, even two that have the same cause.
- **Undo.** A move that has any moment is undone like a film in reverse. Each finished effect starts backward as long after the undo as it had ended before it, counting only the time in which its move was playing something other than decoration. If an earlier key press has yet to begin, or to free a piece or a cell that any of them needs, they're all put off alike. What's playing still turns around at once. If any of that isn't decoration, the undo has begun already, so the rest waits only for its pieces and cells.

A move of 100,000 effects that follow each other takes about 1.5 s to report, play and undo. The time can grow with the square of a move's size if a long chain keeps meeting distant effects that are still playing. The worst that was measured took about 1.5 s for 10,000 effects.

## What's proved

These hold for any run of moves, undos, frames and changes of speed, at any pace. The numbers are those of the rules in [NOTES.md](NOTES.md). An effect is *waiting* from its report until it starts or is dropped. A move has *begun* once its effects that have no cause have all started, apart from decoration. A key press's *backlog* is how much has to play before no earlier one holds it up, and *the* backlog is the longest of those.

| Rule | Proved | Only tested |
|-|-|-|
| 1. Causes | Going forward, an effect starts only once each of its causes has reached its moment, or has finished if it has none. Its cue to start follows the cause's cue to finish, or the cause's cue to start if the moment is before the end. | That its cues follow its cause's sound. That in a move with no moment, an undo takes effects back before their causes. |
| 2. One movement | No piece is in two movements at once, in the cues or in `animations()`. Effects that share a piece or a cell take turns, apart from decoration. Within a move that has a moment, taking turns is proved only going forward, and for effects that aren't in each other's chain. | That those effects take turns on undo too. That an effect starts as soon as nothing is in its way, so that unrelated ones do play together, and a chain does overlap. |
| 3. Cells | When the level is idle, it shows just the pieces and the cells that follow from the placements and the moves that haven't been undone, even after `forget_history`. | That the animations lead to those cells, which is rule 5. |
| 4. Order | No effect starts forward until the earlier moves have begun, and each effect of an earlier bump has started or been dropped. A key press never reschedules another move's effects, and drops none of them but waiting decoration. It drops all of that if the backlog is over `max_decorated_backlog`. Otherwise only a bump loses effects in that way, when they're late or a move would overtake them. | That an undo takes its turn. That no effect gets a `drop` cue that it shouldn't. |
| 5. No jumps | A moving piece is shown between its motion's `from` and `to`, at its effect's progress. Any other is shown where its next motion begins, or else in its reported cell. An undo turns what's playing around, with as far to go back as it had played, apart from the decoration that rule 10 ends. Setting the speed moves nothing, and nor does a frame of no length, unless `max_lag` is 0. No effect but decoration lasts over an hour. | That an undo plays the finished effects backward. That each motion begins where the last one ended. The value of `progress`. |
| 6. Catching up | Once `max_lag` has passed since a move or an undo, no earlier key press is holding up any of it but decoration. For the undo of a move with a moment that has turned something around, that's proved of its pieces and cells. | That such an undo waits for nothing else. That the level becomes idle. |
| 6. Hurry | A frame plays exactly the most that any waiting key press needs, or what the speed gives if that's more, rounded up to a microsecond. The longest frame plays everything. A key press's backlog ends no later than the start of one of its effects. | That a backlog is no longer than the wait for earlier key presses. One that was measured too long would make a hurry too fast, and still meet the proofs. |
| 7. Bumps | Once `max_lag` has passed since a bump was reported, none of its effects is waiting. A frame drops just those that are late, and frames alone never make one late. | That later keys never make one late if the speed isn't set. That its own report drops no effect that would have started in time. |
| 8. Film | Only the arithmetic that times the undo of a move with a moment. In its answer, effects that met or overlapped keep their distance, and those that took turns still do. | That the undo really plays by that answer, from the times that were seen. That gaps are left out, and how long the undo waits for earlier key presses. That unrelated key presses never put it out of step. |
| 9. Same cues | Nothing. | All of it. |
| 10. Undone decoration | Decoration that's going back ends within a second of now, or of the end of one of its undo's other effects, at normal speed. An undo ends it at once just when it would take longer. | That its cue to turn around comes before its cue to finish. |

Also proved:
- Every reported effect stays in the queue until it has a cue to finish or to drop. It's treated as decoration just when it's marked as that, moves no piece and causes nothing. A move is treated as a bump just when it has effects and all are decoration.
- An effect lasts as long as was reported, at normal speed, unless an undo shortens it or times end, about 36,000 years after the queue was last empty.
- A frame returns the cues from the calls since the last frame, and every start, sound and finish that's due by its end, apart from those of a late bump that it drops.
- A level begins at speed 100, and only `set_speed` changes that. It changes nothing else, so it takes no move number, and a speed that's put back before the next call leaves no trace.
- `forget_history` changes nothing but what can be undone.
- A call is refused for the reasons under Refusals and for no others, and then changes nothing.
- No index or sum in the library can fail, short of a counter passing 2^63.

**Checked on every undo:** that an effect which turns around shares no piece or cell with an unfinished effect of another key press, apart from decoration. Rule 2 rests on that check. Only a bug in the library could make it fail, and that would stop the process, as running out of memory does.

**Also only tested:** the order of cues beyond those rules, which reason a refusal gives, and the C++ header. Besides examples, random play is compared with a slow model, with and without hurrying and changes of speed ([tests/model.tests](tests/model.tests)). A spectator also checks every cue and pose against the first seven rules, at random paces, speeds and frame rates. It compares an undo's frames with those that it saw, alone and among unrelated keys, and a move's cues at different speeds ([tests/spectator.tests](tests/spectator.tests)).
