# Puzzle Animation Conductor

This is a library for puzzle games in C++ whose players press keys faster than the moves can be animated. The game resolves each move at once, and reports what happened. The library decides when to show each part of it. It plays unrelated things together, hurries when the player gets ahead, and turns a half-finished animation around on undo. The game keeps its rules, its renderer and its clock.

## Build it

You need `stet` and a C++17 compiler. The first command builds the library, and the other two build and run a demo.

    stet release conductor.stet --lib c -o dist/c
    c++ -std=c++17 -O2 -Idist/c cpp/demo.cpp dist/c/libconductor.a -pthread -o dist/demo
    dist/demo

The demo slides a penguin and some crates on ice, and prints what happens and a strip of frames. You can give it the keys (`l r u d`, `z` to undo, `.` to wait) and the milliseconds between them, as in `dist/demo r..z 100`.

## Play a move

A *move* is a list of *effects*, each of which is one thing that happened. An effect has a duration, and may move some pieces, have a sound, and name the earlier effects of its move that caused it. Things that happen as one, such as a push, are one effect with several motions.

The game calls `report` with each move. Once a frame, it calls `advance`, which returns *cues* such as "start this effect" and "play its sound", and then `poses`, which says where to draw each piece. In this program, one piece slides and knocks another along.

```cpp
#include <cstdio>

#include "conductor.hpp"

using namespace std::chrono_literals;

int main() {
  // Piece 1 is in cell 10, and piece 2 in cell 12. The numbers are the game's own.
  conductor::Conductor level({{1, 10}, {2, 12}});

  conductor::Effect slide, knock;
  slide.motions = {{1, 10, 11}};  // Piece, from, to.
  slide.duration = 100ms;
  knock.motions = {{2, 12, 13}};
  knock.causes = {0};  // The slide is effect 0 of this move.
  knock.duration = 100ms;
  knock.sound = 7;
  level.report({slide, knock});

  for (int frame = 1; !level.is_idle(); frame++) {
    std::printf("frame %d\n", frame);
    for (const conductor::Cue& cue : level.advance(50ms)) {
      if (cue.kind == conductor::CueKind::sound) std::printf("  sound %d\n", int(*cue.clip.effect.sound));
    }
    for (const conductor::Pose& pose : level.poses()) {
      // `from` is empty while a piece appears, and `to` while it leaves.
      int piece = pose.piece, from = pose.from.value_or(-1), to = pose.to.value_or(-1);
      if (pose.is_moving) {
        std::printf("  piece %d is %.1f of the way from %d to %d\n", piece, pose.progress, from, to);
      } else {
        std::printf("  piece %d is in %d\n", piece, from);
      }
    }
  }
}
```

Save it as example.cpp, and then build and run it.

    c++ -std=c++17 -Icpp -Idist/c example.cpp dist/c/libconductor.a -pthread -o dist/example
    dist/example

It prints this:

```text
frame 1
  piece 1 is 0.5 of the way from 10 to 11
  piece 2 is in 12
frame 2
  sound 7
  piece 1 is in 11
  piece 2 is 0.0 of the way from 12 to 13
frame 3
  piece 1 is in 11
  piece 2 is 0.5 of the way from 12 to 13
frame 4
  piece 1 is in 11
  piece 2 is in 13
```

These are all the calls on a level. [cpp/conductor.hpp](cpp/conductor.hpp) describes their types, and a game that has no exceptions can use the C header, `dist/c/conductor.h`, instead.

| Call | What it does |
|-|-|
| `report(effects)` | It queues a move, and returns the move's number. |
| `undo()` | It takes back the latest move. To redo that, report it again. |
| `advance(elapsed)` | It lets time pass, and returns the cues in order. Their kinds are `start`, `sound`, `turn_around`, `finish` and `drop`. |
| `poses()` | It says where to draw each piece. |
| `animations()` | It lists the effects that are playing, with their progress. |
| `is_idle()` | It says whether everything has been shown. |
| `set_speed(percent)` | It sets how fast everything plays. |
| `forget_history()` | It frees what's kept for undo, which otherwise grows with each move. |

## What plays when

[NOTES.md](NOTES.md) has the finer points of each of these.

### Waiting

An effect is *waiting* from its report until it starts or is dropped. It waits until its causes have finished, and until earlier effects that involve any of its pieces or cells have finished. [Moments](#moments) can let it start sooner. So list the cells that a slide passes through in `cells`, and a piece that it knocks in `pieces`. That's also how to wait for an effect of an earlier move, which can't be a cause.

A move has *begun* once all of its effects that have no cause have started, apart from [decoration](#decoration). A later move waits for that, even if the two are unrelated, but not for the rest of the chain reaction.

### Hurrying

A *key press* is a move or an undo. It's *held up* while an earlier one has yet to begin, or to free a piece or a cell that it needs for anything but decoration. Its *backlog* is how much has to play until that's over, and *the* backlog is the longest of those.

The library speeds up so that no key press is held up for longer than `max_lag` on the game's clock. That time is the key press's *lag*. Each one that's held up *needs* its own backlog played evenly over what's left of its own lag, and a frame plays the most that any of them needs. So a hurry slows down or ends once its most urgent key press is served or undone.

By default `max_lag` is 100 ms. It's a field of `Pace`, which you can pass to the constructor.

### Decoration

Mark an effect such as a sparkle with `is_decoration`, and it holds nothing up. The mark is ignored on an effect that moves a piece or causes another.

When the backlog is over the pace's `max_decorated_backlog`, which is 200 ms by default, the decoration that's waiting is *dropped*, apart from the newest move's. A dropped effect has its `drop` cue in the next frame, and never starts or sounds. Its move keeps its number, and can be undone.

### Bumps

A move whose effects are all decoration, such as a thud against a wall, is a *bump*. It's shown promptly or not at all, so an effect of a bump is dropped in two more cases.

- It's *late*, which means that one frame, as long as what's left of its lag, wouldn't reach its start. It may be late when it's reported, or a lower speed may make it so.
- It's *overtaken*, which means that it's waiting and some effect of a later move would start sooner. In a tie it's kept, and starts first.

### Undo

An undo drops the move's effects that are waiting, and turns around those that are playing. Those that have finished play backward, without their sounds or decoration, and each goes back before its causes unless the move has a moment. Decoration that turns around ends at once if it would get back more than one second after the rest of the undo.

### Speed

The speed is a percentage of normal, and a level begins at 100. At 200 everything takes half as long on the game's clock, and at 50 twice as long, whether it's movement, decoration or undo.

```cpp
level.set_speed(is_undo_held ? 500 : options.speed);
```

You can set it at any time. It applies from the next frame on, to what's playing and what's waiting, and stays until it's set again. It isn't a move, so an undo doesn't take it back.

While there's a hurry, the faster of the two holds, and a speed that gets ahead leaves less to hurry. `max_lag` holds at every speed, so a slow speed is hurried sooner. Durations, moments, `max_decorated_backlog` and undone decoration's second are all measured at normal speed, and cues return each effect as it was reported.

### Moments

To start an effect partway through a cause, give that cause a *moment*, which is how far it must have played. Here a piece takes a coin as it slides past.

```cpp
conductor::Conductor level({{1, 10}, {2, 12}});

conductor::Effect slide, coin;
slide.motions = {{1, 10, 16}};
slide.cells = {11, 12, 13, 14, 15};
slide.duration = 600ms;
coin.motions = {{2, 12, std::nullopt}};
coin.causes = {0};
coin.moments = {{0, 200ms}};  // Cause, moment.
coin.duration = 50ms;
level.report({slide, coin});  // The coin plays from 200 to 250 ms.

level.advance(1s);
level.undo();  // The coin comes back 350 to 400 ms into the slide's way back.
```

An effect's *chain* is its causes, their causes, and so on. It doesn't wait for one of those to free a piece or a cell, unless both move the same piece. All other effects that share a piece or a cell take turns in the order that they're listed, even two that have the same cause.

A move that has any moment is undone like a film in reverse. Each finished effect starts backward as long after the undo as it had ended before it, counting only the time in which its move was playing something other than decoration. If an earlier key press has yet to begin, or to free a piece or a cell that any of them needs, they're all put off alike. What's playing still turns around at once. If any of that isn't decoration, the undo has begun already, so the rest is held up only for its pieces and cells.

## Limits and timings

### Refusals

A call throws `conductor::Refused`, and changes nothing, in these cases:

- A time is negative.
- A speed is outside the range from 10 to 1,000.
- An effect that isn't decoration lasts longer than one hour at normal speed. Decoration whose mark isn't ignored, frames and the pace may be of any length.
- A cause isn't an earlier effect of its move.
- A moment is outside the range from 0 to its cause's duration, or doesn't name one of its effect's causes.
- A piece is placed twice, or is moved twice by one effect.
- A motion doesn't begin where its piece is.

### Other limits

- What a frame plays is rounded up to a whole microsecond.
- Times end at 2^60 microseconds, which is about 36,000 years. The C++ header passes a longer one, such as `Duration::max()`, as that.
- Through the C header, a longer time, such as `INT64_MAX`, stops the process. There an effect's unused fields also have to be zero.

### Timings

A key press with a few frames costs about 5 µs, and a frame with 1,000 moving pieces about 0.5 ms. In a hurry, a frame may also compare each waiting bump with each earlier frame whose key press is still held up.

A call can go over the whole queue, so the time for a burst of calls within one frame grows with the square of their number. Undoing 10,000 moves takes about 0.25 s, or 6 s if none of them has been shown yet. To load a saved game or to restart a long one, skip each animation with `advance(Duration::max())` after each `report` or `undo`. Then 10,000 take about 20 ms.

A move of 100,000 effects that follow each other takes about 1.5 s to report, play and undo. But in a move with moments, the time can grow with about the cube of its size, if a long chain keeps meeting distant effects that are still playing. The worst move that was measured took 0.7 s with 750 effects, and 4.5 s with 1,500. It was built to be slow, with one chain of overlapping effects in a cell, a second chain elsewhere, and as much decoration in that cell, all caused by the end of the second chain.

## What's proved, and what's only tested

`stet prove` checks the proofs, and `stet test --scripts` runs the tests, including those in C++ and the example under [Play a move](#play-a-move). What's proved holds for any run of moves, undos, frames and changes of speed, at any pace. The numbers are those of the rules in [NOTES.md](NOTES.md).

| Rule | Proved | Only tested |
|-|-|-|
| 1. Causes | Going forward, an effect starts only once each of its causes has reached its moment, or has finished if it has none. Its cue to start follows the cause's cue to finish, or the cause's cue to start if the moment is before the end. | That its cues follow its cause's sound. That in a move with no moment, an undo takes effects back before their causes. |
| 2. One movement | No piece is in two movements at once, in the cues or in `animations()`. Effects that share a piece or a cell take turns, apart from decoration. Within a move that has a moment, taking turns is proved only going forward, and for effects that aren't in each other's chain. | That those effects take turns on undo too. That an effect starts as soon as nothing is in its way, so that unrelated ones do play together, and a chain does overlap. |
| 3. Cells | When the level is idle, it shows just the pieces and the cells that follow from the placements and the moves that haven't been undone, even after `forget_history`. | That the animations lead to those cells, which is rule 5. |
| 4. Order | No effect starts forward until the earlier moves have begun, and each effect of an earlier bump has started or been dropped. A key press never reschedules another move's effects, and drops none of them but waiting decoration. It drops all of that if the backlog is over `max_decorated_backlog`. Otherwise only a bump loses effects in that way, when they're late or a move would overtake them. | That an undo waits for earlier key presses to begin. That no effect gets a `drop` cue that it shouldn't. |
| 5. No jumps | A moving piece is shown between its motion's `from` and `to`, at its effect's progress. Any other is shown where its next motion begins, or else in its reported cell. An undo turns what's playing around, with as far to go back as it had played, apart from the decoration that rule 10 ends. Setting the speed moves nothing, and nor does a frame of no length, unless `max_lag` is 0. No effect but decoration lasts over an hour. | That an undo plays the finished effects backward. That each motion begins where the last one ended. That `progress` has the right value. |
| 6. Catching up | Once `max_lag` has passed since a move or an undo, no earlier key press is holding up any of it but decoration. For the undo of a move with a moment that has turned something around, that's proved of its pieces and cells. | That such an undo waits for nothing else. That the level becomes idle. |
| 6. Hurry | A frame plays exactly the most that any held-up key press needs, or what the speed gives if that's more, rounded up to a microsecond. The longest frame plays everything. A key press's backlog ends no later than the start of one of its effects. | That a backlog is no longer than the wait for earlier key presses. One that was measured too long would make a hurry too fast, and still meet the proofs. |
| 7. Bumps | Once `max_lag` has passed since a bump was reported, none of its effects is waiting. A frame drops just those that are late, and frames alone never make one late. | That later keys never make one late if the speed isn't set. That its own report drops no effect that would have started in time. |
| 8. Film | Only the arithmetic that times the undo of a move with a moment is proved. In its answer, effects that met or overlapped keep their distance, and those that took turns still do. | That the undo really plays by that answer, from the times that were seen. That gaps are left out, and how long the undo waits for earlier key presses. That unrelated key presses never put it out of step. |
| 9. Same cues | Nothing is proved. | That a move, or its undo, has the same cues at every speed. |
| 10. Undone decoration | Decoration that's going back ends within a second of now, or of the end of one of its undo's other effects, at normal speed. An undo ends it at once just when it would take longer. | That its cue to turn around comes before its cue to finish. |

These are proved too:
- Every reported effect stays in the queue until it has a cue to finish or to drop. It's treated as decoration just when it's marked as that, moves no piece and causes nothing. A move is treated as a bump just when it has effects and all are decoration.
- An effect lasts as long as was reported, at normal speed, unless an undo shortens it or times end, about 36,000 years after the queue was last empty.
- A frame returns the cues from the calls since the last frame, and every start, sound and finish that's due by its end, apart from those of a late bump that it drops.
- A level begins at speed 100, and only `set_speed` changes that. It changes nothing else, so it takes no move number, and a speed that's put back before the next call leaves no trace.
- `forget_history` changes nothing but what can be undone.
- A call is refused for the reasons under [Refusals](#refusals) and for no others, and then changes nothing.
- No index or sum in the library can fail, short of a counter passing 2^63.

One thing is checked on every undo, which is that an effect which turns around shares no piece or cell with an unfinished effect of another key press, apart from decoration. Rule 2 rests on that check. Only a bug in the library could make it fail, and that would stop the process, as running out of memory does.

The order of cues beyond those rules, which reason a refusal gives, and the C++ header are only tested. Besides examples, random play is compared with a slow model, with and without hurrying and changes of speed ([tests/model.tests](tests/model.tests)). A spectator also checks every cue and pose against the first seven rules, at random paces, speeds and frame rates. It compares an undo's frames with those that it saw, alone and among unrelated keys, and a move's cues at different speeds ([tests/spectator.tests](tests/spectator.tests)).
