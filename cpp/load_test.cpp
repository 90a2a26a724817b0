// Runs long and large games through the built library, checks where the pieces end, and prints the times.
#include <random>

#include "check.hpp"
#include "conductor.hpp"
#include "rink.hpp"
#include "test_effects.hpp"

using namespace conductor;
using namespace std::chrono_literals;

constexpr Duration frame = 16667us;

static std::map<Piece, Cell> resting_cells(const Conductor& level) {
  std::map<Piece, Cell> cells;
  for (const Pose& pose : level.poses()) {
    CHECK(!pose.is_moving);
    cells[pose.piece] = *pose.from;
  }
  return cells;
}

static void mash_keys_on_the_rink() {
  std::mt19937 random(1);
  const Cell steps[] = {1, -1, Rink::width, -Rink::width};
  for (int game = 0; game < 1000; game++) {
    Rink rink;
    Conductor level(rink.placements());
    for (int key = 0; key < 200; key++) {
      if (random() % 5 < 2) {
        rink.undo();
        level.undo();
      } else {
        level.report(rink.move(steps[random() % 4]));
      }
      for (int frames = random() % 6; frames > 0; frames--) level.advance(frame);
      if (level.is_idle()) CHECK(resting_cells(level) == rink.cells());
    }
    level.advance(2s);
    CHECK(level.is_idle() && resting_cells(level) == rink.cells());
  }
}

static void replay_and_undo_a_solution() {
  constexpr Cell moves = 10'000;
  Conductor level({{1, 0}});
  for (Cell cell = 0; cell < moves; cell++) level.report({slide(1, cell, cell + 1)});
  CHECK(level.advance(200ms).size() == 2 * moves);
  CHECK(resting_cells(level).at(1) == moves);

  while (level.undo()) continue;
  CHECK(level.advance(200ms).size() == 2 * moves);
  CHECK(resting_cells(level).at(1) == 0);
}

// Each of these undos goes over the whole queue, so the time grows with the square of `moves`.
static void undo_a_solution_before_it_is_shown() {
  constexpr Cell moves = 2000;
  Conductor level({{1, 0}});
  for (Cell cell = 0; cell < moves; cell++) level.report({slide(1, cell, cell + 1)});
  while (level.undo()) continue;
  CHECK(level.advance(0ms).size() == moves);
  CHECK(level.is_idle() && resting_cells(level).at(1) == 0);
}

// Skipping to the end after each call keeps the queue short, as README.md advises.
static void load_a_long_game_and_restart_it() {
  constexpr Cell moves = 200'000;
  Conductor level({{1, 0}});
  for (Cell cell = 0; cell < moves; cell++) {
    level.report({slide(1, cell, cell + 1)});
    level.advance(Duration::max());
  }
  CHECK(level.is_idle() && resting_cells(level).at(1) == moves);

  while (level.undo()) level.advance(Duration::max());
  CHECK(level.is_idle() && resting_cells(level).at(1) == 0);
}

// The thuds all wait for one slide, so none is dropped until another piece moves.
static void overtake_a_crowd_of_bumps() {
  constexpr Cell count = 100'000;
  Conductor level({{1, 0}, {2, -1}}, {Duration::max(), Duration::max()});
  level.report({slide(1, 0, 1)});
  for (Cell bump = 0; bump < count; bump++) level.report({thud(1)});
  for (Cell cell = 1; cell <= count; cell++) level.report({slide(2, -cell, -cell - 1)});

  std::vector<Cue> cues = level.advance(0ms);
  CHECK(cues.size() == count + 2);
  for (Cell bump = 0; bump < count; bump++) CHECK(cues[bump].kind == CueKind::drop && cues[bump].clip.move == bump + 1);
}

// The moves need no hurry until the speed falls, and then that makes every thud late.
static void slow_down_under_a_crowd() {
  constexpr Cell count = 100'000;
  const Duration max_lag = 10ms * count;
  Conductor level({{1, 0}}, {max_lag, Duration::max()});
  level.set_speed(1000);
  for (Cell cell = 0; cell < count; cell++) level.report({slide(1, cell, cell + 1)});
  for (Cell bump = 0; bump < count; bump++) level.report({thud(1)});
  level.set_speed(10);

  std::vector<Cue> cues = level.advance(0ms);
  CHECK(cues.size() == count + 1 && cues[count - 1].kind == CueKind::drop);
  level.advance(max_lag);
  CHECK(level.poses()[0].from == count - 1 && level.poses()[0].progress == 0);
  level.advance(1s);
  CHECK(level.is_idle() && resting_cells(level).at(1) == count);
}

// The thuds are only in time because of the hurry that an earlier frame's last key needs.
static void bump_during_a_hurry() {
  constexpr Cell count = 100'000;
  Conductor level({{1, 0}}, {200ms, Duration::max()});
  for (Cell cell = 0; cell < count; cell++) level.report({slide(1, cell, cell + 1)});
  level.advance(100ms);
  for (Cell bump = 0; bump < count; bump++) level.report({thud(1)});
  CHECK(level.advance(0ms).empty());
  level.advance(200ms);
  CHECK(level.is_idle() && resting_cells(level).at(1) == count);
}

// Each glow has played too long to go back.
static void undo_a_field_of_glows() {
  constexpr Cell count = 100'000;
  Effect glow;
  glow.duration = Duration::max();
  glow.is_decoration = true;
  std::vector<Effect> effects(count, glow);
  effects.push_back(slide(1, 0, 1));

  Conductor level({{1, 0}});
  level.report(effects);
  level.advance(10min);
  level.undo();
  CHECK(level.advance(0ms).size() == 2 * count + 1);
  level.advance(100ms);
  CHECK(level.is_idle() && resting_cells(level).at(1) == 0);
}

static void topple_dominoes() {
  constexpr Piece count = 100'000;
  std::vector<Placement> placements;
  std::vector<Effect> effects;
  for (Piece piece = 0; piece < count; piece++) {
    placements.push_back({piece, 2 * piece});
    effects.push_back(slide(piece, 2 * piece, 2 * piece + 1));
    if (piece > 0) effects.back().causes = {piece - 1};
  }

  Conductor level(placements);
  level.report(effects);
  CHECK(level.advance(100ms * (count / 2) + 50ms).size() == count + 1);
  level.undo();
  level.advance(100ms * count);
  for (auto [piece, cell] : resting_cells(level)) CHECK(cell == 2 * piece);
}

// Each tile shares cells with the three ahead of it, which are still moving when it starts.
static void follow_along_a_row() {
  constexpr Piece count = 100'000;
  std::vector<Placement> placements;
  std::vector<Effect> effects;
  for (Piece piece = 0; piece < count; piece++) {
    placements.push_back({piece, -piece});
    effects.push_back(slide(piece, -piece, 3 - piece));
    effects.back().cells = {1 - piece, 2 - piece};
    if (piece == 0) continue;
    effects.back().causes = {piece - 1};
    effects.back().moments = {{piece - 1, 10ms}};
  }

  Conductor level(placements);
  level.report(effects);
  level.advance(10ms * (count / 2) + 5ms);
  CHECK(level.animations().size() == 10);
  level.undo();
  level.advance(10ms * (count / 2) + 5ms - 1us);
  CHECK(level.animations().size() == 1);
  level.advance(1us);
  for (auto [piece, cell] : resting_cells(level)) CHECK(cell == -piece);
}

// Each spark is caused by the last, and has a cell of its own that the first effect holds too. They
// all play at once, and share another cell.
static void light_a_fuse() {
  constexpr Cell count = 100'000;
  std::vector<Effect> effects{slide(1, 0, -1)};
  for (Cell cell = 1; cell < count; cell++) {
    effects[0].cells.push_back(cell);
    Effect spark;
    spark.cells = {cell, 0};
    spark.causes = {cell - 1};
    spark.moments = {{cell - 1, 0ms}};
    spark.duration = 50ms;
    effects.push_back(spark);
  }

  Conductor level({{1, 0}});
  level.report(effects);
  CHECK(level.advance(0ms).size() == count);
  CHECK(level.advance(100ms).size() == count);
  level.undo();
  CHECK(level.advance(50ms).size() == count);
  CHECK(level.advance(50ms).size() == count);
  CHECK(level.is_idle() && resting_cells(level).at(1) == 0);
}

static void tilt_a_full_board() {
  constexpr Piece count = 1000;
  std::vector<Placement> placements;
  for (Piece piece = 0; piece < count; piece++) placements.push_back({piece, 2 * piece});

  Conductor level(placements);
  for (int tilt = 0; tilt < 200; tilt++) {
    std::vector<Effect> effects;
    for (Piece piece = 0; piece < count; piece++) {
      effects.push_back(slide(piece, 2 * piece + tilt % 2, 2 * piece + (tilt + 1) % 2));
    }
    level.report(effects);
    for (int frames = 0; frames < 5; frames++) {
      level.advance(frame);
      CHECK(level.poses().size() == count);
    }
  }
  level.advance(200ms);
  for (auto [piece, cell] : resting_cells(level)) CHECK(cell == 2 * piece);
}

static void timed(const char* title, void (*test)()) {
  auto start = std::chrono::steady_clock::now();
  test();
  std::chrono::duration<double> time = std::chrono::steady_clock::now() - start;
  std::printf("%6.2f s  %s\n", time.count(), title);
}

int main() {
  timed("200,000 random keys on the rink", mash_keys_on_the_rink);
  timed("10,000 moves in one frame, and then 10,000 undos in another", replay_and_undo_a_solution);
  timed("2,000 moves and 2,000 undos in the same frame", undo_a_solution_before_it_is_shown);
  timed("200,000 moves and 200,000 undos, each skipped to its end", load_a_long_game_and_restart_it);
  timed("100,000 bumps and then 100,000 moves, in one frame with no hurry", overtake_a_crowd_of_bumps);
  timed("100,000 moves and 100,000 bumps, and then a lower speed", slow_down_under_a_crowd);
  timed("100,000 moves, and then 100,000 bumps during their hurry", bump_during_a_hurry);
  timed("100,000 endless glows, undone after ten minutes", undo_a_field_of_glows);
  timed("a chain of 100,000 effects, undone halfway", topple_dominoes);
  timed("100,000 tiles that follow each other, undone halfway", follow_along_a_row);
  timed("a chain of 100,000 effects that all overlap, and its undo", light_a_fuse);
  timed("1,000 frames with 1,000 pieces moving", tilt_a_full_board);
}
