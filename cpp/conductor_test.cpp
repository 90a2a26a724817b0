// Tests that every value gets between C++ and the library unharmed.
#include "conductor.hpp"

#include "check.hpp"
#include "test_effects.hpp"

using namespace conductor;
using namespace std::chrono_literals;
using Numbers = std::vector<std::int64_t>;

template <class Call>
static std::string refusal_of(Call call) {
  try {
    call();
  } catch (const Refused& refused) {
    return refused.what();
  }
  return "";
}

static void an_effect_comes_back_as_it_was_reported() {
  Conductor level({{1, 10}, {2, 20}});
  Effect fall = slide(2, 20, std::nullopt);
  fall.pieces = {1};
  fall.cells = {-5, INT64_MAX};
  fall.causes = {0};
  fall.animation = 8;
  fall.sound = 0;
  CHECK(level.report({}) == 0);
  CHECK(level.report({slide(1, 10, 11), fall}) == 1);

  std::vector<Cue> cues = level.advance(125ms);
  CHECK(cues.size() == 4);
  CHECK(cues[0].kind == CueKind::start && !cues[0].clip.effect.sound);
  CHECK(cues[1].kind == CueKind::finish && cues[2].kind == CueKind::start && cues[3].kind == CueKind::sound);

  const Clip& clip = cues[3].clip;
  CHECK(clip.move == 1 && clip.index == 1 && clip.effect.motions.size() == 1);
  CHECK(clip.effect.motions[0].piece == 2 && clip.effect.motions[0].from == 20 && !clip.effect.motions[0].to);
  CHECK(clip.effect.pieces == Numbers{1} && clip.effect.cells == fall.cells && clip.effect.causes == Numbers{0});
  CHECK(clip.effect.duration == 100ms && clip.effect.animation == 8 && clip.effect.sound == 0);

  std::vector<Pose> poses = level.poses();
  CHECK(poses.size() == 2);
  CHECK(poses[0].piece == 1 && !poses[0].is_moving && poses[0].from == 11 && poses[0].to == 11);
  CHECK(poses[1].piece == 2 && poses[1].is_moving && poses[1].from == 20 && !poses[1].to);
  CHECK(poses[1].progress == 0.25 && poses[1].animation == 8);

  std::vector<Animation> playing = level.animations();
  CHECK(playing.size() == 1 && playing[0].clip.index == 1 && playing[0].progress == 0.25);

  CHECK(!level.is_idle());
  CHECK(level.advance(Duration::max()).size() == 1);
  CHECK(level.is_idle() && level.poses().size() == 1);
}

static void every_motion_of_a_push_gets_across() {
  Conductor level({{1, 10}, {2, 20}});
  Effect push = slide(1, 10, 20);
  push.motions.push_back({2, 20, 21});
  push.motions.push_back({3, std::nullopt, 10});
  level.report({push});

  std::vector<Motion> motions = level.advance(25ms).at(0).clip.effect.motions;
  std::vector<Pose> poses = level.poses();
  CHECK(motions.size() == 3 && poses.size() == 3);
  for (std::size_t i = 0; i < 3; i++) {
    auto [piece, from, to] = push.motions[i];
    CHECK(motions[i].piece == piece && motions[i].from == from && motions[i].to == to);
    CHECK(poses[i].piece == piece && poses[i].from == from && poses[i].to == to);
    CHECK(poses[i].is_moving && poses[i].progress == 0.25);
  }
}

static void moments_get_across_and_come_back() {
  Conductor level({{1, 10}, {2, 20}, {3, 30}});
  Effect last = slide(3, 30, 31);
  last.causes = {0, 1};
  auto report_with = [&](std::vector<CauseMoment> moments) {
    last.moments = moments;
    return refusal_of([&] { level.report({slide(1, 10, 11), slide(2, 20, 21), last}); });
  };
  for (Duration at : {Duration::min(), -1us, 100'001us, Duration::max()}) {
    CHECK(report_with({{0, at}}) == "effect 2 has a moment outside its cause's duration");
  }
  CHECK(report_with({{2, 0ms}}) == "effect 2 has a moment for something that isn't its cause");
  CHECK(report_with({{1, 50ms}, {0, 25ms}}) == "");

  std::vector<CauseMoment> moments = level.advance(1s).back().clip.effect.moments;
  CHECK(moments.size() == 2);
  CHECK(moments[0].cause == 1 && moments[0].at == 50ms && moments[1].cause == 0 && moments[1].at == 25ms);
}

static void a_game_may_list_only_the_fields_before_moments() {
  Conductor level({{1, 10}});
  level.report({Effect{{{1, 10, 11}}, {}, {}, {}, 100ms, 8, 7, false}});
  Effect effect = level.advance(0ms).at(0).clip.effect;
  CHECK(effect.duration == 100ms && effect.animation == 8 && effect.sound == 7 && effect.moments.empty());
}

static void the_pace_reaches_the_library() {
  auto cell_left_after_150ms = [](Pace pace) {
    Conductor level({{1, 0}}, pace);
    for (Cell cell = 0; cell < 10; cell++) level.report({slide(1, cell, cell + 1)});
    level.advance(150ms);
    return level.poses()[0].from;
  };
  CHECK(cell_left_after_150ms({}) == 9);
  CHECK(cell_left_after_150ms({Duration::max()}) == 1);
}

static void the_speed_reaches_the_library() {
  Conductor level({{1, 10}});
  level.set_speed(200);
  for (std::int64_t speed : Numbers{9, 1001, 0, -100, INT64_MIN, INT64_MAX, (std::int64_t{1} << 32) + 100}) {
    CHECK(refusal_of([&] { level.set_speed(speed); }) ==
          "the speed " + std::to_string(speed) + " is outside the range from 10 to 1,000");
  }
  level.report({slide(1, 10, 11)});
  level.advance(25ms);
  CHECK(level.poses()[0].progress == 0.5);
}

static void the_longest_frame_ends_a_move_at_any_speed() {
  for (std::int64_t speed : {10, 1000}) {
    Conductor level({{1, 10}});
    level.set_speed(speed);
    level.report({slide(1, 10, 11)});
    CHECK(level.advance(Duration::max()).size() == 2 && level.is_idle());
  }
}

static void decoration_is_dropped_as_the_pace_says() {
  auto first_cue = [](Duration max_decorated_backlog) {
    Effect sparkle;
    sparkle.is_decoration = true;
    Conductor level({{1, 0}}, {1h, max_decorated_backlog});
    level.report({sparkle, slide(1, 0, 1)});
    level.report({slide(1, 1, 2)});
    return level.advance(0ms)[0];
  };
  CHECK(first_cue(100ms).kind == CueKind::start);
  CHECK(first_cue(99ms).kind == CueKind::drop && first_cue(99ms).clip.effect.is_decoration);
}

static void undo_turns_a_piece_around() {
  Conductor level({{1, 10}});
  level.report({slide(1, 10, 11)});
  CHECK(!level.advance(75ms)[0].clip.is_backward);
  CHECK(level.undo() == 0);

  std::vector<Cue> cues = level.advance(25ms);
  CHECK(cues.size() == 1 && cues[0].kind == CueKind::turn_around && cues[0].clip.is_backward);
  CHECK(level.poses()[0].progress == 0.5);

  level.report({slide(1, 10, 9)});
  level.forget_history();
  CHECK(!level.undo());
}

static void a_refusal_says_why() {
  CHECK(refusal_of([] { Conductor({{1, 10}, {1, 11}}); }) == "piece 1 is placed twice");

  Conductor level({{1, 10}});
  CHECK(refusal_of([&] { level.report({slide(1, 9, 8)}); }) == "effect 0 moves piece 1 from where it isn't");
  CHECK(refusal_of([&] { level.advance(Duration::min()); }) == "a length of time is negative");

  Effect glow;
  glow.duration = Duration::max();
  CHECK(refusal_of([&] { level.report({glow}); }) == "effect 0 is too long: only decoration may last over an hour");
  CHECK(level.is_idle());
  glow.is_decoration = true;
  CHECK(level.report({glow}) == 0);
}

static void a_level_can_be_moved_and_replaced() {
  Conductor first({{1, 10}});
  first.report({slide(1, 10, 11)});
  Conductor second = std::move(first);
  CHECK(!second.is_idle() && first.poses().empty());

  second = Conductor({{5, 50}});
  CHECK(second.is_idle() && second.poses()[0].piece == 5);
}

int main() {
  an_effect_comes_back_as_it_was_reported();
  every_motion_of_a_push_gets_across();
  moments_get_across_and_come_back();
  a_game_may_list_only_the_fields_before_moments();
  the_pace_reaches_the_library();
  the_speed_reaches_the_library();
  the_longest_frame_ends_a_move_at_any_speed();
  decoration_is_dropped_as_the_pace_says();
  undo_turns_a_piece_around();
  a_refusal_says_why();
  a_level_can_be_moved_and_replaced();
}
