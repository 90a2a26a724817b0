// The conductor for C++17. This only converts values and frees memory. The library behind
// conductor.h makes every decision, and a game that has no exceptions can call that directly.
#pragma once

#include <algorithm>
#include <chrono>
#include <cstdint>
#include <optional>
#include <stdexcept>
#include <string>
#include <utility>
#include <vector>

// Without this the C types are hidden, and GCC warns about each class that holds one.
#ifndef STET_HIDES_NOTHING
#define STET_HIDES_NOTHING
#endif
#include "conductor.h"

namespace conductor {

// The game chooses these numbers, and the library only compares them.
using Piece = std::int64_t;
using Cell = std::int64_t;

using MoveNumber = std::int64_t;  // Counts from 0, in the order of the reports.
using Duration = std::chrono::microseconds;

struct Placement {
  Piece piece;
  Cell cell;
};

struct Motion {
  Piece piece;
  std::optional<Cell> from;  // Empty for a piece that appears.
  std::optional<Cell> to;    // Empty for a piece that leaves the board.
};

// How far one of an effect's causes must have played, at normal speed, for the effect to start.
struct CauseMoment {
  std::int64_t cause;  // A position that's in the effect's `causes`.
  Duration at;         // From 0 to that cause's duration.
};

// One thing that happened in a move.
struct Effect {
  std::vector<Motion> motions;        // These move together, as in a push or a swap.
  std::vector<Piece> pieces;          // Other pieces that are involved.
  std::vector<Cell> cells;            // Other cells that are involved.
  std::vector<std::int64_t> causes;   // Positions of earlier effects in this move.
  Duration duration{};                // At normal speed. Only decoration may take over an hour.
  std::int64_t animation = 0;         // The game's own number for what to draw.
  std::optional<std::int64_t> sound;  // The game's own number for what to play as it starts.
  // Decoration holds nothing up, and hurrying may drop it. This is ignored for an effect that moves
  // a piece or causes another. A move that's all decoration is a bump, which is dropped if it's late.
  bool is_decoration = false;
  // A cause that has no moment here has to finish. This is last, and has an initializer, so that a
  // game which lists only the other fields still compiles with no warning.
  std::vector<CauseMoment> moments{};
};

// An effect that's being shown.
struct Clip {
  MoveNumber move;
  std::int64_t index;  // The effect's position in its move.
  Effect effect;       // Just as it was reported.
  bool is_backward;    // Whether it's being undone.
};

enum class CueKind : conductor_CueKind {
  start = conductor_CueKind_start,              // Begin the effect's animation.
  sound = conductor_CueKind_sound,              // Play the effect's sound.
  turn_around = conductor_CueKind_turn_around,  // The animation now goes backward from where it is.
  finish = conductor_CueKind_finish,            // The animation is over.
  drop = conductor_CueKind_drop,                // The effect will never start.
};

struct Cue {
  CueKind kind;
  Clip clip;
};

struct Animation {
  Clip clip;
  double progress;  // From 0 to 1, with no easing. It falls while the effect plays backward.
};

// Where to draw a piece. One that's at rest has its cell in both `from` and `to`.
struct Pose {
  Piece piece;
  bool is_moving;
  std::optional<Cell> from;
  std::optional<Cell> to;
  double progress;         // 0 at `from`, and 1 at `to`. On an undo only this changes direction.
  std::int64_t animation;  // The effect's number, or 0 at rest.
};

// How hard to hurry.
struct Pace {
  // The longest that a move waits for earlier ones, on the game's clock. A bump that would wait longer
  // is dropped. Duration::max() never speeds up.
  Duration max_lag{conductor_Pace_standard().max_lag};
  // With more backlog than this, measured at normal speed, earlier moves lose their decoration,
  // whatever `max_lag` is. Duration::max() keeps it all, apart from a bump that's late or overtaken.
  Duration max_decorated_backlog{conductor_Pace_standard().max_decorated_backlog};
};

// Thrown for a call that makes no sense. The call has changed nothing.
struct Refused : std::invalid_argument {
  using std::invalid_argument::invalid_argument;
};

namespace detail {

// Frees one of the library's results at the end of a scope, even if copying it throws.
template <class T>
struct Owned {
  T value;
  void (*drop)(T*);
  ~Owned() { drop(&value); }
};

template <class Result>
void throw_unless_ok(const Result& result, int ok_kind) {
  if (result.kind == ok_kind) return;
  Owned<conductor_Text> text{conductor_explain(&result.failed), conductor_drop_Text};
  throw Refused(std::string(text.value.data, text.value.size));
}

template <class Result>
auto ok_or_throw(const Result& result, int ok_kind) {
  throw_unless_ok(result, ok_kind);
  return result.ok;
}

// The library's times end at about 36,000 years, so Duration::max() is passed as that.
inline conductor_Duration to_c(Duration duration) {
  constexpr conductor_Duration forever = conductor_Duration{1} << 60;
  return std::clamp<conductor_Duration>(duration.count(), -forever, forever);
}

inline conductor_IntOrNone to_c(std::optional<std::int64_t> number) {
  return {number.has_value(), number.value_or(0)};
}

// The library only reads a list whose capacity is 0.
inline conductor_IntList lend(const std::vector<std::int64_t>& numbers) {
  return {const_cast<std::int64_t*>(numbers.data()), numbers.size(), 0};
}

inline std::optional<std::int64_t> from_c(conductor_IntOrNone number) {
  return number.is_some ? std::optional(number.value) : std::nullopt;
}

inline std::vector<std::int64_t> from_c(const conductor_IntList& numbers) {
  return {numbers.data, numbers.data + numbers.size};
}

inline Clip from_c(const conductor_Clip& clip) {
  const conductor_Effect& source = clip.effect;
  Effect effect;
  for (std::size_t i = 0; i < source.motions.size; i++) {
    const conductor_Motion& motion = source.motions.data[i];
    effect.motions.push_back({motion.piece, from_c(motion.from), from_c(motion.to)});
  }
  effect.pieces = from_c(source.pieces);
  effect.cells = from_c(source.cells);
  effect.causes = from_c(source.causes);
  effect.duration = Duration(source.duration);
  effect.animation = source.animation;
  effect.sound = from_c(source.sound);
  effect.is_decoration = source.is_decoration;
  for (std::size_t i = 0; i < source.moments.size; i++) {
    effect.moments.push_back({source.moments.data[i].cause, Duration(source.moments.data[i].at)});
  }
  return {clip.move, clip.index, std::move(effect), clip.is_backward};
}

inline Cue from_c(const conductor_Cue& cue) { return {CueKind(cue.kind), from_c(cue.clip)}; }

inline Animation from_c(const conductor_Animation& animation) {
  return {from_c(animation.clip), animation.progress};
}

inline Pose from_c(const conductor_Pose& pose) {
  if (pose.position.kind == conductor_Position_resting) {
    return {pose.piece, false, pose.position.resting, pose.position.resting, 0, 0};
  }
  const conductor_Travel& travel = pose.position.moving;
  return {pose.piece, true, from_c(travel.from), from_c(travel.to), travel.progress, travel.animation};
}

template <class List>
auto take_list(List list, void (*drop)(List*)) {
  Owned<List> owned{list, drop};
  std::vector<decltype(from_c(*list.data))> items;
  items.reserve(list.size);
  for (std::size_t i = 0; i < list.size; i++) items.push_back(from_c(list.data[i]));
  return items;
}

}  // namespace detail

// The animations of one level. Use it from one thread at a time.
class Conductor {
 public:
  explicit Conductor(const std::vector<Placement>& placements, Pace pace = {}) {
    std::vector<conductor_Placement> c_placements;
    for (const Placement& placement : placements) c_placements.push_back({placement.piece, placement.cell});
    conductor_Pace c_pace{};
    c_pace.max_lag = detail::to_c(pace.max_lag);
    c_pace.max_decorated_backlog = detail::to_c(pace.max_decorated_backlog);
    handle_ = detail::ok_or_throw(conductor_Conductor_new({c_placements.data(), c_placements.size()}, &c_pace),
                                  conductor_ConductorOrProblem_ok);
  }

  Conductor(const Conductor&) = delete;
  Conductor& operator=(const Conductor&) = delete;

  // These leave `other` usable, so `level = Conductor(placements)` starts a new level.
  Conductor(Conductor&& other) : Conductor(std::vector<Placement>()) { std::swap(handle_, other.handle_); }
  Conductor& operator=(Conductor&& other) noexcept {
    std::swap(handle_, other.handle_);
    return *this;
  }

  ~Conductor() { conductor_drop_Conductor(&handle_); }

  // Queues a move's effects, which are listed in the order that they happened.
  MoveNumber report(const std::vector<Effect>& effects) {
    using detail::lend, detail::to_c;
    std::vector<std::vector<conductor_Motion>> motions(effects.size());
    std::vector<std::vector<conductor_CauseMoment>> moments(effects.size());
    std::vector<conductor_Effect> c_effects(effects.size());
    for (std::size_t i = 0; i < effects.size(); i++) {
      const Effect& effect = effects[i];
      for (const Motion& motion : effect.motions) {
        motions[i].push_back({motion.piece, to_c(motion.from), to_c(motion.to)});
      }
      for (const CauseMoment& moment : effect.moments) moments[i].push_back({moment.cause, to_c(moment.at)});
      c_effects[i].motions = {motions[i].data(), motions[i].size(), 0};
      c_effects[i].pieces = lend(effect.pieces);
      c_effects[i].cells = lend(effect.cells);
      c_effects[i].causes = lend(effect.causes);
      c_effects[i].duration = to_c(effect.duration);
      c_effects[i].animation = effect.animation;
      c_effects[i].sound = to_c(effect.sound);
      c_effects[i].is_decoration = effect.is_decoration;
      c_effects[i].moments = {moments[i].data(), moments[i].size(), 0};
    }
    return detail::ok_or_throw(conductor_Conductor_report(&handle_, {c_effects.data(), c_effects.size()}),
                               conductor_IntOrProblem_ok);
  }

  // Call this when the game has undone its latest move. It returns that move's number, if there was one.
  std::optional<MoveNumber> undo() { return detail::from_c(conductor_Conductor_undo(&handle_)); }

  // Frees the memory that's kept for undoing the moves so far. They're still shown.
  void forget_history() { conductor_Conductor_forget_history(&handle_); }

  // Sets the speed from the next frame on, as a percentage of normal from 10 to 1,000. A level begins at 100.
  void set_speed(std::int64_t percent) {
    detail::throw_unless_ok(conductor_Conductor_set_speed(&handle_, percent), conductor_NothingOrProblem_ok);
  }

  // Call this once a frame, with the time since the last call. It returns what has happened, in order.
  std::vector<Cue> advance(Duration elapsed) {
    auto result = conductor_Conductor_advance(&handle_, detail::to_c(elapsed));
    return detail::take_list(detail::ok_or_throw(result, conductor_CueListOrProblem_ok), conductor_drop_CueList);
  }

  // Where to draw each piece that's in view, in order of their numbers.
  std::vector<Pose> poses() const {
    return detail::take_list(conductor_Conductor_poses(&handle_), conductor_drop_PoseList);
  }

  // The effects that are playing, including those that move nothing.
  std::vector<Animation> animations() const {
    return detail::take_list(conductor_Conductor_animations(&handle_), conductor_drop_AnimationList);
  }

  // True if there's nothing left to show, and no cue left to return.
  bool is_idle() const { return conductor_Conductor_is_idle(&handle_); }

 private:
  conductor_Conductor handle_;
};

}  // namespace conductor
