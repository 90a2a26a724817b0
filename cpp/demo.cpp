// Plays a list of keys on the rink, and prints the cues and then a strip of frames.
//
//   demo [KEYS [MILLISECONDS_BETWEEN_KEYS]]
//
// The keys are l, r, u and d to move, z to undo, and . to wait.
#include <cmath>
#include <cstdio>
#include <cstdlib>

#include "conductor.hpp"
#include "rink.hpp"

using namespace std::chrono_literals;
using conductor::Cell;
using std::chrono::milliseconds;

struct Frame {
  milliseconds time;
  std::string tiles;
};

// Draws each piece in the cell that it's nearest to, and decoration as a *.
static std::string draw(const conductor::Conductor& level) {
  std::string tiles = Rink::floor;
  for (const conductor::Animation& animation : level.animations()) {
    const conductor::Effect& effect = animation.clip.effect;
    if (effect.is_decoration) tiles[effect.cells[0]] = '*';
  }
  for (const conductor::Pose& pose : level.poses()) {
    Cell from = pose.from ? *pose.from : *pose.to;
    Cell to = pose.to.value_or(from);
    auto between = [&](Cell a, Cell b) { return a + std::lround((b - a) * pose.progress); };
    Cell x = between(from % Rink::width, to % Rink::width);
    Cell y = between(from / Rink::width, to / Rink::width);
    tiles[y * Rink::width + x] = pose.piece == Rink::penguin ? 'P' : pose.to ? 'C' : 'c';
  }
  return tiles;
}

static const char* verb(const conductor::Cue& cue) {
  switch (cue.kind) {
    case conductor::CueKind::start: return cue.clip.is_backward ? "rewind" : "start";
    case conductor::CueKind::sound: return "sound";
    case conductor::CueKind::turn_around: return "turn around";
    case conductor::CueKind::finish: return "finish";
    case conductor::CueKind::drop: return "drop";
  }
  std::abort();
}

static void print_cue(milliseconds time, const conductor::Cue& cue) {
  static const char* const animations[] = {"slide", "fall", "splash", "snow"};
  static const char* const sounds[] = {"swish", "knock", "plop"};
  const conductor::Effect& effect = cue.clip.effect;
  const char* name = cue.kind == conductor::CueKind::sound ? sounds[*effect.sound] : animations[effect.animation];
  const char* whose = effect.motions.empty() ? "" : effect.motions[0].piece == Rink::penguin ? "penguin " : "crate ";
  std::printf("%5d ms    move %d: %s %s%s\n", int(time.count()), int(cue.clip.move), verb(cue), whose, name);
}

static void print_strip(const std::vector<Frame>& frames) {
  constexpr std::size_t per_row = 7;
  for (std::size_t first = 0; first < frames.size(); first += per_row) {
    std::size_t end = std::min(first + per_row, frames.size());
    std::puts("");
    for (std::size_t i = first; i < end; i++) std::printf("%7d ms  ", int(frames[i].time.count()));
    for (std::size_t row = 0; row < Rink::floor.size(); row += Rink::width) {
      std::puts("");
      for (std::size_t i = first; i < end; i++) std::printf("%s  ", frames[i].tiles.substr(row, Rink::width).c_str());
    }
    std::puts("");
  }
}

static void press(char key, Rink& rink, conductor::Conductor& level) {
  switch (key) {
    case 'l': level.report(rink.move(-1)); break;
    case 'r': level.report(rink.move(1)); break;
    case 'u': level.report(rink.move(-Rink::width)); break;
    case 'd': level.report(rink.move(Rink::width)); break;
    case 'z':
      rink.undo();
      level.undo();
      break;
  }
}

int main(int argc, char** argv) {
  std::string keys = argc > 1 ? argv[1] : "rdrurdl....uz";
  milliseconds gap(argc > 2 ? std::atoi(argv[2]) : 60);
  if (argc > 3 || keys.find_first_not_of("lrudz.") != std::string::npos || gap <= 0ms) {
    std::fputs("usage: demo [KEYS [MILLISECONDS_BETWEEN_KEYS]], where each key is one of l r u d z .\n", stderr);
    return 2;
  }

  Rink rink;
  conductor::Conductor level(rink.placements());
  std::vector<Frame> frames;
  constexpr milliseconds frame_time = 10ms;
  std::size_t pressed = 0;
  for (milliseconds time = 0ms;; time += frame_time) {
    // Time passes first, so that a new move isn't charged for the frame before its key.
    for (const conductor::Cue& cue : level.advance(frame_time)) print_cue(time, cue);
    for (; pressed < keys.size() && gap * pressed <= time; pressed++) {
      if (keys[pressed] != '.') std::printf("%5d ms  key %c\n", int(time.count()), keys[pressed]);
      press(keys[pressed], rink, level);
    }
    for (const conductor::Cue& cue : level.advance(0ms)) print_cue(time, cue);

    bool is_over = pressed == keys.size() && level.is_idle();
    if (time % 50ms == 0ms || is_over) frames.push_back({time, draw(level)});
    if (is_over) break;
  }
  print_strip(frames);
}
