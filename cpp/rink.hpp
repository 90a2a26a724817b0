// The demo's game, which has the rules and knows nothing of what's on the screen. A penguin slides on
// ice until it hits something. A crate that's hit slides on in turn, and falls into any hole it meets.
#pragma once

#include <map>
#include <optional>
#include <string>
#include <vector>

#include "conductor.hpp"

class Rink {
 public:
  using Cell = conductor::Cell;
  using Piece = conductor::Piece;

  enum Animation { slide, fall, splash, snow };
  enum Sound { swish, knock, plop };

  static constexpr Piece penguin = 0;
  static constexpr Cell width = 10;
  static inline const std::string floor =
      "##########"
      "#.......O#"
      "#........#"
      "#.....#..#"
      "#O.......#"
      "##########";

  const std::map<Piece, Cell>& cells() const { return cells_; }

  std::vector<conductor::Placement> placements() const {
    std::vector<conductor::Placement> placements;
    for (auto [piece, cell] : cells_) placements.push_back({piece, cell});
    return placements;
  }

  // Resolves a move at once, and returns its effects. `step` is 1 for right, `width` for down, and so on.
  std::vector<conductor::Effect> move(Cell step) {
    earlier_.push_back(cells_);
    std::vector<conductor::Effect> effects;
    std::vector<std::int64_t> causes;
    for (std::optional<Piece> piece = penguin; piece; piece = piece_in(cells_.at(*piece) + step)) {
      effects.push_back(slide_until_stopped(*piece, step));
      effects.back().causes = causes;
      causes = {std::int64_t(effects.size()) - 1};

      Cell end = cells_.at(*piece);
      if (*piece != penguin && floor[end] == 'O') {
        sink(*piece, effects);
        break;
      }
      effects.push_back(decoration(snow, end, causes[0]));
    }
    return effects;
  }

  void undo() {
    if (earlier_.empty()) return;
    cells_ = earlier_.back();
    earlier_.pop_back();
  }

 private:
  using Milliseconds = std::chrono::milliseconds;

  std::optional<Piece> piece_in(Cell wanted) const {
    for (auto [piece, cell] : cells_) {
      if (cell == wanted) return piece;
    }
    return std::nullopt;
  }

  conductor::Effect slide_until_stopped(Piece piece, Cell step) {
    conductor::Effect effect;
    Cell from = cells_.at(piece), to = from;
    while (floor[to + step] != '#' && !piece_in(to + step)) {
      to += step;
      effect.cells.push_back(to);
      if (piece != penguin && floor[to] == 'O') break;
    }
    cells_[piece] = to;

    effect.motions = {{piece, from, to}};
    // Naming the piece that's hit makes this wait until that piece is seen to be there.
    if (std::optional<Piece> hit = piece_in(to + step)) effect.pieces = {*hit};
    effect.duration = Milliseconds(60 * effect.cells.size());
    effect.animation = slide;
    effect.sound = piece == penguin ? swish : knock;
    return effect;
  }

  // Adds a crate's fall, which the last effect caused, and the splash after it.
  void sink(Piece crate, std::vector<conductor::Effect>& effects) {
    Cell hole = cells_.at(crate);
    cells_.erase(crate);

    conductor::Effect effect;
    effect.motions = {{crate, hole, std::nullopt}};
    effect.causes = {std::int64_t(effects.size()) - 1};
    effect.duration = Milliseconds(150);
    effect.animation = fall;
    effect.sound = plop;
    effects.push_back(effect);
    effects.push_back(decoration(splash, hole, effects.size() - 1));
  }

  static conductor::Effect decoration(Animation animation, Cell cell, std::int64_t cause) {
    conductor::Effect effect;
    effect.cells = {cell};
    effect.causes = {cause};
    effect.duration = Milliseconds(120);
    effect.animation = animation;
    effect.is_decoration = true;
    return effect;
  }

  std::map<Piece, Cell> cells_ = {{penguin, 11}, {1, 14}, {2, 45}};
  std::vector<std::map<Piece, Cell>> earlier_;
};
