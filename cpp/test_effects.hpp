// Short ways to write effects in the tests.
#pragma once

#include "conductor.hpp"

namespace conductor {

// A motion that takes 100 ms.
inline Effect slide(Piece piece, std::optional<Cell> from, std::optional<Cell> to) {
  Effect effect;
  effect.motions = {{piece, from, to}};
  effect.duration = std::chrono::milliseconds(100);
  return effect;
}

// A thud against a wall that takes no time. It's a bump when it's a move by itself.
inline Effect thud(Piece piece) {
  Effect effect;
  effect.pieces = {piece};
  effect.is_decoration = true;
  return effect;
}

}  // namespace conductor
