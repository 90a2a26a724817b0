// A game with no rules, which makes random moves. It has few pieces and cells, so they often clash.

import random
import ../effects { CauseMoment, Cell, Effect, Motion, Piece, Placement }

// Every effect lasts a whole number of these, and so does every moment.
pub const tick = 10ms

pub type Game {
  rng: random.Rng,
  pub readonly cells: Map<Piece, Cell>,
  earlier: List<Map<Piece, Cell>> = [],
}

pub fn Game.new(seed: Int) -> Game {
  Game { rng: random.new(seed), cells: Map.of_pairs([(0, 0), (1, 1), (2, 2), (3, 3)]) }
}

pub fn Game.below(edit self, limit: Int) -> Int { @rng.below(limit) }

// Half of the time, this is one of the extremes or normal.
pub fn Game.speed(edit self) -> Int {
  [10, 100, 1000, 10 + @below(90), 10 + @below(290), 10 + @below(991)][@below(6)]
}

pub fn Game.placements(self) -> List<Placement> {
  @cells.map((piece, cell) => Placement { piece, cell })
}

pub fn Game.undo(edit self) {
  if @earlier.pop() is some(cells) { @cells = cells }
}

pub fn Game.forget_history(edit self) { @earlier.clear() }

pub fn Game.move(edit self, max_effects: Int = 4) -> List<Effect> {
  @earlier.push(@cells)
  if @below(5) == 0 { return @bump() }

  var effects = List<Effect>()
  may_overlap = @below(2) == 0
  for index in 0..@below(max_effects + 1) {
    var effect = Effect { duration: tick * @below(8), is_decoration: @below(3) == 0 }
    effect.animation = @below(100)
    first = @below(6)
    motions = if @below(10) == 0 { 3 } else { @below(3) }
    for offset in 0..motions { effect.motions.push(@motion((first + offset) % 6)) }
    while @below(5) == 0 { effect.pieces.push(@below(6)) }
    while @below(3) == 0 { effect.cells.push(@below(20)) }
    if @below(3) == 0 { effect.sound = index }
    for cause in 0..index {
      if @below(3) == 0 { effect.causes.push(cause) }
    }

    if @below(2) == 0 { effect.causes.reverse() }
    if may_overlap { @add_moments(edit effect, effects) }
    effects.push(effect)
  }

  effects
}

// Effects with no cause, in cells that the other moves never use.
pub fn Game.unrelated_move(edit self) -> List<Effect> {
  @earlier.push(@cells)
  var effects = List<Effect>()
  for _ in 0..=@below(3) {
    effects.push(Effect { cells: [100 + @below(2)], duration: tick * @below(5) })
  }

  effects
}

// A cause gets no moment, one, or now and then several. The extra cell makes chains clash.
fn Game.add_moments(edit self, edit effect: Effect, earlier: [Effect]) {
  if @below(2) == 0 { effect.cells.push(@below(2)) }
  for cause in effect.causes {
    for _ in 0..[0, 1, 1, 1, 1, 2][@below(6)] {
      at = tick * @below(earlier[cause].duration / tick + 1)
      effect.moments.push(CauseMoment { cause, at })
    }
  }
}

fn Game.bump(edit self) -> List<Effect> {
  var effects = List<Effect>()
  for index in 0..=@below(3) {
    var effect = Effect { pieces: [@below(6)], duration: tick * @below(8), is_decoration: true }
    if @below(3) == 0 { effect.cells.push(@below(20)) }
    if @below(2) == 0 { effect.sound = index }
    effects.push(effect)
  }

  effects
}

fn Game.motion(edit self, piece: Piece) -> Motion {
  from: Cell? = @cells.get(piece)
  if @below(8) == 0 {
    _ = @cells.swap_remove(piece)
    return Motion { piece, from, to: none }
  }

  to = @below(20)
  @cells[piece] = to
  Motion { piece, from, to }
}

// Says whether an effect is marked as decoration, and the mark isn't ignored.
pub fn counts_as_decoration(effects: [Effect], index: Size) -> Bool {
  effects[index].is_decoration
    and effects[index].motions.is_empty()
    and not effects.any(effect => effect.causes.has(index))
}

pub fn is_bump(effects: [Effect]) -> Bool {
  for index in 0..effects.size {
    if not counts_as_decoration(effects, index) { return false }
  }

  not effects.is_empty()
}

pub fn has_moments(effects: [Effect]) -> Bool {
  effects.any(effect => not effect.moments.is_empty())
}

pub fn moments_of(effect: Effect, cause: Int) -> List<Duration> {
  effect.moments.filter(moment => moment.cause == cause).map(moment => moment.at)
}

// Lists an effect's causes, their causes, and so on.
pub fn chain_of(effects: [Effect], index: Size) -> Set<Int> {
  var chain = Set.of(effects[index].causes)
  for earlier in reverse 0..index {
    if chain.has(earlier) { chain.extend(effects[earlier].causes) }
  }

  chain
}

pub fn move_one_piece(a: Effect, b: Effect) -> Bool {
  a.motions.any(one => b.motions.any(other => one.piece == other.piece))
}

// Says whether two effects involve the same piece or the same cell.
pub fn are_related(a: Effect, b: Effect) -> Bool {
  a.pieces.any(piece => involves_piece(b, piece))
    or a.cells.any(cell => involves_cell(b, cell))
    or a.motions.any(motion => {
      involves_piece(b, motion.piece)
        or (motion.from is some(from) and involves_cell(b, from))
        or (motion.to is some(to) and involves_cell(b, to))
    })
}

fn involves_piece(effect: Effect, piece: Piece) -> Bool {
  effect.pieces.has(piece) or effect.motions.any(motion => motion.piece == piece)
}

fn involves_cell(effect: Effect, cell: Cell) -> Bool {
  effect.cells.has(cell) or effect.motions.any(motion => motion.from == cell or motion.to == cell)
}
