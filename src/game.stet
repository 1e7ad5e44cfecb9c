// One game: the layout, and the earlier ones that undo goes back to.
import ./layout { Layout, Move, Refusal }

// Warmth stops at both ends of its range, so a turn can't be worked backward. Undo keeps whole
// layouts instead. The moves that were played from them are enough to make the game again.
pub type Game {
  pub readonly layout: Layout,
  pub readonly past: List<Frozen<Layout>> = [],
  pub readonly moves: List<Move> = [],
}
  // Each layout came from the one before it, by a legal move.
  claim @moves.size == @past.size and every turn in 0..@past.size {
    leads_to(@past[turn].value, @moves[turn], layout_at(self, turn + 1))
  }

  // The pillow is never turned twice, and it's used up only while the turn that did so stands.
  claim pillow_turns(@moves) <= 1
  claim every turn in 0..=@moves.size {
    layout_at(self, turn).is_pillow_turned
      == (first_layout(self).is_pillow_turned or pillow_turns(@moves[..turn]) > 0)
  }

  // However it has been played and undone, a game that began with whole runs still has them.
  claim if layout.has_whole_runs(first_layout(self)) {
    layout.has_whole_runs(@layout)
      and every earlier in @past { layout.has_whole_runs(earlier.value) }
  }

pub fn Game.new(take dealt: Layout) -> Game { Game { layout: dealt } }

pub fn Game.turns_played(self) -> Size { @past.size }

// The layout that undoing every turn goes back to.
pub spec fn first_layout(game: Game) -> Layout {
  if game.past.size > 0 { game.past[0].value } else { game.layout }
}

// The layout as it was after this many turns.
pub spec fn layout_at(game: Game, turn: Int) -> Layout {
  if 0 <= turn < game.past.size { game.past[turn].value } else { game.layout }
}

spec fn pillow_turns(moves: [Move]) -> Int { moves.count(move => move.from == move.to) }

spec fn leads_to(before: Layout, move: Move, after: Layout) -> Bool {
  layout.is_legal(before, move) and before.after(move) returns _ and before.after(move) == after
}

// Whether `after` is `before` with this move played, and nothing else.
pub spec fn is_played(before: Game, move: Move, after: Game) -> Bool {
  layout.is_legal(before.layout, move)
    and after.layout == before.layout.after(move)
    and after.moves == before.moves + [move]
    and is_one_turn_back(after, before)
}

// Whether `earlier` is the game just as it stood one turn before `later`.
pub spec fn is_one_turn_back(later: Game, earlier: Game) -> Bool {
  turns = earlier.past.size
  later.past.size == turns + 1
    and later.past[..turns] == earlier.past
    and later.past[turns].value == earlier.layout
    and earlier.moves.is_prefix_of(later.moves)
}

// Plays the move, or returns why it isn't allowed.
pub fn Game.play(edit self, move: Move) -> Refusal? {
  claim (result is none) == layout.is_legal(old @layout, move)
  claim if result is not none { self == old self }
  claim if result is none { is_played(old self, move, self) }

  if @layout.refusal(move) is some(refusal) { return refusal }
  @past.push(Frozen.of(@layout))
  @moves.push(move)
  @layout = @layout.after(move)
  none
}

// Takes back the last turn. Returns false if there isn't one.
pub fn Game.undo(edit self) -> Bool {
  claim result == ((old @past).size > 0)
  claim if result { is_one_turn_back(old self, self) } else { self == old self }

  earlier = @past.pop() else return false
  _ = @moves.pop()
  @layout = earlier.value
  true
}

// This covers the history too, so it holds for any number of undos in a row.
pub proof fn undo_restores_everything(game: Game, move: Move) {
  claim identical(played_and_undone(game, move), game)
}

fn played_and_undone(game: Game, move: Move) -> Game {
  var changed = game
  if changed.play(move) is none { _ = changed.undo() }
  changed
}

// Plays these moves from the deal. Returns none if one of them isn't allowed.
pub fn Game.replayed(take dealt: Layout, moves: [Move]) -> Game? {
  claim if result is some(game) { first_layout(game) == old dealt and game.moves == moves }

  // Any game's moves give that very game back.
  claim every left: Game {
    if first_layout(left) == old dealt and left.moves == moves { result == left }
  }

  spec start = dealt
  var game = Game.new(dealt)
  for turn, move in moves {
    invariant every left: Game {
      if first_layout(left) == start and left.moves == moves {
        game.layout == layout_at(left, turn) and game.past == left.past[..turn]
      }
    }

    if game.play(move) is not none { return none }
  }

  game
}
