// What the hints remember from one key to the next, in one game.
import ./game { Game }
import ./hint { Outlook }
import ./layout { Move }

pub type HintMemory {
  // What's left of the last win that a hint found. Hints keep to it while it still wins, since a
  // fresh search each turn could lead the player around in a circle.
  pub readonly plan: List<Move> = [],
  pub readonly plan_turn: Size = 0,  // The turn at which that win was found.
  // What the last hint said, until a turn is played or undone.
  pub readonly answer: Outlook? = none,
}

pub fn HintMemory.new() -> HintMemory { HintMemory {} }

// A plan that turns the pillow is kept only while play has gone on from where it was needed.
pub spec fn plan_fits(memory: HintMemory, shown: Game) -> Bool {
  if hint.turns_pillow(memory.plan) {
    memory.plan_turn <= shown.past.size and every turn in memory.plan_turn..=shown.past.size {
      hint.is_pillow_turned_or_needed(game.layout_at(shown, turn))
    }
  }
}

// An answer that's kept is true of this layout. It's the plan if that still wins, though a new
// search might find a different win. Otherwise it's what a new search would say.
pub spec fn answer_fits(memory: HintMemory, shown: Game) -> Bool {
  (if memory.answer is some(:no_win) { hint.is_lost(shown.layout) })
    and if memory.answer is some(kept) {
      if hint.wins(shown.layout, memory.plan) {
        kept == :win(memory.plan)
      } else {
        kept == hint.look_ahead(shown.layout) and kept is not :win(_)
      }
    }
}

// Returns the hint for this game as it stands. It searches only if it has nothing to go by.
pub fn HintMemory.ask(edit self, shown: Game) -> Outlook {
  proof hint.no_win_turns_pillow_again(shown.layout, @plan)
  outlook = @answer else @plan_or_search(shown)
  if outlook is :win(moves) and moves != @plan {
    (@plan, @plan_turn) = (moves, shown.turns_played())
  }

  @answer = outlook
  outlook
}

fn HintMemory.plan_or_search(self, shown: Game) -> Outlook {
  if hint.replays_to_win(shown.layout, @plan) { :win(@plan) } else { hint.look_ahead(shown.layout) }
}

// Follows a move that has just been played, whether or not it was the plan's.
pub fn HintMemory.note_move(edit self, move: Move) {
  @answer = none
  if @plan.first() == move { _ = @plan.remove(0) }
}

// Follows an undo, which has gone back to this turn.
pub fn HintMemory.note_undo(edit self, turn: Size) {
  @answer = none

  // The plan may still win from an earlier layout, but so may moves that don't turn the pillow.
  if turn < @plan_turn and @plan.any(move => move.turns_pillow()) { @plan.clear() }
}
