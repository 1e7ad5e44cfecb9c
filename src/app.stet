// The state of the interface, and what the player can do to it. It knows nothing about the screen.
import ./cards
import ./deal { Night }
import ./game { Game }
import ./layout { Layout, Move, PileIndex, Refusal }

// The cards that the player has picked up. They stay on their pile until they're laid.
pub data Held { from: PileIndex, count: Size }

pub fn Held.move_to(self, to: PileIndex) -> Move { Move { from: @from, count: @count, to } }

// What came of the last key.
pub type Notice = empty_pile | refused(Move, Refusal) | drifted_off | undone | nothing_to_undo

pub type App {
  pub readonly night: Night,
  pub readonly game: Game,
  pub readonly held: Held? = none,
  pub readonly notice: Notice? = none,
}

pub fn App.new(night: Night, take dealt: Layout) -> App { App { night, game: Game.new(dealt) } }

// Picks up this pile's run, or lays the held cards on it, or puts them back if they came from it.
pub fn App.choose(edit self, pile: PileIndex) {
  @notice = none
  match @held {
    none => @pick_up(pile)
    some(held) if held.from == pile => @held = none
    some(held) => @lay(held.move_to(pile))
  }
}

fn App.pick_up(edit self, from: PileIndex) {
  count = cards.run_length(@game.layout.piles[from])
  if count == 0 { @notice = :empty_pile } else { @held = Held { from, count } }
}

fn App.lay(edit self, move: Move) {
  cards_before = @game.layout.card_count()
  if @game.play(move) is some(refusal) {
    @notice = :refused(move, refusal)
    return
  }

  @held = none
  if @game.layout.card_count() < cards_before { @notice = :drifted_off }
}

// Holds one card more or one fewer, if that's still a run.
pub fn App.change_count(edit self, step: Int) {
  held = @held else return
  count = held.count + step
  if 1 <= count <= cards.run_length(@game.layout.piles[held.from]) {
    @held = Held { ..held, count }
    @notice = none
  }
}

pub fn App.put_back(edit self) { (@held, @notice) = (none, none) }

pub fn App.undo(edit self) {
  @held = none
  @notice = if @game.undo() { :undone } else { :nothing_to_undo }
}
