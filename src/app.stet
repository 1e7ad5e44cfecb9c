// The state of the interface, and what the player can do to it. It knows nothing about the screen.
part proofs/app

import ./cards
import ./deal { Night }
import ./diary { Diary, Trouble }
import ./diary_page { Page }
import ./game { Game }
import ./hint { Outlook }
import ./hint_memory { HintMemory }
import ./layout { Layout, Move, PileIndex, Refusal }

// The cards that the player has picked up. They stay on their pile until they're laid.
pub data Held { from: PileIndex, count: Size }

pub fn Held.move_to(self, to: PileIndex) -> Move { Move { from: @from, count: @count, to } }

// What came of the last key.
pub type Notice =
  | empty_pile
  | refused(Refusal)
  | drifted_off
  | turned_pillow
  | empty_hands
  | undone
  | nothing_to_undo
  | hint(Outlook)
  | confirm_next_night
  | welcome_back
  | not_saving(Trouble)

pub type App {
  pub readonly night: Night,
  pub readonly game: Game,
  pub readonly diary: Diary,
  // Why nothing is being saved. The diary is then still written in, but it's never read.
  pub readonly trouble: Trouble? = none,
  pub readonly held: Held? = none,
  pub readonly notice: Notice? = none,
  pub is_reading_rules: Bool = false,
  pub page: Page? = none,  // The diary's page, while it's shown in place of the game.
  hints: HintMemory = HintMemory.new(),
}
  // What's in hand is always a run that's on its pile.
  claim if @held is some(held) {
    held.count >= 1 and cards.ends_in_run(@game.layout.piles[held.from], held.count)
  }

  // Only these change a card or take a turn, and that covers actions that are added later.
  claim every method except [
    choose,
    turn_pillow,
    lay,
    undo,
    ask_for_next_night,
    open,
    stop_saving,
  ] { @game == old @game }

  claim every method except [ask_for_next_night, open] { @night == old @night }

  // Undo can always go back to the deal.
  claim every method except [open, stop_saving] {
    if @night == old @night { game.first_layout(@game) == game.first_layout(old @game) }
  }

  // The diary always has the night and the game that are on the screen.
  claim diary.is_up_to_date(@diary, @night, @game)

  // No night is forgotten, and no best gets worse.
  claim every method { diary.loses_nothing(old @diary, @diary) }

  // The other nights are left just as they were, and a new best is the game that's on the screen.
  claim every method { diary.changes_only(old @diary, @diary, @night, @game) }

  // Once saving has stopped, it doesn't start again.
  claim every method { (old @trouble) is none or @trouble is not none }

  // What a hint says is true of the layout on the screen, and is never left over.
  claim if @notice is some(:hint(:win(moves))) { hint.wins(@game.layout, moves) }
  claim if @notice is some(:hint(:no_win)) { hint.is_lost(@game.layout) }

  // Its win turns the pillow only if every win does, however the player came to this layout.
  claim if @notice is some(:hint(:win(moves))) and hint.turns_pillow(moves) {
    hint.needs_pillow(@game.layout)
  }

  // A hint leaves cards in hand only if it has found a win.
  claim if @notice is some(:hint(outlook)) and @held is not none { outlook is :win(_) }

  // With a win, the cards of its first move are in hand, and the next hint will keep to it.
  claim if @notice is some(:hint(:win(moves))) {
    moves.first() is some(first)
      and @held == Held { from: first.from, count: first.count }
      and @hints.plan == moves
  }

  // What the hints remember is true of the game on the screen.
  claim hint_memory.plan_fits(@hints, @game)
  claim hint_memory.answer_fits(@hints, @game)

  // Putting a hint's cards back, or holding others, doesn't forget its win.
  claim every method except [
    choose,
    turn_pillow,
    lay,
    undo,
    ask_for_hint,
    ask_for_next_night,
    open,
    stop_saving,
  ] { @hints.plan == old @hints.plan }

  // Only a turn, an undo or opening a night forgets a hint's answer.
  claim every method except [ask_for_hint, open, stop_saving] {
    if @game == old @game and @night == old @night { @hints.answer == old @hints.answer }
  }

// Starts from this layout, with a new diary.
pub fn App.new(night: Night, take dealt: Layout) -> App {
  App.showing(night, Game.new(dealt), Diary.new(), none)
}

// Shows a night's game where it was left, or else at its deal.
pub fn App.opened(night: Night, take kept: Diary, trouble: Trouble? = none) -> App {
  claim is_opened(result, night, old kept, trouble)
  claim diary.loses_nothing(old kept, result.diary)
  claim diary.changes_only(old kept, result.diary, night, result.game)

  dealt = deal.for_night(night)
  moves = if trouble is none { kept.moves_to_resume(night) } else { List<Move>() }
  resumed =
    Game.replayed(dealt, moves) else return App.showing(night, Game.new(dealt), kept, :damaged)
  App.showing(night, resumed, kept, trouble)
}

fn App.showing(night: Night, take shown: Game, take kept: Diary, trouble: Trouble?) -> App {
  var noted = kept
  noted.note(night, shown)
  greeting: Notice? = if shown.turns_played() > 0 { :welcome_back } else { none }
  notice = trouble.map(reason => Notice.not_saving(reason)) else greeting
  App { night, game: shown, diary: noted, trouble, notice }
}

// Whether the game is this night's, with empty hands and the moves that the diary had for it. It's
// at its deal if it's new, if it was left asleep or if nothing is being saved.
pub spec fn is_opened(app: App, night: Night, kept: Diary, trouble: Trouble?) -> Bool {
  app.night == night
    and game.first_layout(app.game) == deal.for_night(night)
    and app.held is none
    and app.notice is not some(:hint(_))
    and (trouble is none or app.trouble == trouble)
    and if app.trouble is none and kept.entries.get(night) is some(left) and left.card_count != 0 {
      app.game.moves == left.moves
    } else {
      app.game.past.size == 0
    }
}

// Opens a night, which may be the one that's on the screen.
pub fn App.open(edit self, night: Night) {
  claim is_opened(self, night, old @diary, old @trouble)

  was_saving = @trouble is none
  self = App.opened(night, @diary, @trouble)
  if not was_saving { @notice = none }
}

// Shows the diary's page, or else says again why there's no diary.
pub fn App.read_diary(edit self) {
  if @trouble is some(trouble) {
    @notice = :not_saving(trouble)
  } else {
    @put_back()
    @page = Page.new()
  }
}

// Carries on without the diary, and says why. `is_opening` says that what couldn't be saved was the
// opening of this night.
pub fn App.stop_saving(edit self, trouble: Trouble, is_opening: Bool = false) {
  claim @trouble == trouble and @notice == :not_saving(trouble)
  claim if is_opening and (old @game).past.size > 0 {
    is_opened(self, old @night, old @diary, trouble)
  } else {
    @game == old @game
      and @held == old @held
      and @hints.plan == old @hints.plan
      and @hints.answer == old @hints.answer
  }

  // Without a diary nights open at their deal, and so does one whose opening couldn't be saved.
  if is_opening and @game.turns_played() > 0 { self = App.opened(@night, @diary, trouble) }
  (@trouble, @notice) = (trouble, :not_saving(trouble))
}

// Picks up this pile's run, or lays the held cards on it, or puts them back if they came from it.
pub fn App.choose(edit self, pile: PileIndex) {
  claim if (old @held) is some(held)
      and held.from != pile
      and layout.is_legal(old @game.layout, held.move_to(pile)) {
    game.is_played(old @game, held.move_to(pile), @game)
  } else {
    @game == old @game
  }

  // With empty hands it picks up the whole run. A refused run stays in hand.
  spec run = cards.run_length(old @game.layout.piles[pile])
  claim match old @held {
    none => @held == if run > 0 { Held { from: pile, count: run } } else { none }
    some(held) => @held == if held.from != pile and @game == old @game { held } else { none }
  }

  // Playing the plan's next move leaves the rest of it, whoever picked the cards up.
  spec planned = old @hints.plan
  claim if (old @held) is some(held)
      and held.from != pile
      and planned.first() == held.move_to(pile)
      and layout.is_legal(old @game.layout, held.move_to(pile)) {
    @hints.plan == planned[1..]
  } else {
    @hints.plan == planned
  }

  match @held {
    none => @pick_up(pile)
    some(held) if held.from == pile => @put_back()
    some(held) => @lay(held.move_to(pile))
  }
}

fn App.pick_up(edit self, from: PileIndex) {
  count = cards.run_length(@game.layout.piles[from])
  (@held, @notice) = if count == 0 { (none, :empty_pile) } else { (Held { from, count }, none) }
}

// Flips the held cards where they lie, if the pillow hasn't been turned yet.
pub fn App.turn_pillow(edit self) {
  spec before = old @game.layout
  spec planned = old @hints.plan
  claim if (old @held) is some(held) and not before.is_pillow_turned {
    move = held.move_to(held.from)
    has_drifted = @game.layout.card_count() < before.card_count()
    game.is_played(old @game, move, @game)
      and @held is none
      and @notice == (if has_drifted { :drifted_off } else { :turned_pillow })
      and @hints.plan == if planned.first() == move { planned[1..] } else { planned[..] }
  } else {
    @game == old @game and @held == old @held and @hints.plan == planned
  }

  claim if before.is_clear() {
    identical(self, old self)
  } else if before.is_pillow_turned {
    @notice is some(:refused(:pillow_used))
  } else if (old @held) is none {
    @notice is some(:empty_hands)
  }

  if @game.layout.is_clear() { return }
  match @held {
    _ if @game.layout.is_pillow_turned => @notice = :refused(:pillow_used)
    none => @notice = :empty_hands
    some(held) => @lay(held.move_to(held.from))
  }
}

fn App.lay(edit self, move: Move) {
  @notice = if move.turns_pillow() { :turned_pillow } else { none }
  cards_before = @game.layout.card_count()
  spec before = @game.layout
  if @game.play(move) is some(refusal) {
    @notice = :refused(refusal)
    return
  }

  proof hint.pillow_stays_turned_or_needed(before, move)
  @diary.note(@night, @game)
  @hints.note_move(move)
  @held = none
  if @game.layout.card_count() < cards_before { @notice = :drifted_off }
}

// Holds one card more or one fewer, if that's still a run.
pub fn App.change_count(edit self, step: Int) {
  // So the player can reach every length of a run, and with it every legal move.
  claim match old @held {
    none => @held is none
    some(held) => {
      wanted = held.count + step
      is_run = wanted >= 1 and cards.ends_in_run(@game.layout.piles[held.from], wanted)
      @held == Held { from: held.from, count: if is_run { wanted } else { held.count } }
    }
  }

  held = @held else return
  count = held.count + step
  if 1 <= count <= cards.run_length(@game.layout.piles[held.from]) {
    @held = Held { ..held, count }
    @notice = none
  }
}

pub fn App.put_back(edit self) { (@held, @notice) = (none, none) }

// Takes back exactly one turn, if there is one.
pub fn App.undo(edit self) {
  claim if (old @game).past.size > 0 {
    game.is_one_turn_back(old @game, @game) and @notice is some(:undone)
  } else {
    @game == old @game and @notice is some(:nothing_to_undo)
  }

  claim @held is none

  // A hint's win is forgotten only if it turns the pillow, and this undoes a turn that led to it.
  claim if hint.turns_pillow(old @hints.plan) and @game.past.size < @hints.plan_turn {
    @hints.plan.size == 0
  } else {
    @hints.plan == old @hints.plan
  }

  @held = none
  if @game.undo() {
    @diary.note(@night, @game)
    @hints.note_undo(@game.turns_played())
    @notice = :undone
  } else {
    @notice = :nothing_to_undo
  }
}

// Looks ahead. If it finds a win it picks up the first run to move, and otherwise holds nothing.
pub fn App.ask_for_hint(edit self) {
  claim if @game.layout.status() is :awake {
    @notice is some(:hint(said)) and @hints.answer == said
  } else {
    self == old self
  }

  claim if @game.layout.status() is :awake and hint.wins(@game.layout, old @hints.plan) {
    @notice is some(:hint(:win(moves))) and moves == old @hints.plan
  }

  claim if @game.layout.status() is :awake and hint.look_ahead(@game.layout) is :win(_) {
    @notice is some(:hint(:win(_)))
  }

  // Asking again gives the same answer, with no search to wait for.
  claim if (old @hints).answer is not none {
    @hints.answer == old @hints.answer and hint.look_ahead never called
  }

  if @game.layout.status() is not :awake { return }
  outlook = @hints.ask(@game)
  @held = outlook.next_move().map(move => Held { from: move.from, count: move.count })
  @notice = :hint(outlook)
}

// Opens the next night, where it was left if it has been played. If nothing is being saved, a game
// that's under way would be lost, so that has to be asked twice.
pub fn App.ask_for_next_night(edit self) {
  claim if old (@trouble is none
      or @game.past.size == 0
      or @game.layout.is_clear()
      or @notice is some(:confirm_next_night)) {
    @night == (old @night + 1) % (1 << 32) and is_opened(self, @night, old @diary, old @trouble)
  } else {
    @night == old @night and @game == old @game and @notice is some(:confirm_next_night)
  }

  is_under_way = @game.turns_played() > 0 and @game.layout.status() is not :asleep
  if @trouble is not none and is_under_way and @notice != :confirm_next_night {
    (@held, @notice) = (none, :confirm_next_night)
    return
  }

  @open(@night +% 1)
}
