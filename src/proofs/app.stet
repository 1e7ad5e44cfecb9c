// What follows from several of the player's actions in a row.
part of app

// An unfinished night reopens just as it was left, with every layout that undo goes back to.
// `later` is any diary that still has its entry, as it does while other nights are played.
pub proof fn reopens_as_it_was_left(left: App, later: Diary) {
  require game.first_layout(left.game) == deal.for_night(left.night)
  require not left.game.layout.is_clear()
  require later.entries.get(left.night) == left.diary.entries.get(left.night)

  claim if App.opened(left.night, later) returns reopened {
    reopened.game == left.game and reopened.trouble is none
  }

  // The diary gives back the moves that were played.
  prove if later.moves_to_resume(left.night) returns moves { moves == left.game.moves }
}

// Each hint that's followed leaves the rest of its moves, so the hints win in as many as the first
// one said.
pub proof fn hints_count_down(app: App, moves: List<Move>) {
  require app.notice == :hint(:win(moves)), moves.size > 0

  claim if after_following_hint(app, moves[0]) returns next {
    game.is_played(app.game, moves[0], next.game)
      and if moves.size == 1 {
        next.game.layout.is_clear()
      } else {
        next.notice is some(:hint(:win(rest))) and rest == moves[1..]
      }
  }
}

// Plays the move whose cards are in hand, and asks for the next hint.
fn after_following_hint(app: App, move: Move) -> App {
  var changed = app
  if move.turns_pillow() { changed.turn_pillow() } else { changed.choose(move.to) }
  changed.ask_for_hint()
  changed
}

// A hint always finds a win at the deal. So a player who undoes whenever there's no win to follow
// comes to one, there if not before.
pub proof fn hint_wins_at_the_deal(app: App) {
  require game.first_layout(app.game) == deal.for_night(app.night), app.game.past.size == 0

  claim if after_asking_for_hint(app) returns next { next.notice is some(:hint(:win(_))) }
}

fn after_asking_for_hint(app: App) -> App {
  var changed = app
  changed.ask_for_hint()
  changed
}
