// Random play across nights and restarts, by its keys, against a model of the diary in README.md
// and NOTES.md. The model keeps whole layouts, where the diary keeps moves.
import bytes
import random
import ./app { App }
import ./deal
import ./diary { Diary }
import ./layout { Layout }
import ./player { dealt, down, escape, press, text_after }

type Row {
  night: u32,
  layouts: List<Layout>,  // From the deal to now.
  best: Int? = none,
  was_played: Bool = false,
}

fn Row.now(self) -> Layout { @layouts[@layouts.size - 1] }

fn Row.standing(self) -> Text {
  "night {@night} · turn {@layouts.size - 1} · {@now().card_count()} cards"
}

// Every night that was ever on the screen, with the one that's there now first.
type Model { rows: List<Row> = [] }

fn Model.open(edit self, night: u32) {
  var row = if @rows.find_where(each => each.night == night) is some(at) {
    @rows.remove(at)
  } else {
    Row { night, layouts: [deal.for_night(night)] }
  }

  if row.now().is_clear() { row.layouts.truncate(1) }
  @rows.insert(0, row)
}

fn Model.play(edit self, move: layout.Move) {
  edit row = @rows[0]
  row.layouts.push(row.now().after(move))
  row.was_played = true
  turns = row.layouts.size - 1
  if row.now().is_clear() and (row.best else turns) >= turns { row.best = turns }
}

fn Model.kept(self) -> List<Row> { @rows.filter(row => row.was_played) }

fn Model.page(self) -> List<Text> {
  kept = @kept()
  heading = "{kept.size.with_noun("night")}, {kept.count(row => row.best is not none)} slept"
  [heading] + kept.map(row => row.standing() + (row.best.map(best => " · best {best}") else ""))
}

// Returns the rows of the screen that aren't blank, without the mark.
fn rows_after(edit app: App, keys: Str) -> List<Text> {
  text_after(edit app, keys)
    .lines()
    .filter(line => not line.is_blank())
    .map(line => "{line.trim_prefix("▸").trim()}")
}

// Follows the hints to sleep, undoing where they find no win.
fn fall_asleep(edit app: App, edit model: Model) {
  while not app.game.layout.is_clear() {
    app.ask_for_hint()
    if copy app.notice is some(:hint(:win(moves))) {
      if moves[0].turns_pillow() { app.turn_pillow() } else { app.choose(moves[0].to) }
      model.play(moves[0])
    } else {
      app.undo()
      _ = model.rows[0].layouts.pop()
    }
  }
}

fn play_at_random(edit app: App, edit model: Model, edit rng: random.Rng) {
  move = rng.choice(app.game.layout.legal_moves()) else return
  _ = press(edit app, player.keys_for(app, move))
  model.play(move)
}

test "after every step, the game and the diary's page are the model's" {
  set_time_limit(120s)  // Each hint and each deal is a search.
  var rng = random.new(each(1, 2)), app = dealt(1), model = Model {}
  model.open(1)
  for _ in 0..80 {
    current = copy model.rows[0]
    match rng.below(12) {
      0 | 1 => {
        _ = press(edit app, "u")
        if current.layouts.size > 1 { _ = model.rows[0].layouts.pop() }
      }
      2 => {
        _ = press(edit app, "n")
        model.open(current.night + 1)
      }
      3 => {
        night = u32(rng.between(1, 3))
        _ = press(edit app, "l{night}\r")
        model.open(night)
      }
      4 => if not model.kept().is_empty() {
        row = rng.below(model.kept().size)
        _ = press(edit app, "l{down.repeat(row)}\r")
        model.open(model.kept()[row].night)
      }
      5 => {
        kept = bytes.try_decode<Diary>(bytes.encode(app.diary)) else panic("it doesn't read back")
        app = App.opened(kept.night_to_resume() else panic("it has no night"), kept)
        model.open(current.night + if current.now().is_clear() { 1 } else { 0 })
      }
      6 => fall_asleep(edit app, edit model)
      else => play_at_random(edit app, edit model, edit rng)
    }

    expect app.game.past.map(past => copy past.value) + [app.game.layout] == model.rows[0].layouts
    expect rows_after(edit app, "")[0].ends_with(model.rows[0].standing())
    page = rows_after(edit app, "l")
    expect page[1..page.size - 2] == model.page()
    _ = press(edit app, escape)
  }

  expect model.kept().size > 1 and model.rows.any(row => row.best is not none)
}
