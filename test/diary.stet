// Plays the built program, PROGRAM, with a diary on the real disk: with 1,000 nights in it, while
// other copies try to take it, as it's killed in the middle of saving, and as its window closes.
import io
import tasks
import ./driver { Run }
import /src/cards { Card }
import /src/deal
import /src/diary { Diary }
import /src/diary_format
import /src/game { Game }
import /src/layout { Layout, Move }

// Night 1 is last, at turn 1. The others each have a made-up game of 100 turns, and aren't opened.
fn write_diary(night_count: u32) {
  var long = Game.new(Layout { piles: [[Card.showing(1)], [], [], [], [], [], []] })
  for turn in 0..100 {
    _ = long.play(Move { from: turn % 2, count: 1, to: 1 - turn % 2 })
  }

  var kept = Diary.new(), first = Game.new(deal.for_night(1))
  _ = first.play(Move { from: 0, count: 1, to: 6 })
  for night in u32(2)..=night_count { kept.note(night, long) }
  kept.note(1, first)
  io.save("diary", diary_format.contents_for(kept))
}

// How long it takes to start, play and undo ten turns, and show the diary's page.
fn time_to_play(night_count: u32) -> Duration {
  write_diary(night_count)
  began = Clock.monotonic()
  var run = Run("Welcome back.")
  for _ in 0..10 {
    run.press("ae", "turn 2")
    run.press("u", "turn 1")
  }

  run.press("l", "{night_count} nights, 0 slept")
  run.kill()
  Clock.monotonic() - began
}

fn check_kill_while_saving(delay: Duration) {
  var run = Run("Welcome back.")
  if run.text().contains("turn 2") { run.press("u", "turn 1") }
  run.send("aeu".repeat(300))
  Run("The diary is in use").kill()
  _ = tasks.sleep(delay)
  run.kill()
}

fn check_closed_window() {
  var run = Run("Welcome back.")
  run.press("uu", "turn 0")
  run.press("agae", "turn 2")
  run.close_window()

  var next = Run("Welcome back.")
  next.wait_for("night 1 · turn 2 · 24 cards")
  next.press("l", "1000 nights, 0 slept")
}

fn main() {
  (short, long) = (time_to_play(2), time_to_play(1000))

  // The margin is for a busy machine. Dealing each night, even once, takes far longer.
  if long > short * 5 + 2s {
    panic("it took {long} with 1,000 nights, and {short} with 2")
  }

  for round in 0..20 { check_kill_while_saving(1ms * round) }
  check_closed_window()
}
