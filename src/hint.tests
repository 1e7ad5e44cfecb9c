import random
import ./samples { layout_of, without_pillow }

test "it finds a win in one move" {
  expect look_ahead(layout_of("8765 8765")) is :win([Move { count: 4, .. }])
}

test "it finds a way around a face that's too warm" {
  start = layout_of("8765* 8765*")
  expect look_ahead(start) is :win(moves) and moves.size > 1 and replays_to_win(start, moves)
}

test "there's no win when you're stuck, or when the cards can't make a run" {
  expect look_ahead(without_pillow("3* 7* 1 1 1 1 1")) == :no_win
  expect look_ahead(layout_of("5 5")) == :no_win
}

test "it turns the pillow only if there's no win without it" {
  expect look_ahead(layout_of("88765432")) is :win(moves)
    and moves.all(move => move.from != move.to)

  piles = "5563 318 8248 2645 7874 6228 3"
  expect look_ahead(without_pillow(piles)) == :no_win
  expect look_ahead(layout_of(piles)) is :win(rescue)
    and rescue.count(move => move.from == move.to) == 1
}

test "a search that gives up claims nothing, and offers no move" {
  start = layout_of("1357 2468 8642 7531")
  outlook = look_ahead(start, each(0, 1, 20))
  expect outlook == :unsure and outlook.next_move() is none
}

test "a replay refuses moves that stop short or break a rule" {
  finish = Move { from: 0, count: 4, to: 1 }
  expect replays_to_win(layout_of("8765 8765"), [finish])
  expect not replays_to_win(layout_of("8765 8765"), [])
  expect not replays_to_win(layout_of("8765 8765*"), [finish])
  expect not replays_to_win(layout_of("8765 8765"), [finish, finish])
}

test "layouts that differ only in warmth, in the pillow or in where a pile ends are told apart" {
  var warm_underneath = layout_of("5")
  warm_underneath.piles[0][0].down.warmth = 1
  expect fingerprint(layout_of("5")) != fingerprint(warm_underneath)
  expect fingerprint(layout_of("5")) != fingerprint(layout_of("5*"))
  expect fingerprint(layout_of("5")) != fingerprint(without_pillow("5"))
  expect fingerprint(layout_of("12 3")) != fingerprint(layout_of("1 23"))
  expect fingerprint(layout_of("12 3")) == fingerprint(layout_of("3 - 12"))
}

// Tries every layout that can be reached, with no shortcuts. Returns none if there are too many.
fn can_be_won(start: Layout) -> Bool? {
  var seen = Set.of([start]), waiting: List<Layout> = [start]
  while waiting.pop() is some(current) {
    if current.is_clear() { return true }
    if seen.size > 500 { return none }
    for move in current.legal_moves() {
      next = current.after(move)
      if seen.add(next) { waiting.push(next) }
    }
  }

  false
}

test "it says that there's no win only if a plain search agrees" {
  var rng = random.new(1), lost_count = 0

  // Few layouts are lost while there's a pillow to turn, unless every exposed face is too warm.
  (empty, coolest, fewest_lost) =
    each((without_pillow(""), 2, 5), (layout_of(""), 2, 1), (layout_of(""), 4, 5))
  for _ in 0..60 {
    var numbers = List.filled_by(16, at => at % 8 + 1), start = copy empty
    rng.shuffle(edit numbers)
    for at, number in numbers { start.piles[at % 7].push(Card.showing(number)) }
    for edit pile in start.piles { pile[pile.size - 1].up.warmth = rng.between(coolest, 4) }

    is_lost = look_ahead(start, 500) is :no_win
    if can_be_won(start) is some(is_winnable) { expect is_lost == not is_winnable }
    if is_lost and start.status() is :awake {
      expect can_be_won(start) == false
      lost_count += 1
    }
  }

  expect lost_count >= fewest_lost
}
