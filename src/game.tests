import random
import ./cards { Card }
import ./samples { layout_of, text_of }

test "undo brings back a run that drifted off, and warmth that had cooled" {
  start = layout_of("38*765 8765 2*")
  var game = Game.new(start)
  expect game.play(Move { from: 1, count: 4, to: 0 }) is none
  expect text_of(game.layout) == "3 - 2* - - - -" and game.turns_played() == 1
  expect game.undo() and game.layout == start
  expect not game.undo() and game.layout == start
}

test "a refused move takes no turn" {
  var game = Game.new(layout_of("5 6"))
  move = Move { from: 0, count: 1, to: 1 }
  expect game.play(move) == :wrong_number(move)
  expect game == Game.new(layout_of("5 6"))
}

test "the pillow can be turned once, and only undoing that turn gives it back" {
  (pillow, other) = (Move { from: 0, count: 1, to: 0 }, Move { from: 1, count: 1, to: 2 })
  var game = Game.new(layout_of("5 6"))
  expect game.play(pillow) is none and game.play(other) is none
  expect game.play(pillow) == :pillow_used
  expect game.undo() and game.play(pillow) == :pillow_used
  expect game.undo() and game.play(pillow) is none
  expect Game.replayed(layout_of("5 6"), [pillow, other, pillow]) is none
}

test "moves that the rules don't allow can't be replayed" {
  (there, back) = (Move { from: 0, count: 1, to: 2 }, Move { from: 2, count: 1, to: 0 })
  expect Game.replayed(layout_of("5 6"), [there, back])?.moves == [there, back]
  expect Game.replayed(layout_of("5 6"), [there, there]) is none
}

// A model of the rules in README.md. Cards have identities here: card c has the faces 2c and
// 2c + 1, whose numbers never move, and a pile lists the faces that point up.
type Model { numbers: List<Int>, warmths: List<Int>, piles: List<List<Int>>, pillows: Int = 1 }

fn other_face(face: Int) -> Int { face ^ 1 }

fn Model.of(start: Layout) -> Model {
  var model = Model { numbers: [], warmths: [], piles: [] }
  for pile in start.piles {
    var faces = List<Int>()
    for card in pile {
      faces.push(model.numbers.size)
      model.numbers.extend([card.up.number, card.down.number])
      model.warmths.extend([card.up.warmth, card.down.warmth])
    }

    model.piles.push(faces)
  }

  model
}

fn Model.descends(self, faces: [Int]) -> Bool {
  every i in 1..faces.size { @numbers[faces[i]] == @numbers[faces[i - 1]] - 1 }
}

fn Model.after(self, move: Move) -> Model? {
  source = @piles[move.from]
  if move.count == 0 or move.count > source.size { return none }
  if not @descends(source.last_items(move.count)) { return none }
  if move.from == move.to {
    if @pillows == 0 { return none }
  } else if @piles[move.to].last() is some(top) {
    if @warmths[top] >= 4 or not @descends([top, other_face(source[source.size - 1])]) {
      return none
    }
  }

  var next = self, landing = List<Int>()
  if move.from == move.to { next.pillows -= 1 }
  for _ in 0..move.count {
    face = next.piles[move.from].pop() else panic("the run was counted")
    landing.push(other_face(face))
  }

  next.piles[move.to].append(landing)
  if next.piles[move.to].last_items(8).map(face => @numbers[face]) == [8, 7, 6, 5, 4, 3, 2, 1] {
    for _ in 0..8 { _ = next.piles[move.to].pop() }
  }

  for face, warmth in @warmths {
    is_exposed = next.piles.any(pile => pile.last() == face)
    next.warmths[face] = if is_exposed { min(warmth + 1, 4) } else { max(warmth - 1, 0) }
  }

  next
}

// Lists the number and the warmth of both faces of each card.
fn Model.picture(self) -> List<List<[Int; 4]>> {
  @piles.map(pile => pile.map(face => {
    [@numbers[face], @warmths[face], @numbers[other_face(face)], @warmths[other_face(face)]]
  }))
}

fn every_move() -> List<Move> {
  var moves = List<Move>()
  for from in 0..7 {
    for count in 0..=9 {
      for to in 0..7 { moves.push(Move { from, count, to }) }
    }
  }

  moves
}

test "random games with undo agree with the model" {
  var rng = random.new(1), stuck_count = 0, drift_count = 0
  tried = every_move()
  for round in 0..40 {
    var start = layout_of(if round % 4 == 0 { "38765432 28 8765 8765 7 5" } else { "" })
    for at in 0..rng.between(8, 24) {
      if round % 4 != 0 { start.piles[at % 6].push(Card.showing(rng.between(1, 8))) }
    }

    var game = Game.new(start), models: List<Model> = [Model.of(start)]
    for _ in 0..40 {
      model = models[models.size - 1]
      allowed = tried.filter(move => model.after(move) is not none)
      expect Model.of(game.layout).picture() == model.picture()
      expect game.layout.legal_moves() == allowed
      expect Game.replayed(start, game.moves) == game
      is_clear = model.piles.all(pile => pile.is_empty())
      expect (game.layout.status() == :asleep) == is_clear
      expect (game.layout.status() == :stuck) == (allowed.is_empty() and not is_clear)
      if game.layout.status() == :stuck { stuck_count += 1 }
      if game.layout.card_count() < start.card_count() { drift_count += 1 }

      if rng.choice(allowed) is some(move) and rng.below(5) > 0 {
        expect game.play(move) is none
        models.push(model.after(move) else panic("it's allowed"))
      } else {
        expect game.undo() == (models.size > 1)
        if models.size > 1 { _ = models.pop() }
      }
    }
  }

  expect stuck_count > 0 and drift_count > 0
}
