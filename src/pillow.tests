// Turning the pillow, by its keys.
import ./app { App }
import ./deal
import ./player { dealt, down, press }
import ./samples { layout_of, text_of }
import ./screens { Shown, only_the_pillow }

const turned = "You turn the pillow over."
const used = "You've already turned the pillow tonight."
const drifted = "A whole run drifts off. Your eyes grow heavy."

fn pile(app: App, letter: u8) -> Text {
  app.game.layout.piles[letter - 'a'].map(card => "{card.up.number}").join(" ")
}

test "t flips the cards in hand where they lie, and takes a turn" {
  var app = dealt(1)
  expect press(edit app, "at") == Shown { title: "night 1 · turn 1 · 24 cards", notice: turned }
  expect app.held is none and text_of(app.game.layout) == "5566 3186 8248 2645 7874 6228 -"
  expect app.game.layout.piles.filter_map(each => each.last()?.up.warmth) == [1, 1, 1, 1, 1, 1]
}

test "the row that begins Holding offers t until it's used" {
  var app = dealt(1)
  offer = "Letter to lay, t to turn, ↑↓ more/fewer, Esc to put back."
  expect press(edit app, "a").prompt == "Holding 1 card. {offer}"
  expect press(edit app, "tb").prompt
    == "Holding 1 card. Letter to lay, ↑↓ for more or fewer, Esc to put back."
  expect press(edit app, "ud").prompt == "Holding 1 card. {offer}"
}

test "t flips as many cards as are held" {
  (keys, expected) = each(("c", "7 8 6 5"), ("ct", "7 8 4 3"), ("c{down}t", "7 8 6 4"))
  var app = dealt(3)
  _ = press(edit app, keys)
  expect pile(app, 'c') == expected
}

test "a second t takes no turn, and any cards stay in hand" {
  var app = dealt(1)
  expect press(edit app, "att") == Shown { title: "night 1 · turn 1 · 24 cards", notice: used }
  shown = press(edit app, "bt")
  expect shown.title == "night 1 · turn 1 · 24 cards" and shown.notice == used
  expect shown.prompt.starts_with("Holding 1 card.")
  expect press(edit app, "g") == Shown { title: "night 1 · turn 2 · 24 cards" }
  expect pile(app, 'g') == "3"
}

test "t with empty hands takes no turn, and nor does the held pile's letter" {
  var app = dealt(1)
  expect press(edit app, "t")
    == Shown { title: "night 1 · turn 0 · 24 cards", notice: "Pick up some cards first." }
  expect press(edit app, "aa") == Shown { title: "night 1 · turn 0 · 24 cards" }
  expect app.held is none and app.game.layout == deal.for_night(1)
}

test "undo gives the pillow back, and the next night has its own" {
  var app = dealt(1)
  _ = press(edit app, "atu")
  expect app.game.layout == deal.for_night(1)
  expect press(edit app, "dt").title == "night 1 · turn 1 · 24 cards"
    and pile(app, 'd') == "2 6 4 4"
  expect press(edit app, "nat").title == "night 2 · turn 1 · 24 cards"
  expect pile(app, 'a') == "2 1 3 6"
}

test "a face that's too warm can be turned under, where it cools" {
  var app = dealt(8)
  _ = press(edit app, "afabebfb")
  expect text_of(app.game.layout).words().get(2)?.ends_with("8*") == true
  expect press(edit app, "ct").title == "night 8 · turn 5 · 24 cards"
  top = app.game.layout.piles[2].last() else panic("pile c is empty")
  expect (top.up.number, top.up.warmth, top.down.number, top.down.warmth) == (1, 1, 8, 3)
}

test "a whole run that the pillow completes drifts off" {
  var app = dealt(157)
  _ = press(edit app, "bdecdc")
  expect pile(app, 'c') == "2 3 8 8 7 6 5 4 3 2"
  expect press(edit app, "c").prompt
    == "Holding 7 cards. Letter to lay, t to turn, ↑↓ more/fewer, Esc to put back."
  expect press(edit app, "t") == Shown { title: "night 157 · turn 4 · 16 cards", notice: drifted }
  expect pile(app, 'c') == "2 3"
}

test "t does nothing once you're asleep, whether or not the pillow was turned" {
  (piles, keys) = each(("8765 8765", "ab"), ("88765432", "at"))
  var app = App.new(1, layout_of(piles))
  expect press(edit app, keys).prompt == "You're asleep, after 1 turn. Good night."
  before = copy app
  expect press(edit app, "t").notice == drifted and app == before
}

test "it says when the pillow is the only move, until cards are picked up" {
  var app = dealt(1)
  expect press(edit app, "bg").prompt == only_the_pillow
  expect press(edit app, "a").prompt.starts_with("Holding 1 card.")
  expect press(edit app, "t") == Shown { title: "night 1 · turn 2 · 24 cards", notice: turned }
}

test "undoing a pillow that left you stuck says that it's the only move again" {
  var app = dealt(1)
  expect press(edit app, "bgbt").prompt
    == "You're stuck, with no legal move left. Press u to undo, or n for a new deal."
  expect press(edit app, "u") == Shown {
    title: "night 1 · turn 1 · 24 cards",
    notice: "You roll back over.",
    prompt: only_the_pillow,
  }
}
