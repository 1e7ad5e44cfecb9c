import ./samples { text_of }

test "a deal has six cold cards of each kind, in six piles of four" {
  dealt = for_night(each(0, 1, 2, 3, 4_294_967_295))
  expect dealt.piles.map(pile => pile.size) == [4, 4, 4, 4, 4, 4, 0]
  deck = dealt.piles.flat_map(pile => pile)
  expect deck.all(card => card.up.warmth == 0 and card.down.warmth == 0)
  for (low, high) in [(1, 8), (2, 7), (3, 6), (4, 5)] {
    expect deck.count(card => [card.up.number, card.down.number].sorted() == [low, high]) == 6
  }
}

test "a night's number gives its deal" {
  expect text_of(for_night(1)) == "5563 3186 8248 2645 7874 6228 -"
  expect for_night(1) != for_night(2)
}
