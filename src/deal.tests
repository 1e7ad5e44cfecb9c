import ./samples { text_of }

test "a deal has six cold cards of each kind, in six piles of four" {
  dealt = for_night(each(0, 1, 2, 3, 4_294_967_295))
  expect dealt.piles.map(pile => pile.size) == [4, 4, 4, 4, 4, 4, 0]
  deck = dealt.piles.flat_map(pile => pile)
  expect deck.all(card => card.up.warmth == 0 and card.down.warmth == 0)
  for (low, high) in [(1, 8), (2, 7), (3, 6), (4, 5)] {
    expect deck.count(card => [card.up.number, card.down.number].sorted() == [low, high]) == 6
  }
}

test "a night's number gives its deal" {
  expect text_of(for_night(1)) == "5563 3186 8248 2645 7874 6228 -"
  expect for_night(1) != for_night(2)
}

// A shuffle is kept only if the look-ahead wins it, so tuning the search can change a night's deal.
test "a night keeps its deal where the search only just finds a win, or gives up" {
  set_time_limit(120s)  // Each of these uses most of a search's budget.
  (night, piles) = each(
    (u32(188), "3478 2428 1583 2364 7178 6644 -"),  // The first shuffle is won near the limit.
    (2556, "5178 3831 1642 4775 5768 5266 -"),      // The first would be won a little past it.
    (37, "1285 8166 2354 3664 8772 4714 -"),        // The search gives up on the first.
  )

  expect text_of(for_night(night)) == piles
}

test "a night keeps its deal where its first shuffle could be won only with the pillow" {
  expect text_of(for_night(743)) == "4126 2123 6125 5613 8384 4274 -"
  expect text_of(for_night(829)) == "2372 1764 6382 5416 1155 1265 -"
}
