import ./helpers { piece, pinned_piece }

test "the journal tells of a large offcut that a full basket has no room for, and of no other" {
  line = "The basket was full, and 16×9 of indigo stripe went to waste."
  (pins, narrowest, waste, told): (Size, Size, Size, List<Text>) =
    each((10, 1, 159, [line]), (0, 1, 0, []), (0, 10, 159, []), (10, 10, 159, []))
  var shop = shop_with(List.filled(pins, pinned_piece(:calico, 1, 1)) + [Piece.bolt(:indigo)])
  shop.set_keep_rule(KeepRule { narrowest })
  shop.seat("Ama", :bag, :cloth(:indigo), :large)
  shop.finish_job()
  expect shop.stock.waste == waste and shop.losses_told() == told
  if waste == 0 {
    expect shop.stock.basket()
      == [piece(:indigo, 2, 4), piece(:indigo, 16, 9), piece(:indigo, 7, 1)]
  }
}

test "the journal doesn't tell of a large scrap that the player throws out" {
  var shop = shop_with([piece(:wax, 20, 9)])
  expect shop.throw_out(0) and shop.journal.is_empty()
}
