import ../helpers { piece, pinned_piece }

test "the journal tells of a large offcut that a full basket has no room for, and of no other" {
  line = "The basket was full, and 16×9 of indigo stripe went to waste."
  (pins, narrowest, waste, told): (Size, Size, Size, List<Text>) =
    each((10, 1, 159, [line]), (0, 1, 0, []), (0, 10, 159, []), (10, 10, 159, []))
  var shop = shop_with(List.filled(pins, pinned_piece(:calico, 1, 1)) + [Piece.bolt(:indigo)])
  shop.set_keep_rule(KeepRule { narrowest })
  shop.seat("Ama", :bag, :cloth(:indigo), :large)
  shop.finish_job()
  expect shop.stock.waste == waste and shop.losses_told() == told
  if waste == 0 {
    expect shop.stock.basket()
      == [piece(:indigo, 2, 4), piece(:indigo, 16, 9), piece(:indigo, 7, 1)]
  }
}

test "the journal doesn't tell of a large scrap that the player throws out" {
  var shop = shop_with([piece(:wax, 20, 9)])
  expect shop.throw_out(0) and shop.journal.is_empty()
}

// Returns the pieces that have vanished in one step, oldest first, apart from offcuts that the rule
// rejects. It goes by the cloth alone, and mustn't call the program's own code for making room.
fn vanished(before: Workshop, after: Workshop) -> List<Piece> {
  var gone = copy before.stock.pieces, left = copy after.stock.pieces
  if before.stock.table is some(layout) and after.stock.table is none {
    gone.extend(
      leftovers(layout).filter(
        offcut => offcut.is_pinned or not offcut.is_scrap() or before.keep_rule.keeps(offcut)
      )
    )
  }

  if before.stock.table is none and after.stock.table is some(layout) { left.extend(layout.taken) }
  for kept in left {
    if gone.find_last_where(each => each == kept) is some(at) { gone.remove(at) }
  }

  gone
}

test "whatever happens, the journal tells of just the large scraps that vanish" (seed: u64) {
  set_time_limit(120s)
  var rng = random.new(seed), shop = left_alone(seed, weeks: 0)
  shop.earn(5000)
  while shop.now < 7 * ticks_per_day {
    scraps = shop.stock.basket().size
    match rng.below(200) {
      0..=3 => shop.set_label(rng.below(6), Visitor.random(edit rng, none).order)
      4..=7 => if scraps > 0 { shop.toggle_pin(rng.below(scraps)) }
      8 => shop.set_keep_rule(KeepRule { narrowest: [1, 1, 2, 6][rng.below(4)] })
      9 => if rng.chance(0.1) { _ = shop.improve(:basket) }
      else => {}
    }

    shop.journal.clear()
    before = copy shop
    if rng.chance(0.02) { _ = shop.unpick(rng.below(6)) } else { shop.tick() }
    large = vanished(before, shop).filter(each => each.length * each.width >= 30)
    expect shop.losses_told() == large.map(each => {
      "The basket was full, and {each.length}×{each.width} of {each.fabric.title} went to waste."
    })
  }
}
