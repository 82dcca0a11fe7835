import ../cloth { Side }
import ../orders { GarmentSize }
import ../slow_cutter { panels_placed }

type Action =
  | wait(u8)
  | buy(Fabric)
  | toggle_standing_order(Fabric)
  | invite(Garment, GarmentSize, Fabric)
  | set_rule(Side, u8)
  | pin(u8)
  | throw_out(u8)
  | move_to_front(u8)
  | turn_away(u8)
  | improve(Tool)
  | label(Peg, Garment, GarmentSize, Fabric)
  | clear_label(Peg)
  | peddle(Peg)
  | unpick(Peg)

fn Workshop.act(edit self, action: Action) {
  (scraps, seats) = (@stock.basket().size, @bench.size)
  match action {
    :wait(ticks) => @wait(ticks)
    :buy(fabric) => _ = @buy_bolt(fabric)
    :toggle_standing_order(fabric) => @toggle_standing_order(fabric)
    :invite(garment, size, fabric) =>
      @seat("Ama", garment, Order.in_fabric(garment, size, fabric).material, size)
    :set_rule(narrowest, area) => @set_keep_rule(KeepRule { narrowest, smallest_area: area })
    :pin(at) => if scraps > 0 { @toggle_pin(at % scraps) }
    :throw_out(at) => if scraps > 0 { _ = @throw_out(at % scraps) }
    :move_to_front(at) => if seats > 0 { @move_to_front(at % seats) }
    :turn_away(at) => if seats > 0 { @turn_away(at % seats) }
    :improve(tool) => _ = @improve(tool)
    :label(peg, garment, size, fabric) => @set_label(peg, Order.in_fabric(garment, size, fabric))
    :clear_label(peg) => @set_label(peg, none)
    :peddle(peg) => _ = @sell_to_peddler(peg)
    :unpick(peg) => _ = @unpick(peg)
  }
}

test "whatever the player does, the bench tells the truth and the basket never overflows" (
  seed: u64,
  actions: List<Action>,
) {
  set_time_limit(120s)
  var shop = left_alone(seed, weeks: 2)
  shop.earn(500)
  for action in actions {
    shop.act(action)
    var reviewed = copy shop
    reviewed.review_orders()
    expect shop.bench == reviewed.bench and shop.bench.size <= 5
    expect shop.labels == reviewed.labels
    expect shop.stock.basket().size <= 10 + 5 * shop.level(:basket)
    check_bench_against_slow_cutter(shop)
  }
}

// Lets him finish cutting, and then sees which orders the cloth that's really left would allow.
fn check_bench_against_slow_cutter(shop: Workshop) {
  var later = copy shop
  while later.stock.table is not none { later.carry_on() }
  for customer in shop.bench {
    placed = panels_placed(customer.order, later.stock.pieces)
    expect customer.missing == customer.order.panels.get(placed)?.part
  }
}
