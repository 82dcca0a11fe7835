import ../helpers { order_of, piece, pinned_piece }
import ../slow_cutter { fits_slowly }

test "a visitor who finds the price too high doesn't sit down" {
  var shop = Workshop(quiet_seed)
  shop.greet(Visitor { name: "Ama", order: Order(:bag, :small, :cloth(:wax)), budget: 99 })
  shop.greet(Visitor { name: "Ben", order: Order(:bag, :small, :cloth(:wax)), budget: 100 })
  expect shop.names() == ["Ben"]
}

test "the bench has five seats, and a customer waits for a day and a half" {
  var shop = Workshop(quiet_seed)
  for name in ["A", "B", "C", "D", "E", "F"] { shop.seat(name, :quilt, :scraps) }
  shop.wait(449)
  expect shop.names() == ["A", "B", "C", "D", "E"]
  shop.wait(1)
  expect shop.bench.is_empty()
}

test "a festival week brings a rush" {
  var usual = 0, festive = 0
  for seed in 0..10 {
    var shop = Workshop(u64(seed))
    for garment in Garment.all { shop.set_price(garment, 999) }
    for _ in 0..14 * ticks_per_day - 1 {
      shop.tick()
      if shop.journal.last() is some(entry)
          and entry.tick == shop.now
          and entry.text.contains("too dear") {
        if shop.festival() is none { usual += 1 } else { festive += 1 }
      }
    }
  }

  expect 180 < usual < 280 and 2 * usual < festive
}

test "no two people in the yard have the same name" {
  var shop = left_alone(1, weeks: 1)
  for _ in 0..7 * ticks_per_day {
    shop.tick()
    expect Set.of(shop.names_present()).size == shop.names_present().size
  }
}

test "the bench is judged by what will be left of the cloth on the table" {
  var shop = Workshop(quiet_seed)
  _ = shop.buy_bolt(:khaki)
  shop.seat("Ama", :uniform, :cloth(:khaki), :large)
  shop.seat("Ben", :uniform, :cloth(:khaki), :large)
  shop.seat("Cal", :bag, :cloth(:khaki), :small)
  shop.wait(1)
  expect shop.bench.map(customer => customer.missing is none) == [false, true]
}

test "the bench counts on the offcut that will take over a pin" {
  var shop = Workshop(quiet_seed)
  _ = shop.buy_bolt(:indigo)
  shop.greet(Visitor {
    name: "Ama",
    order: order_of(:cloth(:indigo), [(24, 6, :down)]),
    budget: 100,
  })

  shop.wait(30)
  shop.toggle_pin(0)
  shop.set_keep_rule(KeepRule { narrowest: 10 })
  for name in ["Ben", "Cal"] {
    shop.greet(Visitor { name, order: order_of(:cloth(:indigo), [(9, 4, :down)]), budget: 100 })
  }

  shop.wait(1)
  expect shop.job?.customer()?.name == "Ben" and shop.bench[0].missing is none
  shop.wait(60)
  expect shop.stock.pieces == [pinned_piece(:indigo, 6, 4)] and shop.stock.waste == 0
}

test "someone who's waiting for the rail garment that's being made isn't held up" {
  var shop = sewing_for(["Ama"], short_lengths)
  shop.set_price(:shirt, 999)
  expect shop.bench[0].missing is not none and shop.held_up_for(:indigo) == 0
  shop.finish_job()
  expect shop.journal.last()?.text == "Ama paid 69 for a large indigo stripe shirt."
  expect shop.coins == 200 + 69
}

test "of two who are waiting for the rail garment that's being made, the second is held up" {
  var shop = sewing_for(["Ama", "Ben"], short_lengths)
  (front, served, left) = each((0, "Ama", "Ben"), (1, "Ben", "Ama"))
  shop.move_to_front(front)
  expect shop.held_up_for(:indigo) == 1
  shop.tick()
  expect shop.coins == 200 - 65 and shop.stock.shelf(:indigo).size == 3
  shop.finish_job()
  expect shop.journal.last()?.text == "{served} paid 69 for a large indigo stripe shirt."
  expect shop.names() == [left]
}

test "those who are held up are just those who still lack cloth once his job is done" (seed: u64) {
  var rng = random.new(seed)
  orders = List.filled_by(3, _ => Visitor.random(edit rng, none).order)
  for _ in 0..10 {
    var shop =
      shop_with(Fabric.all.map(fabric => piece(fabric, rng.between(4, 24), rng.between(9, 10))))
    order = orders[rng.below(3)]
    if rng.chance(0.8) {
      shop.set_label(0, order)
    } else {
      shop.greet(Visitor { name: "Ama", order, budget: 100 })
    }

    shop.wait(rng.between(1, 70))
    shop.set_label(0, orders[rng.below(3)])
    for _ in 0..rng.below(6) {
      shop.greet(Visitor { name: "Ben", order: orders[rng.below(3)], budget: 100 })
    }

    var later = copy shop
    while later.job is not none { later.carry_on() }
    for fabric in Fabric.all {
      expect shop.held_up_for(fabric) == later.bench.count(each => {
        each.order.material == :cloth(fabric) and not fits_slowly(each.order, later.stock.pieces)
      })
    }
  }
}
