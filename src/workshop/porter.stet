// Standing orders, and the porter who brings them at dawn.
part of workshop

pub const porters_fee = 5
const low_shelf_length = 12

pub fn Workshop.toggle_standing_order(edit self, fabric: Fabric) {
  if @standing_orders.has(fabric) {
    _ = @standing_orders.swap_remove(fabric)
  } else {
    @standing_orders.add(fabric)
  }
}

fn Workshop.bring_standing_orders(edit self) {
  claim deals(@bench) == deals(old @bench) and @takings.earned == old @takings.earned
  claim pinned(@stock.pieces) == pinned(old @stock.pieces)
  claim @stock.waste == old @stock.waste
  claim if @takings.spent == old @takings.spent { @stock.bought == old @stock.bought }
  claim if @takings.spent != old @takings.spent {
    not @standing_orders.is_empty() and @stock.bought > old @stock.bought
  }

  // He spends nothing on a bolt that nobody is held up for until he has tried to bring every
  // standing order that somebody is.
  claim before Workshop.deliver(_, fabric) {
    (old self).is_anyone_held_up_for(fabric) or every wanted: Fabric {
      if (old self).is_anyone_held_up_for(wanted) and (old @standing_orders).has(wanted) {
        Workshop.deliver(fabric: wanted) called
      }
    }
  }

  round = @porters_round()
  for at, fabric in round {
    invariant every done in round[..at] { Workshop.deliver(fabric: done) called }

    @deliver(fabric)
  }
}

// Returns the standing orders that are due. Those that customers are held up for come first, in the
// bench's order, whatever is on the shelf, since short lengths can add up and still be no use.
fn Workshop.porters_round(self) -> List<Fabric> {
  claim every fabric in result {
    @standing_orders.has(fabric) and result.count_of(fabric) == 1
  }

  claim every fabric: Fabric {
    if @standing_orders.has(fabric) and @is_anyone_held_up_for(fabric) { result.has(fabric) }
  }

  // So a bolt that nobody is held up for can't take the coins for one that somebody is.
  claim every later in 0..result.size {
    every earlier in 0..later {
      @is_anyone_held_up_for(result[earlier]) or not @is_anyone_held_up_for(result[later])
    }
  }

  var round = List<Fabric>()
  held_up = @held_up_fabrics()
  for at, fabric in held_up {
    invariant every each: Fabric {
      round.has(each) == (held_up[..at].has(each) and @standing_orders.has(each))
    }

    if @standing_orders.has(fabric) { round.push_unique(fabric) }
  }

  for fabric in Fabric.all {
    if @standing_orders.has(fabric) and @is_running_out(fabric) { round.push_unique(fabric) }
  }

  round
}

// The porter goes by the shelf as it will be once the table is clear.
fn Workshop.is_running_out(self, fabric: Fabric) -> Bool {
  @stock.after_cutting(@keep_rule, @basket_room()).shelf_length(fabric) < low_shelf_length
}

fn Workshop.deliver(edit self, fabric: Fabric) {
  proved require @standing_orders.has(fabric)

  // He charges the market's price and 5 more, for one bolt of that fabric, or else brings nothing.
  claim if old @coins >= (old self).bolt_price(fabric) + 5 {
    @coins == old @coins - (old self).bolt_price(fabric) - 5
      and @stock.pieces == old @stock.pieces + [Piece { fabric, length: 24, width: 10 }]
  } else {
    @coins == old @coins and @stock == old @stock
  }

  cost = @bolt_price(fabric) + porters_fee
  if not @spend(cost) {
    return @note(:bad, "There weren't enough coins for the porter's {fabric.title}.")
  }

  @stock.add_bolt(fabric)
  @review_orders()
  @note(:plain, "The porter brought a bolt of {fabric.title} for {cost}.")
}
