// What happens by itself as time passes.
part of workshop

const ticks_per_mend = 15

pub fn Workshop.tick(edit self) {
  // Only the player does what x, p and u do.
  claim Stock.throw_out never called and Stock.toggle_pin never called
  claim Stock.take_back never called

  // So he never reaches the panic in take_next_order or sew_ahead.
  claim if (old self).is_reviewed() { Stock.lay_out never failed }

  // When he takes an order, the smallest piece is the smallest in the whole workshop.
  claim if old @job is none and @job is some(job) and job.recipient is :customer(_) {
    uses_smallest_pieces(job.layout.order, @stock.pieces + job.layout.taken, job.layout.marks)
  }

  // For the rail he takes no pinned scrap, and the smallest piece among the rest.
  claim if old @job is none and @job is some(job) and job.recipient is :peg(_) {
    pinned(job.layout.taken).size == 0
      and uses_smallest_pieces(
        job.layout.order,
        not_pinned(@stock.pieces + job.layout.taken),
        job.layout.marks,
      )
  }

  // Nothing is hung but what he has just sewn for that peg, and nothing is hung over another.
  claim every peg: Peg {
    if @hanging[peg] is some(garment) and (old @hanging)[peg] != garment {
      (old @hanging)[peg] is none and sewn_for(peg, old @job, @job) == garment
    }
  }

  // A pinned scrap leaves the basket only to be cut, and the offcut that takes its pin comes back.
  claim if old @job is none and @job is some(job) {
    is_permutation(pinned(@stock.pieces + job.layout.taken), pinned(old @stock.pieces))
      and job.layout.uses_all_taken()
  } else {
    pinned(@stock.pieces) == pinned(old @stock.pieces) + pins_back(old @stock.table, @stock.table)
  }

  // He doesn't stay idle while an order fits.
  claim if old @job is none and @job is none {
    every customer in @bench { customer.missing is not none }
  }

  // A deal stays as it was agreed, on the bench and as he takes it, and isn't repeated or kept once
  // it's paid. The only new one is that of a visitor who has just been quoted the going price.
  claim every deal: Customer {
    @unpaid(deal) + times_settled(deal, old @job, @job)
      <= (old self).unpaid(deal) + if @is_on_offer(deal) { 1 } else { 0 }
  }

  // Nobody leaves before their time is up, except with their order or a rail garment just like it.
  claim every deal: Customer {
    if deal.leaves_at > @now {
      @unpaid(deal) + times_settled(deal, old @job, @job)
        >= (old self).unpaid(deal) - if @taken_unhung(old @job) == deal.order { 1 } else { 0 }
    }
  }

  // He finishes what he starts, and a customer pays then. So does one who takes a rail garment
  // before it's hung. All else that he earns is for what leaves the rail, or a coin for mending.
  claim if old @job is some(was) and @job is some(job) { job.recipient == was.recipient }
  claim if @taken_unhung(old @job) is some(order) {
    any deal: Customer {
      deal.order == order
        and @waiting(deal) < (old self).waiting(deal) + if @is_on_offer(deal) { 1 } else { 0 }
        and @has_earned(old @takings.earned + deal.price + @paid_by_visitors(old @hanging))
    }
  } else {
    @has_earned(old @takings.earned + fee(old @job, @job) + @paid_by_visitors(old @hanging))
  }

  // Nobody is stuck for good. A job always moves on, and without one he mends his way to 100 coins.
  claim @now == old @now + 1
  claim if old @job is some(was) and @job is some(job) { is_further_on(job, was) }
  claim if old @job is none and @job is none and @now % 15 == 0 and @coins < 100 {
    @takings.earned == old @takings.earned + @paid_by_visitors(old @hanging) + 1
  }

  // The porter takes coins only at dawn, for a standing order, and leaves cloth for them.
  claim if @takings.spent != old @takings.spent {
    @now % ticks_per_day == 0
      and not @standing_orders.is_empty()
      and @stock.bought > old @stock.bought
  }

  // Cloth goes to waste only as he clears the table, and `carry_on` tells of that.
  claim if old @stock.table is none or @stock.table is not none { @stock.waste == old @stock.waste }

  // Cloth never comes free, and the books never forget any that was bought.
  claim if @takings.spent == old @takings.spent { @stock.bought == old @stock.bought }

  @now += 1

  // Anyone whose time is up goes first, so that the porter brings nothing for them.
  @lose_impatient_customers()
  if @now % ticks_per_day == 0 { @start_day() }

  var rng = random.stream(@seed, @now)
  if rng.chance(@visitors_per_day() / F64(ticks_per_day)) {
    @greet(Visitor.random(edit rng, @festival(), @names_present()))
  }

  // The proof takes stock here, since only visitors have acted so far, and only he acts below.
  spec greeted = self
  prove every deal: Customer {
    @unpaid(deal) <= (old self).unpaid(deal) + if @is_on_offer(deal) { 1 } else { 0 }
  }

  prove @takings.earned == old @takings.earned + @paid_by_visitors(old @hanging)
  if @job is none { @start_job() } else { @carry_on() }
  if @is_mending() and @now % ticks_per_mend == 0 { @earn(1) }
  prove every deal: Customer { @is_on_offer(deal) == greeted.is_on_offer(deal) }
  proof same_sales(greeted, self, old @hanging)
  prove if @taken_unhung(old @job) is some(order) {
    greeted.bench.find_where(customer => customer.order == order) is some(seat)
      and @waiting(greeted.bench[seat].deal()) < greeted.waiting(greeted.bench[seat].deal())
  }
}

// Says that he has earned this much in all, and at most a coin more, if one for mending is due.
spec fn Workshop.has_earned(self, total: Int) -> Bool {
  0 <= @takings.earned - total <= if @job is none and @now % 15 == 0 { 1 } else { 0 }
}

// The price of all that hung on the rail `before`, and has gone.
spec fn Workshop.paid_by_visitors(self, before: Rail) -> Int {
  range_list(0, peg_count).sum(peg => {
    if before[peg] is some(garment) and @hanging[peg] is none {
      @rail_price(garment.order)
    } else {
      0
    }
  })
}

proof fn same_sales(one: Workshop, other: Workshop, before: Rail) {
  require identical(one.prices, other.prices)
  require every peg: Peg {
    before[peg] is none or one.hanging[peg] == other.hanging[peg]
  }

  claim one.paid_by_visitors(before) == other.paid_by_visitors(before)
}
