// What's claimed of every tick, by subject. `was` is the workshop before the tick, and `self` is
// the workshop after it. Nothing here runs.
part of workshop

// For a customer, the smallest piece is the smallest in the whole workshop. For the rail he takes
// no pinned scrap, and the smallest piece among the rest.
spec fn Workshop.took_smallest_pieces(self, was: Workshop) -> Bool {
  if was.job is none and @job is some(job) {
    (layout, cloth) = (job.layout, @stock.pieces + job.layout.taken)
    match job.recipient {
      :customer(_) => uses_smallest_pieces(layout.order, cloth, layout.marks)
      :peg(_) => pinned(layout.taken).size == 0
        and uses_smallest_pieces(layout.order, not_pinned(cloth), layout.marks)
    }
  } else {
    true
  }
}

// A pinned scrap leaves the basket only to be cut, and the offcut that takes its pin comes back.
spec fn Workshop.kept_pins(self, was: Workshop) -> Bool {
  if was.job is none and @job is some(job) {
    is_permutation(pinned(@stock.pieces + job.layout.taken), pinned(was.stock.pieces))
      and job.layout.uses_all_taken()
  } else {
    pinned(@stock.pieces) == pinned(was.stock.pieces) + pins_back(was.stock.table, @stock.table)
  }
}

// Cloth goes to waste only as he clears the table, and `carry_on` tells of that.
spec fn Workshop.wasted_only_at_table(self, was: Workshop) -> Bool {
  if was.stock.table is none or @stock.table is not none { @stock.waste == was.stock.waste }
}

// Cloth never comes free, and the books never forget any that was bought. The porter takes coins
// only at dawn, for a standing order, and leaves cloth for them.
spec fn Workshop.paid_only_for_cloth(self, was: Workshop) -> Bool {
  if @takings.spent == was.takings.spent {
    @stock.bought == was.stock.bought
  } else {
    @now % ticks_per_day == 0
      and not @standing_orders.is_empty()
      and @stock.bought > was.stock.bought
  }
}

// A deal stays as it was agreed, on the bench and as he takes it, and isn't repeated or kept once
// it's paid. The only new one is that of a visitor who has just been quoted the going price.
spec fn Workshop.kept_deals(self, was: Workshop) -> Bool {
  every deal: Customer {
    @unpaid(deal) + times_settled(deal, was.job, @job)
      <= was.unpaid(deal) + if @is_on_offer(deal) { 1 } else { 0 }
  }
}

// Nobody leaves before their time is up, except with their order or a rail garment just like it.
spec fn Workshop.lost_nobody_early(self, was: Workshop) -> Bool {
  every deal: Customer {
    if deal.leaves_at > @now {
      @unpaid(deal) + times_settled(deal, was.job, @job)
        >= was.unpaid(deal) - if @taken_unhung(was.job) == deal.order { 1 } else { 0 }
    }
  }
}

// A customer pays when he finishes, and so does one who takes a rail garment before it's hung. All
// else that he earns is for what leaves the rail, or a coin for mending.
spec fn Workshop.earned_what_was_due(self, was: Workshop) -> Bool {
  if @taken_unhung(was.job) is some(order) {
    any deal: Customer {
      deal.order == order
        and @waiting(deal) < was.waiting(deal) + if @is_on_offer(deal) { 1 } else { 0 }
        and @has_earned(was.takings.earned + deal.price + @paid_by_visitors(was.hanging))
    }
  } else {
    @has_earned(was.takings.earned + fee(was.job, @job) + @paid_by_visitors(was.hanging))
  }
}

// Nothing is hung but what he has just sewn for that peg, and nothing is hung over another.
spec fn Workshop.hung_only_what_he_sewed(self, was: Workshop) -> Bool {
  every peg: Peg {
    if @hanging[peg] is some(garment) and was.hanging[peg] != garment {
      was.hanging[peg] is none and sewn_for(peg, was.job, @job) == garment
    }
  }
}

// He finishes what he starts, and a job always moves on.
spec fn Workshop.moved_job_on(self, was: Workshop) -> Bool {
  if was.job is some(earlier) and @job is some(job) {
    job.recipient == earlier.recipient and is_further_on(job, earlier)
  }
}

// He doesn't stay idle while an order fits. Nobody is stuck for good, since without a job he mends
// his way to 100 coins.
spec fn Workshop.idled_only_without_work(self, was: Workshop) -> Bool {
  if was.job is none and @job is none {
    every customer in @bench { customer.missing is not none }
      and if @now % 15 == 0 and @coins < 100 {
        @takings.earned == was.takings.earned + @paid_by_visitors(was.hanging) + 1
      }
  }
}

// Says that he has earned this much in all, and at most a coin more, if one for mending is due.
spec fn Workshop.has_earned(self, total: Int) -> Bool {
  0 <= @takings.earned - total <= if @job is none and @now % 15 == 0 { 1 } else { 0 }
}

// The price of all that hung on the rail `before`, and has gone.
spec fn Workshop.paid_by_visitors(self, before: Rail) -> Int {
  range_list(0, peg_count).sum(peg => {
    if before[peg] is some(garment) and @hanging[peg] is none {
      @rail_price(garment.order)
    } else {
      0
    }
  })
}

proof fn same_sales(one: Workshop, other: Workshop, before: Rail) {
  require identical(one.prices, other.prices)
  require every peg: Peg {
    before[peg] is none or one.hanging[peg] == other.hanging[peg]
  }

  claim one.paid_by_visitors(before) == other.paid_by_visitors(before)
}
