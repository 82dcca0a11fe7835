// The one job that he has at a time: choosing it, cutting and sewing it, and mending without one.
part of workshop

// With fewer coins than this he mends between jobs, and only with this many does he sew ahead.
pub const coin_reserve = 100

const ticks_per_mend = 15

pub type Stage = cutting | sewing

// Who a job is for.
pub type Recipient = customer(Customer) | peg(Peg)

// `progress` is through the current stage, and goes up by `effort_per_panel` for each panel.
pub data Job { recipient: Recipient, layout: Layout, stage: Stage, progress: Size = 0 }

pub Job is Bytes {
  version = 2
  fn upgrade(take old: JobV1) -> Job {
    Job {
      recipient: :customer(old.customer),
      layout: old.layout,
      stage: old.stage,
      progress: old.progress,
    }
  }
}

// A job as it was saved before there was a rail.
data JobV1 { customer: Customer, layout: Layout, stage: Stage, progress: Size = 0 }

pub JobV1 is Bytes

pub fn Job.customer(self) -> Customer? {
  if @recipient is :customer(customer) { customer } else { none }
}

pub const effort_per_panel = 100

pub fn Job.current_panel(self) -> Size { @progress / effort_per_panel }

// Mending needs no cloth, so a player who has spent everything can always start again.
pub fn Workshop.is_mending(self) -> Bool { @job is none and @coins < coin_reserve }

fn Workshop.start_job(edit self) {
  require @job is none

  claim every deal: Customer { @unpaid(deal) == (old self).unpaid(deal) }

  // He never starts for the rail while a waiting customer's order fits the cloth that he has.
  claim if (old self).is_reviewed() and @job is some(job) and job.recipient is :peg(_) {
    every customer in old @bench { missing_part(customer.order, old @stock.pieces) is not none }
  }

  @take_next_order()
  if @job is none { @sew_ahead() }
}

// He takes the first order on the bench that he can find a place for.
fn Workshop.take_next_order(edit self) {
  require @job is none

  claim if (old self).is_reviewed() { Stock.lay_out never failed }
  claim every deal: Customer { @unpaid(deal) == (old self).unpaid(deal) }

  claim if @job is some(job) {
    job.recipient is :customer(_)
      and uses_smallest_pieces(job.layout.order, @stock.pieces + job.layout.taken, job.layout.marks)
      and is_permutation(pinned(@stock.pieces + job.layout.taken), pinned(old @stock.pieces))
      and job.layout.uses_all_taken()
  } else {
    identical(self, old self) and every customer in @bench { customer.missing is not none }
  }

  seat = @bench.find_where(customer => customer.missing is none) else return
  @begin_job(:customer(@bench.remove(seat)))
}

// Takes the cloth to the table, for an order that the last review found a place for.
fn Workshop.begin_job(edit self, take recipient: Recipient) {
  proved require @job is none and if recipient is :peg(peg) { @hanging[peg] is none }

  order = match recipient {
    :customer(customer) => customer.order
    :peg(peg) => @labels[peg]?.order else panic("the peg has no label")
  }

  @stock.lay_out(order, skips_pinned: recipient is :peg(_)) catch _ {
    panic("the orders weren't reviewed after the cloth changed")
  }

  layout = @stock.table else panic("nothing was laid out")
  @job = Job { recipient, layout, stage: :cutting }
  @review_orders()
}

fn Workshop.carry_on(edit self) {
  require @job is not none

  // The agreed price is paid when the job ends, and at no other time.
  claim @coins - old @coins == @takings.earned - old @takings.earned
  claim if @taken_unhung(old @job) is some(order) {
    (old @bench).find_where(customer => customer.order == order) is some(seat)
      and @bench == (old @bench).without(seat)
      and @takings.earned == old @takings.earned + (old @bench)[seat].price
  } else {
    @bench == old @bench and @takings.earned == old @takings.earned + fee(old @job, @job)
  }

  claim every deal: Customer {
    @unpaid(deal) + times_settled(deal, old @job, @job) <= (old self).unpaid(deal)
  }

  // A job ends only with its sewing. If it's for a peg and nobody takes it, it's hung there.
  claim if @job is none { old @job is some(was) and was.stage is :sewing }
  claim every peg: Peg {
    @hanging[peg]
      == if @taken_unhung(old @job) is none {
        sewn_for(peg, old @job, @job) else (old @hanging)[peg]
      } else {
        (old @hanging)[peg]
      }
  }

  claim if @job is some(job) {
    old @job is some(was) and job.recipient == was.recipient and is_further_on(job, was)
  }

  // The offcuts are put away by the player's rule, in the basket that the player has.
  claim if old @stock.table is some(layout) and @stock.table is none {
    is_thinned(
      old @stock.pieces + put_away(leftovers(layout), @keep_rule),
      @stock.pieces,
      @basket_room(),
    )
  } else {
    @stock.pieces == old @stock.pieces and @stock.waste == old @stock.waste
  }

  // Nothing large is crowded out without a word.
  claim if old @stock.table is some(layout) and @stock.table is none {
    @has_told_of(
      crowded_out(old @stock.pieces + put_away(leftovers(layout), @keep_rule), @basket_room())
    )
  }

  claim pinned(@stock.pieces)
    == pinned(old @stock.pieces) + pins_back(old @stock.table, @stock.table)

  var job = @job else panic("he has no job")
  job.progress += @effect(if job.stage is :cutting { :shears } else { :treadle })
  if job.progress < effort_per_panel * job.layout.marks.size {
    @job = job
  } else if job.stage is :cutting {
    lost = @stock.clear_table(@keep_rule, @basket_room())
    @job = Job { ..job, stage: :sewing, progress: 0 }
    _ = @tell_of_waste(lost)
  } else {
    @job = none
    match job.recipient {
      :customer(customer) =>
        @book_sale(:made_to_order, customer.name, customer.order, customer.price)
      :peg(peg) => @finish_for_rail(peg, job.layout)
    }
  }
}

// The rest of this file is only for claims.

spec fn is_further_on(job: Job, was: Job) -> Bool {
  job.layout == was.layout
    and if job.stage == was.stage {
      was.progress < job.progress < effort_per_panel * job.layout.marks.size
    } else {
      job.stage is :sewing
    }
}

// What falls due when his job goes from `before` to `after`.
spec fn fee(before: Job?, after: Job?) -> Int {
  if before is some(job) and after is none and job.recipient is :customer(customer) {
    customer.price
  } else {
    0
  }
}

spec fn times_settled(deal: Customer, before: Job?, after: Job?) -> Int {
  if before is some(job)
      and after is none
      and job.recipient is :customer(customer)
      and customer.deal() == deal {
    1
  } else {
    0
  }
}

// The garment whose sewing for this peg ends when his job goes from `before` to `after`.
spec fn sewn_for(peg: Peg, before: Job?, after: Job?) -> Layout? {
  if before is some(job) and after is none and job.recipient == :peg(peg) and job.stage is :sewing {
    job.layout
  } else {
    none
  }
}

// What he was making for a peg in the job `before`, if that's over and the peg is still empty.
spec fn Workshop.taken_unhung(self, before: Job?) -> Order? {
  if before is some(job) and @job is none and job.recipient is :peg(peg) and @hanging[peg] is none {
    job.layout.order
  } else {
    none
  }
}

// The pinned offcuts that come back when the table goes from `before` to `after`.
spec fn pins_back(before: Layout?, after: Layout?) -> [Piece] {
  if before is some(layout) and after is none { pinned(leftovers(layout)) } else { [] }
}
