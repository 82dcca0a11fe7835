// Ready-made garments: the pegs' labels, what he sews ahead, and unpicking.
part of workshop

pub const peg_count = 6

// Pegs are counted from 0.
pub type Peg = Int where 0 <= it < peg_count

// The garment that hangs on each peg, as it was cut.
pub type Rail = [Layout?; peg_count]

// What the player wants on a peg. `missing` is a panel that he has no place for.
pub data Label { order: Order, missing: Part? = none }

// A peg that's `ready` waits only for its turn.
pub type PegStatus =
  | hanging(Order)
  | making(Order)
  | unlabeled
  | cloth_is_wanted(Material)
  | no_place(Part)
  | too_few_coins
  | ready

// With none, this clears the label.
pub fn Workshop.set_label(edit self, peg: Peg, order: Order?) {
  claim @labels[peg]?.order == order
  claim every other: Peg {
    other == peg or @labels[other]?.order == (old @labels)[other]?.order
  }

  @labels[peg] = order.map(wanted => Label { order: wanted })
  @review_orders()
}

pub fn Workshop.status_of(self, peg: Peg) -> PegStatus {
  if @hanging[peg] is some(garment) { return :hanging(garment.order) }
  if @job is some(job) and job.recipient == :peg(peg) { return :making(job.layout.order) }

  label = @labels[peg] else return :unlabeled
  material = label.order.material
  if @bench.any(customer => customer.order.material == material) {
    return :cloth_is_wanted(material)
  }

  if label.missing is some(part) { return :no_place(part) }
  if @coins < coin_reserve { :too_few_coins } else { :ready }
}

// Returns the peg that he'd work for, if he had nothing else to do.
pub fn Workshop.next_peg(self) -> Peg? {
  claim if @job is none { @is_next(result) }

  for peg in 0..peg_count {
    if @status_of(peg) is :ready { return peg }
  }

  none
}

fn Workshop.sew_ahead(edit self) {
  proved require @job is none and every customer in @bench { customer.missing is not none }

  claim if (old self).is_reviewed() { Stock.lay_out never failed }
  claim deals(@bench) == deals(old @bench)
  claim pinned(@stock.pieces) == pinned(old @stock.pieces)
  claim if @job is some(job) {
    job.recipient is :peg(peg)
      and (old self).is_next(peg)
      and (old @labels)[peg]?.order == job.layout.order
      and job.stage is :cutting
  } else {
    identical(self, old self) and @is_next(none)
  }

  claim if @job is some(job) {
    uses_smallest_pieces(
      job.layout.order,
      not_pinned(@stock.pieces + job.layout.taken),
      job.layout.marks,
    )
      and pinned(job.layout.taken).size == 0
      and job.layout.uses_all_taken()
  }

  if @next_peg() is some(peg) { @begin_job(:peg(peg)) }
}

// `warning` is the journal's line about the last large scrap that made way, if any did.
pub type Unpicking = done(warning: Text?) | nothing_hangs | too_many_pins

// The panels arrive pinned, so this is refused if the basket can't hold that many more pins.
pub fn Workshop.unpick(edit self, peg: Peg) -> Unpicking {
  claim if (old @hanging)[peg] is some(garment) {
    if (old @stock).can_take(garment, @basket_room()) {
      result is :done(_)
    } else {
      result is :too_many_pins
    }
  } else {
    result is :nothing_hangs
  }

  // The garment leaves its peg just when its panels come back, so it can't be sold or unpicked
  // again.
  claim if result is :done(_) and (old @hanging)[peg] is some(garment) {
    is_changed_to(old @hanging, @hanging, peg, none)
      and is_taken_back(old @stock, @stock, garment, @basket_room())
  } else {
    identical(self, old self)
  }

  // No pinned scrap is lost to make room, and nor is any of the panels.
  claim if result is :done(_) and (old @hanging)[peg] is some(garment) {
    pinned(@stock.pieces) == pinned(old @stock.pieces) + unpicked(garment)
  }

  // Nothing large makes way without a word.
  claim if result is :done(_) and (old @hanging)[peg] is some(garment) {
    @has_told_of((old @stock).displaced_by(garment, @basket_room()))
  }

  // It isn't a sale.
  claim @coins == old @coins and @takings == old @takings and @demand == old @demand

  garment = @hanging[peg] else return :nothing_hangs

  // allow(slow-guard): an order has only a few panels
  lost = @stock.take_back(garment, @basket_room()) else return :too_many_pins
  @note(:plain, "A {garment.order.title()} was unpicked into {garment.marks.size} pinned scraps.")
  @hanging[peg] = none
  @review_orders()
  :done(@tell_of_waste(lost))
}

// The rest of this file is only for claims.

// Says that the peg is empty and labeled, every panel has a place, and nobody wants its cloth.
spec fn Workshop.could_fill(self, peg: Peg) -> Bool {
  @hanging[peg] is none
    and @labels[peg] is some(label)
    and label.missing is none
    and every customer in @bench { customer.order.material != label.order.material }
}

// Says that `chosen` is the first peg that he could fill, or none if he shouldn't sew ahead.
spec fn Workshop.is_next(self, chosen: Peg?) -> Bool {
  if chosen is some(peg) {
    @coins >= 100 and @could_fill(peg) and every earlier in 0..peg { not @could_fill(earlier) }
  } else {
    @coins < 100 or every peg: Peg { not @could_fill(peg) }
  }
}

// Says that this peg now holds `garment`, and the others are as they were.
spec fn is_changed_to(before: Rail, after: Rail, peg: Peg, garment: Layout?) -> Bool {
  after[peg] == garment and every other: Peg { other == peg or after[other] == before[other] }
}
