// Ready-made garments: what he sews ahead, and how it's sold.
part of workshop

pub const peg_count = 6

// Pegs are counted from 0.
pub type Peg = Int where 0 <= it < peg_count

// What the player wants on a peg. `missing` is a panel that he has no place for.
pub data Label { order: Order, missing: Part? = none }

// A peg that's `ready` waits only for its turn.
pub type PegStatus =
  | hanging(Order)
  | making(Order)
  | unlabeled
  | cloth_is_wanted(Material)
  | no_place(Part)
  | too_few_coins
  | ready

// With none, this clears the label.
pub fn Workshop.set_label(edit self, peg: Peg, order: Order?) {
  @labels[peg] = order.map(wanted => Label { order: wanted })
  @review_orders()
}

pub fn Workshop.status_of(self, peg: Peg) -> PegStatus {
  if @hanging[peg] is some(garment) { return :hanging(garment.order) }
  if @job is some(job) and job.recipient == :peg(peg) { return :making(job.layout.order) }

  label = @labels[peg] else return :unlabeled
  material = label.order.material
  if @bench.any(customer => customer.order.material == material) {
    return :cloth_is_wanted(material)
  }

  if label.missing is some(part) { return :no_place(part) }
  if @coins < mends_below_coins { :too_few_coins } else { :ready }
}

// Returns the peg that he'd work for, if he had nothing else to do.
pub fn Workshop.next_peg(self) -> Peg? {
  for peg in 0..peg_count {
    if @status_of(peg) is :ready { return peg }
  }

  none
}

fn Workshop.sew_ahead(edit self) {
  require @job is none

  peg = @next_peg() else return
  label = @labels[peg] else panic("the peg has no label")
  @stock.lay_out(label.order, spares_pins: true) catch _ {
    panic("the labels weren't reviewed after the cloth changed")
  }

  layout = @stock.table else panic("nothing was laid out")
  @job = Job { recipient: :peg(peg), layout, stage: :cutting }
  @review_orders()
}
