// Ready-made garments: what he sews ahead, and how it's sold.
part of workshop

pub const peg_count = 6

// Pegs are counted from 0.
pub type Peg = Int where 0 <= it < peg_count

// What the player wants on a peg. `missing` is a panel that he has no place for.
pub data Label { order: Order, missing: Part? = none }

// A peg that's `ready` waits only for its turn.
pub type PegStatus =
  | hanging(Order)
  | making(Order)
  | unlabeled
  | cloth_is_wanted(Material)
  | no_place(Part)
  | too_few_coins
  | ready

// With none, this clears the label.
pub fn Workshop.set_label(edit self, peg: Peg, order: Order?) {
  @labels[peg] = order.map(wanted => Label { order: wanted })
  @review_orders()
}

pub fn Workshop.status_of(self, peg: Peg) -> PegStatus {
  if @hanging[peg] is some(garment) { return :hanging(garment.order) }
  if @job is some(job) and job.recipient == :peg(peg) { return :making(job.layout.order) }

  label = @labels[peg] else return :unlabeled
  material = label.order.material
  if @bench.any(customer => customer.order.material == material) {
    return :cloth_is_wanted(material)
  }

  if label.missing is some(part) { return :no_place(part) }
  if @coins < mends_below_coins { :too_few_coins } else { :ready }
}

// Returns the peg that he'd work for, if he had nothing else to do.
pub fn Workshop.next_peg(self) -> Peg? {
  for peg in 0..peg_count {
    if @status_of(peg) is :ready { return peg }
  }

  none
}

fn Workshop.sew_ahead(edit self) {
  require @job is none

  peg = @next_peg() else return
  label = @labels[peg] else panic("the peg has no label")
  @stock.lay_out(label.order, spares_pins: true) catch _ {
    panic("the labels weren't reviewed after the cloth changed")
  }

  layout = @stock.table else panic("nothing was laid out")
  @job = Job { recipient: :peg(peg), layout, stage: :cutting }
  @review_orders()
}

// Someone who's waiting for just this garment takes it before it's hung.
fn Workshop.finish_for_rail(edit self, peg: Peg, take garment: Layout) {
  if @bench.find_where(customer => customer.order == garment.order) is some(seat) {
    customer = @bench.remove(seat)
    @hand_over(customer)
    @demand.record(@now, :sold)
  } else {
    @hanging[peg] = garment
  }
}

// Returns the first peg where this very garment, size and fabric hangs.
fn Workshop.peg_with(self, order: Order) -> Peg? {
  for peg, garment in @hanging {
    if garment?.order == order { return peg }
  }

  none
}

fn Workshop.sell_to_visitor(edit self, peg: Peg, name: Str) {
  garment = @hanging[peg].take() else panic("nothing hangs there")
  order = garment.order
  price = ready_made_quote(order, @price(order.garment))
  @book_sale(order, price)
  @takings.orders += 1
  @demand.record(@now, :sold)
  @note(:good, "{name} paid {price} for a {order.title()} from the rail.")
}

// Returns false if nothing hangs there.
pub fn Workshop.sell_to_peddler(edit self, peg: Peg) -> Bool {
  garment = @hanging[peg].take() else return false
  price = peddlers_offer(garment.order)
  @book_sale(garment.order, price)
  @note(:plain, "A peddler paid {price} for a {garment.order.title()}.")
  true
}
