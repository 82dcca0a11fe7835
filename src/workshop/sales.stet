// The ways that a garment is sold, and what each adds to the books and the journal.
part of workshop

// Books counts a sale that `finishes_order`, and the Rail page counts one that `counts_for_rail`.
// `ending` closes its line in the journal.
table Sale       | finishes_order: Bool | counts_for_rail: Bool | tone: Tone | ending: Str {
  made_to_order  | true                 | false                 | :good      | "."
  before_hanging | true                 | true                  | :good      | "."
  off_the_peg    | true                 | true                  | :good      | " from the rail."
  to_peddler     | false                | false                 | :plain     | "."
}

fn Workshop.book_sale(edit self, sale: Sale, buyer: Str, order: Order, price: Size) {
  @earn(price)
  if order.material is :scraps { @takings.from_patchwork += price }
  if sale.finishes_order { @takings.orders += 1 }
  if sale.counts_for_rail { @demand.record(@now, :sold) }
  @note(sale.tone, "{buyer} paid {price} for a {order.title()}{sale.ending}")
}

// Someone who's waiting for just this garment takes it before it's hung.
fn Workshop.finish_for_rail(edit self, peg: Peg, garment: Layout) {
  proved require @job is none and @hanging[peg] is none

  // It's either sold or hung, and not both.
  claim if (old @bench).find_where(customer => customer.order == garment.order) is some(seat) {
    @bench == (old @bench).without(seat)
      and @hanging == old @hanging
      and is_booked(old @takings, @takings, garment.order, (old @bench)[seat].price, orders: 1)
  } else {
    @bench == old @bench
      and @takings == old @takings
      and is_changed_to(old @hanging, @hanging, peg, garment)
  }

  if @first_wanting(garment.order) is some(seat) {
    customer = @bench.remove(seat)
    @book_sale(:before_hanging, customer.name, customer.order, customer.price)
  } else {
    @hanging[peg] = garment
  }
}

// Returns the first peg where this very garment, size and fabric hangs.
fn Workshop.peg_with(self, order: Order) -> Peg? {
  claim if result is some(peg) { @hanging[peg]?.order == order }
  claim every peg: Peg {
    if @hanging[peg]?.order == order { result is some(first) and first <= peg }
  }

  for peg, garment in @hanging {
    if garment?.order == order { return peg }
  }

  none
}

fn Workshop.sell_to_visitor(edit self, peg: Peg, name: Str) {
  garment = @hanging[peg].take() else panic("nothing hangs there")
  order = garment.order
  @book_sale(:off_the_peg, name, order, ready_made_quote(order, @price(order.garment)))
}

// Returns false if nothing hangs there.
pub fn Workshop.sell_to_peddler(edit self, peg: Peg) -> Bool {
  claim result == ((old @hanging)[peg] is not none)
  claim is_changed_to(old @hanging, @hanging, peg, none)
  claim if (old @hanging)[peg]?.order is some(order) {
    is_booked(old @takings, @takings, order, quote(order, order.garment.usual_price) / 3, orders: 0)
  } else {
    @takings == old @takings
  }

  garment = @hanging[peg].take() else return false
  @book_sale(:to_peddler, "A peddler", garment.order, peddlers_offer(garment.order))
  true
}

// The rest of this file is only for claims.

// Says that the books have gained one sale at this price, and this many orders finished.
spec fn is_booked(before: Takings, after: Takings, order: Order, price: Int, orders: Int) -> Bool {
  after.earned == before.earned + price
    and after.from_patchwork
      == before.from_patchwork + if order.material is :scraps { price } else { 0 }
    and after.orders == before.orders + orders
    and after.spent == before.spent
}

spec fn Workshop.rail_price(self, order: Order) -> Int {
  6 * quote(order, @price(order.garment)) / 5
}
