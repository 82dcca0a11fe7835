// The visitors who come by, and the customers who wait on the bench.
part of workshop

pub const bench_seats = 5
pub const patience = ticks_per_day * 3 / 2
const usual_visitors_per_day = 3.3
const festival_rush = 2.5

// Returns the visitor who comes by in this tick, if any does.
fn Workshop.passer_by(self) -> Visitor? {
  var rng = random.stream(@seed, @now)
  if not rng.chance(@visitors_per_day() / F64(ticks_per_day)) { return none }
  Visitor.random(edit rng, @festival(), @names_present())
}

fn Workshop.visitors_per_day(self) -> F64 {
  usual_visitors_per_day * F64(@effect(:sign)) / 100.0
    * if @festival() is none { 1.0 } else { festival_rush }
}

fn Workshop.names_present(self) -> List<Text> {
  var names = @bench.map(customer => customer.name)
  if @job?.customer() is some(served) { names.push(served.name) }
  names
}

fn Workshop.greet(edit self, visitor: Visitor) {
  claim every deal: Customer { @waiting(deal) >= (old self).waiting(deal) }
  claim every deal: Customer {
    @waiting(deal) <= (old self).waiting(deal) + if @is_on_offer(deal) { 1 } else { 0 }
  }

  // One who agrees buys from the first peg that has just their order, and doesn't sit down too.
  claim if visitor.agrees_to(@price(visitor.order.garment))
      and (old self).peg_with(visitor.order) is some(peg) {
    is_changed_to(old @hanging, @hanging, peg, none)
      and is_booked(old @takings, @takings, visitor.order, @rail_price(visitor.order), orders: 1)
      and @bench == old @bench
  } else {
    @hanging == old @hanging and @takings == old @takings
  }

  claim @takings.earned == old @takings.earned + @paid_by_visitors(old @hanging)

  (name, order) = (visitor.name, visitor.order)
  asked = @price(order.garment)
  price = quote(order, asked)
  if not visitor.agrees_to(asked) {
    @note(:plain, "{name} thought {price} too dear for a {order.title()}.")
  } else if @peg_with(order) is some(peg) {
    @sell_to_visitor(peg, name)
  } else if @bench.size >= bench_seats {
    @demand.record(@now, :lost(order))
    @note(:bad, "{name} saw that the bench was full, and walked on.")
  } else {
    @bench.push(Customer { name, order, price, leaves_at: @now + patience })
    @review_orders()
  }
}

fn Workshop.lose_impatient_customers(edit self) {
  claim @bench == (old @bench).filter(customer => customer.leaves_at > @now)
  claim every deal: Customer { @waiting(deal) <= (old self).waiting(deal) }
  claim every deal: Customer {
    if deal.leaves_at > @now { @waiting(deal) == (old self).waiting(deal) }
  }

  while @bench.find_where(customer => customer.leaves_at <= @now) is some(seat) {
    invariant @bench.filter(customer => customer.leaves_at > @now)
      == (old @bench).filter(customer => customer.leaves_at > @now)

    gone = @bench.remove(seat)
    @demand.record(@now, :lost(gone.order))
    @note(:bad, "{gone.name} gave up waiting for a {gone.order.title()}.")
  }
}

pub fn Workshop.move_to_front(edit self, seat: Size) {
  require seat < @bench.size

  customer = @bench.remove(seat)
  @bench.insert(0, customer)
}

pub fn Workshop.turn_away(edit self, seat: Size) {
  require seat < @bench.size

  claim @bench == (old @bench).without(seat)

  customer = @bench.remove(seat)
  @note(:plain, "{customer.name} was told to try another day.")
}

fn Workshop.first_wanting(self, order: Order) -> Size? {
  @bench.find_where(customer => customer.order == order)
}

// A customer who's `held_up` needs more cloth, since he has no place for that panel.
pub type SeatStatus = fits | being_made_for_rail | held_up(Part)

// The first to want the garment that he's making for a peg will take it, and so needs no cloth.
pub fn Workshop.status_of_seat(self, seat: Size) -> SeatStatus {
  if @job is some(job) and job.recipient is :peg(_) and @first_wanting(job.layout.order) == seat {
    return :being_made_for_rail
  }

  if @bench[seat].missing is some(part) { :held_up(part) } else { :fits }
}

// Returns how many customers are held up for this fabric.
pub fn Workshop.held_up_for(self, fabric: Fabric) -> Int {
  @held_up_fabrics().count(each => each == fabric)
}

// Returns the fabric of each customer who's held up for one, in the bench's order.
fn Workshop.held_up_fabrics(self) -> List<Fabric> {
  claim every fabric: Fabric { result.has(fabric) == @is_anyone_held_up_for(fabric) }

  var fabrics = List<Fabric>()
  for seat, customer in @bench {
    if @status_of_seat(seat) is not :held_up(_) { continue }
    if customer.order.material is :cloth(fabric) { fabrics.push(fabric) }
  }

  fabrics
}

// The rest of this file is only for claims.

// Says that someone on the bench has no place in this fabric, and isn't the first to want the
// garment that he's making for the rail.
spec fn Workshop.is_anyone_held_up_for(self, fabric: Fabric) -> Bool {
  any seat in 0..@bench.size {
    order = @bench[seat].order
    order.material == :cloth(fabric)
      and @bench[seat].missing is not none
      and not (@job is some(job)
        and job.recipient is :peg(_)
        and job.layout.order == order
        and every earlier in 0..seat { @bench[earlier].order != order })
  }
}

spec fn deals(bench: [Customer]) -> [Customer] { bench.map(customer => customer.deal()) }

// How many on the bench have this deal.
spec fn Workshop.waiting(self, deal: Customer) -> Int { deals(@bench).count_of(deal) }

// How many have this deal, on the bench or being served.
spec fn Workshop.unpaid(self, deal: Customer) -> Int {
  @waiting(deal)
    + if @job is some(job) and job.recipient is :customer(customer) and customer.deal() == deal {
      1
    } else {
      0
    }
}

// Says that a visitor who sat down now would get these terms.
spec fn Workshop.is_on_offer(self, deal: Customer) -> Bool {
  deal.leaves_at == @now + patience and deal.price == quote(deal.order, @price(deal.order.garment))
}
