// What happens by itself as time passes.
part of workshop

const usual_visitors_per_day = 3.3
const festival_rush = 2.5
pub const patience = ticks_per_day * 3 / 2
const cutting_speed = 8
const sewing_speed = 12

pub fn Workshop.tick(edit self) {
  @now += 1
  if @now % ticks_per_day == 0 { @start_day() }
  @lose_impatient_customers()

  var rng = random.stream(@seed, @now)
  if rng.chance(@visitors_per_day() / F64(ticks_per_day)) {
    @greet(Visitor.random(edit rng, @festival()))
  }

  if @job is none { @take_next_order() } else { @carry_on() }
}

fn Workshop.visitors_per_day(self) -> F64 {
  usual_visitors_per_day * if @festival() is none { 1.0 } else { festival_rush }
}

fn Workshop.start_day(edit self) {
  if @now % (7 * ticks_per_day) == 0 and @festival() is some(festival) {
    @note(:good, "{festival.title} begins, and the road is full of people.")
  }
}

fn Workshop.lose_impatient_customers(edit self) {
  while @bench.find_where(customer => customer.leaves_at <= @now) is some(seat) {
    gone = @bench.remove(seat)
    @note(:bad, "{gone.name} gave up waiting for a {gone.order.title()}.")
  }
}

fn Workshop.greet(edit self, visitor: Visitor) {
  (name, order) = (visitor.name, visitor.order)
  asked = @price(order.garment)
  price = quote(order, asked)
  if not visitor.agrees_to(asked) {
    @note(:plain, "{name} thought {price} too dear for a {order.title()}.")
  } else if @bench.size >= bench_seats {
    @note(:bad, "{name} saw that the bench was full, and walked on.")
  } else {
    @bench.push(Customer { name, order, price, leaves_at: @now + patience })
    @review_bench()
  }
}

// He takes the first order on the bench that he can find a place for.
fn Workshop.take_next_order(edit self) {
  require @job is none

  seat = @bench.find_where(customer => customer.missing is none) else return
  @stock.lay_out(@bench[seat].order) catch _ {
    panic("the bench wasn't reviewed after the cloth changed")
  }

  layout = @stock.table else panic("nothing was laid out")
  @job = Job { customer: @bench.remove(seat), layout, stage: :cutting }
  @review_bench()
}

fn Workshop.carry_on(edit self) {
  // The agreed price is paid when the job ends, and at no other time.
  claim @coins
    == old @coins + if old @job is some(was) and @job is none { was.customer.price } else { 0 }
  claim if @job is some(job) { old @job is some(was) and job.customer == was.customer }

  var job = @job else return
  job.progress += if job.stage is :cutting { cutting_speed } else { sewing_speed }
  if job.progress < effort_per_panel * job.layout.marks.size {
    @job = job
  } else if job.stage is :cutting {
    layout = @stock.clear_table(@keep_rule, @basket_room())
    @job = Job { customer: job.customer, layout, stage: :sewing }
  } else {
    @job = none
    @earn(job.customer.price)
    @takings.orders += 1
    if job.customer.order.material is :scraps { @takings.from_patchwork += job.customer.price }
    @note(
      :good,
      "{job.customer.name} paid {job.customer.price} for a {job.customer.order.title()}.",
    )
  }
}
