// What happens by itself as time passes.
part of workshop

pub fn Workshop.tick(edit self) {
  // Only the player does what x, p and u do.
  claim Stock.throw_out never called and Stock.toggle_pin never called
  claim Stock.take_back never called

  // So he never reaches the panic as he begins a job.
  claim if (old self).is_reviewed() { Stock.lay_out never failed }

  claim @now == old @now + 1

  // These are spelled out in tick_rules.stet.
  claim @took_smallest_pieces(old self)
  claim @kept_pins(old self)
  claim @wasted_only_at_table(old self)
  claim @paid_only_for_cloth(old self)
  claim @kept_deals(old self)
  claim @lost_nobody_early(old self)
  claim @earned_what_was_due(old self)
  claim @hung_only_what_he_sewed(old self)
  claim @moved_job_on(old self)
  claim @idled_only_without_work(old self)

  @now += 1

  // Anyone whose time is up goes first, so that the porter brings nothing for them.
  @lose_impatient_customers()
  if @now % ticks_per_day == 0 {
    @announce_festival()
    @bring_standing_orders()
  }

  if @passer_by() is some(visitor) { @greet(visitor) }
  spec greeted = self
  if @job is none { @start_job() } else { @carry_on() }
  if @is_mending() and @now % ticks_per_mend == 0 { @earn(1) }

  // The rest is proof. Only visitors had acted up to `greeted`, and only he has acted since.
  prove every deal: Customer {
    greeted.unpaid(deal) <= (old self).unpaid(deal) + if greeted.is_on_offer(deal) { 1 } else { 0 }
  }

  prove greeted.takings.earned == old @takings.earned + greeted.paid_by_visitors(old @hanging)
  prove every deal: Customer { @is_on_offer(deal) == greeted.is_on_offer(deal) }
  proof same_sales(greeted, self, old @hanging)
  prove if @taken_unhung(old @job) is some(order) {
    greeted.bench.find_where(customer => customer.order == order) is some(seat)
      and @waiting(greeted.bench[seat].deal()) < greeted.waiting(greeted.bench[seat].deal())
  }
}

fn Workshop.announce_festival(edit self) {
  if @now % (7 * ticks_per_day) == 0 and @festival() is some(festival) {
    @note(:good, "{festival.title} begins, and the road is full of people.")
  }
}
