// The whole game, and what the player can do to it. Nothing here knows about the screen.
part workshop/tick
part workshop/tick_rules
part workshop/bench
part workshop/porter
part workshop/job
part workshop/journal
part workshop/rail
part workshop/sales
part workshop/shopkeeping

import bytes { Bytes }
import random
import ./calendar { Festival, festival_in, ticks_per_day, week_of }
import ./cloth { Fabric, Piece }
import ./customers { Customer, Price, Visitor, peddlers_offer, quote, ready_made_quote }
import ./demand { Demand }
import ./layout { Layout }
import ./market
import ./orders { Garment, Material, Order, Part }
import ./pins { leftovers, not_pinned, pinned, unpinned }
import ./planner { missing_part, uses_smallest_pieces }
import ./stock {
  KeepRule, Stock, crowded_out, is_taken_back, is_thinned, lengths, put_away, scraps, unpicked,
  with_pin_toggled,
}
import ./tools { Level, Tool }

const starting_coins = 150

pub data Takings { orders: Size = 0, earned: Size = 0, from_patchwork: Size = 0, spent: Size = 0 }

pub type Workshop {
  seed: u64,
  pub readonly now: Size = 0,
  pub readonly coins: Size,
  pub readonly stock: Stock,
  pub readonly keep_rule: KeepRule = KeepRule {},
  // The prices that the player has set.
  prices: Map<Garment, Price> = Map(),
  // The fabrics that a porter brings at dawn, if they're running out or someone is held up for
  // them.
  pub readonly standing_orders: Set<Fabric> = Set(),
  // The tools that have been improved.
  levels: Map<Tool, Level> = Map(),
  pub readonly bench: List<Customer> = [],
  pub readonly job: Job? = none,
  pub readonly takings: Takings = Takings {},
  // What has happened lately, oldest first.
  pub readonly journal: List<Entry> = [],
  pub readonly labels: [Label?; peg_count] = [none; peg_count],
  pub readonly hanging: Rail = [none; peg_count],
  pub readonly demand: Demand = Demand {},
}
  // Every coin is in the books, and the player is never in debt.
  claim @coins == starting_coins + @takings.earned - @takings.spent

  // He only ever works on an order that has a place for every panel.
  claim if @job is some(job) { job.layout.marks.size == job.layout.order.panels.size }

  // It's the order that the customer gave, or it's for a peg that's free.
  claim if @job is some(job) {
    match job.recipient {
      :customer(customer) => job.layout.order == customer.order
      :peg(peg) => @hanging[peg] is none
    }
  }

  // What he's cutting is the cloth that the books say is on the table.
  claim if @job is some(job) and job.stage is :cutting {
    @stock.table == some(job.layout)
  } else {
    @stock.table is none
  }

  // Nothing leaves the bench or a label stale. This isn't a claim on the value, since a save from a
  // version that searched in another way has to load.
  claim every method {
    if (old self).is_reviewed() { @is_reviewed() }
  }

  // The basket never overflows.
  claim every method {
    if (old self).has_room() { @has_room() }
  }

  // Nothing that the player does alters a job or a deal, or repeats one.
  claim every pub method except [tick] {
    @job == old @job and every deal: Customer { @waiting(deal) <= (old self).waiting(deal) }
  }

  // Only x on a peg brings in coins.
  claim every pub method except [tick, sell_to_peddler] { @takings.earned == old @takings.earned }

  // Only x and u on a peg touch what hangs on the rail.
  claim every pub method except [tick, sell_to_peddler, unpick] { @hanging == old @hanging }

  // Only the player changes a label.
  claim every method except [set_label] {
    every peg: Peg { @labels[peg]?.order == (old @labels)[peg]?.order }
  }

  // Only x on a customer sends anyone away.
  claim every pub method except [tick, turn_away] {
    every deal: Customer { @waiting(deal) == (old self).waiting(deal) }
  }

  // Only buying a bolt, unpicking, and p and x on a scrap, touch the cloth.
  claim every pub method except [tick, buy_bolt, unpick, toggle_pin, throw_out] {
    @stock == old @stock
  }

  // Of those, only x and unpicking waste any.
  claim every pub method except [tick, unpick, throw_out] { @stock.waste == old @stock.waste }

  // And only p and unpicking change which scraps are pinned.
  claim every pub method except [tick, unpick, toggle_pin] {
    pinned(@stock.pieces) == pinned(old @stock.pieces)
  }

pub Workshop is Bytes { is_saved = true }

// Says that "every panel fits" is shown for just those orders that he could lay out next, and
// "no place" for just those labels that he couldn't.
pub spec fn Workshop.is_reviewed(self) -> Bool {
  every customer in @bench {
    customer.missing
      == missing_part(customer.order, @stock.after_cutting(@keep_rule, @basket_room()).pieces)
  }
    and every peg: Peg {
      if @labels[peg] is some(label) {
        label.missing == missing_part(
          label.order,
          unpinned(@stock.after_cutting(@keep_rule, @basket_room()).pieces),
        )
      }
    }
}

spec fn Workshop.has_room(self) -> Bool { @stock.fits_in(10 + 5 * @level(:basket)) }

// The same seed brings the same visitors at the same times.
pub fn Workshop.new(seed: u64) -> Workshop {
  claim result.is_reviewed() and result.has_room()

  Workshop { seed, coins: starting_coins, stock: Stock.new() }
}

// A new game has a bolt and a customer already, so there's something to watch from the start.
pub fn Workshop.opening_day(seed: u64) -> Workshop {
  claim result.is_reviewed() and result.has_room()

  var shop = Workshop(seed)
  shop.stock.add_bolt(:indigo)
  shop.greet(Visitor { name: "Abena", order: Order(:shirt, :medium, :cloth(:indigo)), budget: 100 })
  shop
}

pub fn Workshop.festival(self) -> Festival? { festival_in(week_of(@now)) }

// Works out which of the waiting orders and the labels he could take next. Call this whenever they
// or the cloth change, since the search is too slow to repeat for every frame.
pub fn Workshop.review_orders(edit self) {
  claim @is_reviewed()
  claim deals(@bench) == deals(old @bench)

  pieces = @stock.after_cutting(@keep_rule, @basket_room()).pieces
  for edit customer in @bench { customer.missing = missing_part(customer.order, pieces) }

  for_rail = unpinned(pieces)
  for peg in 0..peg_count {
    if edit @labels[peg] is some(label) { label.missing = missing_part(label.order, for_rail) }
  }
}

fn Workshop.spend(edit self, cost: Size) -> Bool {
  if @coins < cost { return false }
  @coins -= cost
  @takings.spent += cost
  true
}

fn Workshop.earn(edit self, pay: Size) {
  @coins += pay
  @takings.earned += pay
}
