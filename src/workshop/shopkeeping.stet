// How the player keeps shop: setting prices, buying cloth and tools, and tending the basket.
part of workshop

pub fn Workshop.price(self, garment: Garment) -> Price {
  @prices.get(garment) else garment.usual_price
}

pub fn Workshop.set_price(edit self, garment: Garment, price: Price) {
  claim @price(garment) == price

  // A price that has been agreed stands.
  claim @bench == old @bench and @job == old @job

  @prices[garment] = price
}

pub fn Workshop.bolt_price(self, fabric: Fabric) -> Size {
  market.bolt_price(@seed, week_of(@now), fabric)
}

// Returns false if there aren't enough coins.
pub fn Workshop.buy_bolt(edit self, fabric: Fabric) -> Bool {
  claim result == (old @coins >= (old self).bolt_price(fabric))
  claim @coins == old @coins - if result { (old self).bolt_price(fabric) } else { 0 }
  claim @stock.bought == old @stock.bought + if result { 240 } else { 0 }
  claim if result {
    @stock.pieces == old @stock.pieces + [Piece { fabric, length: 24, width: 10 }]
  } else {
    @stock == old @stock
  }

  // What he can earn by mending is always enough to start again.
  claim if fabric is :calico and old @coins >= 100 { result }

  if not @spend(@bolt_price(fabric)) { return false }
  @stock.add_bolt(fabric)
  @review_orders()
  true
}

pub fn Workshop.level(self, tool: Tool) -> Level { @levels.get(tool) else 0 }

fn Workshop.effect(self, tool: Tool) -> Size { tool.effect(@level(tool)) }

// Returns false if there aren't enough coins, or the tool is at its top level.
pub fn Workshop.improve(edit self, tool: Tool) -> Bool {
  cost = tool.cost(@level(tool)) else return false
  if not @spend(cost) { return false }
  @levels[tool] = @level(tool) + 1
  @review_orders()
  true
}

pub fn Workshop.basket_room(self) -> Size { @effect(:basket) }

// The rule applies to new offcuts, and leaves what's in the basket alone.
pub fn Workshop.set_keep_rule(edit self, rule: KeepRule) {
  @keep_rule = rule
  @review_orders()
}

// `scrap` is a position in the basket, here and below.
pub fn Workshop.toggle_pin(edit self, scrap: Size) {
  claim scrap < scraps(old @stock.pieces).size
    and scraps(@stock.pieces) == scraps(old @stock.pieces)
      .with_item_at(scrap, with_pin_toggled(scraps(old @stock.pieces)[scrap]))
  claim lengths(@stock.pieces) == lengths(old @stock.pieces)

  @stock.toggle_pin(scrap)
  @review_orders()
}

// Returns false, and leaves the scrap alone, if it's pinned.
pub fn Workshop.throw_out(edit self, scrap: Size) -> Bool {
  claim scrap < scraps(old @stock.pieces).size
    and result == not scraps(old @stock.pieces)[scrap].is_pinned
  claim if result {
    scraps(@stock.pieces) == scraps(old @stock.pieces).without(scrap)
  } else {
    identical(self, old self)
  }

  claim lengths(@stock.pieces) == lengths(old @stock.pieces)

  if not @stock.throw_out(scrap) { return false }
  @review_orders()
  true
}
