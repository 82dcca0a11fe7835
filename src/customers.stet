// Who comes by, what they ask for and what they're willing to pay.
import random { Rng }
import ./calendar { Festival }
import ./cloth { Fabric }
import ./orders { Garment, GarmentSize, Material, Order, Part }

// What the player asks for a medium garment, before the fabric is taken into account.
pub type Price = Int where 1 <= it <= 999

pub fn nearest_price(wanted: Int) -> Price { wanted.clamp(1, 999) }

// `price` is what was agreed for the whole order. `missing` is a panel that he has no place for.
pub data Customer { name: Text, order: Order, price: Size, leaves_at: Size, missing: Part? = none }

// What was agreed with a customer, which is everything but whether the panels fit just now.
pub spec fn Customer.deal(self) -> Customer { Customer { ..self, missing: none } }

// Someone who has asked about an order, and would pay up to `budget` percent of the usual price.
pub data Visitor { name: Text, order: Order, budget: Int }

const names: List<Text> = [
  "Abena", "Amara", "Asha", "Baraka", "Chidi", "Efua", "Fatou", "Imani", "Jabari", "Kofi", "Lamin",
  "Mariam", "Musa", "Neema", "Obi", "Sadio", "Sefu", "Tendai", "Yaw", "Zuri",
]

// Each is as likely as the number of times that it's listed.
const wishes: List<Garment> = [
  :shirt,
  :shirt,
  :shirt,
  :shirt,
  :uniform,
  :uniform,
  :bag,
  :bag,
  :bag,
  :purse,
  :cushion,
  :quilt,
]

const budget_spread = 80

// People spend more freely in a festival week.
fn lowest_budget(festival: Festival?) -> Int {
  if festival is none { 80 } else { 105 }
}

// The visitor won't have the name of anyone who is `present`.
pub fn Visitor.random(edit rng: Rng, festival: Festival?, present: [Text] = []) -> Visitor {
  (garment, fabric): (Garment, Fabric?) = if festival is some(current) and rng.chance(0.5) {
    (current.garment, current.fabric)
  } else {
    (pick(edit rng, wishes), none)
  }

  material: Material = if garment.is_patchwork {
    :scraps
  } else {
    :cloth(fabric else pick(edit rng, fabrics_for(garment)))
  }

  Visitor {
    name: pick(edit rng, names.filter(name => not present.has(name))),
    order: Order(garment, pick(edit rng, GarmentSize.all), material),
    budget: lowest_budget(festival) + rng.below(budget_spread),
  }
}

fn fabrics_for(garment: Garment) -> List<Fabric> {
  match garment {
    :uniform => [:khaki, :khaki, :indigo]
    :shirt => [:calico, :indigo, :mango, :wax]
    else => copy Fabric.all
  }
}

pub fn fabrics_asked_for(garment: Garment) -> List<Fabric> {
  Fabric.all.filter(fabric => fabrics_for(garment).has(fabric))
}

fn pick<T: Copy>(edit rng: Rng, choices: [T]) -> T { choices[rng.below(choices.size)] }

pub fn Visitor.agrees_to(self, price: Price) -> Bool { can_afford(@budget, @order.garment, price) }

fn can_afford(budget: Int, garment: Garment, price: Price) -> Bool {
  100 * price <= budget * garment.usual_price
}

// Returns the percentage of visitors who agree to this price.
pub fn share_agreeing(garment: Garment, price: Price, festival: Festival?) -> Int {
  agreeing = List
    .filled_by(budget_spread, step => lowest_budget(festival) + step)
    .count(budget => can_afford(budget, garment, price))
  100 * agreeing / budget_spread
}

// Returns the price of the whole order. Larger sizes and finer fabrics cost more.
pub fn quote(order: Order, price: Price) -> Size {
  fabric_percent = if order.material is :cloth(fabric) { fabric.usual_price + 40 } else { 100 }
  size_percent = 85 + 15 * Int(order.size.ease)
  (price * fabric_percent * size_percent).ceil_div(100 * 100)
}

// A visitor pays a fifth more for not having to wait.
pub fn ready_made_quote(order: Order, price: Price) -> Size {
  to_order = quote(order, price)
  to_order + to_order / 5
}

// The peddler takes no notice of the player's prices.
pub fn peddlers_offer(order: Order) -> Size { quote(order, order.garment.usual_price) / 3 }
