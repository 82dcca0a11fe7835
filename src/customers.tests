test "the quote is the price for a medium garment in indigo, and varies with size and fabric" {
  expect quote(Order(:shirt, :medium, :cloth(:indigo)), 60) == 60
  expect quote(Order(:shirt, :small, :cloth(:calico)), 60) == 41
  expect quote(Order(:shirt, :large, :cloth(:wax)), 60) == 90
  expect quote(Order(:quilt, :medium, :scraps), 60) == 60
  expect quote(Order(:bag, :small, :cloth(:calico)), 1) == 1
}

test "the share that's shown is the share of visitors who agree" {
  price = each(40, 60, 80, 100)
  festival: Festival? = each(none, Festival.mango_fair)
  var rng = random.new(7)
  visitors = List
    .filled_by(3000, _ => Visitor.random(edit rng, festival))
    .filter(one => one.order.garment is :shirt)
  agreeing = 100 * visitors.count(one => one.agrees_to(price)) / visitors.size
  expect (agreeing - share_agreeing(:shirt, price, festival)).abs() <= 4
}

test "patchwork is asked for in scraps, and nothing else is" (seed: u64) {
  var rng = random.new(seed)
  order = Visitor.random(edit rng, each(none, some(each(Festival.all)))).order
  expect order.garment.is_patchwork == (order.material is :scraps)
}

test "about half of a festival's visitors want what it's known for" {
  var rng = random.new(7)
  orders = List.filled_by(1000, _ => Visitor.random(edit rng, :harvest_market).order)
  expect 480
    <= orders.count(order => order.garment is :bag and order.material == :cloth(:wax))
    <= 580
}
