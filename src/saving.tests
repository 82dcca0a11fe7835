import sim
import system { FakeDisk }
import ./demand { Summary }
import ./helpers { pinned_piece }
import ./workshop { Takings }

with Fs, Disk, FileInfo, FileControl = FakeDisk.new()

fn busy_workshop() -> Workshop {
  var shop = Workshop(1)
  _ = shop.buy_bolt(:calico) and shop.buy_bolt(:khaki) and shop.buy_bolt(:indigo)
  while shop.takings.orders < 2 or shop.stock.table is none { shop.tick() }
  shop
}

test "a workshop that's saved in the middle of a cut carries on just as it would have" {
  var shop = busy_workshop()
  (folder, _) = open("game")
  folder.save(shop)
  var resumed = load(io.Folder.open_to_read("game")) else panic("nothing was saved")
  for _ in 0..1000 {
    shop.tick()
    resumed.tick()
  }

  expect resumed == shop
}

test "a crash or a failing disk leaves the old save or the new one" {
  (earlier, later) = (Workshop(1), busy_workshop())
  (folder, _) = open("game")
  folder.save(earlier)
  simulate(() => sim.with_crashes(() => {
    folder.save(later) catch _ {}
  }))

  Disk.restart(Sim.below(9))
  found = load(io.Folder.open_to_read("game"))
  expect found == earlier or found == later
}

test "a save that's cut short, or has any byte damaged, is refused" {
  saved = encode(busy_workshop())
  expect decode(saved) is not none
  for at in 0..saved.size {
    var damaged = copy saved
    damaged[at] ^= 1
    expect decode(damaged) is none and decode(saved[..at]) is none
  }
}

// The last version without a rail wrote this, in the middle of a cut, and gave the figures below
// once its porter was made to go by the bench.
const before_the_rail: [u8] = embed "before_the_rail.save"

test "a save from before the rail has the same customers, cuts and coins for six more weeks" {
  var shop = decode(before_the_rail) else panic("it didn't open")
  expect shop.job?.stage == :cutting and shop.job?.current_panel() == 2
  expect shop.job?.customer()?.name == "Sefu"
  expect shop.labels == [none; 6] and shop.hanging == [none; 6]
  expect shop.demand.summary(shop.now) == Summary { sold: 0, lost: 0, most_lost: none }

  var history: u32 = 0
  for _ in 0..12_600 {
    shop.tick()
    waiting = shop.bench.map(each => (each.name, each.order.title(), each.price))
    history = crc.crc32(history, "{shop.coins} {waiting}")
    history = crc.crc32(history, bytes.encode(shop.stock))
  }

  expect shop.takings == Takings { orders: 102, earned: 5860, from_patchwork: 737, spent: 3650 }
  expect history == 3_199_282_160
}

// The last version that couldn't unpick wrote this. A purse hangs on peg 4, and one has been sold.
const before_unpicking: [u8] = embed "before_unpicking.save"

test "a purse from an older save is unpicked into its own patches, and stays unpicked" {
  var shop = decode(before_unpicking) else panic("it didn't open")
  expect shop.takings.from_patchwork == 6 and shop.unpick(3) == :done(none)
  (folder, _) = open("game")
  folder.save(shop)

  resumed = load(io.Folder.open_to_read("game")) else panic("nothing was saved")
  expect resumed.stock.basket()
    == [pinned_piece(:calico, 2, 2), pinned_piece(:khaki, 2, 2), pinned_piece(:calico, 2, 2)]
  expect resumed.hanging[3] is none and resumed.takings.from_patchwork == 6
}
