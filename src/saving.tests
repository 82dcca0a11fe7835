import sim
import system { FakeDisk }

with Fs, Disk, FileInfo, FileControl = FakeDisk.new()

fn busy_workshop() -> Workshop {
  var shop = Workshop(1)
  _ = shop.buy_bolt(:calico) and shop.buy_bolt(:khaki) and shop.buy_bolt(:indigo)
  while shop.takings.orders < 2 or shop.stock.table is none { shop.tick() }
  shop
}

test "a workshop that's saved in the middle of a cut carries on just as it would have" {
  var shop = busy_workshop()
  (folder, _) = open("game")
  folder.save(shop)
  var resumed = load(io.Folder.open_to_read("game")) else panic("nothing was saved")
  for _ in 0..1000 {
    shop.tick()
    resumed.tick()
  }

  expect resumed == shop
}

test "a crash or a failing disk leaves the old save or the new one" {
  (earlier, later) = (Workshop(1), busy_workshop())
  (folder, _) = open("game")
  folder.save(earlier)
  simulate(() => sim.with_crashes(() => {
    folder.save(later) catch _ {}
  }))

  Disk.restart(Sim.below(9))
  found = load(io.Folder.open_to_read("game"))
  expect found == earlier or found == later
}

test "a save that's cut short, or has any byte damaged, is refused" {
  saved = encode(busy_workshop())
  expect decode(saved) is not none
  for at in 0..saved.size {
    var damaged = copy saved
    damaged[at] ^= 1
    expect decode(damaged) is none and decode(saved[..at]) is none
  }
}
