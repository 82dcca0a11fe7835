// The game, together with where the player is in its pages and how fast time is passing.
import ./draft { Draft }
import ./screen/paint { Palette }
import ./selection { Selection }
import ./workshop { Peg, Unpicking, Workshop }

pub table Page | title: Str | keys: Str {
  orders       | "Orders"   | "↑↓ choose  n serve next  x turn away"
  cloth        | "Cloth"    | "↑↓ choose  b buy a bolt  s standing order"
  prices       | "Prices"   | "↑↓ choose  ←→ by 1  - + by 5"
  basket       | "Basket"   | "↑↓←→ choose  p pin  x throw out"
  books        | "Books"    | ""
  tools        | "Tools"    | "↑↓ choose  b buy"
  rail         | "Rail"     | "↑↓ peg  enter label  c clear  x peddle  u unpick"
  help         | "Help"     | "1-8 or tab for a page"
}

pub table Speed | ticks_per_beat: Int {
  normal        | 1
  brisk         | 4
  racing        | 16
}

// A key that succeeds takes down a notice on its own topic. No key takes down an `other` one.
pub type Topic = pinned_scrap | rail_refusal | other

// Why the last key did nothing, or some other warning. It's shown for a few seconds.
pub data Notice { text: Text, topic: Topic }

pub data App {
  shop: Workshop,
  page: Page = :help,
  // The selected row of the page.
  row: Size = 0,
  // The selected seat on the bench, and scrap in the basket.
  seat: Selection = Selection {},
  scrap: Selection = Selection {},
  // The label that's being written for the selected peg, until it's confirmed.
  draft: Draft? = none,
  speed: Speed = :normal,
  is_paused: Bool = false,
  // The colors that suit the terminal.
  palette: Palette = :full,
  notice: Notice? = none,
  // Why the latest save failed, if it did.
  save_failure: Text? = none,
}

// Call this ten times a second.
pub fn App.beat(edit self) {
  if @is_paused { return }
  for _ in 0..@speed.ticks_per_beat { @tick() }
}

// The bench and the basket change by themselves, and the selections keep to what was chosen.
fn App.tick(edit self) {
  waiting = @who_is_waiting()
  @following_scrap((edit shop) => shop.tick())
  @seat.follow(waiting, @who_is_waiting())
}

// Old scraps may make way for the panels.
pub fn App.unpick(edit self, peg: Peg) -> Unpicking {
  @following_scrap((edit shop) => shop.unpick(peg))
}

// Makes a change that may move the scraps, and keeps the basket's selection on the chosen one.
fn App.following_scrap<T>(edit self, change: fn(edit Workshop) -> T) -> T {
  // Once the last scrap has gone, `at` is past the end, and the page marks the one before it.
  // That's the one to follow, or else the mark would jump to the next scrap that arrives.
  @scrap.at = @selected_scrap() else 0

  basket = @shop.stock.basket()
  outcome = change(edit @shop)
  @scrap.follow(basket, @shop.stock.basket())
  outcome
}

// A name comes round again, but not with the same time to leave.
fn App.who_is_waiting(self) -> List<(Text, Size)> {
  @shop.bench.map(customer => (customer.name, customer.leaves_at))
}

// A seat may be empty, but the selected scrap is always a real one.
pub fn App.selected_scrap(self) -> Size? {
  count = @shop.stock.basket().size
  if count == 0 { none } else { min(@scrap.at, count - 1) }
}

pub fn App.warn(edit self, take text: Text, topic: Topic = :other) {
  @notice = Notice { text, topic }
}

// A notice on any other topic stays up.
pub fn App.take_down(edit self, topic: Topic) {
  if @notice?.topic == topic { @notice = none }
}

pub fn App.change_speed(edit self) {
  @speed = Speed.all[(Int(@speed) + 1) % Speed.all.size]
  @is_paused = false
}

pub fn App.open(edit self, page: Page) {
  (@page, @row, @draft) = (page, 0, none)
  (@seat, @scrap) = (Selection {}, Selection { at: @scrap.at })
}

// The selection wraps around at either end.
pub fn App.move_row(edit self, step: Int, rows: Int) { @row = (@row + step).floor_mod(rows) }
