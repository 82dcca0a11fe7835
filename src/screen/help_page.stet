// How to play. A new game opens here.
import extra/tui { Frame }
import ./paint { plain, strong }

const advice: [(Str, Str); 7] = [
  ("Orders", "He takes the first one that has a place for every panel."),
  ("Cloth", "Start here: buy a few bolts, and he'll carry on by himself."),
  ("Prices", "Ask more, and fewer will agree. In a festival, they'll pay more."),
  ("Basket", "Keep scraps of several fabrics for patchwork, which is all profit."),
  ("", "Slivers crowd out good scraps. A pinned one* is never thrown out."),
  ("Books", "Every square that you buy ends up as a panel, a scrap or waste."),
  ("Tools", "Spend the profits, so that he can keep up with the next rush."),
]

pub fn draw(edit frame: Frame) {
  for row, (page, line) in advice {
    frame.put(3, row + 1, page, strong)
    frame.put(11, row + 1, line, plain)
  }
}
