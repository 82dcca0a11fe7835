// How to play. A new game opens here.
import extra/tui { Frame }
import ./paint { plain, strong }

const advice: [(Str, Str); 8] = [
  ("Orders", "He takes the first one that has a place for every panel."),
  ("Cloth", "Start here: buy a few bolts, and he'll carry on by himself."),
  ("Prices", "Ask more, and fewer will agree. In a festival, they'll pay more."),
  ("Basket", "Keep varied scraps for patchwork. A pin* saves one for customers."),
  ("Books", "Every square that you buy ends up as a panel, a scrap or waste."),
  ("Tools", "Spend the profits, so that he can keep up with the next rush."),
  ("Rail", "With 100 coins, he sews for labeled pegs. Visitors pay a fifth more."),
  ("", "A peddler pays only a third of the usual quote. u unpicks to scraps."),
]

pub fn draw(edit frame: Frame) {
  for row, (page, line) in advice {
    frame.put(3, row, page, strong)
    frame.put(11, row, line, plain)
  }
}
