# Tailor Under the Mango Tree

An idle workshop for the terminal, where every garment is cut from real rectangles of cloth. You buy
the cloth, set the prices and choose which scraps to keep. The tailor takes any order that he can
find room for, and cuts and sews it as you watch. Stock up before festival weeks, and keep a good
basket, since patchwork costs nothing but scraps.

    stet build
    tmp/main              # saves in ~/.local/state/mango-tailor, or under $XDG_STATE_HOME
    tmp/main second-game  # saves in that folder instead

It needs a terminal of at least 80×24, and looks best in full color.

| Key | Page | There you can |
|-|-|-|
| 1 | Orders | see whose panels fit, serve someone next (n) or turn them away (x) |
| 2 | Cloth | buy a bolt (b), or have a porter keep a fabric in stock (s) |
| 3 | Prices | change a price by 1 (← →) or by 5 (- +) |
| 4 | Basket | pin a scrap (p), throw it out (x), or say how small a scrap he should keep (← →) |
| 5 | Books | see where every square of cloth has gone |
| 6 | Tools | buy (b) a deeper basket, faster tools or a better sign |
| 7 | Help | read a few lines of advice |

The arrows or h j k l choose, Tab turns the page, Space pauses, f changes the speed and q quits.

## What's proved
- Panels, kept cloth (in the basket, on the shelf and on the table) and waste always add up exactly
  to the cloth bought.
- He works only on an order whose every panel has a place. Each is the right size, in the right
  fabric, with its stripes the required way, on a piece that was in stock, and overlaps no other.
- Each panel is freed by cuts that go from edge to edge of a loose piece.
- When he marks a panel, no smaller piece on the table or in stock would have suited it.
- Putting scraps away never loses a pinned one.
- Finishing an order pays its agreed price, and changing your prices doesn't alter one that's been
  agreed. Your coins are what you started with, plus earnings, less spending, and never negative.

## What's only tested
- That he finds a layout. Any shirt, uniform or bag fits on one new bolt, but he may refuse an order
  that a cleverer cutter could fit.
- Which scraps are kept, the basket's limit, and that "every panel fits" is up to date.
- Quotes, festivals, the porter, and that a player with nothing can earn a bolt by mending.
- That the screen shows what's really happening.
- That a save survives a crash, and that a damaged one is refused and left alone.
