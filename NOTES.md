# Notes

## Open questions about the spec
None.

## Rules that must always hold
1. No cloth appears or vanishes. Panels, kept cloth and waste add up exactly to what I bought.
   Cloth that hasn't been cut counts as kept.
2. He accepts an order only when every panel has a place of its own: the right size, in the right
   cloth, with the stripes running the required way.
3. Every cut goes straight from one edge of a piece to the opposite edge.
4. Each panel comes from the smallest piece that suits it. A piece suits a panel if that panel fits
   it, so he never takes a larger one to save an order. For the rail, pinned scraps don't count.
5. He never throws out a scrap that I've pinned, or the offcut that takes over its pin. An unpicked
   panel counts as one that I've pinned.
6. Cutting never adds to the number of pins, and the basket never overflows.
7. A customer pays the price that was agreed, once. I'm never in debt, and never stuck for good.
8. My saved workshop is never damaged or replaced by a new one.
9. Every garment begun for the rail is being made, is hanging, or has been either sold or unpicked,
   exactly once. Nothing is sold that he didn't cut and sew.
10. He never cuts a pinned scrap for the rail, and never starts for the rail while a waiting
    customer's order fits.
11. Unpicking gives back only the panels that the garment was made of, with their stripes running as
    they did.
12. u is refused, and the garment stays on its peg, when the basket couldn't hold its panels as well
    as the scraps that are pinned. A place is kept for each pin that will come back from the table.
13. No scrap of 30 squares or more goes for lack of room without the journal saying so.
14. A bolt that nobody is held up for never takes the coins that would have paid, that dawn, for a
    standing order that someone is held up for.
15. While the latest save has failed, the screen says so.

## Other rules that a player would notice
- A square is 10 cm, and a bolt is 24 long and 10 wide. Stripes run along its length.
- What's left of a bolt stays on the shelf if it has its full width and is at least 6 long. Anything
  else is a scrap.
- He cuts the largest panel first. Of pieces with the same area, he tries just one: one that's on
  the table, and otherwise the oldest. On cloth without stripes, a panel may be turned either way.
- A panel's size is its height by its width as it's worn, on Orders and on the table alike. A
  piece's is its length by its width.
- He has one order at a time, and cloth isn't set aside for those who wait. So "every panel fits"
  is true of each order alone, given what will be left of the cloth that's being cut.
- Patchwork comes only from scraps, and each patch is in another fabric than the one cut before it.
- For a customer, a pin has no effect on which piece he picks, or how he cuts it. Once the whole
  order is cut, each pinned scrap passes its pin to its largest offcut that's at least 2 squares
  both ways, whatever the rule for keeping scraps says. Of two with the same area, it's the one
  that's longer along the bolt. If no offcut is 2 both ways, the pin ends. The other offcuts come
  back like any others.
- x leaves a pinned scrap alone, and says to unpin it first.
- Each scrap of 30 squares or more that goes for lack of room gets its own line in the journal,
  oldest first. Smaller ones, and those that x or the rule throws out, get none. After u, the lines
  follow the one about the unpicking, and the last is also shown as a notice for a few seconds.
- The rule for keeping scraps applies only to new offcuts. A new game keeps them all.
- The bench has five seats. A customer waits for a day and a half, but never leaves once he starts.
- The selection keeps to the customer or scrap that the player chose as the list changes. If that
  one goes, the mark fades, and the next x, p or n only says so. Scraps that are exactly alike may
  stand in for one another.
- A price is from 1 to 999, and a step that would pass either end stops there. It's for a medium
  garment. The quote varies with size and fabric, and is fixed when the customer sits down.
- A day is 30 seconds at normal speed. Weeks 2, 5, 8 and so on are festivals, with two and a half
  times the visitors, who pay more. Half of them want the festival's own garment.
- Cloth prices change each Monday. A festival's own fabric is dear during it.
- A standing order brings one bolt at dawn, if the shelf will have less than half a bolt once the
  table is cleared or a customer is held up, and if it can be paid for. The porter first brings
  those that customers are held up for, in the order of the bench, and then the others in the order
  of the Cloth page. Someone who gives up at that very dawn isn't held up.
- While he has no job and the player has under 100 coins, he mends clothes for 20 coins a day.
- The rail has six pegs, which start blank and empty, also in an older save. Each holds one garment.
  A label is anything that a customer could ask for, so there's no khaki shirt, and a uniform is
  khaki or indigo. It counts only once it's confirmed. Changing or clearing it leaves alone what
  hangs there or is being made for it, and no sale or unpicking changes it.
- With no job, no order that fits and at least 100 coins, he works for the first empty, labeled peg
  whose every panel has a place. He skips a peg whose fabric a waiting customer wants, and patchwork
  while anyone waits for patchwork. He finishes even if a customer comes.
- Patchwork has no fabric, so it may take scraps of one that a waiting customer wants. A peg that
  lacks cloth doesn't bring the porter, as a customer who's held up does.
- Leaving the Rail page drops a label that isn't confirmed. Clearing a label counts at once.
- A visitor who agrees to the price, and finds that very order hanging, buys it at once from the
  first such peg, even if the bench is full. They pay today's quote and a fifth, rounded down.
- A rail garment that someone is waiting for when it's finished goes to the first such customer on
  the bench, at the price that they agreed. It counts as a rail garment sold. While it's being made,
  Orders shows "being made for the rail" for that customer, whether or not their panels fit, and
  they aren't held up, either on the Cloth page or for the porter.
- The peddler pays a third of the quote at the usual price, rounded down. That counts in coins
  earned and in "by patchwork", but isn't an order finished. The journal tells of every sale.
- u unpicks the chosen peg's garment at once and for nothing, even while he's busy or the game is
  paused. It's ignored while a label is being written, and says so if nothing hangs there.
- Each unpicked panel becomes one pinned scrap, with the fabric, length and width that it was cut
  with, whatever the rule for keeping scraps says. They're the newest, in the order that he cut
  them, and the oldest unpinned scraps make way. Books no longer counts them as panels. It isn't a
  sale, so no coins or counts change, but the journal tells of it.
- When u is refused for too many pins, the page says to unpin some. Since a place is kept for a pin
  on the table, an old scrap may make way for that offcut a little early.
- The Rail page counts, for this week and last, the rail garments sold to customers and the
  customers who gave up or found the bench full. It names the order lost most often, and of several,
  the one lost latest.
- A new game has 150 coins, a bolt of indigo and one customer. The books count that bolt as bought.
- In a window that's too small, the game goes on unseen, and only q and Ctrl-C work. Other keys,
  even Ctrl-Z, are dropped and don't act later.
- With 256 colors, the leaves are green and the trunk and the table are brown, at any time of day,
  and the five fabrics are easy to tell apart. Only the sky shows the dusk there, and a panel that
  isn't yet sewn shows only its weave. Every panel on the table shows its weave or stripes in
  another color than the cloth behind them, sewn or not, in every fabric.
- No garment on the rail touches the sewing machine, even at a corner.
- Every cut, chalked or made, is drawn unbroken except under the scissors. A name that lies along a
  cut is underlined by it, and takes its color.
- When the week and the coins leave no room for the game's name, the header shortens it to "Tailor".
- Time stands still while the game is closed.
- The game is saved every 10 seconds and at the end. It won't start if the save is damaged or is
  a symbolic link, or if another copy has that folder open. The folder itself may be a link.
- From a failed save until one succeeds, the header says "Not saved" beside the shortened name, and
  the line for notices gives the reason whenever it has no other. In a window that's too small,
  "Not saved" is the first line.
- If its folder is moved while the game runs, the saves go with it. If the folder is deleted, the
  game says that it can't save, and never saves in another of the same name.
