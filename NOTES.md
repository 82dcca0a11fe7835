# Notes

## Rules that must always hold
1. No cloth appears or vanishes. Panels, kept cloth and waste add up exactly to what I bought.
   Cloth that hasn't been cut counts as kept.
2. He accepts an order only when every panel has a place of its own: the right size, in the right
   cloth, with the stripes running the required way.
3. Every cut goes straight from one edge of a piece to the opposite edge.
4. Each panel comes from the smallest piece that suits it. A piece suits a panel if that panel fits
   it, so he never takes a larger one to save an order. For the rail, pinned scraps don't count.
5. A pinned scrap leaves the basket only to be cut for a customer. It's never thrown out or cut for
   the rail, and nor is the offcut that takes its pin. Cutting never adds to the number of pins.
6. The basket never overflows, and no scrap of 30 squares or more goes for lack of room without the
   journal saying so.
7. Unpicking gives back only the panels that the garment was made of, pinned, with their stripes
   running as they did. It's refused, and the garment stays on its peg, when the basket couldn't
   hold them as well as the pinned scraps and each pin that will come back from the table.
8. A customer pays the price that was agreed, once. I'm never in debt, and never stuck for good.
9. He never starts for the rail while a waiting customer's order fits.
10. Every garment begun for the rail is being made, is hanging, or has been either sold or unpicked,
    exactly once. Nothing is sold that he didn't cut and sew.
11. A bolt that nobody is held up for never takes the coins that would have paid, that dawn, for a
    standing order that someone is held up for.
12. My saved workshop is never damaged or replaced by a new one, and while the latest save has
    failed, the screen says so.

## Other rules that a player would notice
These are the ones that neither SPEC.md nor README.md gives.

### Cloth and cutting
- A square is 10 cm, and a bolt is 24 long and 10 wide. Stripes run along its length.
- What's left of a bolt stays on the shelf if it has its full width and is at least 6 long. Anything
  else is a scrap.
- He cuts the largest panel first. Of pieces with the same area, he tries one that's on the table,
  and otherwise the oldest. On cloth without stripes, a panel may be turned either way.
- Patchwork comes only from scraps, and each patch is in another fabric than the one cut before it.
- The rule for keeping scraps applies only to new offcuts. A new game keeps them all.
- A scrap that x or that rule throws out gets no line in the journal. After u, the lines about lost
  scraps follow the one about the unpicking, and the last is also a notice for a few seconds.

### Customers and coins
- A new game has 150 coins, a bolt of indigo and one customer. The books count that bolt as bought.
- The bench has five seats. A customer waits for a day and a half, but never leaves once he starts.
- He has one order at a time, and cloth isn't set aside for those who wait. So "every panel fits" is
  true of each order alone.
- A price is from 1 to 999, and a step that would pass either end stops there. It's for a medium
  garment. The quote varies with size and fabric, and is fixed when the customer sits down.
- A day is 30 seconds at normal speed. Weeks 2, 5, 8 and so on are festivals, with two and a half
  times the visitors, who pay more. Half of them want the festival's own garment.
- Cloth prices change each Monday. A festival's own fabric is dear during it.
- A fabric is running low if the shelf will have less than half a bolt once the table is cleared.
  The porter brings at most one bolt of each a day, if it can be paid for, and those that nobody is
  held up for come in the order of the Cloth page. A peg that lacks cloth doesn't bring him.
- Mending pays 20 coins a day.

### The rail
- The pegs start blank and empty, also in an older save. Each holds one garment.
- There's no khaki shirt, and a uniform is khaki or indigo, on a label as for a customer.
- Leaving the Rail page drops a label that isn't confirmed. Clearing a label counts at once.
- Patchwork has no fabric, so for a peg it may take scraps of one that a waiting customer wants.
- A visitor buys from the rail even if the bench is full. Their fifth and the peddler's third are
  rounded down. The journal tells of every sale.
- The customer who's shown as "being made for the rail" is shown so whether or not their panels fit,
  and the Cloth page doesn't count them as waiting. What they take counts as a rail garment sold.
- u works even while he's busy or the game is paused, and is ignored while a label is being written.
  The panels become the newest scraps. Since a place is kept for a pin that's on the table, an old
  scrap may make way for that offcut a little early.
- A customer counts as lost on giving up or on finding the bench full. Of orders that were lost
  equally often, the Rail page names the one lost latest.

### The screen
- A panel's size is its height by its width as it's worn, on Orders and on the table alike. A
  piece's is its length by its width.
- The selection keeps to the customer or scrap that the player chose as the list changes. If that
  one goes, the mark fades, and the next x, p or n only says so. Scraps that are exactly alike may
  stand in for one another.
- A notice says why x or u was refused on a scrap or a peg, and says to unpin if that would help.
- In a window that's too small, the game goes on unseen. Keys other than q and Ctrl-C, even Ctrl-Z,
  are dropped and don't act later.
- With 256 colors, the leaves are green and the trunk and the table are brown, at any time of day,
  and the five fabrics are easy to tell apart. Only the sky shows the dusk there, and a panel that
  isn't yet sewn shows only its weave. Every panel on the table shows its weave or stripes in
  another color than the cloth behind them, sewn or not, in every fabric.
- No garment on the rail touches the sewing machine, even at a corner.
- Every cut, chalked or made, is drawn unbroken except under the scissors. A name that lies along a
  cut is underlined by it, and takes its color.
- The header shortens the game's name to "Tailor" when the week and the coins need the room, or
  "Not saved" does. The line for notices gives the reason for a failed save whenever it has no other
  notice. In a window that's too small, "Not saved" is the first line.

### Saving
- The game also saves when Ctrl-C or a signal ends it. It won't start if the save is damaged or is a
  symbolic link, or if another copy has that folder open. The folder itself may be a link.
- Time stands still while the game is closed.
- If its folder is moved while the game runs, the saves go with it. If the folder is deleted, the
  game says that it can't save, and never saves in another of the same name.
