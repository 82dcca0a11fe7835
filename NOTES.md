# Notes

## Open questions about the spec
- **Does cloth that hasn't been cut count as a "kept scrap"?** The sum can't come out otherwise, so
  it does. The books show it on a line of its own.
- **Is a piece "suitable" if the panel fits it, or only if the rest of the order then fits too?**
  Here it's if the panel fits. He tries every way to turn the panels and to order the cuts, but
  never passes over a smaller piece, so he may refuse an order that a cleverer cutter could fit. In
  1,080 weeks of play, that was about 1 in 20 of the patchwork orders that left with no place, and 1
  in 500 of the others. The alternative is to use a larger piece when nothing else would do.
- **Should he try every piece of the smallest area?** He tries only one, so age can decide as well
  as shape. A medium purse is refused from calico 3×2, mango 2×3 and mango 6×2, but taken if the
  small mango is the oldest. That was 1 in 300 of those patchwork orders. Trying them all would keep
  every rule below, but the search would grow much faster with the basket.
- **Should what's left of a pinned scrap keep its pin?** It doesn't. If all the others in a full
  basket are pinned, he may cut 2×2 from a pinned 13×4, throw out 11×4 and keep 2×2. A strict rule
  for keeping scraps can do the same. The alternative is to pin the larger offcut.
- **Should the porter count cloth that's on the table?** He doesn't, so he brings a bolt if the only
  one is being cut at dawn, however much of it will come back.
- **Should the workshop be saved, and run while the program is closed?** It's saved, since an idle
  game is played over many sittings. Time stands still while it's closed.

## Rules that must always hold
1. No cloth appears or vanishes. Panels, kept cloth and waste add up exactly to what I bought.
2. He accepts an order only when every panel has a place of its own: the right size, in the right
   cloth, with the stripes running the required way.
3. Every cut goes straight from one edge of a piece to the opposite edge.
4. Each panel comes from the smallest piece that suits it.
5. He never throws out a scrap that I've pinned.
6. A customer pays the price that was agreed, once. I'm never in debt, and never stuck for good.
7. My saved workshop is never damaged or replaced by a new one.

## Other rules that a player would notice
- A square is 10 cm, and a bolt is 24 long and 10 wide. Stripes run along its length.
- What's left of a bolt stays on the shelf if it has its full width and is at least 6 long. Anything
  else is a scrap.
- He cuts the largest panel first. Of pieces with the same area, he takes one that's on the table,
  and otherwise the oldest. On cloth without stripes, a panel may be turned either way.
- He has one order at a time, and cloth isn't set aside for those who wait. So "every panel fits"
  is true of each order alone, given what will be left of the cloth that's being cut.
- Patchwork comes only from scraps, and each patch is in another fabric than the one cut before it.
- A pin doesn't stop him from cutting a scrap, and what's left of it isn't pinned.
- The rule for keeping scraps applies only to new offcuts. A new game keeps them all.
- The bench has five seats. A customer waits for a day and a half, but never leaves once he starts.
- The selection keeps to the customer or scrap that the player chose as the list changes. If that
  one goes, the mark fades, and the next x, p or n only says so. Scraps that are exactly alike may
  stand in for one another.
- A price is from 1 to 999, and is for a medium garment. The quote varies with size and fabric, and
  is fixed when the customer sits down.
- A day is 30 seconds at normal speed. Weeks 2, 5, 8 and so on are festivals, with two and a half
  times the visitors, who pay more. Half of them want the festival's own garment.
- Cloth prices change each Monday. A festival's own fabric is dear during it.
- A standing order brings one bolt at dawn, if there's less than half a bolt on the shelf or a
  customer is held up, and if it can be paid for.
- While he has no order and the player has under 100 coins, he mends clothes for 20 coins a day.
- A new game has 150 coins, a bolt of indigo and one customer. The books count that bolt as bought.
- In a window that's too small, the game goes on unseen and every key still works.
- When the week and the coins leave no room for the game's name, the header shortens it to "Tailor".
- The game is saved every 10 seconds and at the end. It won't start if the save is damaged or is
  a symbolic link, or if another copy has that folder open. The folder itself may be a link.
- If its folder is moved while the game runs, the saves go with it. If the folder is deleted, the
  game says that it can't save, and never saves in another of the same name.
