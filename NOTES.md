# Notes

## Open questions about the spec
- **Does cloth that hasn't been cut count as a "kept scrap"?** The sum can't come out otherwise, so
  it does. The books show it on a line of its own.
- **Is a piece "suitable" if the panel fits it, or only if the rest of the order then fits too?**
  Here it's if the panel fits. He tries every way to turn the panels and to order the cuts, but
  never passes over a smaller piece, so he may refuse an order that a cleverer cutter could fit.
- **Should the workshop be saved, and run while the program is closed?** It's saved, since an idle
  game is played over many sittings. Time stands still while it's closed.

## Rules that must always hold
1. No cloth appears or vanishes. Panels, kept cloth and waste add up exactly to what I bought.
2. He accepts an order only when every panel has a place of its own: the right size, in the right
   cloth, with the stripes running the required way.
3. Every cut goes straight from one edge of a piece to the opposite edge.
4. Each panel comes from the smallest piece that suits it.
5. He never throws out a scrap that I've pinned.
6. A customer pays the price that was agreed, once. I'm never in debt, and never stuck for good.
7. My saved workshop is never damaged or replaced by a new one.
