# Reviews

## 2027-01-07, of 98129ce
No bug found.

**What I tried**
- Play: eight games of 27 weeks with random keys on every page, and the built program at 80×24, with
  keys held down, a paste, Ctrl-Z, and windows from 0×0 to 1000×300.
- Unpicking: every label, unpicked and made again without a cut, and every shirt, uniform and bag,
  unpicked for each size that's no larger. Also a second u, a full basket, and u during a cut.
- Saves: empty, zeroed, cut short, doubled, replaced and deleted; a pipe or a folder in its place;
  linked, nested and oddly named folders; a second copy through a link; piped input and output; four
  signals; and a closed or stalled terminal. Saves from four earlier versions open and play on.
- Speed: the slowest search that I could find took 1 ms, for a quilt with 500 bolts in stock.

**For the owner to decide.** I saw each of these. Most are deliberate, but a player could mind them.
1. Unpicking can throw out a valuable scrap without a word. With an unpinned wax print 20×9 and four
   newer 1×1 scraps in a basket of ten, unpicking a shirt wastes the 20×9. The journal tells only of
   the six new scraps, and it can't be undone. While he's cutting a pinned scrap, the same happens
   with just three 1×1 scraps, and the basket then holds only nine.
2. A basket of ten can't take a second shirt until some of the first one's panels are unpinned. This
   is the open question in NOTES.md.
3. The porter can bring a bolt for a customer who doesn't need it. With a standing order for wax
   print, he starts a large wax shirt for the rail from the only bolt, just before dawn. Someone sits
   down for that very shirt and is shown as "no place for a back". The porter brings a bolt for 95,
   and the customer then takes the rail's shirt.
4. Patchwork for the rail can use up what a waiting customer needs. With someone held up for an
   indigo shirt, he cuts an unpinned indigo 7×5, which would do for its front, for a purse's patch.
5. The scraps' ages can lose an order. A medium purse is refused from calico 3×2, mango 2×3 and
   mango 6×2, oldest first, but is taken if the mango 2×3 is the oldest.
6. A backup that's copied over the save while the game runs is overwritten without warning. If the
   folder is deleted, the game says that it can't save, and that sitting can't be kept.
7. There's no last save if SIGTERM or SIGHUP comes while the terminal is open but takes no output.
   I bought a bolt, stopped the terminal's output and sent the signal. The program ended 10 seconds
   later, and the purchase was gone. Only what happened since the last 10-second save is lost.
