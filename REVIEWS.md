# Reviews

## 2027-01-07, of 98129ce
No bug found.

**What I tried**
- Play: eight games of 27 weeks with random keys on every page, and the built program at 80×24, with
  keys held down, a paste, Ctrl-Z, and windows from 0×0 to 1000×300.
- Unpicking: every label, unpicked and made again without a cut, and every shirt, uniform and bag,
  unpicked for each size that's no larger. Also a second u, a full basket, and u during a cut.
- Saves: empty, zeroed, cut short, doubled, replaced and deleted; a pipe or a folder in its place;
  linked, nested and oddly named folders; a second copy through a link; piped input and output; four
  signals; and a closed or stalled terminal. Saves from four earlier versions open and play on.
- Speed: the slowest search that I could find took 1 ms, for a quilt with 500 bolts in stock.

**For the owner to decide.** I saw each of these. Most are deliberate, but a player could mind them.
1. Unpicking can throw out a valuable scrap without a word. With an unpinned wax print 20×9 and four
   newer 1×1 scraps in a basket of ten, unpicking a shirt wastes the 20×9. The journal tells only of
   the six new scraps, and it can't be undone. While he's cutting a pinned scrap, the same happens
   with just three 1×1 scraps, and the basket then holds only nine.
2. A basket of ten can't take a second shirt until some of the first one's panels are unpinned. This
   is the open question in NOTES.md.
3. The porter can bring a bolt for a customer who doesn't need it. With a standing order for wax
   print, he starts a large wax shirt for the rail from the only bolt, just before dawn. Someone sits
   down for that very shirt and is shown as "no place for a back". The porter brings a bolt for 95,
   and the customer then takes the rail's shirt.
4. Patchwork for the rail can use up what a waiting customer needs. With someone held up for an
   indigo shirt, he cuts an unpinned indigo 7×5, which would do for its front, for a purse's patch.
5. The scraps' ages can lose an order. A medium purse is refused from calico 3×2, mango 2×3 and
   mango 6×2, oldest first, but is taken if the mango 2×3 is the oldest.
6. A backup that's copied over the save while the game runs is overwritten without warning. If the
   folder is deleted, the game says that it can't save, and that sitting can't be kept.
7. There's no last save if SIGTERM or SIGHUP comes while the terminal is open but takes no output.
   I bought a bolt, stopped the terminal's output and sent the signal. The program ended 10 seconds
   later, and the purchase was gone. Only what happened since the last 10-second save is lost.

## 2027-01-07, of 421f15a
No bug found. The code is the same as in the review above, so I looked where that one didn't.

**What I tried**
- Colors: a month's play each in full color, 256 and 16, with about 700 screens of each searched for
  marks that can't be seen. I also started it with NO_COLOR, other TERMs and the C locale.
- Idle play: four games of 2,100 weeks, with standing orders and extreme prices or rules for scraps.
  The shelf didn't pile up, and the save was under 9 KB at each check. In 60 shorter games, a new
  bolt made the order fit in each of 11,397 checks of a customer who was held up.
- Numbers: over 1,200 weeks, the visitors, the festival rush, the best sign and the share who agree
  to a price match what the pages and NOTES.md say.
- Job control: Ctrl-Z and then bg, kill, exit, a closed terminal or a smaller window; SIGSTOP; and a
  link of 10 KB a second. Each kept the last purchase.
- Failing saves: a file size limit, errors from fsync, rename and the lock, SIGKILL just before the
  rename, a hard-linked backup, and eight copies started at once. No save was damaged.
- Starting and keys: odd arguments, an empty or unset HOME, keypad and function keys, and bad UTF-8.

**For the owner to decide.** I saw each of these. None breaks a rule, but a player could mind them.
1. Unpicking a garment that isn't selling can get you another at once, since the peg keeps its
   label. With two indigo bolts and 100 coins, I let him hang a medium shirt and unpicked it. On the
   next tick he began the same shirt from other cloth, and unpicking that one was refused for too
   many pins. Neither Help nor README.md says to clear the label first.
2. Most of a new bolt can be wasted without a word. A large indigo bag leaves a 16×9, which is a
   scrap. With ten pins in a basket of ten, 159 of the bolt's 240 squares went to waste, and the
   journal told only of the sale. With room in the basket the 16×9 is kept, but the porter doesn't
   count it, and brings another bolt.
3. The porter goes by the order of the Cloth page, and not by who's waiting. With 100 coins, an empty
   shelf and standing orders for calico and wax print, someone is held up for a wax shirt. He brings
   calico for 45, which leaves too little for the wax at 95, and the customer gives up.
4. In a window that's too small, nothing says that saves are failing. I ran it at 60×24 for 22
   seconds with saves that couldn't be written, and heard of it only after q, when that sitting was
   lost. In a large window the warning shows for 4 seconds in every 10.
5. A relative XDG_STATE_HOME gives another game in each directory. With it set to `state`, I saved
   in one directory, and got a new game in the next. The XDG standard says to ignore such a value.
6. With 256 colors, a sewn mango stripe collar loses its stripes, and a sewn khaki sleeve its weave,
   since thread and ground come out the same. With 16 colors the table and the trunk are bright red.
7. f also ends a pause, which no page or document says.
8. Esc and a key within about 50 ms are both dropped. So Esc and then u, if they arrive together,
   leave the label open and unpick nothing.
