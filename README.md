# Tailor Under the Mango Tree

This is an idle game for the terminal. A tailor works at a pedal sewing machine outdoors, and cuts
every garment from real rectangles of cloth as you watch. You buy the cloth, set the prices and
choose which scraps to keep, and he carries on by himself. The shapes that are left over decide
which orders he can take next. To do well, stock up before festival weeks and keep a varied basket,
since patchwork costs nothing but scraps.

## A first sitting
You need Stet, and a terminal of at least 80×24. The game looks best in full color, and also suits
256 colors. From the top of this project, build it and start a game in a new folder:

    stet build
    tmp/main first-game

1. Press **Space** straight away, to pause. The game has opened on the Help page with `150 coins`,
   and the table says `Abena's medium indigo stripe shirt, for 60`.
2. Press **2** for the Cloth page, and **b** to buy a bolt of calico. You now have `110 coins`, and
   the page begins like this:
   ```
     A bolt is 24×10   Price         On the shelf   Waiting   Standing order
   ▸ calico        ·      40         24 long                  no
   ```
3. Press **1** for the Orders page, and **Space** to carry on. He cuts six panels and sews them,
   which takes about 13 seconds. You then have `170 coins`, and the journal at the foot of the page
   says `Abena paid 60 for a medium indigo stripe shirt.` Other customers come by at random.
4. Press **5** for the Books page. The panels, the cloth that's kept and the waste add up to your
   two bolts, so the last line is `= bought              480`.
5. Press **q** to save and quit. Run `tmp/main first-game` again to carry on from there.

## How to play
The arrows, or h j k l, choose a row or change a value. Tab turns the page, Space pauses and q
quits. Press f to change the speed, which also ends a pause.

| Key | Page | There you can |
|-|-|-|
| 1 | Orders | see whose panels fit, serve someone next (n) or turn them away (x) |
| 2 | Cloth | buy a bolt (b), or give a standing order for a fabric (s) |
| 3 | Prices | change a price by 1 (← →) or by 5 (- +) |
| 4 | Basket | pin a scrap (p), throw out one that isn't pinned (x), or say how small a scrap he should keep (← →) |
| 5 | Books | see where every square of cloth has gone |
| 6 | Tools | buy (b) a deeper basket, faster tools or a better sign |
| 7 | Rail | label a peg (Enter), clear its label (c), sell its garment to a peddler (x) or unpick it (u) |
| 8 | Help | read a few lines of advice |

### Orders and cloth
Visitors who agree to your price sit down on the bench, and he takes the first order that has a
place for every panel. He cuts each panel from the smallest piece that it fits, and of pieces with
the same area he tries just one. So he may refuse an order that could be cut. If he has no job and
you have under 100 coins, he mends clothes for a little money.

A customer is held up when one of their panels has no place. If you give a standing order for a
fabric, a porter brings a bolt at dawn when it's running low or someone is held up for it. He first
brings what customers are held up for, in the order of the bench, and then the others. He passes
over someone who gives up at that very dawn.

### Scraps and pins
Offcuts go into the basket, and he makes patchwork from them. When the basket is full, the oldest
unpinned scraps go to waste, and the journal tells of each that has 30 squares or more.

Pin a scrap to save it for customers. It's never thrown out, and he doesn't cut it for the rail. For
a customer he cuts it like any other piece. Once the whole order is cut, the pin passes to that
scrap's largest offcut that's at least 2 squares both ways, or to the longer along the bolt of two
with the same area. That offcut is kept whatever your rule for keeping scraps says. If there's no
such offcut, the pin ends.

### The rail
Label any of the six pegs, and he sews ahead for it. Enter starts a label, ← → choose the garment,
size or fabric, ↑ ↓ change it, and Enter confirms it. Esc leaves the old label as it was. To help
you choose, the page shows how many rail garments customers bought this week and last, how many
customers were lost, and the order that was lost most often.

When he has no job, no order on the bench fits and you have at least 100 coins, he works for the
first empty peg whose panels all have a place. He skips one whose fabric a waiting customer wants,
and patchwork while anyone waits for that. Once he has begun, he finishes, even if a customer comes
or you change the label.

| Who buys | When | For |
|-|-|-|
| A visitor who agrees to your price | at once, if just what they want is hanging | today's quote and a fifth more |
| A customer on the bench | as he finishes just what they're waiting for | the price that they agreed |
| The peddler | when you press x | a third of the quote at the usual price |

The first customer who wants just what he's making for a peg shows "being made for the rail" on
Orders. They aren't held up, so the porter brings nothing for them.

### Unpicking
Press u to get a hanging garment's cloth back, at once and for nothing. The peg keeps its label, so
clear that with c before you press u, or he may begin the same garment again from other cloth.

Each panel goes into the basket as one pinned scrap, just as he cut it, whatever your rule for
keeping scraps says, and the oldest unpinned scraps make way. If the basket can't hold that many
more pins, the garment stays on its peg until you unpin some scraps or buy a deeper basket.

### Your saved game
The game saves itself every 10 seconds and when you quit. If a save fails, "Not saved" stays at the
top of the screen until one succeeds.

If you name no folder, it saves in ~/.local/state/mango-tailor, or in $XDG_STATE_HOME/mango-tailor
if that variable is set. A relative XDG_STATE_HOME gives you another game in each directory.

Quit before you put back a backup, or the running game will overwrite it. If a signal stops the game
while its terminal takes no output, there's no last save, and what happened since the previous one
is lost.

## What's proved, and what's only tested
A rule that's proved holds in every game. One that's only tested held in the games that were tried.
`stet prove` checks the first kind, and `stet test` the second.

In short, it's proved that the cloth and the coins add up, that every panel has a proper place, and
that pins and agreed prices are honored. The proofs are about the workshop and its save. That each
key does the right thing, and that the screen shows what's happening, is only tested. It isn't
proved that the game never crashes or hangs.

### Cloth and cutting
These are proved:
- Panels, kept cloth (in the basket, on the shelf and on the table) and waste always add up exactly
  to the cloth bought.
- A bolt that you buy, or the porter brings, is a whole one in the fabric that was asked for. Of all
  your actions, only buying a bolt, pinning, throwing out and unpicking touch the cloth.
- He works only on an order whose every panel has a place. Each is the right size, in the right
  fabric, with its stripes the required way, on a piece that was in stock, and overlaps no other.
- Each panel is freed by cuts that go from edge to edge of a loose piece.
- Each panel comes from the smallest piece that suits it when its turn comes, among all the stock
  and the earlier panels' offcuts. For the rail, it's the smallest that isn't pinned.
- When he lays out an order, every piece either stays or goes to the table, just as it was. Offcuts
  come back with the same fabric, shape and direction of stripes.

That a cut leaves cloth on both sides is checked as the game runs. These are only tested:
- He finds a layout. On random stock and on tight pieces, he refuses just the orders that a slow
  cutter does, which tries every turn and order of cuts. No scraps can keep that cutter from fitting
  a shirt, uniform or bag on a new bolt. A cleverer one could fit some that both refuse.
- He takes the right one of two pieces with the same area.
- The patterns are right, and so is the list of fabrics that have stripes.

### The basket and pins
These are proved:
- From a new game on, the basket never overflows. A save isn't checked for this as it's loaded.
- When he puts offcuts away, he throws out only new unpinned scraps that your rule rejects, and then
  just enough of the oldest unpinned ones to fit the basket.
- Apart from x, cloth goes to waste only as he clears the table or you unpick. Each scrap of 30
  squares or more that then goes for lack of room gets a line in the journal, oldest first.
- A pinned scrap leaves the basket only to be cut, and never for the rail. Throwing it out is
  refused until you unpin it.
- A pin passes on as "Scraps and pins" says, and that offcut comes back to the basket. No other
  offcut is pinned, so cutting never adds to the number of pins.

These are only tested:
- The scraps stay in order of age. In the proofs, "the oldest" means the first in the basket.
- The journal's line about waste has the right words, and no other scrap gets one.
- A pin has no effect on which piece he picks for a customer, or how he cuts it.

### Orders, coins and the porter
These are proved:
- "Every panel fits" is always up to date. It holds just when he can find a layout in the cloth that
  will be left once the table is clear. So he can always lay out the order that he picks, and he
  doesn't stay idle while one fits.
- An agreed price doesn't change, whatever you do. It's paid once, when he finishes. All else that
  he earns is from the rail or from mending.
- Nobody leaves the bench unserved before their time is up, unless you turn them away.
- Your coins are what you started with, plus earnings, less spending, and never negative.
- Unless you spend them, coins go only at dawn, if there's a standing order and cloth arrives. The
  porter charges 5 over the market's price for a bolt.
- The porter spends nothing on a bolt that nobody is held up for until he has tried every standing
  order that somebody is, and he brings each that you can then pay for. The first customer who wants
  the rail garment that's being made isn't held up.
- A job never stalls. Without one, he mends while you have under 100 coins, and a bolt of calico
  never costs more than that.

These are only tested:
- A job goes through all of its cutting and sewing before it's paid or hung.
- A player with nothing soon has a bolt that earns, and a ruined shop recovers, with any standing
  orders.
- The porter comes when he should, follows the bench's order, and passes over someone who gives up
  at dawn.
- Quotes, market prices, festivals and tools work as they should.

### Sewing ahead and selling
These are proved:
- He never starts for the rail while a waiting customer's order fits, or you have under 100 coins.
  When he does start, it's on the first empty, labeled peg that fits and whose cloth nobody on the
  bench wants.
- Whether a label fits is always up to date. Only setting or clearing a label changes it.
- A job for a peg goes on until its sewing ends, whatever you do. Then the garment is hung on that
  peg, which is empty, or else the first customer who's waiting for it pays what they agreed.
- Nothing else is ever hung. A garment leaves its peg just once, either sold at the visitor's or the
  peddler's price above, or unpicked by you. An empty peg brings in neither coins nor cloth.
- A visitor who agrees to your price buys from the first peg that has just their order.
- Each sale from the rail counts in coins earned and, for patchwork, in "by patchwork". It also
  counts as an order finished, unless the peddler was the buyer.

These are only tested:
- He starts for the rail whenever he could.
- You can write just the labels that a customer could ask for, and one counts only once it's
  confirmed.
- The Rail page has the right counts of what was sold and lost.

### Getting cloth back by unpicking
These are proved:
- It gives back just the garment's panels, pinned and in the order that he cut them. Each has the
  fabric, length, width and direction of stripes that it was cut with, and no longer counts as a
  panel.
- Only the oldest unpinned scraps make way, and just enough of them to leave room for those panels
  and for any pinned offcuts that will come back from the table.
- It's refused, and changes nothing, just when the peg is empty or the basket couldn't hold the
  panels, those offcuts and the scraps that are already pinned.
- It never changes your coins, the takings, the Rail page's counts or his job.

The game checks as it runs that each panel is small enough to be a scrap, and that Books has that
much cloth as panels. It's only tested that the journal tells of an unpicking.

### Saving
These are proved:
- Nothing is saved in a folder until that same folder has been locked, and its save has been read or
  found to be missing. One that can't be read is never taken for a missing one.
- The bytes of a save read back as the same workshop.

As it loads a save, the game checks the checksum, that the cloth and the coins add up, that the
panels have proper places, and that the peg that he's working for is empty. It doesn't check again
that a saved layout used the smallest pieces. These are only tested:
- The game saves the workshop that you're playing, and carries on with it the next time.
- A save survives a crash, a damaged one is noticed, and a second copy of the game is refused.
- Older saves open. One from before the rail goes on as it would have while no peg has a label,
  apart from the porter's order, and a garment in one from before unpicking can be unpicked.

### The keys and the screen
It's proved that the step which follows a chosen scrap or customer, as the list moves, finds it
again or says that it has gone. What x and p do to the basket is proved too. All the rest is only
tested:
- Each key does what it should. That includes x, p and n acting on what you chose, how far a key
  moves a price, and only q and Ctrl-C working in a small window.
- The screen shows what's really happening, with every cut unbroken and no garment touching the
  sewing machine. With 256 colors, every panel shows its weave.
- "Not saved" is on the screen just while the latest save has failed.
