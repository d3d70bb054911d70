# Reviews

## 2027-01-09, at db313a4

I played the served page in Chromium with a mouse, keys and emulated touch, at sizes from 390 by 664 to 1440 by 900.

These gave no wrong answer and no panic:

- 1,500 random meals, offers, births and tosses, with Undo, Redo and reloads among them, checked against a separate model of healing.
- All fifteen ceremonies by shown moves, with a reload after the first. Each was held, and none won a pearl.
- Double clicks and double taps on the foods, wedges, corners, Toss, Set free and the like, at three sizes.
- Two tabs on one day off, hovering all over the page and then waiting, damaged links, 400 new whims, and a day off of 2,001 moves.
- The largest wishes and a full tray at 390 by 664 and at 1024 by 768.

### Bugs, worst first

**1. On a phone that's scrolled down, a tap that slips a little can start over, undo or make a move.** Use 390 by 664 with touch. On a day off, shed 3 4 5 and offer it back, which makes 2 moves. Scroll down 55 pixels, touch Fish, let the finger slip 9 pixels sideways, and lift it.

- Right: the fish is picked up, or at worst nothing happens. The finger never left the Fish button as the host saw it.
- Seen: the page jumps to its top and starts over. It shows 0 moves, and the saved day off is emptied. After a reload Undo is disabled, and the body is gone for good. That happened at scrolls of 40, 55 and 70 pixels, with slips of 9 and 14. A slip of 6 picks up the fish.
- At a scroll of 55, a slip of 14 on Worm undoes the offer.
- At a scroll of 200, a slip of 9, 14 or 18 on Shrimp feeds the guest, which sheds 13 14 1. A slip of 9 or 18 on a wedge offers it. The host had aimed at nothing. In The Keepsake, scrolled 300 pixels, it spends one of the pearl's two moves on the wrong wedge.

**2. "Show me a move" takes back a toss that the way can do without.** README.md says that a toss stays if the rest of the way still meets the wish.

- Open `/?wish=roe.8-shrimp.9-toss.0-offer.0.0`, whose maker shed 9, shed 5 6 7, tossed the 9 and offered 5 6 7. Shed 9, toss it at once, and shed 5 6 7. Ask for a hint, and have a move shown.
  - Right: the guest offers 5 6 7, which meets the wish in 3 moves. The host has just the pool that the maker had before that offer.
  - Seen: the button says "Go back and show me a move". The 9 returns to the tray, and the guest shows the shrimp that the host had already fed. The count stays at 2.
- Open `/?wish=roe.8-shrimp.9-offer.1.0`. Shed 9, shed 5 6 7, toss the 9, and have a move shown.
  - Right: the guest offers 5 6 7, and the tray is empty. The way never uses the 9.
  - Seen: it goes back, offers 5 6 7, and leaves the 9 on the tray again. The whim `fish.5-fish.4-free.1` does the same when its first wedge is tossed, and 11 of the 400 new whims used their second wedge like this.

### For the owner to decide

- **On a common laptop, a few long wedges push a join off the screen.** At 1366 by 768, with six foods in the larder and three fish wedges on the tray, what the second join will grow is 75 pixels below the edge. In a window of 1366 by 657, two fish wedges in The Court of Mirrors are enough. 1024 by 768 now fits better than these do, though README.md says "as on a laptop".
- **A drop outside the pool's rim can still give.** The pool is drawn round, but the square about it counts as pool. At 1366 by 768, with no relatives, a wedge that was dropped about 110 pixels outside the rim, at the lower right, was offered. README.md says that dropping it outside the pool only puts it down.
- **A challenge link that's cut short can open another challenge, with no warning.** `?wish=fish.12` cut to `?wish=fish.1` asks for a different body. It also replaces the kept challenge, so the whole link then opens at 0 moves.
- **One press can replace saved work for good, without asking.** "New whim" drops the kept whim and its moves, and Undo can't bring them back. After Start over on a day off, Undo has the body only until a reload.
- **A challenge link holds every step since the last Start over.** With 2,601 moves and tosses, the server of `stet run` refused it as too long (431). With 1,201 it didn't.
- **On an upright tablet, choosing a relative can move the pool.** At 768 by 1024 in The Three Toasts, it drops by 61 pixels. A double click still chose once.
