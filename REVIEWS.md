# Reviews

## 2027-01-09, at db313a4

I played the served page in Chromium with a mouse, keys and emulated touch, at sizes from 390 by 664 to 1440 by 900.

These gave no wrong answer and no panic:

- 1,500 random meals, offers, births and tosses, with Undo, Redo and reloads among them, checked against a separate model of healing.
- All fifteen ceremonies by shown moves, with a reload after the first. Each was held, and none won a pearl.
- Double clicks and double taps on the foods, wedges, corners, Toss, Set free and the like, at three sizes.
- Two tabs on one day off, hovering all over the page and then waiting, damaged links, 400 new whims, and a day off of 2,001 moves.
- The largest wishes and a full tray at 390 by 664 and at 1024 by 768.

### Bugs, worst first

**1. On a phone that's scrolled down, a tap that slips a little can start over, undo or make a move.** Use 390 by 664 with touch. On a day off, shed 3 4 5 and offer it back, which makes 2 moves. Scroll down 55 pixels, touch Fish, let the finger slip 9 pixels sideways, and lift it.

- Right: the fish is picked up, or at worst nothing happens. The finger never left the Fish button as the host saw it.
- Seen: the page jumps to its top and starts over. It shows 0 moves, and the saved day off is emptied. After a reload Undo is disabled, and the body is gone for good. That happened at scrolls of 40, 55 and 70 pixels, with slips of 9 and 14. A slip of 6 picks up the fish.
- At a scroll of 55, a slip of 14 on Worm undoes the offer.
- At a scroll of 200, a slip of 9, 14 or 18 on Shrimp feeds the guest, which sheds 13 14 1. A slip of 9 or 18 on a wedge offers it. The host had aimed at nothing. In The Keepsake, scrolled 300 pixels, it spends one of the pearl's two moves on the wrong wedge.

**2. "Show me a move" takes back a toss that the way can do without.** README.md says that a toss stays if the rest of the way still meets the wish.

- Open `/?wish=roe.8-shrimp.9-toss.0-offer.0.0`, whose maker shed 9, shed 5 6 7, tossed the 9 and offered 5 6 7. Shed 9, toss it at once, and shed 5 6 7. Ask for a hint, and have a move shown.
  - Right: the guest offers 5 6 7, which meets the wish in 3 moves. The host has just the pool that the maker had before that offer.
  - Seen: the button says "Go back and show me a move". The 9 returns to the tray, and the guest shows the shrimp that the host had already fed. The count stays at 2.
- Open `/?wish=roe.8-shrimp.9-offer.1.0`. Shed 9, shed 5 6 7, toss the 9, and have a move shown.
  - Right: the guest offers 5 6 7, and the tray is empty. The way never uses the 9.
  - Seen: it goes back, offers 5 6 7, and leaves the 9 on the tray again. The whim `fish.5-fish.4-free.1` does the same when its first wedge is tossed, and 11 of the 400 new whims used their second wedge like this.

### For the owner to decide

- **On a common laptop, a few long wedges push a join off the screen.** At 1366 by 768, with six foods in the larder and three fish wedges on the tray, what the second join will grow is 75 pixels below the edge. In a window of 1366 by 657, two fish wedges in The Court of Mirrors are enough. 1024 by 768 now fits better than these do, though README.md says "as on a laptop".
- **A drop outside the pool's rim can still give.** The pool is drawn round, but the square about it counts as pool. At 1366 by 768, with no relatives, a wedge that was dropped about 110 pixels outside the rim, at the lower right, was offered. README.md says that dropping it outside the pool only puts it down.
- **A challenge link that's cut short can open another challenge, with no warning.** `?wish=fish.12` cut to `?wish=fish.1` asks for a different body. It also replaces the kept challenge, so the whole link then opens at 0 moves.
- **One press can replace saved work for good, without asking.** "New whim" drops the kept whim and its moves, and Undo can't bring them back. After Start over on a day off, Undo has the body only until a reload.
- **A challenge link holds every step since the last Start over.** With 2,601 moves and tosses, the server of `stet run` refused it as too long (431). With 1,201 it didn't.
- **On an upright tablet, choosing a relative can move the pool.** At 768 by 1024 in The Three Toasts, it drops by 61 pixels. A double click still chose once.

## 2027-01-09, at be647d2

This second review looked where the first didn't. I played the release build in Chromium, mostly on scrolled pages, tablets and short windows. Touch was emulated. The code is the same, so the findings above still stand.

These gave no wrong answer and no panic:

- A separate search for the fewest moves in each of the fifteen ceremonies, which agrees with every pearl.
- The site served from a subfolder, with storage blocked, and with the clipboard refused. A tab that was frozen, or returned to by Back, while another changed the day off.
- Keys behind the Handbook, with Caps Lock, and after the focused button has gone or been disabled.
- About 3,000 random keys and parts of gestures, with two fingers at once and keys in the middle of a drag. A reload then gave the same pool.
- Double taps of up to half a second on "Put it down" and "Set free" on a phone. The README names a double tap on "Next ceremony" as a gap, but none skipped the celebration.

### Bugs, worst first

**1. On a page that's scrolled down, a click on "Set free" offers the wedge, or does nothing.** Use a mouse in a window of 1366 by 657. On a day off, shed 3 4 5 and pick it up. What the second join will grow is below the edge, so scroll to the bottom to read it. Move the mouse to "Set free", and click.

- Right: a relative 3 4 5 4 is born, and the guest still runs 1 to 14. The host pointed at that button and clicked.
- Seen: as the mouse reaches the button, the page jumps by 118 pixels and puts the pool under it. The click grafts the wedge into the guest, which runs 1 2 3 4 5 6 5 4 3 4 5 6 7 and on to 14. There's no relative, and the count is 2. Undo takes it back.
- In the same window, going from Flip to Toss crosses "Set free". The click that was meant for Toss then offers the wedge, and costs a move.
- It also offers at 1366 by 768, on a day off with two fish wedges and a shrimp's on the tray. At 768 by 1024 it does so in The Keepsake, where it spends the pearl's second move. At 1280 by 720 with one wedge, the jump is 55 pixels and the click does nothing.
- With touch, the tap is lost. At 768 by 1024 or 844 by 390, pick up 3 4 5 in The Keepsake, swipe to the bottom, and tap "Set free". The button drops by 109 or 138 pixels, and the wedge is still held. A second tap at its new place works.
- I didn't see it on a page that was at its top, or at 390 by 664 or 1024 by 768.

### For the owner to decide

- **On a phone, a swipe to scroll that starts on a food feeds the guest.** At 390 by 664 the larder lies along the bottom of the first screen, and the story and the hint are below it. In The Keepsake, a quick swipe of 200 pixels up from Shrimp didn't scroll. It shed 9 10 11, and spent one of the pearl's two moves.
- **On a phone, Start over appears just where "Put it down" was.** At 390 by 664 with a wedge held, a second tap there after 0.7 seconds emptied the day off. Undo has it only until a reload. Undo itself appears where "Set free" was.
- **A phone on its side cuts off the top of the guest while a wedge is held.** At 844 by 390 in The Keepsake, with the buttons in view, the wish, the wedge's numbers at the seam and the second join were off the screen. README.md promises nothing for that size.
