# Reviews

## 2027-01-09, of cac4547

One bug was found. Everything was tried on the built page in Chromium, by real clicks, touches and keys, unless it says otherwise.

### Bug: with a larger browser font, the lifted sock shrinks to a speck, or to nothing

- **Input.** Set the browser's default font size to 24 pixels (Chrome's "Very large", or `Page.setFontSizes` in the DevTools protocol). In a window of 375 by 667, start a wash and pick up any sock.
- **The right answer.** The sock shows whole in the bubble, where its colors and pattern can be read. The ticket asks for that "in any window from 320 by 200 up", and README.md says that it "always has 50 pixels each way to fill". Neither makes an exception for the font.
- **What it did.** The sock had 8 pixels of width, and was a speck about a sixteenth of its size in the heap. At 366 by 660 it wasn't drawn at all. So the player who most needs a clear look can't get one.

| Window | Width for the sock at the usual 16-pixel font | At 20 ("Large") | At 24 ("Very large") |
|-|-|-|-|
| 366 by 660 | not measured | not measured | **0** |
| 375 by 667 | 99 | 87 | **8** |
| 360 by 740 | 99 | 72 | **15** |
| 390 by 844 | 99 | 102 | **45** |
| 320 by 568 | 88 | **31** | 113 |

### For the owner to decide

- **In a heap that's crowded with one kind of near twin, their number is a clue.** README.md says that this isn't evened out. In 300 deals each of a fifth heap with 17 and with 18 toe twins, straight from `knit`, the true pair had exactly two near twins every time, and 63% of the other socks did. A flawless practice ends in such a heap. In a first heap it's the reverse: the pair never had two, and 10% of the others did. Counting them is probably slower than looking for the pair.
- **A larger font also takes room from the heap.** At 320 by 200 the heap is 161 by 95 with a 20-pixel font, and 156 by 78 with a 24-pixel one, where half of the window is promised. It had its half in the 18 other sizes that were tried.
- **The lifted sock is often about half of its size in the heap.** At the usual font, in a first heap, it was 0.6 of that size at 390 by 844, and 0.3 on a 768 by 1024 tablet.
- **Turning a phone in the middle of a heap makes the socks small.** In a fifth heap, going from 390 by 844 to 844 by 390 took a sock's width from 25 pixels to 15, and left most of the basket empty.
- **The notice that storage is full covers Hint at 390 by 844,** and part of the bubble, while the clock runs. Once dismissed, it didn't come back in that heap.
- **In a high-contrast theme (forced colors), the bars of the report and the chart vanish.** Their figures still show, and the game can be played.

### Tried, with nothing wrong

- Twelve washes and four practices in a row, with random false matches, repeats, hints and pauses, against a separate count. That covered the one pair, the thirds, the next heap's near twins, the lifted sock's markup, skips, slips, chances, blind spots, the order of the bars, the sum of the times, the eleventh wash, and that a practice saves nothing.
- In 80 more heaps, in four sizes of window, no sock lay on any of 51,840 points around the cuffs, heels and toes.
- With a sock lifted, 1,332 sizes of window at the usual font, including both sides of the play screen's breakpoints. The report didn't scroll sideways from 320 to 1,100 pixels wide.
- Double clicks and double taps on Start the wash and Keep looking, with a sock underneath. Held Enter, P and Escape, and capital letters.
- Two tabs that each finished a wash, a tab that was hidden with a sock in hand, and a saved history that was cut short, empty or of the wrong shape. One with a negative count in the last heap's skips isn't set aside, but only editing it by hand gives that, and it did no harm.

## 2027-01-09, a second review, of e0c6a47

One more bug was found. The code is the same as in the review above, so that one's bug is still open. This review looked at slow devices, fingers, storage that fails, and what the chart tells a steady player. It used the built page in Chromium, with slow devices and touches emulated, and no real phone.

### Bug: on a slow phone, a double tap on Next heap sometimes buys a hint

- **Input.** Emulate a touch screen of 390 by 844, and slow the processor 10 times (DevTools' CPU throttling, or `Emulation.setCPUThrottlingRate`). Find a pair, and tap Next heap twice, less than half a second apart. Repeat over several heaps, since it depends on timing.
- **The right answer.** The next heap begins with no hint and no penalty. Both taps were on Next heap, which stayed on the screen for more than a second afterwards, so the player never pressed Hint. The game means to allow for this: it has a test that "a press that comes right after Next heap or a hint doesn't buy a hint".
- **What it did.** It took a hint in 4 of 40 double taps, and in 7 of 28 when slowed 20 times. In one, the taps were 0.18 seconds apart, and the second heap was drawn 1.6 seconds after the first tap. Then 10 of its 15 socks faded, and the clock had gone from 0.8 s to 12.2 s. That can't be undone, and a heap with a hint doesn't count on the eye chart.
- **How far it goes.** An impatient second tap, made later in the wait, did it too. It didn't happen in 48 tries at 4 or 6 times slower, or in 12 with a mouse at 4 to 20 times slower.

### For the owner to decide

- **A player who falls for a toe twin in every heap, and for nothing else, is never told that she has a blind spot.** After each of twelve such washes, the chart read "No blind spot yet". It settles at 50 slips in 500 chances for toes, and none in 50 for each other feature. That's what the rule gives: her slips fill the heaps with toe twins, which raises the toes' fair share to 38.5, so she'd need 51. Yet three heel slips in one fifth heap, with none before, are a blind spot. The game's promise is to tell her what her eye checks last, and it misses this plain case.
- **Tapping the pair with two thumbs does nothing if the taps overlap.** When the second finger landed 20 milliseconds before the first had left, neither sock was picked up, and the clock ran on. The same taps, one straight after the other, found the pair.
- **On a slow phone, Next heap freezes the page, with no sign that the tap was taken.** It took 0.4 to 0.7 seconds at 4 times slower, and 1.2 to 2.4 at 10 times, which invites the second tap above.
- **On a small phone, the first screen opens scrolled past the game's title.** It did at 375 by 553 and at 320 by 568, where it jumps to Start the wash. At 360 by 640 the title shows.
- **H, P and M do nothing with a Russian keyboard layout.** Each has a button too.

### Tried, with nothing wrong

- Taps at 500 random points on the socks of two fifth heaps on phones, with four widths of finger. None went to another sock.
- Double clicks and double taps, at full speed and in seven sizes of window, on Your eye chart, Practice toes, Pause, Start over and Stop practicing.
- Three ways into a pause and five ways out, with a sock in hand. Escape and an arrow after a click on the lifted sock, the words, the puppet, the clock and the wall. In five heaps, with no hint, one and two, the arrows led from every sock that wasn't faded to every other.
- Storage that was full for two washes and then freed, which lost neither. Storage that the browser blocks, and storage that another tab clears. Leaving in the middle of a heap and coming Back, after another tab had finished a wash.
- A hint with a sock in hand, in 13 sizes of window. The first screen, both dialogs and the report with a desktop's scroll bars, down to 320 by 200. A clock of up to 17 hours in a narrow window.
- Having a near twin was no clue in 2,000 deals each of twelve recipes, straight from `knit`. The pair's largest lead was 9 points, with 17 toe twins, as README.md says.
