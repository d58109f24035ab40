# Reviews

## 2027-01-09, of cac4547

One bug was found. Everything was tried on the built page in Chromium, by real clicks, touches and keys, unless it says otherwise.

### Bug: with a larger browser font, the lifted sock shrinks to a speck, or to nothing

- **Input.** Set the browser's default font size to 24 pixels (Chrome's "Very large", or `Page.setFontSizes` in the DevTools protocol). In a window of 375 by 667, start a wash and pick up any sock.
- **The right answer.** The sock shows whole in the bubble, where its colors and pattern can be read. The ticket asks for that "in any window from 320 by 200 up", and README.md says that it "always has 50 pixels each way to fill". Neither makes an exception for the font.
- **What it did.** The sock had 8 pixels of width, and was a speck about a sixteenth of its size in the heap. At 366 by 660 it wasn't drawn at all. So the player who most needs a clear look can't get one.

| Window | Width for the sock at the usual 16-pixel font | At 20 ("Large") | At 24 ("Very large") |
|-|-|-|-|
| 366 by 660 | not measured | not measured | **0** |
| 375 by 667 | 99 | 87 | **8** |
| 360 by 740 | 99 | 72 | **15** |
| 390 by 844 | 99 | 102 | **45** |
| 320 by 568 | 88 | **31** | 113 |

### For the owner to decide

- **In a heap that's crowded with one kind of near twin, their number is a clue.** README.md says that this isn't evened out. In 300 deals each of a fifth heap with 17 and with 18 toe twins, straight from `knit`, the true pair had exactly two near twins every time, and 63% of the other socks did. A flawless practice ends in such a heap. In a first heap it's the reverse: the pair never had two, and 10% of the others did. Counting them is probably slower than looking for the pair.
- **A larger font also takes room from the heap.** At 320 by 200 the heap is 161 by 95 with a 20-pixel font, and 156 by 78 with a 24-pixel one, where half of the window is promised. It had its half in the 18 other sizes that were tried.
- **The lifted sock is often about half of its size in the heap.** At the usual font, in a first heap, it was 0.6 of that size at 390 by 844, and 0.3 on a 768 by 1024 tablet.
- **Turning a phone in the middle of a heap makes the socks small.** In a fifth heap, going from 390 by 844 to 844 by 390 took a sock's width from 25 pixels to 15, and left most of the basket empty.
- **The notice that storage is full covers Hint at 390 by 844,** and part of the bubble, while the clock runs. Once dismissed, it didn't come back in that heap.
- **In a high-contrast theme (forced colors), the bars of the report and the chart vanish.** Their figures still show, and the game can be played.

### Tried, with nothing wrong

- Twelve washes and four practices in a row, with random false matches, repeats, hints and pauses, against a separate count. That covered the one pair, the thirds, the next heap's near twins, the lifted sock's markup, skips, slips, chances, blind spots, the order of the bars, the sum of the times, the eleventh wash, and that a practice saves nothing.
- In 80 more heaps, in four sizes of window, no sock lay on any of 51,840 points around the cuffs, heels and toes.
- With a sock lifted, 1,332 sizes of window at the usual font, including both sides of the play screen's breakpoints. The report didn't scroll sideways from 320 to 1,100 pixels wide.
- Double clicks and double taps on Start the wash and Keep looking, with a sock underneath. Held Enter, P and Escape, and capital letters.
- Two tabs that each finished a wash, a tab that was hidden with a sock in hand, and a saved history that was cut short, empty or of the wrong shape. One with a negative count in the last heap's skips isn't set aside, but only editing it by hand gives that, and it did no harm.
