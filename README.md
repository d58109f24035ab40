# The Only Matching Socks

A sock puppet and its twin are lost in the laundry. Tap the only two socks that match exactly, in five heaps that grow from 12 socks to 24, and learn which differences your eye checks last.

A false match costs 3 seconds, and counts a *skip* for each feature in which the two socks differ: cuff, heel, toe or pattern. The next heap then has more *near twins*, which are two socks that differ in only one such feature. A hint costs 10 seconds, and has the puppet remember its pattern, and then its cuff. The arrow keys go from sock to sock, Enter picks one up, and P pauses and lists the other keys.

An eye chart of your last ten washes tells a real blind spot from bad luck, and any feature can be practiced.

It's written in Stet, whose pages are experimental. It has been tried only in Chromium.

    stet run --watch       # serves it at http://127.0.0.1:8080, and needs Node 22.15 or later
    stet test              # runs the tests, some of them in Chromium
    stet test --scripts    # also checks the socks' pixels, larger fonts, a slow phone and a pinch
    slow/every_font.sh     # checks the layout at every font from 16 to 24 pixels
    stet prove             # proves the claims
    stet release           # writes the site to site/dist

## Limits

- **All that's promised below about room holds for a default font of 16 to 24 pixels,** in a window of at least 320 by 200. Words grow with the font wherever there's room, so in the smallest windows the heap's screen stays as it is at 16.
- **In forced colors,** such as a high-contrast theme, the bars of the report and the chart vanish. Their figures still show.
- **The letter keys H, P and M do nothing in another alphabet's layout,** such as Russian. Each has a button too.

## The sock in your hand

A sock that you pick up is *lifted* into the puppet's speech bubble, where it shows whole. It's bent and turned just as it lies in the heap, where it still shows, and both have the same glow. A tap on either puts it down.

- It's lifted for just as long as it's held, however it was picked up. Pointing at a sock, or going to it by the arrows, doesn't lift it. A pause hides it with the rest.
- Lifting costs no time, and moves neither a sock nor the focus. It's the same for the true pair as for any other sock.
- It isn't raised where it lies, since about two socks in three would then cover another's cuff, heel, toe or foot, and no overlap may hide a feature.
- It's as large as the bubble allows, and always has 50 pixels each way to fill. In a window that's wider than it's tall, and no more than 544 by 448, the bubble covers the title while a sock is in it.

## The eye chart

It covers the last ten finished washes, and is kept in the browser. It's on the report, and once it has a wash, the first screen opens it too.

- A *chance* is one of a heap's near twins, and a *slip* is a false match between near twins. Falling for the same two again is no new slip, with the true pair counted as one sock. A heap in which a hint was taken gives no chances and no slips.
- A feature's *fair share* is all the slips, times its chances, divided by all the chances. Its *excess* is its slips less its fair share. It's a *blind spot* if it has at least three slips, its excess is above zero, and the excess squared is at least five times its fair share, times the fraction of all chances that belong to the other three features. No rounding decides a close call. Only the figures are saved, so a chart is always judged by this rule.
- The heading names every blind spot, and so does Copy result. The bars go from the most slips per chance to the fewest, with ties in the order cuffs, heels, toes, patterns. Below them are the washes, newest first.

## Practice

Each bar has a button that starts a practice of its feature, which is played like a wash.

- Its first heap has two near twins of that kind, and one of each other kind. Each later heap is dealt as if that feature had been skipped once more than it was. That extra skip costs nothing, and is shown nowhere.
- Start over begins the same practice again, and Stop practicing goes to the first screen. Its report counts the slips and chances of that feature alone.
- It leaves the chart, the best time, the count of washes, the all-time skips and the start of the next wash as they were.

## What the owner has decided

- **Having a near twin, or having none, is no useful clue to the true pair.** In each recipe, the share of true pairs that have one is within 15 percentage points of the share of other socks that do. The true pair counts as one sock wherever near twins are counted, and as two for colors and patterns.
- **While a heap is being searched, an arrow goes to a sock wherever the focus is.** It starts from the sock that has the focus, or else from the middle of the heap. If there's no sock ahead that isn't faded, it takes the nearest one, so at the heap's edge it stays put. In a pause, and once the pair is found, the arrows move nothing. An arrow with Alt, Ctrl or Command is left to the browser.
- **In any window of at least 320 by 200, the heap has half of the width and half of the height, or more.** The clock and the buttons stay inside the window, and nothing covers the heap. A short window has no puppet, and its words scroll wherever they don't fit.
- **A press that's made before a heap shows never buys a hint,** however long the wait. A double tap on Hint buys one, and one on See what you skip leaves the report open, at any speed.
- **Each finger that lands on a sock, and leaves without being dragged, is one tap,** in the order in which they leave. Two that overlap on the same sock are one tap. A drag or a pinch is no tap, and a pinch zooms.
- **More near twins are promised only within a wash.** A new wash goes back to 12 socks. It has two near twins for each feature that was skipped in the last heap in which the player matched two socks, rightly or not, and one for each of the others. So skipping toes in a fifth heap with 17 toe twins leads to a heap with 2.
- **Near twins are counted in pairs, and not in socks.** Three socks can make three pairs, so more near twins needn't mean more socks that have one.
- **Luck alone seldom makes a blind spot.** A player who falls for every kind of near twin equally often has one on at most one chart in ten. A wash's own headline says only what was skipped most, and leaves the verdict to the chart.
- **The chart and the table of heaps are compact,** and don't scroll sideways from 320 pixels wide up.
- **The first screen opens at its top,** also after Stop practicing, and Enter starts the wash at once.
- **The first screen's bubble stays with the puppet,** and a practice's headline keeps each number on the same line as its noun.
- **A reload or Start over ends the wash,** and neither asks first.
- **The notice that storage is full stays until it's dismissed,** and may cover part of a small window until then.

## The rules that it keeps

The proofs cover the game's rules, and not the page. So for every rule below, it's only tested that the page passes on the right taps and keys, shows the right answer, and saves it. A *recipe* is a heap's size, and how many near twins of each kind it has.

| Rule | Proved | Only tested |
|-|-|-|
| **There's one true pair.** | In every heap, exactly two socks share all four features. Tapping those two wins, and nothing else does. Socks that differ in a feature get different yarns or patterns for it. | That those look different, show against the wool, and are drawn on the right sock. |
| **The pair doesn't stand out.** | Each color of cuff, heel and toe, and each pattern, is on exactly a third of a heap's socks. Until a hint or the find, any sock can be picked up. A pair isn't on the clothesline until it's found. | That the pair has no favorite color, pattern, layer, place or side up. That it has a near twin about as often as other socks do. That until a hint or the find, it's drawn like any other socks, and the puppet shows nothing of itself. |
| **No overlap hides a feature.** | The circles that stand for a sock's body never touch those that stand for the features of a sock below it. | That the circles really cover the sock that's drawn, and its cuff, heel, toe and the pattern on its foot. That a tap goes to the sock that shows there. |
| **The sock in your hand is lifted.** | Picking a sock up and putting it down changes nothing, though the clock runs on. A sock is no longer held after a false match, the find or a hint that rules it out, and a new heap begins with none held. | The lift itself: that it shows just the held sock, whole, in its own colors, pattern and pose, and hides it in a pause. That one of the true pair is lifted like any other. That it's in sight, is clear of the heap and moves no sock. |
| **Socks lie bent or flipped, and no two washes are alike.** | | All of it. |
| **False matches shape the next heap.** | A false match counts a skip for just the features that differ. The wash's next heap has more near twins in each feature that was skipped or is being practiced, and just as many in any other. If there's no such feature, it has more in all four. | How the new near twins are shared out. That the last heap's skips reach the next wash. That the puppet's promise about the next heap is kept. |
| **Hints are honest.** | There are two, which rule out just the socks with another pattern, and then those with another cuff. So they never rule out the pair. A hint changes no sock and no skip, and puts the held sock down only if it rules it out. | What the puppet says and shows, and which socks fade. |
| **A hint has to be asked for.** | | All of it. test/slow_phone.mjs holds up the page, and presses during the wait. |
| **Each tap counts once.** | When a finger that's being followed leaves, it taps the sock that it landed on. The other fingers on that sock are then dropped, and those on other socks aren't. | Which fingers are followed: that each one that lands on a sock is, until a drag or a pinch. That the browser's own click doesn't count again, and that a pinch zooms. |
| **The arrows always reach a sock.** | Until the pair is found, every arrow picks a sock that no hint has ruled out. After that it picks none. | Which sock that is, and that the arrows can reach every one. That they work wherever the focus is, and do nothing in a pause. |
| **The heap has room in any window.** | | All of it, that the chart and the table fit, and that the first screen opens at its top. |
| **A wash keeps its score.** | Its heaps have 12, 15, 18, 21 and 24 socks, and each has to be solved before the next. A tap, a hint or passing time moves no sock, and changes no earlier heap. A heap's clock stops when its pair is found. The wash's skips and false matches are the sums of its heaps'. | Every time that's shown, including pauses, penalties and the best time. The all-time skips. |
| **The report names the right features.** | The features that it picks are those with the most skips, and its bars are in order. | The wording, and the bars' lengths. |
| **Slips and chances are counted fairly.** | A heap's chances are its near twins, and its slips are those of them that were falsely matched, once each. A heap with a hint has neither. No feature ever has more slips than chances, in a heap, a wash or the chart. | That a saved chart with more slips than chances is set aside. |
| **The chart allows for luck.** | A finished wash goes to the top of the chart, which keeps the nine before it, and an unfinished one leaves it alone. Its figures are the sums of its washes'. The blind spots are just those that the rule gives, and each has more slips per chance than all four features together. A feature that has all of the slips, and at least three, is named once the others have had enough chances for five slips at the same rate. No bar has more slips per chance than the one above it. | That each wash is charted just once, and with the right time. The order of ties, the bars' lengths, and that the chart outlasts a reload. That luck alone seldom makes a blind spot. That a player who slips in one feature in every heap, and in no other, is told so by her fourth wash. |
| **A practice changes nothing that's kept.** | A practice leaves the whole history as it was, and never sets a best time. It's of one feature through all five heaps, and its first has two near twins of that kind and one of each other. The rules above hold for it too, and its extra skip is in no count. | That the buttons start, repeat and stop the right thing. That it has no recipe that a wash can't reach, so the tests of a wash's heaps cover it. What the puppet and the report say. |

### Where the proofs and the tests stop

- **No proof covers the views, or the page's state in `game`, `presses` and `touch`.** `model.tests` plays the page at random beside a plain model of taps, lifts, hints, pauses and the clock.
- **It isn't proved that a heap can always be dealt.** A random search proposes each heap and each sock's place, and the rules are checked on every deal. What's proved is that nothing gets past those checks. A test deals every recipe that a player can reach, apart from those that only swap the features around. Another shows that even the hardest are found so often that giving up, which would stop the deal with an error, is out of the question.
- **Layout is tested in a spread of windows,** from 320 by 200 up. At the usual font that's 168 sizes, and 14 widths for the chart and the table. test/large_fonts.mjs tries 41 sizes and 11 widths at 20 and 24 pixels, and slow/every_font.sh tries 201 sizes at every whole font from 16 to 24.
- **That having a near twin is no clue is measured,** over 200 deals of each of those recipes. The pair is dealt to have one as often as any other sock. The exception is a fifth heap with 17 or 18 near twins of one kind, where it can be some 10 percentage points ahead. How many near twins a sock has, and of which kinds, isn't evened out.
- **That luck seldom makes a blind spot is measured,** on charts of one to ten washes, with 1,000 simulated players at each of ten rates of slipping. Each falls for every near twin with the same probability, and is dealt the real recipes. At worst about one chart in fifteen has a blind spot. That's for any one chart, so over many washes such a player may well see one come and go.
- **The screen's pixels are checked in just a few windows:** all five heaps of a wide one, and a first heap on a phone and zoomed in. There, test/pixels.mjs has to find every cuff, heel, toe and pattern in its own colors, on the lifted sock too. Elsewhere, `sock_view.tests` only checks that no style sheet repaints them.
- **The other tests read the page's markup.** `giveaways.tests` compares the pair with other socks by a list of attributes, so one that isn't listed would get past it.

## What the brief left open

- Each heap has four more near twins than the last. They're shared among the features that were skipped, or among all four if none was.
- The best time, the skips, the chart and the sound setting are kept in the browser. A saved history that can't be read, or has an impossible number, is set aside and starts afresh.
- On the chart, a wash's time is how long it took. The feature with the most slips per chance fills its bar, the others are to its scale, and only a blind spot's is red. The first screen opens the chart in a dialog.
- Where the first screen is taller than the window, Start the wash floats at the window's foot, over its panel, until it's scrolled to. In a narrow window that's no more than 400 pixels high, the panel comes before the puppet. With a larger font on a phone, the panel may begin out of sight.
- During a practice, its name takes the place of the load's. Its report has the chart and the all-time line too, which it hasn't changed.
- A key that's held down acts once, unless it's an arrow, and a mouse's double click on a sock is one tap. A quick click on another sock is a tap of its own, even if the browser takes the two for a double click.
- A finger is dragged once it has gone 15 pixels, and then no other that's down is a tap either. How long it stays doesn't matter, and two taps in a row on one sock pick it up and put it down, however quick. Fingers that overlap on a sock, or on it and its lifted copy, tap as the first of them leaves.
- Hint ignores a press that begins within half a second after a new heap, a hint or the end of a pause has shown. So do the buttons that leave the report, after it has shown.
- A heap is laid out for the window that it's dealt in. If the window changes shape, the socks shrink to fit and don't move.

## The code

It's all in site/src, apart from the scripts in test and slow.

- **The rules** have no vars or views. Start with `sock`, `heap`, `recipe`, `hunt` and `wash`, then `score`, `blind_spots` and `chart` for the eye chart, and `footprint` and `pile` for how socks lie. `knitting` and `tossing` are the searches.
- **The state** is in `game`, while `presses` knows when a press was made, and `touch` which `fingers` are on socks.
- **The views** begin at `app`, which draws one of three screens. A sock is designed straight, in `outlines` and `patterns`, and a `pose` bends it.

The page uses Stet's look, icons, dialog, toasts, shortcuts and data table. It leaves out extra/zoomable, whose double click and drag would fight with quick taps, and widgets/list_keys, which moves along a list where a heap needs four directions. The table of heaps has two lines to a heap on a phone, in place of the data table's cards, which were too long. The chart's bars and washes are plain lists, since each reads as a phrase and needs no columns.
