# The Only Matching Socks

This is a game that shows you which differences your eye checks last. A sock puppet and its twin are lost in a heap of nearly identical socks, and you tap the only two that match exactly. Your mistakes shape the next heap, and over several games an eye chart tells a real blind spot from bad luck.

## Start it, and play a wash

The game is a web page written in Stet. With Stet and Node 22.15 or later, run this at the project's top, and open http://127.0.0.1:8080.

    stet run --watch

Every sock has four *features*: a cuff, a heel, a toe and a pattern. Two socks that differ in just one are *near twins*. One game is a *wash* of five heaps, and the aim is to clear it quickly.

1. Press **Start the wash**. You're dealt 12 socks, and the clock starts.
2. Tap a sock to pick it up, and then tap the one that you take for its twin.
3. Say that their toes differ. That's a *false match*, so the puppet cries "That's not us! +3 s", and the game counts one *skip* of toes.
4. Tap the *true pair*, which are the two socks that match. The puppet says "You skipped toes. The next heap has more near twins that differ only there."
5. Press **Next heap**. In a first wash, the heap that you cleared had one pair of toe twins, and this one has five.
6. After the fifth heap, press **See what you skip** for your report.

You can ask the game's rules for the heap in step 5:

    stet eval site/src/recipe.stet 'Recipe.first(Tally {}).next(Tally { toe: 1 })'

That prints:

    Recipe.first(Tally {}).next(Tally { toe: 1 }) => Recipe { size: 15, near_twins: Tally { cuff: 1, heel: 1, toe: 5, pattern: 1 } }

## The rules

### A heap

- Exactly two socks in a heap share all four features. Tapping those two wins, and nothing else does.
- Each color of cuff, heel and toe, and each pattern, is on exactly a third of the socks. The true pair counts as two socks there, and as one wherever near twins are counted.
- Socks lie bent or flipped, no overlap hides a feature, and no two washes are alike.
- Nothing sets the true pair apart until a hint or the find. It's drawn and lifted like any other socks, the puppet shows nothing of itself, and the pair goes on the clothesline only once it's found.
- Having a near twin, or having none, is no useful clue. A *recipe* is a heap's size and its number of near twins of each kind. In each recipe, the share of true pairs that have a near twin is within 15 percentage points of the share of other socks that do.

### A wash

- The heaps have 12, 15, 18, 21 and 24 socks, and each has to be solved before the next. A heap's clock stops in a pause, and when its pair is found.
- A false match costs 3 seconds, and counts a skip for each feature in which the two socks differ.
- A hint costs 10 seconds. Each heap has two, in which the puppet remembers its pattern and then its cuff. The socks that a hint rules out fade, and can't be picked up.
- Each heap has four more near twins than the last. They're shared among the features that were skipped there, or among all four if none was. Near twins are counted in pairs, and three socks can make three pairs, so more near twins needn't mean more socks that have one.
- That growth ends with the wash. A first heap has two near twins for each feature that was skipped in the last heap in which you matched two socks, rightly or not, and one for each of the others. So skipping toes in a fifth heap with 17 toe twins leads to a heap with 2.
- A reload or Start over ends the wash, and neither asks first.
- The report adds up the heaps' times, false matches and skips. Its headline says only what was skipped most, and leaves the verdict to the eye chart.

### The sock in your hand

- A sock is *lifted* into the puppet's speech bubble for just as long as it's held, however it was picked up. Pointing at a sock, or going to it by the arrows, doesn't lift it.
- It shows whole there, bent and turned just as it lies. It still shows in the heap too, and has the same glow in both places. It isn't raised where it lies, since about two socks in three would then cover a feature of another.
- A tap on it, in either place, puts it down. So do a false match, the find and a hint that rules it out, and a new heap begins with none held. A pause hides it with the rest.
- Lifting costs no time, and moves neither a sock nor the focus.

### Taps and clicks

- Each finger that lands on a sock, and leaves without being dragged, is one tap, however long it stays. Fingers tap in the order in which they leave, so two taps in a row on one sock pick it up and put it down, however quick they are.
- Fingers that overlap on one sock, or on it and its lifted copy, are one tap, which comes as the first of them leaves.
- A finger is dragged once it has gone more than 15 pixels, and then no finger that's down is a tap. A pinch is no tap either, and it zooms.
- A mouse's double click on a sock is one tap. A quick click on another sock is a tap of its own, even if the browser takes the two for a double click.
- Hint ignores a press that begins before a new heap, a hint or the end of a pause has shown, however long the wait, or within half a second after. The buttons that leave the report wait in the same way for the report. So a double tap on Hint buys one hint, and one on See what you skip leaves the report open.

### Keys

- Enter or Space picks up the sock that has the focus, and Escape puts it down. H asks for a hint, M turns the sound on or off, and P pauses and lists the keys.
- While a heap is being searched, an arrow goes to a sock wherever the focus is. It starts from the sock that has the focus, or else from the middle of the heap. If there's no sock ahead that isn't faded, it takes the nearest one, so at the heap's edge it stays put.
- In a pause, and once the pair is found, the arrows move nothing. An arrow with Alt, Ctrl or Command is left to the browser.
- A key that's held down acts once, unless it's an arrow.

### The eye chart

- The chart covers the last ten finished washes. It's on the report, and once it has a wash, the first screen opens it in a dialog.
- A *chance* is one of a heap's near twins, and a *slip* is a false match between near twins. Falling for the same two again is no new slip. A heap in which a hint was taken gives no chances and no slips.
- A feature's *fair share* is all the slips, times its chances, divided by all the chances. Its *excess* is its slips less its fair share. It's a *blind spot* if it has at least three slips, its excess is above zero, and the excess squared is at least five times its fair share, times the fraction of all chances that belong to the other three features. No rounding decides a close call.
- Luck alone seldom makes a blind spot. A player who falls for every kind of near twin equally often has one on at most one chart in ten.
- The heading names every blind spot, and so does Copy result.
- The bars go from the most slips per chance to the fewest, with ties in the order cuffs, heels, toes, patterns. The feature with the most fills its bar, the others are to its scale, and only a blind spot's is red. Below them are the washes, newest first, each with how long it took.

### Practice

- Each bar of the chart has a button that starts a practice of its feature. It's played like a wash, and its name takes the place of the heap's title, such as "The blues".
- Its first heap has two near twins of that kind, and one of each other kind. Each later heap is dealt as if that feature had been skipped once more than it was. That extra skip costs nothing, and is shown nowhere.
- Start over begins the same practice again, and Stop practicing goes to the first screen.
- Its report counts the slips and chances of that feature alone, and also shows the chart and the all-time line.
- A practice leaves the chart, the best time, the count of washes, the all-time skips and the start of the next wash as they were.

### What's saved

- The best time, the skips, the chart and the sound setting are kept in the browser. Only the chart's figures are saved, so it's always judged by the rule above.
- A saved history that can't be read, or has an impossible number, is set aside and starts afresh.
- The notice that storage is full stays until it's dismissed, and may cover part of a small window until then.

### Room on the screen

- The heap has at least half of the window's width and half of its height, and nothing covers it. The clock and the buttons stay inside the window. A short window has no puppet, and the puppet's words scroll wherever they don't fit.
- A heap is laid out for the window that it's dealt in. If the window changes shape, the socks shrink to fit and don't move.
- The lifted sock is as large as the bubble allows, and always has 50 pixels each way to fill. In a window that's wider than it's tall, and no more than 544 by 448, the bubble covers the title while a sock is in it.
- The first screen opens at its top, also after Stop practicing, and Enter starts the wash at once. Its bubble stays with the puppet.
- Where the first screen is taller than the window, Start the wash floats at the window's foot, over its panel, until it's scrolled to. In a narrow window that's no more than 400 pixels high, the panel comes before the puppet. With a larger font on a phone, the panel may begin out of sight.
- The chart and the report's table of heaps are compact, and don't scroll sideways. A practice's headline keeps each number on the same line as its noun.

## Limits

- All that's promised about room holds in a window of at least 320 by 200, with a default font of 16 to 24 pixels. Words grow with the font wherever there's room, so in the smallest windows the heap's screen stays as it is at 16.
- A slow phone freezes while it deals a heap, with no sign that the tap was taken. With the processor slowed ten times, that lasted from 1.2 to 2.4 seconds.
- In forced colors, such as a high-contrast theme, the bars of the report and the chart vanish. Their figures still show.
- The letter keys H, P and M do nothing in another alphabet's layout, such as Russian. Each has a button too.
- Stet's pages are experimental, and this one has been tried only in Chromium.

## What is proved, and what is only tested

The proofs cover the game's rules for every input, and don't cover the page. So for every rule, it's only tested that the page passes on the right taps and keys, shows the right answer, and saves it. A rule that isn't named as proved here isn't proved.

| Subject | This is proved | This is only tested |
|-|-|-|
| **The true pair** | Every heap has exactly one, and only it wins. Socks that differ in a feature get different yarns or patterns for it. | Those look different, show against the wool, and are drawn on the right sock. |
| **Giveaways** | Colors and patterns come in exact thirds. Until a hint or the find, any sock can be picked up. A pair isn't on the clothesline until it's found. | The pair has no favorite color, pattern, layer, place or side up, and its near twins are no clue. Neither its drawing nor the puppet gives it away. |
| **How socks lie** | The circles that stand for a sock's body never touch those that stand for the features of a sock below it. | The circles really cover the sock that's drawn, and its cuff, heel, toe and the pattern on its foot. A tap goes to the sock that shows there. Socks are bent and flipped, and washes differ. |
| **A wash's score** | The heaps have their sizes, and are solved in turn. A tap, a hint or passing time moves no sock, and changes no earlier heap. A heap's clock stops at the find. The wash's skips and false matches are the sums of its heaps'. | Every time that's shown is right, including pauses, penalties and the best time. So are the all-time skips. |
| **The next heap** | A false match counts a skip for just the features that differ. The wash's next heap has more near twins in each feature that was skipped or is being practiced, and just as many in any other. If there's no such feature, it has more in all four. | The new near twins are split evenly, and any that's left over goes to the feature that was skipped most. The last heap's skips reach the next wash. The puppet's promise about the next heap is kept. |
| **Hints** | The two hints rule out just the socks with another pattern, and then those with another cuff, so they never rule out the pair. A hint changes no sock and no skip, and puts the held sock down only if it rules it out. | The puppet says and shows the right thing, and the right socks fade. |
| **The report** | The features that it picks are those with the most skips, and its bars are in order. | Its wording and its bars' lengths are right. |
| **The sock in your hand** | Picking a sock up and putting it down changes nothing, though the clock runs on. No sock is held after a false match or the find, or as a heap begins. | The lift shows just the held sock, whole, in its own colors, pattern and pose, and hides it in a pause. It's in sight, is clear of the heap and moves no sock. |
| **Taps and clicks** | When a finger that's being followed leaves, it taps the sock that it landed on. The other fingers on that sock are then dropped, and those on other socks aren't. | Each finger that lands on a sock is followed until a drag or a pinch, and a pinch zooms. The browser's own click doesn't count again. Double clicks and early presses are ignored. |
| **The arrows** | Until the pair is found, every arrow picks a sock that no hint has ruled out. After that it picks none. | It's the right sock, and the arrows can reach every one. They work wherever the focus is, and do nothing in a pause. |
| **Slips and chances** | They're counted just as the rule says. No feature ever has more slips than chances, in a heap, a wash or the chart. | A saved chart with more slips than chances is set aside. |
| **The eye chart** | A finished wash goes to the top of the chart, which keeps the nine before it, and an unfinished one leaves it alone. Its figures are the sums of its washes'. The blind spots are just those that the rule gives, and each has more slips per chance than all four features together. A feature that has all of the slips, and at least three, is named once the others have had enough chances for five slips at the same rate. No bar has more slips per chance than the one above it. | Each wash is charted just once, with the right time, and the chart outlasts a reload. Ties are in order, and the bars have the right lengths. Luck alone seldom makes a blind spot. A player who slips in one feature in every heap, and in no other, is told so by her fourth wash. |
| **Practice** | A practice leaves the whole history as it was, and never sets a best time. It's of one feature through all five heaps, and its first heap is as the rule says. All that's proved above holds for it too, and its extra skip is in no count. | The buttons start, repeat and stop the right thing, and the puppet and the report say the right thing. It has no recipe that a wash can't reach, so the tests of a wash's heaps cover it. |
| **Room on the screen** | None of it is proved. | All of it is tested. |

### Where the proofs and the tests stop

- **No proof covers the views, or the page's state in `game`, `taps` and `presses`.** `model.tests` plays the page at random beside a plain model of taps, lifts, hints, pauses and the clock. test/slow_phone.mjs holds up the page, and presses during the wait.
- **It isn't proved that a heap can always be dealt.** A random search proposes each heap and each sock's place, and the rules are checked on every deal. What's proved is that nothing gets past those checks. A test deals every recipe that a player can reach, apart from those that only swap the features around. Another shows that even the hardest are found so often that giving up, which would stop the deal with an error, is out of the question.
- **That having a near twin is no clue is measured,** over 200 deals of each of those recipes. The pair is dealt to have one as often as any other sock. The exception is a fifth heap with 17 or 18 near twins of one kind, where it can be some 10 percentage points ahead. How many near twins a sock has, and of which kinds, isn't evened out.
- **That luck seldom makes a blind spot is measured,** on charts of one to ten washes, with 1,000 simulated players at each of ten rates of slipping. Each falls for every near twin with the same probability, and is dealt the real recipes. At worst about one chart in fifteen has a blind spot. That's for any one chart, so over many washes such a player may well see one come and go.
- **Layout is tested in a spread of windows.** At the usual font that's 168 sizes, and 14 widths for the chart and the table. test/large_fonts.mjs tries 41 sizes and 11 widths at 20 and 24 pixels, and slow/every_font.sh tries 201 sizes at every whole font from 16 to 24.
- **The screen's pixels are checked in just a few windows:** all five heaps of a wide one, and a first heap on a phone and zoomed in. There, test/pixels.mjs has to find every cuff, heel, toe and pattern in its own colors, on the lifted sock too. Elsewhere, `sock_view.tests` only checks that no style sheet repaints them.
- **The other tests read the page's markup.** `giveaways.tests` compares the pair with other socks by a list of attributes, so one that isn't listed would get past it.

## The code

    stet test              # runs the tests, some of them in Chromium
    stet test --scripts    # also checks pixels, larger fonts, a slow phone, a pinch and the clipboard
    slow/every_font.sh     # checks the layout at every font from 16 to 24 pixels
    stet prove             # proves the claims
    stet release           # writes the site to site/dist

It's all in site/src, apart from site/style.css and the scripts in test and slow.

- **The rules** have no vars or views. Start with `sock`, `heap`, `recipe`, `hunt` and `wash`. Then `skips` is for the report, `score`, `blind_spots`, `chart` and `verdict` are for the eye chart, and `footprint` and `pile` are for how socks lie. `knitting` and `tossing` are the searches.
- **The state** is in `game`, which does as it's told. `taps` decides which presses on a sock count, `presses` decides that for Hint and the report's buttons, and `commands` has the keys that work anywhere.
- **The views** begin at `app`, which draws one of three screens. play_screen.css opens with a list of its layouts. A sock is designed straight, in `outlines` and `patterns`, and a `pose` bends it.
- **The tests' shared helpers** are in `player`, which opens and plays the page, and in `shapes`, `layout`, `polygons` and `samples`.

The page uses Stet's look, icons, dialog, toasts, shortcuts and data table. It leaves out extra/zoomable, whose double click and drag would fight with quick taps, and widgets/list_keys, which moves along a list where a heap needs four directions. The table of heaps has two lines to a heap on a phone, in place of the data table's cards, which were too long. The chart's bars and washes are plain lists, since each reads as a phrase and needs no columns.
