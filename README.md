# The Only Matching Socks

A sock puppet and its twin are lost in the laundry. Tap the only two socks that match exactly, in five heaps that grow from 12 socks to 24, and learn which differences your eye checks last.

A false match costs 3 seconds, and counts a *skip* for each feature in which the two socks differ: cuff, heel, toe or pattern. The next heap then has more *near twins*, which are two socks that differ in only one such feature. A hint costs 10 seconds, and has the puppet remember its pattern, and then its cuff. The arrow keys go from sock to sock, Enter picks one up, and P pauses and lists the other keys.

It's written in Stet, whose pages are experimental. It has been tried only in Chromium.

    stet run --watch    # serves it at http://127.0.0.1:8080, and needs Node 22.15 or later
    stet test           # runs the tests, some of them in Chromium
    stet prove          # proves the claims
    stet release        # writes the site to site/dist

## The rules that it keeps

| Rule | Proved | Only tested |
|-|-|-|
| **There's one true pair.** | In every heap, exactly two socks share all four features. Tapping those two wins, and nothing else does. No hint rules them out. | That each sock is drawn with its own colors and pattern. |
| **The pair doesn't stand out.** | Each color of cuff, heel and toe, and each pattern, is on exactly a third of a heap's socks. | That over many heaps the pair has no favorite color, pattern or layer. |
| **No overlap hides a feature.** | Each sock has discs for its body, and one each for its cuff, heel, toe and a stretch of its pattern. No body disc touches a feature disc of a sock below it. | That the discs hold the drawn shapes, and that the socks are drawn in that order. |
| **False matches shape the next heap.** | A false match counts a skip for just the features that differ. The wash's next heap has more near twins in each feature that was skipped, and no more in any other. | The count of a heap's near twins, which the proof relies on. |
| **The report names the right features.** | The features that it picks are those with the most skips, and its bars are in order. | Adding up the skips and the times, the wording, and all else that the page shows. |

A random search proposes each heap, and the rules are checked on every deal. It isn't proved that the search succeeds. A test has it knit every recipe that a player can reach, apart from those that only swap the features around.

## What the brief left open

- Each heap has four more near twins than the last. They're shared among the features that were skipped, or among all four if none was.
- A new wash goes back to 12 socks, which can't hold many near twins. It has two for each feature that was skipped in the heap before it, and one for each of the others.
- The report ranks features by their skips. Since a skip brings more chances to skip the same thing, it exaggerates, so take it as a game and not as an eye test.
- The best time, the skips and the sound setting are kept in the browser. A wash that's under way doesn't outlast a reload.

## The code

It's all in site/src.

- **The rules** have no vars or views. Start with `sock`, `heap`, `recipe`, `hunt` and `wash`, and then `footprint` and `pile` for how socks lie. `knitting` and `tossing` are the searches.
- **The state** is in `game`.
- **The views** begin at `app`, which draws one of three screens. A sock is designed straight, in `outlines` and `patterns`, and a `pose` bends it.

The page uses Stet's look, icons, dialog, toasts, shortcuts and data table. It leaves out extra/zoomable, whose double click and drag would fight with quick taps, and widgets/list_keys, which moves along a list where a heap needs four directions.
