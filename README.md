# The Only Matching Socks

A sock puppet and its twin are lost in the laundry. Tap the only two socks that match exactly, in five heaps that grow from 12 socks to 24, and learn which differences your eye checks last.

A false match costs 3 seconds, and counts a *skip* for each feature in which the two socks differ: cuff, heel, toe or pattern. The next heap then has more *near twins*, which are two socks that differ in only one such feature. A hint costs 10 seconds, and has the puppet remember its pattern, and then its cuff. The arrow keys go from sock to sock, Enter picks one up, and P pauses and lists the other keys.

It's written in Stet, whose pages are experimental. It has been tried only in Chromium.

    stet run --watch    # serves it at http://127.0.0.1:8080, and needs Node 22.15 or later
    stet test           # runs the tests, some of them in Chromium
    stet prove          # proves the claims
    stet release        # writes the site to site/dist

## The rules that it keeps

| Rule | Proved | Only tested |
|-|-|-|
| **There's one true pair.** | In every heap, exactly two socks share all four features. Tapping those two wins, and nothing else does. Socks that differ in a feature get different yarns or patterns for it. | That each sock is drawn with its own colors and pattern, that those lie on that sock, and that they show against its wool. |
| **The pair doesn't stand out.** | Each color of cuff, heel and toe, and each pattern, is on exactly a third of a heap's socks. Until a hint or the find, any sock can be picked up. | That over many heaps the pair has no favorite color, pattern, layer, place or side up. That until a hint or the find, the page treats them like any other socks, and the puppet shows nothing of itself. |
| **No overlap hides a feature.** | Each sock has 14 discs for its body, and four for its features. No body disc touches a feature disc of a sock below it. | That the discs hold the sock, and its cuff, heel, toe and the pattern on its foot. That the page draws those shapes, in that order. |
| **Socks lie bent or flipped, and no two washes are alike.** | | All of it. |
| **False matches shape the next heap.** | A false match counts a skip for just the features that differ. The wash's next heap has more near twins in each feature that was skipped, and just as many in any other. If none was, it has more in all four. Near twins are counted from the socks themselves. | That the last heap's skips are saved, and reach the next wash. |
| **Hints are honest.** | There are two, which rule out just the socks with another pattern, and then those with another cuff. So they never rule out the pair. Apart from its cost, a hint changes nothing else, except that a sock that it rules out is put down. | What the puppet says and shows, and which socks fade. |
| **A wash keeps its score.** | Its heaps have 12, 15, 18, 21 and 24 socks, and each has to be solved before the next. A tap, a hint or passing time moves no sock, and changes no earlier heap. Time that passes is added until the pair is found. The wash's skips and false matches are the sums of its heaps'. | Reading the clock, pausing, the penalties, and adding up the times. |
| **The report names the right features.** | The features that it picks are those with the most skips, and its bars are in order. | The wording, and all else that the page shows. |

### Where the proofs and the tests stop

- **The proofs end at `Wash`,** whose methods the page calls. They don't cover the state in `game` or any view. `model.tests` plays the page at random beside a plain model of taps, hints, pauses and the clock, and `steering.tests` has the arrows reach every sock.
- **A random search proposes each heap and each place in the pile,** and the rules are checked on every deal. What's proved is that nothing gets past those checks, and not that the searches succeed or end. A test knits every recipe that a player can reach, apart from those that only swap the features around. Another shows that the hardest are found so often that giving up, which would stop the deal with an error, is out of the question.
- **The tests read the page's markup, and not its pixels.** They check that sock_view.css can't repaint a sock's parts, but another style sheet could. `giveaways.tests` compares the pair with other socks by a list of attributes, so one that isn't listed would get past it.
- **The pair blends in by its colors, and not by its near twins.** A near twin of the pair counts twice, so in a heap with just one pair of toe twins, say, neither of those is the puppet.

## What the brief left open

- Each heap has four more near twins than the last. They're shared among the features that were skipped, or among all four if none was.
- A new wash goes back to 12 socks, which can't hold many near twins. It has two for each feature that was skipped in the last heap in which the player matched two socks, rightly or not, and one for each of the others.
- The report ranks features by their skips. Since a skip brings more chances to skip the same thing, it exaggerates, so take it as a game and not as an eye test.
- The best time, the skips and the sound setting are kept in the browser. A wash that's under way doesn't outlast a reload.

## The code

It's all in site/src.

- **The rules** have no vars or views. Start with `sock`, `heap`, `recipe`, `hunt` and `wash`, and then `footprint` and `pile` for how socks lie. `knitting` and `tossing` are the searches.
- **The state** is in `game`.
- **The views** begin at `app`, which draws one of three screens. A sock is designed straight, in `outlines` and `patterns`, and a `pose` bends it.

The page uses Stet's look, icons, dialog, toasts, shortcuts and data table. It leaves out extra/zoomable, whose double click and drag would fight with quick taps, and widgets/list_keys, which moves along a list where a heap needs four directions.
