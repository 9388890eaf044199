# When the River Turns

A silent picture for two players, with one key each. Two longboats row away from Phnom Penh at the Water Festival, and every stroke leaves a ring on the water. Then the Tonle Sap reverses, the film jumps at a bad splice, and the boats have traded places. Each has to race home over the other's rhythm, backwards.

    stet run            # serves the page, and prints its address
    stet release        # writes it to site/dist

It needs Node 22.15 or later, and its page tests need Chromium. Stet's pages are experimental, and this one has only been tried in Chromium.

## How to play

**A** rows the Black Naga and **L** rows the White Hamsa. On a touch screen, each player taps one side. Escape pauses. You can also row alone, against one of three computer crews.

- **Going out,** even strokes that are 0.45 to 0.8 s apart hold top speed, and strand your rival far away. A stutter costs up to 12% of your speed, or 25% if you rush it too, but it's much harder to follow. A press within 0.3 s of the last only clashes the paddles, and isn't a stroke.
- **The turn** comes after 14 to 22 s. The hyacinths slow and the water goes glassy, then the crowd rises, and then comes the title card, behind which both boats run on for 10 m.
- **Coming home,** press as each ring meets the line that hangs from your prow. Its bright heart keeps your speed, and its rim costs a little. A missed ring costs a lot, and a splash in open water costs most. The first boat over the line wins.

Each race has a reel number, which seeds its turn. An address that ends in `?reel=9` starts from that reel. If your device asks for reduced motion, the film doesn't flicker or jump.

## The rules that it keeps

The proofs are about site/src/rules, which knows nothing of the page. They assume that no counter overflows. Everything about the keys, the clock and the picture is only tested.

| Rule | Proved | Only tested |
|-|-|-|
| Rings sit exactly where they were made | A stroke adds one ring, at the boat's position. Neither the passing of time nor the splice moves it. | They're drawn there, which tests read back from the canvas. |
| The boats trade places | Each starts home from just where its rival was, with its rival's rings, and can only strike them in reverse order. | They're shown in each other's lanes, with the right distances. |
| Even strokes travel farthest | Even strokes hold top speed, and no way of pressing beats it. In a run without clashes, one uneven stroke falls short. | The percentages above. Between computer crews, a stutter is a fair gamble against a shaky rival and a poor one against a sure rival. |
| Any rhythm can be matched | Whatever the rival did, a crew that presses as it reaches each ring, up to 35 ms off, strikes them all cleanly and comes home at top speed. It never needs two presses within 0.13 s, and the first ring is at least 10 m off. | A ring that's drawn under the prow is struck cleanly. |
| The turn shows in the water first | The current is slackening 4 s before the title card, has lost half its speed before anyone stands, and never picks up again. | A reel always turns at the same moment. The hyacinths are seen to stop, and the crowd to rise. |
| Hammering loses to good timing | A crew that never leaves 0.3 s between presses makes just one stroke going out. Coming home, it strikes no ring, and makes at most a third of top speed. | It loses whole races to the computer's crews, whether it hammers on one leg or both. |
| The first boat home wins | There's a result as soon as a boat is on or over the line, and the winner is ahead of the other. | The result's figures, and the tally of wins. |
| Everything reads without sound | Nothing. | Each kind of press, and a missed ring, is answered with a word. |

Nothing checks how the drums and the gong sound. The balance was tuned on computer crews, and not on people.

    stet prove --thorough
    stet test --thorough --scripts

## The code

- site/src/rules has the race, in whole ticks and millimeters. The two files named `…_promises.stet` have the claims about whole trips.
- site/src/picture draws a race on a canvas, beginning at film.stet. There are no image or sound files.
- site/src has the page. Its state is in game.stet, and app.stet stacks its layers.

It uses Stet's look, icons and dialog. It leaves widgets/shortcuts, since a paddle's key isn't a command: it needs the press's own time, must ignore repeats, and goes by its place on a Khmer keyboard. It leaves extra/data_table, since the result is a title card with a paragraph for each crew, and has nothing to sort or filter.
