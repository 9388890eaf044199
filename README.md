# When the River Turns

This is a boat race for one or two players, with one key each. It runs in a browser, and looks like a silent film of the Water Festival in Phnom Penh.

Two longboats row away from the city, and every stroke leaves a ring on the water. Then the river reverses, and the boats trade places. You race home from wherever your rival got to, striking each of their rings as you reach it. Even strokes strand your rival far away, but they're easy to follow. A stutter covers less water, but it's hard to inherit.

## Running it

You need Stet, and Node 22.15 or later. Run this in the project's folder, and open the address that it prints:

    stet run

To publish the game, `stet release` writes it to site/dist.

## Your first festival

A festival is up to three nights, with one race each, and the crew with the most lanterns wins it. You earn lanterns by getting home first, and by calling the river's turn before your rival does.

The **A** key rows the Black Naga, and **L** rows the White Hamsa. On a touch screen, the Naga has the left side and the Hamsa the right. Escape pauses.

To learn the game, play both crews yourself, and let the Naga win:

1. Open <http://127.0.0.1:8080/?reel=9>, and choose **Two players**.
2. When the countdown ends, tap L twice, about a second apart, so that the Hamsa leaves two rings. Meanwhile, keep tapping A steadily, a little less than twice a second.
3. Watch the floating hyacinths in the round close-up. They're slowing by the time that the Naga is 110 m out, so keep A down then until a pennant flies. That calls the turn, and the title card gives the Naga a lantern.
4. After the second countdown, the Naga is in the lower lane, and much nearer home than the Hamsa. Tap A as each ring meets the line that hangs from its prow. Even if you miss both, the result says "The Black Naga wins", and it has 3 lanterns.
5. Choose **Next night**, and do the same. The river turns later this time, so wait until 180 m to call. The result says "The Black Naga wins the festival", "by 6 lanterns to 0".

Now give L to a friend, or go back to the titles and row alone against a computer crew. The Ferryman is the easiest.

## What's proved, and what's only tested

The proofs cover the rules in site/src/rules, and the sums that place a ring and size the close-up. They go by the race's own clock, and don't rule out a crash, such as from running out of memory.

| Proved | Only tested |
|-|-|
| A stroke leaves one ring, just where the boat was, and nothing moves or changes it. Only a full stutter breaks it, and always does. | What a lesser stutter, a rushed stroke and a clash cost. |
| The boats trade places exactly. A ring's heart is always clean, only a broken ring's rim snags, and a snag or a miss costs at least what the rules say. | The sizes of a heart and a rim, what else a press costs, how a boat recovers, and that a lone splash never helps. |
| Everything under [What a player can count on](#what-a-player-can-count-on) holds. | Blind pressing at gaps of up to 0.33 s, or in bursts, loses to the Champion. |
| The first boat home wins, and nothing changes the race after that. | A race is the same at any frame rate from 4 a second up. |
| The reel alone settles when the river turns. An upright phone's close-up is as large as the rules say. | Each reel keeps its moment from one version to the next. The close-up covers nothing that matters. |
| Between two players, a lone hold calls just when the rules say. Nothing replaces the first call, and the water decides its lantern. The reminder is due just when the rules say. | Which of two holds calls first, ties, calling against a computer crew, and that the slackening begins at just 5 s. |
| Each lantern is awarded once, and the right crew wins the festival. The third night is skipped just when it couldn't matter. | The page scores each night from its race, and keeps the tallies. |
| A computer crew plans its call within its range. | That it then calls, how it rows, and passing a player's presses on to a race against it. |
| The clock stops 0.3 s after the latest picture, and refuses a press that's later than that. | The page goes by that clock, and a press from the wait is still refused after the next picture. |

The page itself is only tested. That covers keys, touch, pauses, zoom, a graphics reset, and every word and picture, in a sample of window sizes. The example above is a test too. Nothing checks how the game sounds, the reminder's contrast was judged by eye, and the balance was tuned on computer crews and not on people.

The first of these commands checks the proofs, and the second runs the tests, which takes about ten minutes:

    stet prove --thorough
    stet test --thorough --scripts

The tests need Chromium. The scripts in test/ start it without its sandbox when they're run as root.

## The exact rules

A race's clock counts in steps of 0.01 s, from the drum that ends the first countdown. Each kind of press, and a missed ring, is answered with a word, so nothing depends on sound.

### Going out

- **Even strokes** hold top speed, which is 10 m a second. They're 0.45 to 0.8 s apart, with each gap within 0.05 s of the last, so a beat may slide.
- **A stutter** costs up to 12% of your speed, or 25% if you rush it too.
- **A full stutter** is a gap that differs from the last by 0.17 s or more, rushed or not. It costs at least the whole 12%, and leaves a broken ring, so the first two rings are always whole. A broken ring is jagged from the start, and is marked on the chart between the lanes, but it has a whole one's width and heart.
- **A clash** is a press within 0.3 s of the last. It isn't a stroke, and it holds you to 75% until your next one.

### The turn

- **Each race has a reel,** numbered from 1 to 9,999, which sets its turn at 14 to 22 s. From the titles, a festival starts on a random reel, unless the address names one. Every later race takes the next, even in "Another festival", and reel 1 follows reel 9,999.
- **The current slackens** for the last 5 s. The hyacinths slow and the water goes glassy, then the crowd rises, and then comes the title card. Behind it, both boats run on for 10 m.
- **The close-up** has the only camera that doesn't follow a boat. In a window that's at least a third taller than it's wide, it's at least a quarter of the width, and covers no ring, boat, caption or control.

### Coming home

- **You strike your rival's rings in reverse order.** A ring's bright heart keeps your speed, and a whole ring's rim costs a little.
- **A broken ring's rim is a snag,** which holds you to 50% for 0.5 s. Either rim counts as a strike, and your next press replaces its penalty.
- **A missed ring** holds you to 45% for 1.5 s, or until you strike another.
- **A splash** is a press in open water, or any press within 0.3 s of another splash. It holds you to 30% for a second, or until you strike a ring.
- **The first boat over the line wins.** If both cross in the same 0.01 s, it's the one that's farther over, and if they're exactly level it's a dead heat. The result counts each crew's snags, and has a strip of the rings that it inherited, with a key.

### Calling the turn

- **A call is a press that's held for 0.5 s,** going out. It's made as that half second ends, which must be before the title card. The press is a stroke or a clash as usual. A hold that begins before 5 s does nothing.
- **A pennant climbs from 0.25 s,** and flies at the call, with the same bell for any call. Until then, letting go, pressing again or pausing cancels the hold. A second press begins a hold of its own, which only that key or finger can let go of.
- **Only the race's first call counts.** If the current has begun to slacken, the caller gets a lantern. Otherwise it's a false alarm, and the rival does. If nobody calls, or both first call in the same 0.01 s, nobody does.
- **The title card gives the verdict,** and nothing does before it. It rounds to a tenth of a second, so "5.0 s ahead" can be right or false.
- **A player's lane reminds them how,** with "When the water slows, hold A to call the turn", or the same with L. A window that's too small for that has "Hold A when water slows". It's smaller than the countdown's advice. It shows silently on every night from 8 s, and only a call by either crew or the title card removes it. A computer crew's lane never has it.
- **The reminder doesn't say that it's time.** It's the same on every reel, or it would give the turn away before the water did. So holding as soon as it appears is a false alarm, since no hold wins before 8.51 s.

### The festival

- **The nights** are dusk, the lantern floats and the full moon. Winning a race earns two lanterns, and a dead heat earns one each.
- **If the lanterns are level,** the crew that won more races wins, and if those are level too the festival is shared. It ends after the second night if nothing in the third could change its winner.
- **The titles show the festivals that you've won and lost** against each computer crew, which the browser keeps. One counts as its last race finishes. Shared, abandoned and two-player festivals don't count.

### Computer crews

A lone player rows the Naga, and can tap either side of a touch screen. Computer crews time broken and whole rings alike. They call without missing a stroke, at a moment that the reel settles, and a pause doesn't cancel their holds.

- **The Ferryman** calls 0.5 to 1.5 s before the turn.
- **The Champion** calls 2.5 to 3.5 s before it.
- **The Trickster** guesses, 12 to 18 s after the drum, and so is sometimes too late to call at all.

### Pauses, touch and the browser

- **A press, or letting go, is judged by when it was made,** or by the latest frame if that's later. A key's repeats are ignored, and so is a key with Ctrl, Alt or Meta.
- **A race can be paused until a boat finishes,** and leaving the window pauses it too. A pause begins at the latest frame or press, and only its own buttons or a fresh Escape end it.
- **A tap on Pause or Sound works once,** as its finger lifts, whatever other fingers are doing. It never rows, and a finger that overlaps it works neither of the pause's buttons.
- **The titles, a pause and the result can be zoomed,** but no touch zooms a race in, from its first countdown until its result. A race that begins or carries on zoomed in zooms out by itself on a phone. On a computer, a pinch inward does that.
- **If the browser stalls,** the race runs at most 0.3 s past the last picture, and then waits for the next. A press in that 0.3 s counts as usual. One during the wait does nothing, even to a hold, but letting go still ends a hold. A stall can spoil an even beat, since it drops strokes and shortens the gap that it falls in.
- **If the browser resets its graphics,** the race waits in the same way while its canvas is lost, and then the whole picture comes back.
- **If your device asks for reduced motion,** the film doesn't flicker or jump.

### What a player can count on

- **Even strokes travel farthest.** No way of pressing goes farther, and in a run without clashes, one uneven stroke is enough to fall short. This doesn't cover a steady beat that's too fast or too slow to count as even, which can lose to a stutter.
- **Any rhythm can be matched.** A crew that presses once as it reaches each ring, up to 35 ms off, strikes them all cleanly and comes home at top speed. It never needs two presses within 0.13 s.
- **A ring is seen coming.** The first is at least 10 m off. In a window of any shape, a ring is placed to scale, with its heart inside the frame for its last 10 m.
- **Hammering loses to good timing.** Hammering is never leaving the key for 0.3 s. Good timing is a first stroke within a second of the drum, even strokes, and then matching every ring. A crew that hammers all through either leg loses to that by at least 90 m. All the way out, it makes just one stroke. All the way home, it strikes no ring and makes at most a third of top speed.
- **Nothing beats good timing that starts in the first 0.01 s.** A rival loses to it by making just two presses under 0.3 s apart, on either leg.
- **The crews are treated alike.** A press only affects its own boat, and swapping the crews' presses swaps the result. Within one 0.01 s, it doesn't matter whose key comes first.
- **The turn shows in the water first.** The current is slackening at least 4 s before the title card, has lost half its speed before the crowd rises, and never picks up again. Things drift with that current and nothing else.
- **Between two players, holding never changes a race.** Nor do the pennants or reminders depend on the reel, until the title card.
- **A player whose own call wins the lantern** was due a reminder as they pressed.

### The stutter's gamble

This is how often a stutter beats even strokes on reels 1 to 1,000, between computer crews that are equally good. The timing error is the standard deviation of a press coming home. site/src/rules/pilot.tests holds the game to these figures.

| Going out | 25 ms | 40 ms | 65 ms |
|-|-|-|-|
| Gaps of 0.5 and 0.7 s by turns against 0.6 s, each off by 60% of that error, as a computer crew's are | 0.3% | 31.5% | 55.8% |
| The same gaps, kept exactly | 0.5% | 37.9% | 71.9% |
| The Trickster's random gaps against the Champion's even ones | 1.3% | 14.4% | 30.2% |

## Known limits

- "Back to the titles" ends a festival at one tap, without asking.
- "Carry on" resumes at once, and on a phone the pause hides the upper lane's rings.
- Following the hoop always a little early drifts into rushed strokes, since the hoop repeats your last gap.
- Captions can overlap in very small windows. The reminder can do so in one that's under 256 pixels high, or under 320 wide and no more than about 400 high.
- Cards lose their backgrounds in a high-contrast theme.
- On a computer, an inward pinch that spreads again without lifting zooms a race back in, since that pinch is the browser's once it has begun.
- A press that the browser delivers two stalls late counts, even if it was made while the race waited.
- No real phone, or browser other than Chromium, has been tried. Stet's pages are experimental.

## The code

- site/src/rules has the race, in whole ticks and millimeters, and the calls, the festival and the clock. The files named `…_promises.stet` have the claims about whole trips, races and festivals.
- site/src/picture draws a race on a canvas, beginning at film.stet, and its claims are in layout_promises.stet. There are no image or sound files.
- site/src has the page. Its state is in game.stet, what it keeps of past festivals is in history.stet, and app.stet stacks its layers. Its tests share the helpers in playing.tests, and the hand-worked geometry in layout.tests.
- test has scripts that drive the built page in Chromium, for what a page test can't do.

It uses Stet's look, icons and dialog. It leaves widgets/shortcuts, since a paddle's key isn't a command: it needs the times of the press and of letting go, must ignore repeats, and goes by its place on a Khmer keyboard. It leaves extra/data_table, since the result is a title card with nothing to sort or filter. Its summary of the nights is two or three fixed rows, which have to stay rows on a phone, where that table's would become cards.
