# When the River Turns

A silent picture for two players, with one key each. Two longboats row away from Phnom Penh at the Water Festival, and every stroke leaves a ring on the water. Then the Tonle Sap reverses, the film jumps at a bad splice, and the boats have traded places. Each has to race home over the other's rhythm, backwards. They race for lanterns, over three nights.

    stet run            # serves the page, and prints its address
    stet release        # writes it to site/dist

It needs Node 22.15 or later, and its page tests need Chromium.

## How to play

**A** rows the Black Naga and **L** rows the White Hamsa. On a touch screen, each player taps one side. Escape pauses. You can also row alone, against one of three computer crews, which time every ring alike.

- **Going out,** even strokes that are 0.45 to 0.8 s apart hold top speed, and strand your rival far away. Each gap is only compared with the last, so a beat that slides by up to 0.05 s a stroke stays even. A stutter costs up to 12% of your speed, or 25% if you rush it too. A press within 0.3 s of the last isn't a stroke. It clashes the paddles, which holds you to 75% until your next stroke.
- **A full stutter leaves a broken ring.** That's a stroke whose gap differs from the last by 0.17 s or more, rushed or not. Gaps are between strokes, so the first two rings are always whole. A broken ring is jagged from the moment that it's made, but it's as wide as a whole one and has the same heart.
- **The turn** comes after 14 to 22 s. The hyacinths slow and the water goes glassy, then the crowd rises, and then comes the title card, behind which both boats run on for 10 m. The lanes' cameras follow the boats, so watch the hyacinths in the close-up. On an upright phone, which is any window at least a third taller than it's wide, it's at least a quarter of the screen's width, and covers no ring, boat, caption or control.
- **Coming home,** press as each ring meets the line that hangs from your prow. You see it coming for at least a second. Its bright heart keeps your speed, and a whole ring's rim costs a little. A broken ring's rim is a *snag*, which holds you to 50% for 0.5 s. Either way the ring counts as struck, and your next press replaces the penalty. A missed ring holds you to 45% for 1.5 s, and a splash in open water to 30% for a second, or until you strike a ring.
- **The first boat over the line wins.** If both cross in the same 0.01 s, it's the one that's farther over. The result counts each crew's snags, and has a strip of the rings that it inherited, with a key.

A press, or letting go, is judged by when it was made, or by the latest frame if that's later. A pause begins at the latest frame or press. Leaving the window pauses a race, and only the pause's own buttons or a fresh Escape end a pause.

**On a touch screen,** a tap on Pause or Sound works once, as its finger lifts, whatever other fingers are doing. It never rows, and a finger that overlaps it works neither of the pause's buttons.

**The titles, a pause and the result can be zoomed,** for reading, but no touch zooms a race in, from its first countdown until its result. A race that begins or carries on zoomed in zooms out by itself on a phone. A computer's browser won't do that, so there a pinch inward undoes it.

**If the browser stalls,** the race runs at most 0.3 s past the last picture, whatever is pressed, and then waits for the next. A press in the first 0.3 s counts as usual. One during the wait does nothing: it's no stroke, clash, strike or splash, and it neither begins a hold nor cancels one. Letting go still ends a hold. A stall can still spoil an even beat, since it drops strokes and shortens the gap that it falls in.

**If the browser resets its graphics,** the race waits in the same way, and the whole picture is back as soon as they're restored.

### The festival

A festival is three nights, with one race each, on consecutive reels: dusk, the lantern floats, and the full moon.

- **Winning a race earns two lanterns,** and a dead heat earns one each. Calling the turn earns one more.
- **The most lanterns wins,** and then the most races. If both are level, the festival is shared. It ends after the second night if nothing in the third could change its winner. "Another festival" begins from the next reel, and reel 1 follows reel 9,999.
- **The titles show the festivals that you've won and lost** against each computer crew, which the browser keeps. One counts as its last race finishes. Shared, abandoned and two-player festivals don't count.

### Calling the turn

- **Going out, keep your key or finger down for 0.5 s after a press.** The call is made as that half second ends, which must be before the title card. The press is a stroke or a clash as usual, and holding does nothing to the boat. A hold that begins less than 5 s after the drum does nothing.
- **A pennant climbs from 0.25 s,** and flies at the call. Until then, letting go, pressing again or pausing cancels the hold. A second press begins a hold of its own, which only that key or finger can let go of.
- **Only the race's first call counts.** It's right if the current has begun to slacken, which is less than 5 s before the turn, and the caller gets the lantern. Otherwise it's a false alarm, and the rival gets it. If nobody calls, or both first call in the same 0.01 s, nobody does.
- **The title card gives the verdict,** and nothing does before it. It rounds to a tenth of a second, so "5.0 s ahead" can be either.
- **Computer crews call too,** at a moment that the reel settles, without missing a stroke. The Champion calls 2.5 to 3.5 s before the turn, and the Ferryman 0.5 to 1.5 s before it. The Trickster guesses, 12 to 18 s after the drum, and so is sometimes too late to call at all. A pause doesn't cancel their holds, or you could rob them of every call.
- **A player's lane reminds them how,** with "When the water slows, hold A to call the turn", or the same with L. A window that's too small for that has "Hold A when water slows". It shows on every night from 8 s after the drum, until either crew has called or the title card comes. Nothing else removes it, it makes no sound, and a computer crew's lane never has it.
- **The reminder says what to watch for, and not that it's time.** It comes at the same moment and in the same words on every reel, whatever the water does, or it would give the turn away before the water did. So holding as soon as it appears is a false alarm. No hold wins before 8.51 s, even on the earliest reel, and the half second to spare covers a slow frame.

### Reels

Each race has a reel number, which seeds its turn. An address that ends in `?reel=9` starts from that reel. If your device asks for reduced motion, the film doesn't flicker or jump.

## The stutter's gamble

This is how often a stutter beats even strokes on reels 1 to 1,000, between computer crews that are equally good. The timing error is the standard deviation of a press coming home. site/src/rules/pilot.tests holds the game to these figures.

| Going out | 25 ms | 40 ms | 65 ms |
|-|-|-|-|
| Gaps of 0.5 and 0.7 s by turns against 0.6 s, each off by 60% of that error, as a computer crew's are | 0.3% | 31.5% | 55.8% |
| The same gaps, kept exactly | 0.5% | 37.9% | 71.9% |
| The Trickster's random gaps against the Champion's even ones | 1.3% | 14.4% | 30.2% |

## The rules that it keeps

The proofs cover the rules in site/src/rules, and the sums that place a ring in the frame and size the close-up. These limits apply to all of them:

- **The page is only tested.** That's the keys, touch, pauses, the browser's clock, and everything that's shown.
- **Times are on the race's own clock,** which counts in steps of 0.01 s. It stands still while the race waits for a stalled browser.
- **How computer crews row is only tested.** So is passing a player's presses on to a race against one.
- **They don't rule out a crash,** such as from running out of memory.

*The three phones* below are touch screens of 360 by 640, 740 by 340 and 600 by 620.

### Rings and rowing

| Rule | Proved | Only tested |
|-|-|-|
| Rings sit exactly where they were made | A stroke adds one ring, at the boat's position, and nothing moves it afterward. Its place in the frame is to scale, in a window of any shape. | The camera follows the boat, and rings are painted in those places, at 1280 by 720 and on the three phones. |
| Even strokes travel farthest | Strokes that are 0.45 to 0.8 s apart, with each gap within 0.05 s of the last, hold top speed and break no ring. No way of pressing goes farther. In a run without clashes, one uneven stroke is enough to fall short. Even strokes that are faster or slower aren't covered, and can lose to a stutter. | What a stutter, a rushed stroke and a clash each cost, and the figures under "The stutter's gamble". |
| A full stutter breaks its ring | A ring is broken exactly when its stroke's gap differs from the last by 0.17 s or more. That stroke costs at least 12% of top speed. Nothing changes a ring afterward. | On the three phones, a broken ring is jagged from its first frame, with a whole one's width and heart. The chart between the lanes marks it too. |
| The boats trade places | Each starts for home from just where its rival was, with its rival's rings, and can only strike them in reverse order. | They're shown in each other's lanes, with the right distances. |
| Any rhythm can be matched | Whatever the rival did, a crew that presses once as it reaches each ring, up to 35 ms off, strikes them all cleanly and comes home at top speed. It never needs two presses within 0.13 s. The first ring is at least 10 m off, which is a second at top speed. In a window of any shape, a ring's heart is inside the frame for its last 10 m. | A ring that's drawn under the prow is struck cleanly. On the three phones, a first ring is painted a second ahead, and no caption or control covers the rings that the test looks at. |
| A broken ring's rim snags | A press on the next ring strikes it, unless it's within 0.3 s of a splash, when it only splashes again. A strike on any ring's heart is clean, and only a broken ring's rim is a snag. If the key is then left alone, the boat makes 50% for 0.5 s, or less if it misses a ring. | The boat then recovers, and the next press replaces the penalty. The result's count, marks and key. |
| Each ring has to be struck | A ring that goes by holds the boat to at most 45% for 1.5 s. Only striking another ring ends that sooner. | The sizes of the heart and the rim, and which side is early. A lone splash never gets a boat home sooner than leaving the key alone. |

### The race

*Hammering* is any pressing, regular or not, that never leaves the key for 0.3 s. *Good timing* is a first stroke within a second of the drum, even strokes as above, and then one press for each ring, up to 35 ms off. *A perfect start* is a first stroke in the 0.01 s after the drum.

| Rule | Proved | Only tested |
|-|-|-|
| Hammering loses to good timing | On any reel, a crew that hammers all through either leg loses to good timing by at least 90 m, whatever it does on the other leg. Hammering all the way out makes just one stroke. Hammering home, from the very start of that leg, strikes no ring and makes at most a third of top speed. Nothing beats good timing with a perfect start, and a rival loses to that by making just two presses under 0.3 s apart, anywhere on either leg. | Pressing blindly at a fixed gap of up to 0.33 s, for either leg, loses to the Champion. Doing it for both loses even to the Ferryman. A leg of bursts with rests between them loses to the Champion by a boat's length. |
| The crews are treated alike | Both boats go by the same rules, and a press only affects its own boat. Swapping the crews' presses swaps the result. If both press in the same 0.01 s, it doesn't matter whose key comes first. | Each key and each side of the screen rows the right boat. A race is the same at any frame rate from 4 a second up, and a press between two frames is judged by when it was made. |
| A race waits for its picture | The clock that runs a race stops 0.3 s after the latest picture, and no press or release can put that off. It refuses a press that's later than that. | Any earlier press counts, and one from the wait is refused even if it's heard after the next picture. The page goes by that clock for keys, fingers and the mouse, and through a pause. What a wait does to holds. |
| Either player can pause | Nothing. | At 390 by 800, a tap on Pause or Sound works just once, in every order that it can overlap another finger, going out and on the title card. |
| A race isn't left zoomed in | Nothing. | At 390 by 800, as a phone and as a computer, a pinch zooms no scene of a race. The titles, a pause and the result can be zoomed, and the race that follows each gets the whole screen back. |
| The picture outlasts a graphics reset | Nothing. | Two frames after Chromium's GPU has crashed and come back, every pixel is as it was, in a race, a pause and the titles. So it is on all three nights if only some canvases are wiped. The race waits while its canvas is lost. |
| The first boat home wins | The race ends in the first 0.01 s that leaves a boat on or over the line. A winner is then ahead of the other boat, and a dead heat is exactly level. Nothing changes the race after that. | The result's figures. |
| The turn is seeded | It comes 14 to 22 s after the drum. The reel alone settles when, and no pressing can move it. | The moment on each of the 9,999 reels stays the same from one version to the next. On two of them, the page shows the card to within 5 ms. |
| The turn shows in the water first | The current is slackening at least 4 s before the title card, has lost half its speed before the crowd rises, and never picks up again. Things drift with that current and nothing else. An upright phone's close-up is sized at a quarter of its width or more. | On reel 9, the hyacinths slow, the ripples fade and the reflection clears before the crowd rises. That's at 1280 by 720 with nobody rowing. At top speed, the close-up, ripples and reflections are checked there and at 390 by 800. On five upright phones, the close-up has that size and is clear of the rings, boats, captions and controls. |
| Everything reads without sound | Nothing. | Each kind of press, and a missed ring, is answered with a word. |

### Calls and lanterns

| Rule | Proved | Only tested |
|-|-|-|
| Holding never changes a race | With two players, the same presses give the same race, however long each is held. | Computer crews row the same 600 races from one version to the next. Letting go doesn't hurry a race that's waiting for a stalled browser. |
| Half a second's hold is a call | Take a race for two in which nobody has called and the rival isn't holding. A press calls exactly when it comes at 5 s or later, and its 0.5 s hold ends before the title card. In any race, pressing or letting go leaves the rival's hold alone, and nothing replaces the first call. | Which of two holds calls first, ties, and calling against a computer crew. A hold ends when its own key or finger lets go, even between frames. Key repeats are ignored, and a pause cancels a player's hold. When the pennant climbs, flies and drops, and that its words cover no ring in eight small windows. |
| A call is right exactly when the water had slackened | The caller gets the lantern if the current was below full at the call, and otherwise the rival does. A tie earns nothing. There's no verdict until the title card. With two players, the pennants give nothing away: until the card, they don't depend on the reel. | That the slackening begins 5 s before the turn. The verdict's words and its rounding. A right call and a false one leave the same words and lanterns on the page until the card. |
| Computer crews call | Each plans its call within the range given under "Calling the turn". | It then calls at that moment, with the same pennant as a player, even after a pause. The Trickster's range is the same for early turns and late ones. |
| A player who could win the lantern can see how | A player is due a reminder exactly from 8 s until the first call or the title card, and a computer crew never is. If a player's own call wins them the lantern, the reminder was due as they pressed. With two players, it gives nothing away: until the card, it doesn't depend on the reel. | The page shows it when it's due, with the crew's own key, on all three nights and through a pause. Its words are the same on two reels, before and after the water slows. It's smaller than the advice. In sixteen windows, from 320 by 256 to 1280 by 720, it names the water, and is wholly on the screen and clear of the captions, controls, rings, boats, pennants and close-up. |
| Each lantern is awarded once | A crew has just the lanterns that it earned: two for each win, one for each dead heat, and one for each call that went its way. A finished night can't be scored again. | The page scores each night from its race and its verdict, and shows those figures while racing and in the results. |
| The festival goes to the most lanterns, and then races | Its winner is always the one that three nights would give, and the third night is skipped exactly when it couldn't change that. Its reels are consecutive. Its outcome is given just once, as its last race is scored. | The titles' tallies, across reloads and two tabs, and which festivals count. |
| The nights differ, and read alike | Nothing. | Each has its own sky, and only the second has floats. At 1280 by 720, rings stand out and the crowd is seen to rise on all three. The tests of the lanes' hyacinths, ripples and reflections are run on all three. |

The reminder's contrast on each night was only judged from pictures.

Nothing checks how the drums, the bell and the gong sound. The bell goes by the pennant alone, so it's the same for any call. The balance was tuned on computer crews, and not on people.

    stet prove --thorough
    stet test --thorough --scripts

## Known limits

- "Back to the titles" ends a festival at one tap, without asking.
- "Carry on" resumes at once, and on a phone the pause hides the upper lane's rings.
- Following the hoop always a little early drifts into rushed strokes, since the hoop repeats your last gap.
- Captions can overlap in very small windows. The reminder can do so in one that's under 256 pixels high, or under 320 wide and no more than about 400 high.
- Cards lose their backgrounds in a high-contrast theme.
- On a computer, an inward pinch that spreads again without lifting zooms a race back in, since that pinch is the browser's once it has begun.
- A press that the browser delivers two stalls late counts, even if it was made while the race waited.
- No real phone, or browser other than Chromium, has been tried. Stet's pages are experimental.

## The code

- site/src/rules has the race, in whole ticks and millimeters, and the calls, the festival and the clock. The files named `…_promises.stet` have the claims about whole trips, races and festivals.
- site/src/picture draws a race on a canvas, beginning at film.stet, and its claims are in layout_promises.stet. There are no image or sound files.
- site/src has the page. Its state is in game.stet, what it keeps of past festivals is in history.stet, and app.stet stacks its layers.
- test has scripts that drive the built page in Chromium, for what a page test can't do.

It uses Stet's look, icons and dialog. It leaves widgets/shortcuts, since a paddle's key isn't a command: it needs the times of the press and of letting go, must ignore repeats, and goes by its place on a Khmer keyboard. It leaves extra/data_table, since the result is a title card with nothing to sort or filter. Its summary of the nights is two or three fixed rows, which have to stay rows on a phone, where that table's would become cards.
