# When the River Turns

A silent picture for two players, with one key each. Two longboats row away from Phnom Penh at the Water Festival, and every stroke leaves a ring on the water. Then the Tonle Sap reverses, the film jumps at a bad splice, and the boats have traded places. Each has to race home over the other's rhythm, backwards. They race for lanterns, over three nights.

    stet run            # serves the page, and prints its address
    stet release        # writes it to site/dist

It needs Node 22.15 or later, and its page tests need Chromium. Stet's pages are experimental, and this one has only been tried in Chromium.

## How to play

**A** rows the Black Naga and **L** rows the White Hamsa. On a touch screen, each player taps one side. Escape pauses. You can also row alone, against one of three computer crews, which time every ring alike.

- **Going out,** even strokes that are 0.45 to 0.8 s apart hold top speed, and strand your rival far away. Each gap is only compared with the last, so a beat that slides by up to 0.05 s a stroke stays even. A stutter costs up to 12% of your speed, or 25% if you rush it too. A press within 0.3 s of the last isn't a stroke. It clashes the paddles, which holds you to 75% until your next stroke.
- **A full stutter leaves a broken ring.** That's a stroke whose gap differs from the last by 0.17 s or more, rushed or not. Gaps are between strokes, so the first two rings are always whole. A broken ring is jagged from the moment that it's made, but it's as wide as a whole one and has the same heart.
- **The turn** comes after 14 to 22 s. The hyacinths slow and the water goes glassy, then the crowd rises, and then comes the title card, behind which both boats run on for 10 m. The lanes' cameras follow the boats, so watch the hyacinths in the close-up. On an upright phone, which is any window at least a third taller than it's wide, it's at least a quarter of the screen's width, and covers no ring, boat, caption or control.
- **Coming home,** press as each ring meets the line that hangs from your prow. You see it coming for at least a second. Its bright heart keeps your speed, and a whole ring's rim costs a little. A broken ring's rim is a *snag*, which holds you to 50% for 0.5 s. Either way the ring counts as struck, and your next press replaces the penalty. A missed ring holds you to 45% for 1.5 s, and a splash in open water to 30% for a second, or until you strike a ring.
- **The first boat over the line wins.** If both cross in the same 0.01 s, it's the one that's farther over. The result counts each crew's snags, and has a strip of the rings that it inherited, with a key.

A press, or letting go, is judged by when it was made, or by the latest frame if that's later. A pause begins at the latest frame or press. If the browser stalls for over 0.3 s, the race waits for it. Leaving the window pauses a race, and only the pause's own buttons or a fresh Escape end a pause.

### The festival

A festival is three nights, with one race each, on consecutive reels: dusk, the lantern floats, and the full moon.

- **Winning a race earns two lanterns,** and a dead heat earns one each. Calling the turn earns one more.
- **The most lanterns wins,** and then the most races. If both are level, the festival is shared. It ends after the second night if nothing in the third could change its winner. "Another festival" begins from the next reel, and reel 1 follows reel 9,999.
- **The titles show the festivals that you've won and lost** against each computer crew, which the browser keeps. One counts as its last race finishes. Shared, abandoned and two-player festivals don't count.

### Calling the turn

- **Going out, keep your key or finger down for 0.5 s after a press.** The call is made as that half second ends, which must be before the title card. The press is a stroke or a clash as usual, and holding does nothing to the boat. A hold that begins less than 5 s after the drum does nothing.
- **A pennant climbs from 0.25 s,** and flies at the call. Until then, letting go, pressing again or pausing cancels the hold. A second press begins a hold of its own, which only that key or finger can let go of.
- **Only the race's first call counts.** It's right if the current has begun to slacken, which is less than 5 s before the turn, and the caller gets the lantern. Otherwise it's a false alarm, and the rival gets it. If nobody calls, or both first call in the same 0.01 s, nobody does.
- **The title card gives the verdict,** and nothing does before it. It rounds to a tenth of a second, so "5.0 s ahead" can be either.
- **Computer crews call too,** at a moment that the reel settles, without missing a stroke. The Champion calls 2.5 to 3.5 s before the turn, and the Ferryman 0.5 to 1.5 s before it. The Trickster guesses, 12 to 18 s after the drum, and so is sometimes too late to call at all. A pause doesn't cancel their holds, or you could rob them of every call.
- **A player's lane reminds them how,** with "Hold A to call the turn" or "Hold L to call the turn". It shows on every night from 8 s after the drum, until either crew has called or the title card comes. Nothing else removes it, it makes no sound, and a computer crew's lane never has it.
- **The reminder says how, and not when.** It comes at the same moment on every reel, or it would give the turn away before the water did. So holding as soon as it appears is a false alarm. No hold wins before 8.51 s, even on the earliest reel, and the half second to spare covers a slow frame.

### Reels

Each race has a reel number, which seeds its turn. An address that ends in `?reel=9` starts from that reel. If your device asks for reduced motion, the film doesn't flicker or jump.

## The stutter's gamble

This is how often a stutter beats even strokes on reels 1 to 1,000, between computer crews that are equally good. The timing error is the standard deviation of a press coming home. site/src/rules/pilot.tests holds the game to these figures.

| Going out | 25 ms | 40 ms | 65 ms |
|-|-|-|-|
| Gaps of 0.5 and 0.7 s by turns against 0.6 s, each off by 60% of that error, as a computer crew's are | 0.3% | 31.5% | 55.8% |
| The same gaps, kept exactly | 0.5% | 37.9% | 71.9% |
| The Trickster's random gaps against the Champion's even ones | 1.3% | 14.4% | 30.2% |

## The rules that it keeps

The proofs are about site/src/rules, which knows nothing of the page, and about the sums that place a ring in the frame and size the close-up. They assume that no counter overflows and that memory doesn't run out. The keys, the browser's clock and all of the painting are only tested.

| Rule | Proved | Only tested |
|-|-|-|
| Rings sit exactly where they were made | A stroke adds one ring, at the boat's position. Neither the passing of time nor the splice moves it. Its place in the frame is to scale with its distance from the camera, in a window of any shape. | The camera follows the boat, and rings are painted in those places, at 1280 by 720 and on three phone screens. |
| A full stutter breaks its ring | However the key is pressed, a ring is broken exactly when its stroke's gap differs from the last by 0.17 s or more. That stroke costs at least 12%. No later press, tick or splice changes a ring. | On the three phones, a broken ring is jagged from its first frame, with a whole one's width and heart. The chart marks it too. |
| A broken ring's rim snags | Both kinds of ring are struck over the same stretch, and are clean over the same heart. A strike is a snag exactly when it's on a broken ring's rim. If the key is then left alone, the boat makes 50% for 0.5 s, and less only if it misses a ring. | The boat then recovers, and the next press replaces the penalty. The result's count, marks and key. |
| The boats trade places | Each starts home from just where its rival was, with its rival's rings, and can only strike them in reverse order. | They're shown in each other's lanes, with the right distances. |
| The crews are treated alike | On either leg, a press reaches its own boat once and leaves the rival's alone, and a tick moves each boat once, just as they would a lone boat. Swapping the crews' presses swaps the result. Within a tick, it doesn't matter whose key comes first. | Each key and each side of the screen presses for the right crew, and the clock gives the same race at any frame rate from 4 a second up. A key or a tap between two frames is judged by its own time. The page keeps the focus, without which a key would lose the time of its press. |
| Even strokes travel farthest | Even strokes, with a steady or a sliding beat, break no ring and hold top speed, and no way of pressing beats it. In a run without clashes, one uneven stroke falls short. | The percentages above. Between computer crews, a stutter is a fair gamble against a shaky rival and a poor one against a sure rival. |
| Any rhythm can be matched | Whatever the rival did, and however many rings it broke, a crew that presses as it reaches each ring, up to 35 ms off, strikes them all cleanly and comes home at top speed. It never needs two presses within 0.13 s. The first ring is at least 10 m off, which is a second at top speed, and in a window of any shape a ring's heart is inside the frame for the last 10 m. | A ring that's drawn under the prow is struck cleanly. On the three phones, a first ring is painted a second ahead, and no caption or control covers the rings that the test looks at. |
| Each ring has to be struck | A ring that goes by holds the boat to at most 45% for 1.5 s, and no pressing shortens that, short of striking another ring. | The sizes of the heart and the rim, and which side is early. A lone splash never gets a boat home sooner than leaving the key alone. |
| The turn is seeded | It comes 14 to 22 s after the drum. The reel alone settles when, and no pressing can move it. | All 9,999 reels keep their moments, by a checksum. On two of them, the page shows the card to within 5 ms. |
| The turn shows in the water first | The current is slackening 4 s before the title card, has lost half its speed before anyone stands, and never picks up again. Until the finish, the distance that things have drifted is the sum of that current. An upright phone's close-up is sized at a quarter of its width or more. | On reel 9, at 1280 by 720 with nobody rowing, the hyacinths in both lanes and the close-up slow with the current. The ripples fade and the reflection steadies and clears before the crowd rises. With both crews at top speed, there and at 390 by 800, both lanes' ripples and reflections calm before the crowd rises and are glassy by the turn. The close-up slows at top speed too. On five upright phones it's painted at that size, clear of the rings, boats, captions and controls. |
| Hammering loses to good timing | On any reel, a crew that hammers all through either leg loses the race to good timing by at least 90 m, whatever it does on the other leg. No way of pressing at all beats good timing that starts on the drum, and just two presses under 0.3 s apart, anywhere on either leg, lose to it. Hammering makes just one stroke going out. From the first moment of the trip home, it strikes no ring, and makes at most a third of top speed. | Hammering at a fixed gap of up to 0.33 s loses to computer crews, whose timing is imperfect. A leg of bursts with rests between them loses to the Champion by a boat's length. |
| The first boat home wins | There's a result in the first 0.01 s tick that leaves a boat on or over the line, and the winner is then ahead of the other. Nothing changes the race after that. | The result's figures. |
| Holding never changes a race | In a race for two, the same presses give the same race as if there were no holds, whenever the keys are let go. | Computer crews row as they did before they could call, by a checksum of 600 races. Letting go doesn't hurry a race that's waiting for a stalled browser. |
| Half a second's hold is a call | In a race for two in which the rival isn't holding and nobody has called, a press calls exactly when it's held for 0.5 s, begins at 5 s or later, and that half second ends before the title card. In any race, neither a press nor letting go disturbs the rival's hold, and nothing replaces the first call. | Which of two holds calls first, and ties, against a model of the rules. A key or a finger lets go of its own hold, by its own time, at four frames a second. Repeats are ignored, and a pause cancels a player's hold. When the pennant climbs, flies and drops, and that its words cover no ring in eight small windows. |
| A call is right exactly when the water had slackened | The caller gets the lantern if the current was below full at the call, and otherwise the rival does. A tie earns nothing. There's no verdict until the title card. In a race for two, the same presses and holds show the same pennants on any two reels, until either's card. | The verdict's words and its rounding. A right call and a false one leave the same words and lanterns on the page until the card. |
| Computer crews call | Each plans its call within its own range. | It then calls at that moment, with the same pennant, whatever is paused. The Trickster's range is the same for early turns and late ones. |
| A player who could win the lantern can see how | A crew is due a reminder exactly when it's a player's, nobody has called, and the race is between 8 s and the title card. In any race, if a player's hold makes the call that wins them the lantern, the reminder was due as they pressed. In a race for two, the same presses and holds give the same reminders on any two reels, until either's card. | The page shows it when it's due, with the crew's own key, on all three nights and through a pause. It's smaller than the advice. In fourteen windows, from 320 by 256 to 1280 by 720, it's wholly on the screen and clear of the captions, the controls, and the places of the rings, boats, pennants and close-up. |
| Each lantern is awarded once | A crew's lanterns are the sum of what it earned on each night that was raced, by the same rules for both. A finished night can't be scored again. | The page scores each night from its race and its verdict, and shows those figures while racing and in the results. |
| The festival goes to the most lanterns, and then races | Its winner is the one that three nights would give, whatever the third is. The third is raced exactly when it could matter. Reels are consecutive, and the festival's outcome is reported once, as its last race is scored. | The titles' tallies, across reloads and two tabs, and which festivals count. |
| The nights differ, and read alike | Nothing. | Each has its own sky, and only the second has floats. At 1280 by 720, rings stand out and the crowd is seen to rise on all three. The tests of the lanes' hyacinths, ripples and reflections are run on all three. |
| Everything reads without sound | Nothing. | Each kind of press, and a missed ring, is answered with a word. |

*Hammering* there is any pressing, regular or not, that never leaves the key for 0.3 s. *Good timing* is a first stroke within a second of the drum, then gaps of 0.45 to 0.8 s that each differ from the last by at most 0.05 s, and then one press for each ring, up to 35 ms off.

The reminder's contrast on each night was only judged from pictures. It can overlap its neighbors in a window that's under 256 pixels high, or under 320 wide and no more than about 400 high.

Nothing checks how the drums, the bell and the gong sound. The bell goes by the pennant alone, so it's the same for any call. The balance was tuned on computer crews, and not on people.

    stet prove --thorough
    stet test --thorough --scripts

## The code

- site/src/rules has the race, in whole ticks and millimeters, and the calls and the festival. The files named `…_promises.stet` have the claims about whole trips, races and festivals.
- site/src/picture draws a race on a canvas, beginning at film.stet, and its claims are in layout_promises.stet. There are no image or sound files.
- site/src has the page. Its state is in game.stet, what it keeps of past festivals is in history.stet, and app.stet stacks its layers.

It uses Stet's look, icons and dialog. It leaves widgets/shortcuts, since a paddle's key isn't a command: it needs the times of the press and of letting go, must ignore repeats, and goes by its place on a Khmer keyboard. It leaves extra/data_table, since the result is a title card with nothing to sort or filter. Its summary of the nights is two or three fixed rows, which have to stay rows on a phone, where that table's would become cards.
