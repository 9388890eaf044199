# Reviews

## 2027-01-08, at 91c741c

I drove the built page in Chromium, by key, mouse and emulated touch, in real time and on a stepped clock.

- **No fault in the rules.** 106 two-player races, making 40 festivals, matched a separate model in their verdicts, winners, margins, ring counts and lanterns. They had stutters, clashes, blind tapping, ties, and holds at each edge. Pressing blindly at gaps of 0.1 to 0.33 s, on either leg or both, beat no computer crew on reels 1 to 300.
- **Also tried:** calling against the Champion through pauses, repeated and held Escapes, leaving the tab, stalls, odd reel numbers and reel 9,999, tallies in two tabs and after a reload, blocked storage, three minutes of the titles, and the captions in 35 window sizes.
- **Not tried:** a real phone, another browser, or listening to the sound.

### Bugs

**1. A race doesn't wait for a stalled browser if anyone keeps pressing, and the rival pays for it.**

- *Input:* two players on reel 9. The Hamsa makes one stroke, at 14.0 s. At 20.42 s, coming home, the browser draws no frame for 1.2 s, and L is pressed 0.4, 0.8 and 1.2 s into that. The Naga is 32 m from home, with its ring about 6 m ahead, and waits for the picture.
- *Right answer:* the Naga is 29 m from home with its ring still ahead, as it is if L isn't pressed. README.md says, "If the browser stalls for over 0.3 s, the race waits for it", and that you see a ring coming for at least a second.
- *What it did:* the next frame has the Naga 23 m from home, with "Missed". The ring went by while the picture was frozen, because of the other player's key.
- *In real time too,* with the page kept busy for 3 s: going out, the boats moved 3 m if nobody pressed, and 27 and 29 m if both kept their 0.6 s beat by turns. If only the Naga kept it, its even strokes were marked "Rushed".

**2. On a touch screen, Pause ignores a tap that overlaps the other player's.**

- *Input:* two players, by touch at 390 by 800, during a race. One taps Pause for about 0.1 s. The other's finger is on their own side for part of that time, whether it lands just before or just after.
- *Right answer:* the race pauses. Two people are tapping one screen all through a race, and this is their only Pause.
- *What it did:* the race went on, in four tries of four. The same tap alone paused it both times. Sound ignores such a tap too.

### For the owner to decide

1. **One stray tap can throw a festival away.** A pause puts "Back to the titles" on the Hamsa's side of the screen, and it works at once, without asking. At 390 by 800, a rowing tap at (290, 420), 0.1 s after Pause, ended the festival.
2. **For 0.3 s after a splash, even a press on a ring's heart is a splash.** On reel 9, with a Hamsa's stroke at 14.0 s, the Naga's presses at 20.92 and 21.21 s both splash. The claims allow this, and it's what defeats hammering. But nothing tells a player, who may well try again at once.
3. **Obeying the reminder as it appears gives the rival the lantern.** On reel 9, holding A at 8 s is a false alarm. README.md says so, but the reminder is for people who skipped the titles, and it doesn't mention the water.
4. **Even strokes only travel farthest if they're 0.45 to 0.8 s apart.** Over 14 s, gaps of 0.5 and 0.7 s by turns reach 127 m. Even gaps of 0.35 s reach 115 m, and even gaps of 1.2 s reach 124 m. SPEC.md and the opening titles give no range.
5. **Some captions overlap on small touch screens.** At 320 by 454, the A and L labels clip the lower advice. At 568 by 320, Pause clips the upper advice in the second countdown. At 280 by 374, the A label clips the lower reminder, which README.md allows.

## 2027-01-08, a second review, at 20e3df1

I looked where the review above didn't, which was mostly at what the browser can do to the page. I drove the built page in Chromium, by key, mouse and emulated touch, in real time and on a stepped clock. The code hasn't changed since that review, and I didn't try its bugs again.

- **The hardest rhythms can be matched.** In 12 races on reels 9 and 10, the rival left the closest rings that it could, or bursts, clashes or random gaps, up to the last 0.01 s before the turn. Presses that were 34 ms early and late by turns struck all 478 rings cleanly.
- **Also tried, with no bug:** the titles, title card and results in 19 window sizes, which sound is started when, Shift and the letters of other keyboard layouts, the focus from card to card, double clicks on the cards' buttons, and leaving the page and coming back. If the saved tallies can't be read, they all start again without a word, but the old text is kept.
- **Not tried:** a real phone or graphics card, another browser, a screen reader, or listening to the sound.

### Bugs

**1. If the browser resets its graphics, the hyacinths vanish and don't come back.**

- *Input:* two players on reel 9. During the race or a pause, the browser loses its canvases and restores them, as it may after a graphics driver's reset. To make it do so, I started Chromium with `--enable-gpu --use-angle=swiftshader --enable-unsafe-swiftshader --ignore-gpu-blocklist --enable-gpu-rasterization`, and sent the DevTools command `Browser.crashGpuProcess`.
- *Right answer:* the whole picture comes back, as the boats, rings and water do. SPEC.md announces the turn by the hyacinths and the crowd, and the titles say "Watch the hyacinths". A lantern depends on reading them.
- *What it did:* the race went on with no hyacinth in either lane or in the close-up, and no seated crowd, city or sun. Only the hyacinths' streaks were left, and nothing said that anything was wrong. That was in two tries of two, at 1280 by 720 and 640 by 360. In the second I played on, and they were still missing on the next night, along with the lantern floats, and in a new festival. Resizing the window brought them back.

**2. On a touch screen, a pinch on a card leaves the race zoomed in, with one crew's rings off the screen.**

- *Input:* two players on reel 9, by touch at 390 by 800, and both row. While "The river turns!" is showing, fingers land at (120, 600) and (270, 600), and each slides 30 px outward. Once the card has gone, they pinch inward to undo it.
- *Right answer:* the race isn't zoomed, or else the zoom can be undone. The same slide does nothing going out, and README.md says that you see a ring coming for at least a second.
- *What it did:* the page zoomed to 1.32 times, and stayed so until the race was over. The Naga's rings were below the screen's edge all the way home, while the Hamsa could see its own. Pause was off the screen too. Pinching inward did nothing in the countdown, and coming home it cost both crews a splash. It worked on the result's card.
- *From the titles too:* zooming in to read them, and then tapping "Two players", starts a race that's stuck in the same way. The lower lane's boat, the close-up and Pause were all off the screen. On the title card, a slide of 15 px by each finger was too little to zoom.

### For the owner to decide

1. **"Carry on" restarts the race at once, and on a phone the pause hides one crew's rings.** At 390 by 800 and 740 by 340, its card covers the upper lane's rings, and not the lower's. I paused with the Hamsa 0.1 s from a ring, and it had "Missed" within 0.25 s of "Carry on". Either player can pause and carry on, so one can do this to the other.
2. **Following the hoop can lead a player out of even strokes.** The advice is to tap "each time the hoop closes", but the hoop repeats the last gap, so a small error adds up. On reel 10, a player who's always 20 ms early is "Rushed" from the ninth stroke on, and reaches 222 m in place of 229. One who's always 20 ms late is "Slow" from the twelfth, though that costs under a meter.
3. **In a high-contrast theme, the cards lose their backgrounds.** With Chromium's forced colors emulated, the words can still be read, but the result's strips and their key are lost in the scenery. In the dark theme, Sound is also a blank square while it's on.
