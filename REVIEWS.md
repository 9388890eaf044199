# Reviews

## 2027-01-08, at 91c741c

I drove the built page in Chromium, by key, mouse and emulated touch, in real time and on a stepped clock.

- **No fault in the rules.** 106 two-player races, making 40 festivals, matched a separate model in their verdicts, winners, margins, ring counts and lanterns. They had stutters, clashes, blind tapping, ties, and holds at each edge. Pressing blindly at gaps of 0.1 to 0.33 s, on either leg or both, beat no computer crew on reels 1 to 300.
- **Also tried:** calling against the Champion through pauses, repeated and held Escapes, leaving the tab, stalls, odd reel numbers and reel 9,999, tallies in two tabs and after a reload, blocked storage, three minutes of the titles, and the captions in 35 window sizes.
- **Not tried:** a real phone, another browser, or listening to the sound.

### Bugs

**1. A race doesn't wait for a stalled browser if anyone keeps pressing, and the rival pays for it.**

- *Input:* two players on reel 9. The Hamsa makes one stroke, at 14.0 s. At 20.42 s, coming home, the browser draws no frame for 1.2 s, and L is pressed 0.4, 0.8 and 1.2 s into that. The Naga is 32 m from home, with its ring about 6 m ahead, and waits for the picture.
- *Right answer:* the Naga is 29 m from home with its ring still ahead, as it is if L isn't pressed. README.md says, "If the browser stalls for over 0.3 s, the race waits for it", and that you see a ring coming for at least a second.
- *What it did:* the next frame has the Naga 23 m from home, with "Missed". The ring went by while the picture was frozen, because of the other player's key.
- *In real time too,* with the page kept busy for 3 s: going out, the boats moved 3 m if nobody pressed, and 27 and 29 m if both kept their 0.6 s beat by turns. If only the Naga kept it, its even strokes were marked "Rushed".

**2. On a touch screen, Pause ignores a tap that overlaps the other player's.**

- *Input:* two players, by touch at 390 by 800, during a race. One taps Pause for about 0.1 s. The other's finger is on their own side for part of that time, whether it lands just before or just after.
- *Right answer:* the race pauses. Two people are tapping one screen all through a race, and this is their only Pause.
- *What it did:* the race went on, in four tries of four. The same tap alone paused it both times. Sound ignores such a tap too.

### For the owner to decide

1. **One stray tap can throw a festival away.** A pause puts "Back to the titles" on the Hamsa's side of the screen, and it works at once, without asking. At 390 by 800, a rowing tap at (290, 420), 0.1 s after Pause, ended the festival.
2. **For 0.3 s after a splash, even a press on a ring's heart is a splash.** On reel 9, with a Hamsa's stroke at 14.0 s, the Naga's presses at 20.92 and 21.21 s both splash. The claims allow this, and it's what defeats hammering. But nothing tells a player, who may well try again at once.
3. **Obeying the reminder as it appears gives the rival the lantern.** On reel 9, holding A at 8 s is a false alarm. README.md says so, but the reminder is for people who skipped the titles, and it doesn't mention the water.
4. **Even strokes only travel farthest if they're 0.45 to 0.8 s apart.** Over 14 s, gaps of 0.5 and 0.7 s by turns reach 127 m. Even gaps of 0.35 s reach 115 m, and even gaps of 1.2 s reach 124 m. SPEC.md and the opening titles give no range.
5. **Some captions overlap on small touch screens.** At 320 by 454, the A and L labels clip the lower advice. At 568 by 320, Pause clips the upper advice in the second countdown. At 280 by 374, the A label clips the lower reminder, which README.md allows.
