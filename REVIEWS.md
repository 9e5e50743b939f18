# Reviews

## 2027-01-09, of 53666c5

This review looked where the one below didn't, mostly at touch screens and the browser's own settings. It found four bugs, none of which loses anything that's saved. They were seen in the released page, in Chromium, with touch and high contrast emulated. The code is the same as below, so that review's bug still stands.

### Bug 1: on a small phone, Replay's slider shows but doesn't move

**Input.** On a touch screen at 375 by 667, or at 360 by 640, answer a race, press **Skip** and then **Replay**. Without scrolling, drag the slider's knob from its middle to two thirds of the way along, or tap the track there.

**The right answer.** It should go to 100%. The knob and the track are in view, and the slider is what Replay is for. 375 by 667 is the phone in the owner's cases.

**What the page did.** It stayed at 0%, for a drag and for a tap, with a fine touch or a fingertip's. At 375 by 667 only the knob's upper half responds, and at 360 by 640 none of the five points tried down the knob did. After scrolling 40 pixels, the same touches give 100%. So do they at 412 by 732, and so does a mouse's click at both small sizes.

### Bug 2: with high contrast on, picked lanes are painted over

**Input.** Turn on forced colors, as Windows' contrast themes do. Rank the children, stop the belts, and then open Replay.

**The right answer.** The children and the markings should stay in plain view, as they do before they're picked. SPEC.md says that every belt shows moving markings.

**What the page did.** Each lane that's picked is covered by a sheet that's 80% opaque, cyan in a dark theme and navy in a light one. All four stay covered through the real race and Replay, so the children and the arrows can barely be made out. The meter's bars and Replay's bars vanish too, though Replay still says "A bar is how fast she seems, and its notch is the truth."

### Bug 3: tapping the top of a child's head picks the child above her

**Input.** Ask for less motion, so that nobody moves, and open `?flight=2027-01-09` on a touch screen at 375 by 667. Tap Bisi's hair, at 151 across and 388 down. With a mouse at 1366 by 768, click at 397 and 502.

**The right answer.** Bisi should be 1st. The page says "Tap the child who is really the fastest", and that pixel is part of her.

**What the page did.** It made Cleo 1st. If Cleo and then Ada had been picked already, the same tap took both picks back. Likewise the top of Cleo's cap picks Ada, and the top of Ada's hair picks Gita. That's the top 6 to 8 pixels or so of a child who shows about 40 on the phone.

### Bug 4: after a reload on a phone, a new race opens with its lanes out of view

**Input.** At 375 by 667, finish a race, scroll down to read the meter, and reload.

**The right answer.** README.md says that "each stage opens with the whole picture and its main button in view".

**What the page did.** The next race opened 444 pixels down, with only the last 70 of the picture's 425 in view, which is little more than the player's own walkway. At 375 by 553 none of it showed. The browser's Forward button does the same, on returning to a trip that was scrolled. Scrolling up mends it.

### For the owner to decide

- **About one guesser in four is given a figure during her first trip.** README.md's "about one guesser in ten" holds after any one race. But of 400 simulated guessers, 92 had a figure at some point in their first eight races, and 62 had a verdict on how the belts affect them.
- **Large text can squeeze the picture out of a short window.** With the browser's font size at 24, the picture is 257 pixels wide at 920 by 700. At 667 by 375 it's 73, and the name tags cover the children.

### Also tried, with no bug found

- **The meter.** A player who's always right was never told that she's fooled or overcorrects, over 400 flights and 600 trips. A flight's own eye averaged within 5 points of simulated players with unsteady eyes, from 20 to 120%. Someone who ranks by speed across the view or over the floor, whichever way a child faces, reads as 0% and fell into every trap.
- **Saving:** coming Back to a tab that the browser had frozen while another answered, clearing the site's data in another tab, storage that's blocked, and forgetting during a flight's last race.
- **Keys:** the number pad, Caps Lock, Ctrl+C, a French layout with Shift, and shortcuts while the slider has the focus. Swiping over the ranking scrolls, and holding drags.
- **Dates:** seven odd or unknown time zones, and clocks set to 1969, a leap day and 2038.
- **Speed and memory.** **Next race** took 70 ms at most over the 28 flights from 2027-01-16. After 120 races in one tab, the heap was under 6 MB.

## 2027-01-09, of d39224b

One bug was found, and three of README.md's limits are listed for the owner.

### Bug: on a trip, the arrows alone do much better than chance

**Input.** Ask the device for less motion, so that each race starts paused, and never resume one. In each race of a trip, look only at which way each child faces and which way her arrows point. Going from the top lane down, pick:

1. the first child who faces against her arrows, if there is one,
2. then all who face the way of their arrows,
3. then the rest.

**The right answer.** That should name about 25% of the winners, and average about 320 points. README.md's limits allow the arrows to hint on a trip only "so long as going by them alone does no better than chance", which is the owner's rule. Under "Only tested" it also says that a player who goes only by direction "does no better than chance".

**What the page did.** In Chromium, 30 new players played four trips each in that way, without seeing anything move. They named **404 of 960 winners, or 42%**, where chance is 240, give or take 13. They averaged 381 points a trip. Calling `set_race` and `estimate` directly for 500 players gave 6,617 of 16,000 (41%), and 39% in their first trips alone.

It isn't the only such order. Picking the child whose belt hinders her most, and then the others from most helped to least, named 42% of 3,200. With the others the opposite way round, that same first pick named 5%.

### For the owner to decide

- **A cleverer reading of the arrows wins half of a flight's races, from 2027-01-16 too.** README.md says that it "may" beat chance. I made a table of how well a child does, by how much her belt helps or hinders her, how much the most and least helpful belts do, and the player's drift. It was learned from 3,000 later flights, and never uses a child's speed. On the 200 flights from 2027-01-16 it named 54% of the winners and averaged 485 points, where a steady eye at 20% averages 378 and one at 50% averages 530. A table of just her own belt and the drift named 44%, for 426 points. Friends' scores could mislead, though that's far harder to learn than "the slowest belt".
- **A trip's pass can be lost without closing its tab.** Open two tabs on race 8, and answer in the first and then in the second. In the first, press **Today’s flight** and **Back to my trip** before **Get your boarding pass**, or reload. It shows race 2 of a new trip, and neither tab ever shows the pass. The limit in README.md names only a tab that closes.
- **Someone who misses only her own drift is told that the children's belts fool her.** Of 300 simulated players who subtract all of each child's belt and none of the drift, 255 had the verdict "The rest you mistake for running, so expect races where a belt flatters someone" after 16 races. The figures averaged 70%. README.md names this gap, but the page doesn't, so she'd practice the wrong thing.

### Also tried, with no bug found

- **Strides,** timed from what's drawn in Chromium on a real clock, in the first race of 2027-01-09. All four took 560 ms while deciding. They took about 840, 672, 420 and 373 ms while the belts braked, in the real race, and in a replay at 0% and 100%. In the real race each stride covered the same ground.
- **Doing things twice, or changing them:** double clicks and taps on eight buttons in three windows, keys behind a dialog, and clearing or unpicking in the middle of a drag.
- **Saving:** forgetting in another tab, and full storage, of which the page warns. Saved flights that were cut short by hand start over with no notice, and the old text is kept aside.
- **Dates:** eleven odd links, four time zones, and Thai, Persian and Arabic browsers.
- **The largest log:** finishing a 61st flight drops the earliest, and 60 open in about a second on a processor that's slowed six times.
- **The meter,** with simulated players at eleven shares from 0 to 150%. Its range held the truth over 90% of the time, and 59 to 67% of races were traps once it had a figure.
- **Small windows.** At 320 pixels wide, the last column of a trip's list shows a few pixels past the pinned buttons. That's only a blemish.
