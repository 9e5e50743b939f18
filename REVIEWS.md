# Reviews

## 2027-01-09, of d39224b

One bug was found, and three of README.md's limits are listed for the owner.

### Bug: on a trip, the arrows alone do much better than chance

**Input.** Ask the device for less motion, so that each race starts paused, and never resume one. In each race of a trip, look only at which way each child faces and which way her arrows point. Going from the top lane down, pick:

1. the first child who faces against her arrows, if there is one,
2. then all who face the way of their arrows,
3. then the rest.

**The right answer.** That should name about 25% of the winners, and average about 320 points. README.md's limits allow the arrows to hint on a trip only "so long as going by them alone does no better than chance", which is the owner's rule. Under "Only tested" it also says that a player who goes only by direction "does no better than chance".

**What the page did.** In Chromium, 30 new players played four trips each in that way, without seeing anything move. They named **404 of 960 winners, or 42%**, where chance is 240, give or take 13. They averaged 381 points a trip. Calling `set_race` and `estimate` directly for 500 players gave 6,617 of 16,000 (41%), and 39% in their first trips alone.

It isn't the only such order. Picking the child whose belt hinders her most, and then the others from most helped to least, named 42% of 3,200. With the others the opposite way round, that same first pick named 5%.

### For the owner to decide

- **A cleverer reading of the arrows wins half of a flight's races, from 2027-01-16 too.** README.md says that it "may" beat chance. I made a table of how well a child does, by how much her belt helps or hinders her, how much the most and least helpful belts do, and the player's drift. It was learned from 3,000 later flights, and never uses a child's speed. On the 200 flights from 2027-01-16 it named 54% of the winners and averaged 485 points, where a steady eye at 20% averages 378 and one at 50% averages 530. A table of just her own belt and the drift named 44%, for 426 points. Friends' scores could mislead, though that's far harder to learn than "the slowest belt".
- **A trip's pass can be lost without closing its tab.** Open two tabs on race 8, and answer in the first and then in the second. In the first, press **Today’s flight** and **Back to my trip** before **Get your boarding pass**, or reload. It shows race 2 of a new trip, and neither tab ever shows the pass. The limit in README.md names only a tab that closes.
- **Someone who misses only her own drift is told that the children's belts fool her.** Of 300 simulated players who subtract all of each child's belt and none of the drift, 255 had the verdict "The rest you mistake for running, so expect races where a belt flatters someone" after 16 races. The figures averaged 70%. README.md names this gap, but the page doesn't, so she'd practice the wrong thing.

### Also tried, with no bug found

- **Strides,** timed from what's drawn in Chromium on a real clock, in the first race of 2027-01-09. All four took 560 ms while deciding. They took about 840, 672, 420 and 373 ms while the belts braked, in the real race, and in a replay at 0% and 100%. In the real race each stride covered the same ground.
- **Doing things twice, or changing them:** double clicks and taps on eight buttons in three windows, keys behind a dialog, and clearing or unpicking in the middle of a drag.
- **Saving:** forgetting in another tab, and full storage, of which the page warns. Saved flights that were cut short by hand start over with no notice, and the old text is kept aside.
- **Dates:** eleven odd links, four time zones, and Thai, Persian and Arabic browsers.
- **The largest log:** finishing a 61st flight drops the earliest, and 60 open in about a second on a processor that's slowed six times.
- **The meter,** with simulated players at eleven shares from 0 to 150%. Its range held the truth over 90% of the time, and 59 to 67% of races were traps once it had a figure.
- **Small windows.** At 320 pixels wide, the last column of a trip's list shows a few pixels past the pinned buttons. That's only a blemish.
