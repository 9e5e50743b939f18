# Who Is Really Running

This is a game about telling a runner's own speed from the motion around her. Four children run forward and backward on airport walkways, with their legs hidden, and you watch from a fifth walkway. You rank them by how fast they'd run on solid floor. Then the belts stop, and they race for real. As you play, the page works out how much of a belt's motion your eye subtracts, and sets races around that weakness.

## Running it

The page is written in Stet, whose web pages are experimental, and it has been tried only in Chromium. You need Stet, and Node 22.15 or later. Run this in the project's folder, and then open http://127.0.0.1:8080.

    stet run --watch

To work on it, `stet test --scripts` runs the tests, which need Chromium, and `stet prove` proves the claims. `stet release` writes the site to site/dist.

## Playing it

Watch how fast each child passes the arrows on her own belt. Tap the children from fastest to slowest, or press 1 to 4, and then press **Stop the belts**. After the real race, **Replay** has a slider that takes the belts' motion away.

Eight races make a **trip**, and earn a boarding pass. After three races, the meter can start to say what share of a belt's motion you subtract. A trip then has **traps**, in which the wrong child seems fastest to you, so its score compares with nobody's. **Today’s flight** is eight races that are the same for everyone, and friends can compare those. Your races are kept in your browser.

For example, on any day, open the page and press **Today’s flight**. Press 1, 2 and 3, which ranks the lanes from the top down, and the fourth place fills itself. Press Enter to stop the belts, and S to skip to the finish. The result names the winner, gives your points and says which eye the trap was set for. Press R for Replay, and **All of it** to see each child at her own speed.

## What's proved, and what's only tested

Each rule below is told once, under one of three headings.

- A rule that's **proved** holds for every input, whenever its code runs to the end. The rules for the children's motion and strides, for a race's points and for recording an answer are proved.
- A rule that's **checked on every call** holds because the page drops any candidate that fails it. What's proved is that no code can get around the check.
- A rule that's **only tested** has been tried on examples, or by statistics.

The proofs cover each rule by itself, and these four jobs are only tested:

- **Using the right rule at the right time,** with the right race, date and saved answers, is the job of game.stet, saving.stet and address.stet. A slip there could show a score before the finish, or make **New trip** erase your best, and every proof would still pass.
- **What you see** is tested by reading the panels' words and the canvas's pixels, mostly at both a desktop's width and a phone's. Medals, feet, held poses, heads behind a pass and the children's speeds in a replay are read only at a desktop's. Arms, hair and the fade have only been looked at.
- **Working out your share** and its likely range is only tested, and so is adding up a trip's or a flight's points.
- **Reading** the page's address and your device's date is only tested.

What's proved of drawing, of saying yes and of what can save also trusts Stet's experimental page runtime.

## The rules

### A race

**Proved**

- While you decide, a child's speed over the floor is exactly her own whole-number speed plus her belt's, counting left as negative. She faces the way that she runs, and her speed changes nothing in the picture but how far she has moved.
- The markings on her belt point the way that it goes, move with it, and cross your view in every frame. At eight frames a second or more, they move too little in a frame to seem to run backward.
- Tapping never ranks anyone twice, and taking a pick back leaves those ahead of it. The belts stop only once everyone is ranked, and then no tap or drag changes the ranking.
- While the belts brake, each child keeps her own speed along her belt.
- In the real race the belts are still, the same children run at their own speeds, and only the fastest reaches the line. Medals come only at the finish, and go by speed.
- A race scores 40 for the winner and 10 for each of the six pairs in the right order. So only the right order scores 100, naming the winner scores at least 70, and missing her at most 50.
- In a replay, the slider moves only the viewpoint. Each child crosses the view at the speed that's listed for her, to within 1/44,000 of its width in a frame. At 100% that's exactly her own speed.

**Checked on every call**

- No two children have the same speed of their own, even if they run opposite ways. All five belts move, and no two at the same speed in the same direction. That goes for a race that's read from storage too.
- A ranking that's dragged, or read from storage, has nobody in it twice.

**Only tested**

- Taken one at a time, a child's lane, looks, starting place and whether she runs left or right say nothing of her speed, on a trip or a flight. A very faint hint could get past the statistics. Her direction does say something when it's compared with the belts'.
- The score changes only at the finish, so that it doesn't give the result away.

### Strides

**Proved**

- While you decide, everyone keeps one beat, a stride in 560 milliseconds, since head bobbing mustn't give the answer away. A child's pose depends only on her lane and the time, she's drawn in no other, and her panel is drawn after her.
- From the moment that you stop the belts, a whole stride, left foot and right, takes 3,360 milliseconds divided by her own speed, and nothing else has a part in it. That holds while they brake, in the real race, in a replay and behind a pass. Her pose doesn't jump as they begin to brake.
- The panels are down only in the real race, where every stride covers the same ground. Everyone stands on Ready and Set, runs from Go! to the finish, and then holds a pose that doesn't depend on how long you watched.
- Wherever a replay's slider is, each child has the poses that she had in the real race, for as long as that lasted. So a replay at 0% has the positions that you saw, but not the bobbing.

**Only tested**

- A raised panel hides her legs, even when she's partly off the picture.
- Her arms, hair and feet keep time, and her head bobs twice to a stride. A pause holds her pose, and **Skip** doesn't change how she ends.

### The meter

The model is that a child seems to run at her own speed, plus whatever part of her belt's motion you haven't subtracted. Each share from 0 to 150% is weighed by how well it explains your last 16 rankings. That allows for an unsteady eye, for slips of the finger, and for judging against either the floor or the edges of the view. The meter's figure is the median, and its likely range is the middle 80%.

**Proved**

- There's a figure just when it rests on three races or more, and its likely range is at most 70 points wide.
- A figure gets the first verdict that applies in this table. So you're never told that you're fooled, or that you overcorrect, while 100% is in your range, ends included.

| If | The meter says |
|-|-|
| The figure is from 90 to 110%, and the whole range is from 80 to 120%, ends included | The belts hardly fool you… |
| The range ends below 100% | The rest you mistake for running… |
| The range begins above 100% | You overcorrect… |
| Otherwise | Your races don’t yet show whether the belts fool you. |

**Only tested**

- An unclear estimate has no figure on the meter, on a pass, in what's copied or among a replay's presets. A trap's note still names the share that it was set for.
- The estimate finds the share of simulated players, and its range usually holds the truth. After eight races, it gives a figure to only about one guesser in ten.

### How a trip's races are set

Once there's a figure, whatever its verdict, about two races in three are traps. The others are chosen to tell the plausible shares apart. Where two children seem equally fast, the setter takes it that you'd pick the faster, so that their lanes have no say.

**Proved**

- A trip has no traps without a figure. They're set for your figure, or for 80% or 120% if you're within 20 points of exact.

**Checked on every call**

- A trap, on a trip or a flight, fools the model's eye at the share that it was set for, and not at one that's 25 points better. A trip's setter tries up to 2,000 races, and if none passes, it sets an ordinary one. A flight's search goes on until it finds one.

**Only tested**

- The setter does find traps, and simulated players fall into most of them.
- After a player's very first race, no two children are helped alike by their belts, and each place in order of that help has about a quarter of the winners. The setter draws the order in which those places will finish before it searches. If that order has no trap, it draws the losers' places again, but never the winner's. No trap below 100% can have the most helped child win, and none above it the most hindered, so those races are ordinary ones.
- New players who keep to any one of 25 ways of reading the arrows average at most 350 points a trip over their first four, where guessing gets 320. Order the children by how much their belts help them over the floor, from most hindered to most helped, with the upper lane first in a tie. There are 24 fixed ways to rank those four places. The 25th goes from the top lane down, and picks the first child who faces against her arrows, if any does, then all who face their way, and then the rest.

### Flights

A flight is scored, run and replayed as a trip is. **Today’s flight** opens the flight of your device's date, and **Back to my trip** leaves it. A link to one is the page's address with `?flight=` and a date, as year-month-day.

**Proved**

- A flight's races depend on the date alone. There's one trap each for eyes at 0, 15, 30, 45, 60, 70, 130 and 150%. In each, just two children face the way of their arrows.
- A link is accepted just for dates from 28 days ago to tomorrow. Any other gets the reason that fits.
- An answer counts just when it's to the flight's first unanswered race, and otherwise the meter doesn't get it either. Recording one never reopens a race or changes an earlier answer, though it may drop a finished flight from **My flights**.
- **My flights** has only finished flights, latest first. Its best has the most points, and the earliest date in a tie.

**Only tested**

- A date keeps its races in every later version. The 200 flights up to 2027-01-15 and the 200 after it are pinned, so that none of them can change unnoticed.
- The traps' order varies by date, and only a race's result names its share.
- Over each 200, steady eyes at 20, 50, 75 and 100% average at least 80 points apart, whether they judge against the floor or the view. The winner faces against her arrows in 45 to 55% of races. A player who goes by how each child faces her own arrows and yours names at most 28% of winners, where chance is 25%.
- From 2027-01-16, none of 16 guesses by the belts' speeds names over 32% of the winners of many flights, where a tie is shared equally. A guess takes all four children, or the two who face the way of their arrows, or the two who face against. It orders them by how fast their belts go, over the floor or across the view, ignoring direction, and names the child at one fixed place.
- A link that's refused shows your trip, and says why. A flight on screen carries on past midnight.
- A flight resumes at its first unanswered race. If another tab answered first, the page says so and moves on.
- Your trip waits meanwhile. As after a reload, the race that you hadn't answered is dealt afresh.
- The eighth answer earns a pass, whose eye is from those eight races alone, and opening a finished flight shows it again. **Copy my result** gives your marks, points and eye with the flight's link, and no child, lane or speed.
- **My flights** keeps the 60 latest dates that you've finished, and drops only older ones. From two flights on, it charts your points and your eye by date.

### What's saved

**Proved**

- **Forget my races** does nothing until you've said yes. Only it, **Stop the belts** and **New trip** can save anything, and only **Stop the belts** can record a flight's answer.
- Recording an answer or ending a trip keeps your last 16 races, and never lowers your best score. Handing in a pass ends only the trip that's on it.
- Recording a flight's answer makes it the latest of those 16. It leaves your trip's answers, points and best as they were, and the figures for its list and its pass.

**Only tested**

- An answer counts as soon as you stop the belts, even if you reload.
- Tabs share one trip, and the one that answers its eighth race gets the pass. A ninth answer, from a tab that was still in a race, begins the next trip.
- Each row of a trip's list has what the meter said after that race. The pass, and what's copied from it, have the last row's figure, or none if that has none.
- A pass stays as it was earned until you hand it in or forget, and playing a trip leaves your flights alone.
- **Forget my races** erases flights too.
- If the saved trip or the saved flights can't be read, that one begins again, and the other is kept.

### Screens, touch and the device's settings

All of these are only tested. Touch and high contrast were emulated in Chromium, and not tried on real devices.

- Any part of a child picks her, and so do her belt and her name tag.
- The page fits windows from 320 pixels each way. Each stage opens with the whole picture and its main button in view, even after a reload or the browser's Back or Forward. In a window that's under 600 pixels wide and about 400 high or less, there's room only for the picture and the **More below** sign, except in Replay.
- That sign shows just while there's more to scroll to, and text fades out at the pinned buttons. A control that shows through the fade still answers a finger.
- From 320 by 553 up, and on a phone on its side down to 568 by 280, Replay opens with the whole picture, the slider, its presets and the buttons in view. The picture shrinks to make room.
- If you've asked your device for less motion, every new race starts paused, and the picture behind a pass is still, with no notice over it. The real race and a replay play at once. Whenever the page says **Paused**, pressing that resumes, and picks nobody.
- With high contrast on, the picture and its name tags keep their own colors, and nothing else lies over the lanes. The bars, marks and charts take the theme's colors, and stand out by 3 to 1.

## Limits

- You ride your own belt, so its markings needn't move across the view. Nor need a child's, in a replay that subtracts all of her belt.
- A cleverer reading of the arrows than the ways and guesses above may still beat them, and beat chance, on a trip or a flight.
- Flights up to 2027-01-15 have a hint, which stays because people have flown them: the child on the slowest belt wins about 60% of their races.
- From 2027-01-16, the winner of a flight's trap for 130% or 150% always faces the way of her arrows. Those flights stay as they are, so someone who keeps count of the shares could use that late in a flight.
- A slow device keeps real time, down to four frames a second, though below six the fastest arrows can seem to go backward. Below eleven, the fastest child's bob can seem slower than it is.
- The estimate hasn't been checked against real people. Up to about one guesser in four gets a figure at some point in her first trip.
- There's no separate figure for your own drift. Someone who misses only that reads as about 60%, and is usually told that the belts fool her.
- Large text can squeeze the picture in a short window.
- A pass that hasn't been seen is lost to another tab's ninth answer if you close its tab, reload or leave the trip. The best score is kept.
- Flights run on trust. Forgetting lets you fly a date again, as does another browser, or a reload if this one couldn't save. A browser has no lock on what's saved, so of two tabs that answer within a few milliseconds, both may count.
- A finished flight that has dropped out of **My flights** "has left", even if you set your clock back. Its date is kept until you forget your races, and so is an unfinished flight, which takes up to 3 KB.

## The code

It's all in site/src, with each file's tests beside it.

| Part | Files |
|-|-|
| The rules of a race and of an answer | race, child, deal, ranking, round |
| Where everything is at each moment | motion, showdown, replay, timeline |
| Reading the player, and setting races | eye, estimate, setter |
| Trips, flights and a race's stages | journal, schedule, departures, logbook, journey, play |
| Joining those to the browser | game, saving, address, ticker, commands |
| The canvas | hall, and paint/, whose measurements are in measures |
| The panels | app, layout, picking, result, second_look, meter, progress, boarding, my_flights, charts, help, toolbar, more_below, open_at_top, portrait, wording |
| Tests that cross files | tour, flying, keeping, striding, touching, ways |
| What the tests share | helpers/, where every page test begins with `open_page` |

Spec functions and the tests' own models repeat the code on purpose, so don't merge them with what they check. Stet's tabs can't force colors or refuse the clipboard, so the scripts in test/ drive Chromium themselves. open_at_top works around the way that Stet's router restores a scroll, and layout.tests would be the first to show a change in that.

The page uses Stet's look, sortable, data_table, dialog, shortcuts, toasts, tooltips and icons. It leaves out the shortcuts' command palette, which would be slower than the nine keys that it lists. Stet has no part for charts, so those are plain SVG.
