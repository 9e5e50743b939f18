# Who Is Really Running

Four children run forward and backward on airport walkways, with their legs hidden, and you watch from a fifth walkway. Rank them by how fast they'd run on solid floor. Then the belts stop, and they race for real.

Tap the children from fastest to slowest, or press 1 to 4, and then **Stop the belts**. Any part of a child picks her, and so do her belt and her name tag. Afterward, **Replay** has a slider that takes the belts' motion away. After three races the page can start to say how much of a belt's motion you subtract, and it sets traps to match. Eight races earn a boarding pass. Your races are kept in your browser.

If you've asked your device for less motion, every new race starts paused, and the picture behind a boarding pass is still, with no notice over it. The real race and a replay play at once. Whenever the page says **Paused**, press that to resume.

With high contrast on, the picture and its name tags keep their own colors, and the bars, marks and charts take the theme's.

Each stage opens with the whole picture and its main button in view, even after a reload or the browser's Back or Forward. While there's more to scroll to, a sign says **More below**, and text fades out at the pinned buttons. A control that shows through the fade still answers a finger. In a window that's under 600 pixels wide and about 400 high or less, there's room only for the picture and the sign, except in Replay.

From 320 by 553 up, and on a phone that's on its side, Replay opens with the whole picture, the slider, its presets and the buttons in view. The picture shrinks to make room.

    stet run --watch    # serves it at http://127.0.0.1:8080
    stet test --scripts # needs Node 22.15 or later, and Chromium
    stet prove
    stet release        # writes the site to site/dist

It's written in Stet, whose web pages are experimental. It has been tried only in Chromium.

## Strides

One whole stride, left foot and right, takes 3,360 milliseconds divided by the child's own speed. That's 1,120 at a speed of 3, 560 at 6 and 373⅓ at 9, so on solid floor every stride covers the same ground. Her belt, your belt, the way that she faces and a replay's slider have no part in it. Her arms, hair and bob keep time, with two bobs to a stride. That holds from the moment that you stop the belts: while they brake, in the real race, in Replay and behind a boarding pass, on a trip or a flight.

**While you decide, everyone keeps one beat,** a stride in 560 milliseconds, with her legs hidden. SPEC.md says that head bobbing never gives away the answer, and a beat of her own would. So a replay at 0% has the positions that you saw, but not the bobbing.

## Flights

A trip's traps follow you, so its score compares nothing. A **flight** is eight races a day that are the same for everyone. Scoring, the real race and Replay are as in a trip.

- **Its races** depend on the date alone. There's one trap each for eyes at 0, 15, 30, 45, 60, 70, 130 and 150%, in an order that varies by date, and only a race's result names its share. In each, two children face the way of their arrows and two against, and the winner is as likely to be in either pair. A date keeps its races in every later version.
- **From the flight of 2027-01-16, picking the slowest belt, or any other fixed place, does little better than chance.** Take all four children, or the two who face the way of their arrows, or the two who face against. Order them by how fast their belts go, over the floor or across the view, ignoring direction, and name the child at one fixed place. Over many flights, none of those 16 guesses names more than 32% of the winners, where a tie is shared equally.
- **Today’s flight** opens the flight of your device's date, and **Back to my trip** leaves it. The page's address with `?flight=2027-01-09` opens that date's, from 28 days ago to tomorrow. For any other, the page shows your trip and says why. A flight on screen carries on past midnight.
- **Only your first answer to a race counts,** from the moment that you stop the belts. A flight resumes at its first unanswered race. If another tab answered first, the page says so and moves on.
- **Your trip waits,** and keeps its answers, points and best. As after a reload, the race that you hadn't answered is dealt afresh. A flight's answers count among the meter's last 16 races, in the order given, and a trip's list still has what the meter said after each of its races. A trip's pass, and what's copied from it, keep the figure in that list's last row, or have none if that has none.
- **The eighth answer earns a pass,** whose eye is from those eight races alone. Opening a finished flight shows it again. **Copy my result** gives your marks, points and eye with the flight's link, and no child, lane or speed.
- **My flights** lists the 60 latest dates that you've finished, latest first, and marks the best of them, which is the earliest in a tie. From two flights on, it charts your points and your eye by date.
- **Forget my races** erases flights too. So forgetting lets you fly a date again, and so does another browser.

## Its rules

**Proved**

While you decide:

- A child's speed over the floor is exactly her own whole-number speed plus her belt's, counting left as negative. She faces the way that she runs.
- The markings on her belt point the way that it goes, move with it, and cross your view in every frame. At eight frames a second or more, they move too little in a frame to seem to run backward.
- Her bobbing depends only on her lane and the time, at 560 milliseconds to a stride. She's drawn in no other pose, and her panel is drawn after her.
- Her speed changes nothing in the picture but how far she has moved.
- Tapping never ranks anyone twice, and taking a pick back leaves those ahead of it.

Once you've stopped the belts:

- While they brake, each child keeps her own speed along her belt, and her pose doesn't jump as they begin to.
- In the real race the belts are still, the same children run at their own speeds, and only the fastest reaches the line. Medals come only at the finish, and go by speed.
- Everyone stands on Ready and Set, runs from Go! to the finish, and then holds a pose that doesn't depend on how long you watched.
- A stride takes 3,360 milliseconds divided by her own speed, while the belts brake, in the real race, in a replay and behind a pass. The panels are down only in the real race, where every stride covers the same ground.
- A race scores 40 for the winner and 10 for each pair in the right order. So only the right order scores 100, naming the winner scores at least 70, and missing her at most 50.
- In a replay, each child crosses the view at the speed that's listed for her, to within 1/44,000 of its width in a frame. At 100% that's exactly her own speed.
- A replay's slider moves only the viewpoint. Wherever it is, each child has the poses that she had in the real race, for as long as that lasted.

The meter:

- An estimate gets a figure just when it rests on three races or more and its likely range is at most 70 points wide. A trip has no traps without one.
- A figure's verdict follows the table under "How it reads your eye". So it's never that you're fooled, or that you overcorrect, while 100% is in your likely range, ends included.

Flights:

- A flight's races depend on the date alone. There's one trap for each of the eight shares, and in each, just two children face the way of their arrows.
- A link is accepted just for dates from 28 days ago to tomorrow. Any other gets the reason that fits.
- An answer counts just when it's to the flight's first unanswered race. Recording one never reopens a race or changes an earlier answer, though it may drop a finished flight from **My flights**.
- **My flights** has only finished flights, latest first. Its best has the most points, and the earliest date in a tie. That it keeps your latest 60, and drops only older ones, is only tested.

What's saved:

- **Forget my races** does nothing until you've said yes. Only it, **Stop the belts** and **New trip** can save anything.
- Recording an answer or ending a trip keeps your last 16 races, and never lowers your best score. Handing in a pass ends only the trip that's on it.
- Recording a flight's answer makes it the latest of those 16. It leaves your trip's answers, points and best as they were, and the figures for its list and its pass.
- Only **Stop the belts** can record a flight's answer. That playing a trip leaves your saved flights alone is only tested.

**Where the proofs stop**

The proofs cover each rule by itself, whenever its code runs to the end. These are only tested:

- **That the page uses the right rule at the right time,** with the right race, date and saved answers. That's game.stet's job. A slip there could show each child's own stride while you decide, give the meter an answer that didn't count, or make **New trip** erase your best score, and every proof would still pass.
- **What you see:** the pixels on the canvas, and the words and figures in the panels. Of the drawing, all that's proved is which pose a child is given, and that her panel comes after her. That it hides her legs is only tested.
- **The estimate and the totals:** working out your share and its likely range, and adding up a trip's or a flight's points.
- **Reading** the page's address and your device's date.

What's proved of drawing, of saying yes and of which buttons can save also trusts Stet's experimental page runtime.

**Checked as the page runs**

These hold because the page checks each candidate and drops any that fails. What's proved is that no code can get around the check.

- No two children in a race have the same speed of their own, even if they run opposite ways. All five belts move, and no two at the same speed in the same direction. This is checked whenever a race is dealt or read from storage.
- A ranking that's dragged, or read from storage, has nobody in it twice.
- A race that's called a trap fools the page's model of an eye at the share that it was set for, and not at one that's 25 points better. The setter checks up to 2,000 races each time, and if none passes, it sets an ordinary one. That it finds any is only tested. For a flight, the search goes on until it finds one.

**Only tested**

- The canvas, by reading its pixels over several frames, at a desktop's width and a phone's:
  - The children, arrows, handrails, panels, tiles and windows move at the right speeds while you decide, and so do the lanes' markings and floors in a replay.
  - While you decide, at 14 points of a bob, for each child who is well in view, the panels hide the legs, and heads are at the same height in two races with different speeds.
  - On a phone, in a replay, a child who is partly off either side shows her face there, and not her legs.
  - In the real race, the children run at their own speeds toward a line that's in the right place.
  - In the real race and in a replay, each head bobs twice to a stride of her own, with the slider at 0%, at 100% or on the move.
- At a desktop's width only, the medals and the children's speeds in a replay agree with the result's table.
- Also at that width only: in the real race a child's feet keep time with her stride, a pause holds her pose, and the losers end in the same poses with or without **Skip**. Heads have their own beats behind a flight's pass, and one beat again in a race that follows a pass or a replay. Arms and hair have only been looked at, in screenshots.
- Taken one at a time, a child's lane, looks, starting place and whether she runs left or right say nothing of her speed. That's tested by statistics, on races as they're dealt and as the setter chooses them, so a very faint hint could get past. Her direction does say something when it's compared with the belts'.
- For each of the 25 ways of reading the arrows, 100 new players average at most 350 points a trip. The best come to about 335. Whatever the meter says, each of the four places has about a quarter of the winners, after a player's very first race.
- The estimate finds the share of simulated players, its likely range usually holds the truth, and after eight races it gives a figure to only about one guesser in ten. It has no separate figure for your own drift, so someone who subtracts everything but that reads as about 60%. It hasn't been checked against real people.
- Those players fall into most of the traps that are set for them.
- The 200 flights up to 2027-01-15 and the 200 after it are pinned, so that a later version can't change them unnoticed. Over each 200, steady eyes at 20, 50, 75 and 100% average at least 80 points apart, whether they judge against the floor or the view. The winner faces against her arrows in 45 to 55% of races, and her lane, looks, starting place and heading say nothing. A player who goes by how each child faces her own arrows and yours names at most 28% of winners, where chance is 25%.
- None of the 16 guesses by the belts' speeds names over 32% of winners in the 200 flights from 2027-01-16, or in ten runs of 500 that begin a decade apart. In the long run the best of them name about 28%.
- Playing a flight: links, time zones, midnight, reloads, two tabs, a trip that was saved before flights, the pass and what's copied. The log's rows and the charts' marks are read back, and 60 flights fit a phone.
- A trip's pass and a flight's, with their lists and what's copied, stay the same after flying in this tab or another, reloading, and declining to forget. Saved flights stay the same through a whole trip and the start of the next, by **New trip** or by a ninth answer.
- An unclear estimate has no figure on the meter, on the pass, in what's copied or among a replay's presets. Each reading gets its own advice.
- With less motion asked for, no new race moves until you start it, and nor does the picture behind a pass. That's tried for 18 ways of getting there. At every stage, pressing **Paused** resumes, and picks nobody.
- In 11 windows, each stage opens on the picture and its button, and the sign shows just until the whole meter is in view. A flight's stages are tried in four windows, with a touch screen. The fade has only been looked at, in screenshots.
- Replay opens with nothing cut off or overlapping in 38 windows, down to 320 by 553 and 568 by 280. A finger works the top, middle and bottom of its slider on six phones. However far the page has been scrolled, it also works whatever shows of the slider, the presets and a row of the ranking.
- A tap on the highest spot of each of the eight children picks her, through a whole bob, on a phone and a desktop. So does one on the edge of her belt or her name tag, in five windows.
- With forced colors, dark and light, screenshots of every stage have nothing but the tags over the lanes. The tags' dots keep their colors, and each bar, notch and line, the charts and the mark on the current race stand out by 3 to 1. That's Chromium's emulation, and not a real Windows theme.
- A trip, a flight and a pass open in view after a reload, Back or Forward from the foot of the page. That works around the way that Stet's router restores a scroll, so layout.tests would be the first to show a change in it.
- The figures in the panels, the keys, dragging, saving, two tabs at once, and the fit in windows from 320 pixels each way.

**Limits**

- You ride your own belt, so its markings needn't move across the view. Nor need a child's, in a replay that subtracts all of her belt.
- On a trip, only the 25 ways of reading the arrows are held to 350 points. A cleverer reading may still do better.
- Flights up to 2027-01-15 have a hint, which stays because people have flown them: the child on the slowest belt wins about 60% of their races. In later flights only the 16 guesses are ruled out, and a cleverer reading of the arrows may still beat chance.
- From 2027-01-16, the winner of a flight's trap for 130% or 150% always faces the way of her arrows. Those flights stay as they are, so someone who keeps count of the shares could use that late in a flight.
- A slow device keeps real time, down to four frames a second, though below six the fastest arrows can seem to go backward. Below eleven, the fastest child's bob can seem slower than it is.
- Up to about one guesser in four gets a figure during her first trip. Of 400 simulated ones, 58 did.
- Someone who misses only her own drift is usually told that the belts fool her.
- Large text can squeeze the picture in a short window.
- A pass that hasn't been seen is lost to another tab's ninth answer if you close its tab, reload or leave the trip. The best score is kept.
- Flights run on trust. Forgetting lets you fly a date again, as does a reload if the browser couldn't save. A browser has no lock on what's saved, so of two tabs that answer within a few milliseconds, both may count.
- A finished flight that has dropped out of the log "has left", even if you set your clock back. Its date is kept until you forget your races, and so is an unfinished flight, which takes up to 3 KB.

## How it reads your eye

The model is that a child seems to run at her own speed, plus whatever part of her belt's motion you haven't subtracted. Each share from 0 to 150% is weighed by how well it explains your last 16 rankings. That allows for an unsteady eye, for slips of the finger, and for judging against either the floor or the edges of the view. The meter gives the median, and the middle 80% as its likely range. It gives no figure while that range is over 70 points wide, and nor does anything else. A trap's note still names the share that it was set for, and each row of a trip's list has what the meter said after that race.

A figure comes with the first of these verdicts that applies:

| If | The meter says |
|-|-|
| The figure is from 90 to 110%, and the whole range is from 80 to 120%, ends included | The belts hardly fool you… |
| The range ends below 100% | The rest you mistake for running… |
| The range begins above 100% | You overcorrect… |
| Otherwise | Your races don’t yet show whether the belts fool you. |

Once there's a figure, whatever its verdict, about two of a trip's races in three are traps, in which the wrong child seems fastest at your share but not at one that's 25 points better. If you're within 20 points of exact, traps are set for 80% or 120%. The other races are chosen to tell the plausible shares apart. Where two children seem equally fast, the setter takes it that you'd pick the faster, so that their lanes have no say in its choice.

**New players who keep to any one of 25 ways of reading the arrows average at most 350 points a trip,** over their first four, where guessing gets 320. Order the children by how much their belts help them over the floor, from most hindered to most helped, with the upper lane first in a tie. There are 24 fixed ways to rank those four places. The 25th goes from the top lane down, and picks the first child who faces against her arrows, if any does, then all who face their way, and then the rest. A cleverer reading may still do better.

To that end, after a player's very first race, the setter draws the order in which those places will finish before it searches, and no two children are helped alike. If that order has no trap, it draws the losers' places again, but never the winner's. No trap below 100% can have the most helped child win, and none above it the most hindered, so those races are ordinary ones.

You get 40 points for the winner, and 10 for each of the six pairs in the right order. An answer counts as soon as you stop the belts, even if you reload. Tabs share one trip, and the one that answers its eighth race gets the pass. A ninth answer, from a tab that was still in a race, begins the next trip.

## The code

It's all in site/src, with each file's tests beside it. flying.tests plays flights on the page, ways.tests plays trips by the arrows alone, striding.tests reads strides off the canvas, touching.tests puts a finger on the controls, and keeping.tests checks that what's been earned stays. Stet's tabs can't force colors, so test/high_contrast.mjs drives Chromium itself.

| Part | Files |
|-|-|
| The rules of a race and of an answer | race, child, deal, ranking, round, journal |
| Where everything is at each moment | motion, showdown, replay |
| Reading the player, and setting races | eye, estimate, setter |
| Flights: their races, their links and what's saved | schedule, departures, logbook |
| The state of play | game, commands |
| The canvas | hall, and paint/ |
| The panels | app, picking, result, second_look, meter, progress, boarding, my_flights, charts, help, toolbar, more_below, open_at_top, portrait, wording |
| Helpers for tests | helpers/ |

It uses Stet's look, sortable, data_table, dialog, shortcuts, toasts, tooltips and icons. It leaves out the shortcuts' command palette, which would be slower than the nine keys that it lists. Stet has no part for charts, so those are plain SVG.
