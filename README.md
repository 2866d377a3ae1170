# Race Splits With Hills

A pace calculator for hilly races. Give it a goal time, and it spreads your effort evenly over the course, or lets you fade in the second half. Or give it your pace on the flat, and it predicts your finish. Either way you get a wristband to print, with the time at each mile or kilometer, or at each checkpoint.

It runs in the browser, with no server. It's written in Stet, whose pages are experimental, and it has only been tried in Chromium.

## Using it

1. Enter the distance, your goal or flat pace, and the pace that you never want to go faster than. If you expect to slow down in the second half, enter a **Fade**.
2. Under **Hills** and **Water**, enter elevation points and stops. You can also drag them on the chart, or take the hills from a GPX file. If its track doesn't measure the official distance, enter that and press **Fit hills to the distance**.
3. Under **Slope curve**, set how much each grade slows or speeds you. The ready-made curves are rules of thumb, and the example races are made up. Nothing allows for heat or wind, and only the fade allows for fatigue.
4. To pin a section, drag its pace down on the chart, press the pin beside a split, or use **Pins**. With a goal, the rest of the course makes up for it. In a prediction, the finish moves instead.
5. Under **Checkpoints**, name your aid stations, and give any cutoffs and a start time.
6. Choose a kind of band, press **Print wristband**, and print at 100%. The sheet is always upright.

Point at the chart to read the grade, the pace and the clock at any place. Or tab to it, and use the left and right arrows, Page Up, Page Down, Home and End.

The plan is saved in your browser. Changes can be undone, and the link button copies an address that holds the whole plan. Only one plan is saved, so an example or a link asks before it replaces yours.

## The rules

### Proved for every plan

A few words first. Your *flat pace* is your pace on level ground in the first half. Your *limit* is the pace that you never want to go faster than. A slope is *held* when you run it at your limit because even effort would be faster. A plan is *within reach* if it meets your goal, keeps to your limit and makes your cutoffs. If you've left out one of those, it isn't checked.

**Pace**

- **The effort is even within each half.** Ground that isn't pinned or held is run at your flat pace, adjusted by the slope curve for its grade. Past halfway it's also slower by the fade, however steep.
- A grade is the rise over the run between the elevation points on either side. The curve is read along straight lines between its dots.
- No climb is faster than your flat pace, unless your own curve or a pin says so. Unpinned level ground is run at the summary's flat pace for its half.
- A fade of 0 slows nothing. In a prediction, a fade changes no time up to halfway, and makes none sooner after it.
- **Pinned sections keep their pace.** Any part of one is timed to within less than a second, so a mile that's pinned at 9:00 takes exactly 9:00, plus any stops. No two pins overlap.
- A pin button gives a pace that's slower than the section's average was, though its slowest part may get quicker. There's always such a pace, unless the section is already within a second of the slowest pace that a pin can have, or slower.

**Times**

- **The splits and stops add up to the finish, to the second,** and to the time at every marker. There's a split for each mile or kilometer, including the last partial one.
- The running time to any place is what those paces give, to the nearest second. The clock never runs backward.
- Each stop between the start and the finish counts once, in the split where it lies. Just those splits are marked for water, however short the stop.
- **The finish is your goal, to the second,** if even effort can meet it with a flat pace from 1:00 to 60:00 a kilometer. A prediction uses the flat pace that you gave.

**Your limit**

- **A plan that goes faster than your limit anywhere is out of reach.** So is one that misses its goal. A plan that meets its goal, keeps to your limit and makes its cutoffs is never turned down.
- **What's held is run at exactly your limit.** Unpinned ground that would be faster is always held, unless your flat pace would then be faster than your limit too. In that case nothing is held.
- If even effort already keeps to your limit, the limit changes no time.
- If holding can meet your goal, only a cutoff can turn the plan down. That takes a flat pace between your limit and 60:00 a kilometer, and no pin faster than your limit. The same goes for a prediction.
- The reason for turning a plan down is true: a pin or a slope is faster than your limit, the closest plan that was found finishes after your goal or before it, or you miss a cutoff.
- **If your goal is out of reach and another is in reach, the nearest one is offered.** It makes your cutoffs too. That an offered goal is in reach is also checked on every call.

**Checkpoints**

These rules go by exact places, which the page shows rounded. **A checkpoint even a meter past the finish doesn't count, and its cutoff isn't checked. A stop even a meter past a checkpoint doesn't count toward that cutoff.**

- **A plan that misses a cutoff is turned down, and has no band.** None is turned down for a cutoff that it makes, and any other reason comes first.
- The notice is given the first cutoff that's missed, or else the first of the tightest, going by the time to spare at each.
- **If any cutoff is past the finish, the first of them is found,** and otherwise none is. That the notice then names it is only tested.
- **The legs and the stops at checkpoints add up to the finish, to the second.** The table has a row for each checkpoint after the start, in course order, and ends at the finish. You arrive before the stops there, and leave after them. No two checkpoints are at one place.
- **Checkpoints change no pace and no split.** Nor do cutoffs, the start time or the kind of band. You leave a checkpoint that's at a marker at that marker's time.

**Fitting the hills**

- **Fitting keeps every point, its elevation and its order, and changes nothing else in the plan.** Each distance is scaled by one ratio, to the nearest millimeter, and the furthest point lands exactly on the finish.
- It's only refused if two points would be less than a millimeter apart, and then nothing changes.

**The wristband**

- **A plan has a band if it's within reach, and only then.** The same goes for starting a print from the page.
- The band has all of its table's rows, in order, and ends at your goal if you have one. Rounding never makes a split a whole second faster than your limit.
- A band has up to two columns of 27 splits, or up to 12 checkpoints' rows. Twelve of those or fewer take just one band.

Working out the times, the bands, whether a plan is in reach and the goal to offer always ends, and never overflows.

Most of the claims are in [promises.stet](site/src/rules/promises.stet), [splits.stet](site/src/rules/splits.stet), [stages.stet](site/src/rules/stages.stet), [profile.stet](site/src/rules/profile.stet) and [results.stet](site/src/rules/results.stet).

### Only tested

The proofs cover the calculation, from a plan to its numbers, and assume that memory doesn't run out. They don't show that the plan is what you typed or what your GPX file held, or that the page draws the numbers rightly. These parts are only tested:

- **That the page draws those numbers.** Page tests read back the figures, the chart, the tables and the bands. They check that the notice, the print button, the band and the table agree for each way of being out of reach, through edits and undo, and on 40 random plans.
- **That a fade of 0 gives the same times and offers as before Fade was added.** They're compared with the earlier program's on 300 random plans.
- **That a fade never slows the first half of a goal,** on random plans with no limit.
- **The notice's words,** including "No limit set.", and adding up the distance that's held. That it names a cutoff past the finish is read back on random plans, with every verdict.
- **The time to spare at a cutoff, times of day, each leg's climb and descent,** and that the chart's labels don't overlap.
- **The printed layout.** Bands of one and two columns and by checkpoint, and races of up to nine bands, are measured in Chromium at a sheet's width. [A script](test/sheets.mjs) prints PDFs on US Letter and A4, and checks that no band is cut by the end of a sheet, that the button starts a print, and that what's printed is for the goal in the field, even with the browser's own Print command. Nothing has been tried on real paper.
- **Links and saved plans.** These are checked against the rules of a plan each time they're read. The tests try 47 plans that each break one rule, some that only just keep them, and ones from before there were checkpoints or a fade.
- **That a GPX track keeps its big hills.** On random courses of up to 200 slopes, the ground is within 20 m of each that's at least 150 m long, or else has 100 points and is reported as having lost hills.
- **That descriptions don't change a GPX file's course,** with random ones that look like markup.
- **Making the plan:** reading and writing times, the fade, units and GPX files, when an entry counts, where a typed checkpoint goes, which section a new pin covers, when the hills can be fitted, and what editing, dragging, unpinning and undo do to it.

In case a claim says the wrong thing, the clock, the stops, the checkpoints' rows, the verdict and the offer are also compared with [a plain model](site/src/rules/model.tests) that shares no code with them. That's done on the examples, and on random courses of up to 400 km with any curve and fade. What's held is compared on random plans that are near their limit.

## Hills

- A GPX track is thinned to at most 40 points, so its smallest hills are lost. If that would leave the ground more than 20 m from the track's elevation, more are kept, until it's that close or there are 100. Slopes under 150 m long may still be left out.
- If 100 points aren't enough, the track still loads, and the message ends with "Some hills didn't fit, so the climb is too low."
- The words in a GPX file's descriptions never change its course. What's in a CDATA section is only text, whatever it looks like, and comments are skipped.
- Changing the race's distance moves no point, since the page can't know whether it's a correction.
- **Fit hills to the distance** stretches or shrinks the hills, so that the furthest point is at the finish. It's enabled when there are at least two points, and the furthest isn't there already. Stops, pins and checkpoints stay where they are, and one Undo takes it back. It's refused if two points would land on the same millimeter.

## Fade

The fade is how much slower you run the second half, as a whole percent from 0 to 50. Type it with or without "%". Blank means 0, which is what the examples and older plans and links have. With 0, it changes nothing.

- Halfway is half the race's distance, wherever that falls in a split or a slope. An odd millimeter goes to the second half.
- The second half is slower by the fade, however steep. With 10, ground that would take 5:00 before halfway takes 5:30 after it. So "even effort", here and below, is even within each half. Stops take as long as before.
- With a goal, the finish stays, and the first half gets quicker to pay for the second. In a prediction, the finish moves later.
- The flat pace, whether you give it or it's worked out, is the first half's. With a fade, the summary also gives the second half's, as in "5:00/km, then 5:30".
- **Pins don't fade.** A pinned section keeps its pace in either half, and across halfway.
- **Your limit doesn't fade.** It's compared with the faded pace, so a descent that's held before halfway may be free after it. One that's still held is run at exactly the limit. The quicker first half may put a goal out of reach.

## Your limit

The limit applies to the pace that you'd really run on every slope, with a goal or in a prediction. A plan that breaks it shows its paces and splits, but has no wristband.

- While your flat pace is no faster than your limit, any unpinned slope that even effort would take faster than the limit is **held**: it's run at exactly the limit. All other unpinned ground is run at even effort, from one flat pace.
- With a goal, the rest makes up for what's held. That may bring more slopes to the limit, and they're held too. A prediction keeps your flat pace, and the finish moves later.
- Holding never asks for a flat pace faster than your limit. If your goal would need one, judged before any rounding, or if you give one, nothing is held, and the plan is judged at even effort.
- Pins are never held. One that's faster than your limit turns the plan down.
- If a plan is within reach and something is held, the notice gives the total distance, or "under 0.01" if that would show as 0. The chart stripes each held stretch, and its readout says "held".
- Leave the limit blank to have none. The notice then says "No limit set." in place of "Within reach.", and you still get a band.

## Checkpoints

A plan has up to 100, and no two at one place. Each has a name of 1 to 24 characters, a distance and an optional cutoff.

- A typed distance that's very near the finish is the finish. Otherwise, one that shows the same as a stop's becomes the nearest such stop's place.
- Those after the start, up to and including the finish, count. Others are kept, with a warning, and ignored.
- If any past the finish has a cutoff, the notice ends by naming the first in course order, whatever the verdict: "The cutoff at End is past the finish, and isn't checked." That changes no verdict, offer or band.
- You arrive before any stops exactly there, and leave after them. Checkpoints and cutoffs never change a pace or a split.
- The chart marks each that counts, and names it where there's room.
- **Their table** shows whenever there are splits and a checkpoint counts. It has a row for each in course order, and then "Finish" unless one is there. A row's leg runs from leaving the row before, or the start, to arriving, and includes stops on the way.
- **A cutoff** is a time since the start, read like the goal of a race that ends there. You make it if the leaving time shown is no later.
- A plan that would be within reach but misses a cutoff is turned down, even with no limit. It shows both tables and has no band, and the notice names the first that's missed. Any other reason for turning it down comes first.
- The goal that's offered makes every cutoff, so it may be sooner than yours. A prediction gets no offer.
- If a plan within reach has cutoffs, the notice names the tightest, or the first of those that tie.
- **A start time** is from 00:00 to 23:59. With one, the table's arrivals, leavings and cutoffs also show the time of day, with seconds dropped and any midnights counted, as in "06:30 +1". Daylight saving is ignored.
- **The band by checkpoint** has the table's rows, up to 12 to a band. Each gives the name, the distance, the leaving time and its time of day, any cutoff, and a drop if there's a stop exactly there. A long name may be shortened, but never a time. If no checkpoint counts, you get the band by the mile or kilometer.

## Where the brief is silent

- You can pin several sections, to any pace, so long as they don't overlap. A new pin from the chart or **Pins** covers a whole slope. If that's most of the race, it covers a mile or kilometer of it, and never more than half the race. Halfway doesn't end a slope, so a fade doesn't change which section that is. If you drag the quicker part of a section that crosses halfway, its pace starts from the section's average.
- Only the running total is rounded to seconds, so two splits on the same slope may differ by a second.
- A grade is rounded toward level, to a hundredth of a percent, and its cost is kept to four decimal places. So a prediction on steep ground is a little early: 9 seconds in a marathon that's all slopes of 16%, and 43 in 160 km of them. A goal's finish isn't affected.
- Paces are rounded up, which adds about a tenth of a second at most in 400 km, or a seventh with the greatest fade. A slope that this rounding brings to your limit isn't counted as held.
- Past 20% up or down, the curve goes on rising if it was, and otherwise stays level. No slope takes more than six times as long as the flat in the same half.
- A stop right at a marker counts in the split that ends there. One on the start or finish line doesn't count. Any other gets a drop on the band and a time in the table, even if it takes 0 seconds.
- The ground is straight between elevation points, and level before the first and after the last. Points, stops and pins past the finish are kept, in case you lengthen the race again.
- A place that's very near the finish, such as 26.2 in a marathon, is taken as the finish. A goal of `3:30` is taken as hours if it's impossible as minutes.
- A point or a comma in a time stands for a colon, so `8.30` is 8:30. There are no hundredths: a goal of `2:05.30` is 2:05:30, and a stop of `12.50` is 770 seconds. The field shows what was understood.
- What you type counts once you press Enter, leave the field, print, or leave the page. That's so even if it's the text that was there, which may have been rounded. Passing through a field without typing changes nothing.
- A race is from 100 m to 400 km, with up to 100 each of points, stops and pins.
- A checkpoint stays where it is if you later move a stop or change the race's length. Type its distance again to put it at the stop. Of two stops that are equally near, it takes the earlier.
- A new checkpoint goes in the middle of the longest stretch without one. A name loses the spaces at its ends, and its characters are counted as Unicode code points, so a flag is two.
- A start time is on the 24-hour clock, and a number by itself is an hour. A band's cutoffs are times since the start.
- Of two names that would overlap on the chart, the earlier is shown. A pace that would overlap another label is left out.
- More than 12 checkpoints' rows are shared about evenly, so 13 make bands of 7 and 6.
- The tracks in a GPX file are run one after another. If one starts more than 200 m from the end of the last, the file is refused.

## Known limits

- A wild elevation in a GPX file is kept, since smoothing would also shave real summits. So a watch that logs 0 m once makes a ravine, which you have to remove.
- A browser that's killed may lose the last minute's changes.

## Working on it

    stet run --watch     # serves the page, and shows each change that you save
    stet test            # runs the tests, which need Node 22.15 or later and Chromium
    stet test --scripts  # also prints the PDFs
    stet prove           # proves the claims
    stet release         # writes the site to site/dist

In site/src, `rules/` has the calculation, with no state or views. Start at units.stet, and then read legs.stet, schedule.stet, verdict.stet and results.stet. In the code, a leg is a stretch with one pace, its load is its slope's cost with the fade added, and the way to a checkpoint is a stage. state.stet holds the plan, `chart/` draws and drags it, and `views/` has the rest of the page.

The page uses Stet's look, data table, undo, uploads, icons, tabs, menus, dialog, toasts, tooltips and shortcuts. Three parts that might have fitted were left:

- **The data table's cards, for checkpoints on a phone.** A card took eight lines, so the style sheet folds each row into three.
- **The data table, for the editors and the wristband.** The editors are short forms whose fields are always open, and the band is laid out in millimeters.
- **The range slider, for a pin's ends.** Those are dragged on the chart, where they line up with the hills.
