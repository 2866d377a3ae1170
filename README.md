# Race Splits With Hills

This is a pace calculator for hilly races. Give it a goal time, and it spreads your effort evenly over the course. Or give it your pace on the flat, and it predicts your finish. Either way you get a wristband to print, with your time at each mile, kilometer or checkpoint.

It runs in the browser, with no server. It's written in Stet, whose pages are experimental, and it has only been tried in Chromium.

## Getting a band

You need Stet, and Node 22.15 or later. Run this in the project's folder, and open the address that it prints.

    stet run

Suppose that you want to run 52:00 in a 10K that climbs 250 m to halfway, and then comes down again.

1. Under **Examples**, choose **A flat course to draw on**. Press **km**, and then **10K**.
2. Under **Hills**, change the second point's distance to `10`. Press **Add a point**, which puts one at 5 km, and give it an elevation of `250`.
3. Enter `52:00` as the **Goal time**, and `4:30` under **Never faster than**.

The notice below the chart says "Within reach. Your fastest stretch is 4:33/km for 5–10 km." Each kilometer takes 5:51 on the way up and 4:33 on the way down, so the band has these times:

| Km | 1 | 2 | 3 | 4 | 5 | 6 | 7 | 8 | 9 | 10 |
|-|-|-|-|-|-|-|-|-|-|-|
| Time | 5:51 | 11:42 | 17:33 | 23:24 | 29:15 | 33:48 | 38:21 | 42:54 | 47:27 | 52:00 |

Press **Print wristband**, and print it at 100%.

## Planning your own race

- Enter your course under **Hills** and **Water**, or drag its points and stops on the chart. You can also take the hills from a GPX file.
- Under **Slope curve**, set how much each grade slows or speeds you. If you expect to slow down in the second half, enter a **Fade**.
- To pin a section to a pace of your own, drag its pace down on the chart, press the pin beside a split, or use **Pins**.
- Under **Checkpoints**, name your aid stations, and give any cutoffs and a start time.
- Point at the chart to read the grade, the pace and the clock at any place. Or tab to it, and use the left and right arrows, Page Up, Page Down, Home and End.

Your plan is saved in the browser, and changes can be undone. The link button copies an address that holds the whole plan.

## What's proved and what's only tested

The calculation, from a plan to its numbers, is proved for every plan. The splits and stops add up to the finish, pinned sections keep their pace, and a plan that breaks your limit or misses a cutoff gets no band. Working out the times, the bands, the verdict and the goal to offer always ends, and never overflows, so long as memory doesn't run out. In case a claim says the wrong thing, the answers are also compared with [a plain model](site/src/rules/model.tests) that shares no code with them, on the examples and on random courses of up to 400 km.

What comes before and after the calculation is only tested. That includes reading what you type, a link or a GPX file, what editing, dragging and undo do to the plan, and drawing the numbers. Page tests read back the figures, the chart, the notice, the tables and the bands. [A script](test/sheets.mjs) prints PDFs on US Letter and A4, and checks that no band is cut by the end of a sheet, and that what's printed is for the goal in the field. Nothing has been tried on real paper.

Each subject below gives its proved rules first, and then those that are only tested.

### Pace

Your *flat pace* is your pace on level ground in the first half. The *fade* is the percent by which you're slower after halfway, which is half the race's distance. An odd millimeter goes to the second half.

These rules are proved:

- **The effort is even within each half.** Ground that isn't pinned, or held at your limit, is run at your flat pace, adjusted by the slope curve for its grade. Past halfway it's also slower by the fade, however steep. With a fade of 10, ground that would take 5:00 takes 5:30.
- The ground is straight between elevation points, and level before the first and after the last. A grade is the rise over the run, rounded toward level to a hundredth of a percent.
- The curve is straight between its dots. Past 20% up or down, it goes on rising if it was, and otherwise stays level. No slope takes more than six times as long as the flat in the same half.
- No climb is faster than your flat pace, unless your own curve or a pin says so. Unpinned level ground is run at the summary's flat pace for its half.
- In a prediction, a fade changes no time up to halfway, and makes none sooner after it.
- **Pinned sections keep their pace,** whatever the goal, the fade or your limit. Any part of one is timed to within less than a second, so a mile that's pinned at 9:00 takes exactly 9:00, plus any stops. No two pins overlap.
- A pin button gives a pace that's slower than the section's average was, though its slowest part may get quicker. There's always such a pace, unless the section is already within a second of the slowest pace that a pin can have, or slower.

These are only tested:

- With a goal, the first half gets quicker to pay for a fade, which may put the goal out of reach. With a fade, the summary gives the flat pace of both halves, as in "5:00/km, then 5:30".
- A new pin from the chart or **Pins** covers a whole slope, even one that crosses halfway. If that's most of the race, it covers a mile or kilometer of it, and never more than half the race. If you drag the quicker part of a section that crosses halfway, its pace starts from the section's average.

### Times

These rules are proved:

- **The splits and stops add up to the finish, to the second,** and to the time at every marker. There's a split for each mile or kilometer, including the last partial one.
- **The finish is your goal, to the second,** if even effort can meet it with a flat pace from 1:00 to 60:00 a kilometer. So the rest of the course makes up for what's pinned, held or faded. A prediction keeps the flat pace that you gave, and its finish moves instead.
- The running time to any place is what the paces give, to the nearest second, and the clock never runs backward. Only that total is rounded, so two splits on one slope may differ by a second.
- Each stop counts once, in the split where it lies, and just those splits are marked for water, even if the stop takes 0 seconds. A stop right at a marker counts in the split that ends there, and one on the start or finish line doesn't count.

### Your limit, and what's within reach

Your *limit* is the pace that you never want to go faster than. A slope is *held* when you run it at your limit because even effort would be faster.

These rules are proved:

- **A plan is within reach if it meets your goal, keeps to your limit everywhere and makes your cutoffs, and only then.** If you've left out one of those, it isn't checked.
- **Unpinned ground that would be faster than your limit is held at exactly your limit.** That goes by the faded pace, so a descent that's held before halfway may be free after it. Making up for one slope may bring others to the limit, and they're held too.
- Nothing is held if that would need a flat pace faster than your limit, judged before any rounding, or if you give such a pace. The plan is then judged at even effort.
- If even effort already keeps to your limit, the limit changes no time.
- If holding can meet your goal, only a cutoff can turn the plan down. That takes a flat pace between your limit and 60:00 a kilometer, and no pin faster than your limit. The same goes for a prediction.
- The reason for turning a plan down is true: a pin or a slope is faster than your limit, the closest plan that was found finishes after your goal or before it, or you miss a cutoff. Any other reason comes before a cutoff.
- **If your goal is out of reach and another is in reach, the nearest one is offered.** It makes your cutoffs too, so it may be sooner than yours. That it's in reach is also checked on every call.

These are only tested:

- A plan that breaks your limit or misses a cutoff still shows its paces and tables. A prediction gets no offer.
- If a plan within reach has anything held, the notice gives the total distance, or "under 0.01" if that would show as 0. The chart stripes each held stretch, and its readout says "held". A slope that only rounding brings to your limit isn't counted as held.
- With a blank limit, the notice says "No limit set." in place of "Within reach."

### Checkpoints and cutoffs

A checkpoint *counts* if it's after the start, up to and including the finish. That goes by its exact place, which the page shows rounded, so one that's a meter past the finish doesn't. A *cutoff* is a time since the start, and you make it if you leave no later.

These rules are proved:

- **The legs and the stops at checkpoints add up to the finish, to the second.** Whenever there are splits and a checkpoint counts, the table has a row for each that does, in course order, and then "Finish" unless one is there. No two are at one place.
- You arrive before any stops exactly at a checkpoint, and leave after them. A leg runs from leaving the row before, or the start, to arriving, and includes stops on the way.
- **Checkpoints change no pace and no split.** Nor do cutoffs, the start time or the kind of band. You leave a checkpoint that's at a marker at that marker's time.
- Going by the time to spare at each, the page finds the first cutoff that's missed, and the first of the tightest. It also finds the first that's past the finish, if there is one.

These are only tested:

- The notice names the missed cutoff if that's why the plan is turned down, and the tightest if the plan is within reach. Whatever the verdict, it ends with the first that's past the finish, as in "The cutoff at End is past the finish, and isn't checked."
- The table gives the time to spare at each cutoff, and each leg's climb and descent. With a start time, its arrivals, leavings and cutoffs also show the time of day, with seconds dropped and any midnights counted, as in "06:30 +1". Daylight saving is ignored.
- A new checkpoint goes in the middle of the longest stretch without one. A typed distance that isn't taken as the finish, and shows the same as a stop's, becomes the nearest such stop's place, or the earlier of two that tie.
- A checkpoint stays where it is if you later move a stop. Type its distance again to put it at the stop.
- The chart marks each checkpoint that counts. Of two names that would overlap, it shows the earlier, and it leaves out a pace that would overlap another label.

### The wristband

These rules are proved:

- **A plan has a band if it's within reach, and only then.** The same goes for starting a print from the page.
- The band is by checkpoint if you chose that and a checkpoint counts. Otherwise it's by the mile or kilometer.
- It has all of its table's rows, in order, and ends at your goal if you have one. Rounding never makes a split a whole second faster than your limit.
- A band has up to two columns of 27 splits, or up to 12 checkpoints' rows. Twelve of those or fewer take just one band.

These are only tested:

- More checkpoints' rows are shared about evenly, so 13 make bands of 7 and 6.
- A checkpoint's row gives its name, its distance, the leaving time and its time of day, any cutoff as a time since the start, and a drop if there's a stop exactly there. A long name may be shortened, but never a time.
- The sheet is always upright.

### Fitting the hills, and GPX files

If a track doesn't measure the race's official distance, enter that distance and press **Fit hills to the distance**.

These rules are proved:

- **Fitting keeps every point, its elevation and its order, and changes nothing else in the plan.** Each distance is scaled by one ratio, to the nearest millimeter, and the furthest point lands exactly on the finish.
- It's only refused if two points would be less than a millimeter apart, and then nothing changes.

These are only tested:

- You can fit the hills when there are at least two points, and the furthest isn't at the finish. It's refused if two would land on the same millimeter, and one Undo takes it back.
- A GPX file replaces the distance and the hills. Its tracks are run one after another, and it's refused if one starts more than 200 m from the end of the last.
- A track is thinned to at most 40 points, so its smallest hills are lost. More are kept if that would leave the ground over 20 m from the track, though slopes under 150 m long may still be left out. If 100 aren't enough, the track still loads, and the message ends with "Some hills didn't fit, so the climb is too low."
- Descriptions never change the course. What's in a CDATA section is only text, and comments are skipped.

### What you enter and save

These rules are only tested:

- A race is from 100 m to 400 km, with up to 100 each of points, stops, pins and checkpoints. Changing its distance moves none of them. Those that no longer count are kept, with a warning, in case you lengthen it again.
- What you type counts once you press Enter, leave the field, print, or leave the page. That's so even if it's the text that was there, which may have been rounded. Passing through a field without typing changes nothing.
- A place that's very near the finish, such as 26.2 in a marathon, is taken as the finish.
- A goal of `3:30` is taken as hours if it's impossible as minutes. A cutoff is read like the goal of a race that ends there.
- A point or a comma in a time stands for a colon, so `8.30` is 8:30. There are no hundredths, so a goal of `2:05.30` is 2:05:30, and a stop of `12.50` is 770 seconds. The field shows what was understood.
- A fade is a whole percent from 0 to 50, with or without "%", and a blank is 0. A start time is from 00:00 to 23:59, and a number by itself is an hour.
- A checkpoint's name has 1 to 24 characters, and loses the spaces at its ends. Characters are counted as Unicode code points, so a flag is two.
- Only one plan is saved, so an example or a link asks before it replaces yours. Links and saved plans are checked against the rules of a plan each time they're read.
- **Older plans and links open with the times that they had.** Those from before there was a fade have a fade of 0, as the examples do.

## Known limits

- The ready-made curves are rules of thumb, and the example races are made up. Nothing allows for heat or wind, and only the fade allows for fatigue.
- On a phone, a swipe that starts on a pace pins it. At 360 pixels wide, the distance and a pin's pace are cut short, and at 320 the form runs off the page. At 390 the distance may be cut too.
- A stop a few meters past a checkpoint doesn't count toward its cutoff, though both may show the same distance.
- A cutoff on the start line is ignored, and only the Checkpoints tab says so.
- 3.1, 6.2, 31.1 and 62.1 miles aren't taken as the finish of a 5K, 10K, 50K and 100K.
- On a course that's mostly climb, a goal may be out of reach, though pinning its descent at the limit would meet it.
- In a GPX file, runs that share a start are joined, and so are a track's segments, however far apart. UTF-16, prefixed tags and Garmin's route extension aren't read. A track whose elevations stop is level from there, and fitting stretches the part that has them over the whole race.
- A wild elevation in a GPX file is kept, since smoothing would also shave real summits. So a watch that logs 0 m once makes a ravine, which you have to remove.
- Grades are rounded, and their costs are kept to four decimal places, so a prediction on steep ground is a little early. That's 9 seconds in a marathon that's all slopes of 16%, and 43 in 160 km of them. Paces are rounded up, which adds about a tenth of a second at most in 400 km, or a seventh with the greatest fade. Neither affects a goal's finish.
- A browser that's killed may lose the last minute's changes.

## Working on it

    stet run --watch     # serves the page, and shows each change that you save
    stet test            # runs the tests, which need Chromium
    stet test --scripts  # also prints the PDFs
    stet prove           # proves the claims
    stet release         # writes the site to site/dist

In site/src, `rules/` has the calculation, with no state or views. Start at units.stet, and then read legs.stet, schedule.stet, verdict.stet and results.stet. In the code, a leg is a stretch with one pace, its load is its slope's cost with the fade added, and the way to a checkpoint is a stage. The claims about a whole plan are in [rules/promises/](site/src/rules/promises), by subject, and the rest are beside their code.

state.stet holds the plan, entries.stet reads what's typed, `chart/` draws and drags the plan, and `views/` has the rest of the page. The tests share the plans in rules/fixtures.tests, and the page steps in steps.tests. model.tests and the spec functions resemble the code on purpose, so don't merge them with what they check.

The page uses Stet's look, data table, undo, uploads, icons, tabs, menus, dialog, toasts, tooltips and shortcuts. It leaves out these parts, which might have fitted:

- The data table's cards took eight lines for a checkpoint on a phone, so the style sheet folds each row into three.
- The editors and the wristband aren't data tables. The editors are short forms whose fields are always open, and the band is laid out in millimeters.
- A pin's ends have no range slider, since they're dragged on the chart, where they line up with the hills.
