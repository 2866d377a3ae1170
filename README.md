# Race Splits With Hills

A pace calculator for hilly races. Give it a goal time, and it spreads your effort evenly over the course. Or give it your pace on the flat, and it predicts your finish. Either way you get a wristband to print, with the time at each mile or kilometer.

It runs in the browser, with no server. It's written in Stet, whose pages are experimental, and it has only been tried in Chromium.

## Using it

1. Enter the distance, your goal or flat pace, and the pace that you never want to go faster than.
2. Under **Hills** and **Water**, enter elevation points and stops. You can also drag them on the chart, or take the hills from a GPX file.
3. Under **Slope curve**, set how much each grade slows or speeds you. The ready-made curves are rules of thumb, and the example races are made up. Nothing allows for fatigue, heat or wind.
4. To pin a section, drag its pace down on the chart, press the pin beside a split, or use **Pins**. With a goal, the rest of the course makes up for it. In a prediction, the finish moves instead.
5. Press **Print wristband**, and print at 100%.

The plan is saved in your browser. Changes can be undone, and the link button copies an address that holds the whole plan.

## The rules

These are proved for every plan. The claims are in [promises.stet](site/src/rules/promises.stet) and [splits.stet](site/src/rules/splits.stet).

- **The splits and stops add up to the finish time, to the second,** and to the time at every marker. There's a split for each mile or kilometer, including the last partial one.
- **The finish is the goal, to the second,** whenever the goal lies between what flat paces of 1:00 and 60:00 a kilometer would give. A plan that misses its goal is never called within reach.
- **Pinned sections keep their pace.** Any part of one is timed to within less than a second, so a mile that's pinned at 9:00 a mile takes exactly 9:00.
- **A plan that goes faster than your limit anywhere is out of reach.** A plan that meets its goal and keeps to the limit is never turned down.
- The clock never runs backward.

The goal that's offered in place of one that's out of reach is checked to be within reach on every call.

These are only tested:

- Working out grades from the elevation points, and paces from the slope curve, so that the effort really is even. The clock is compared with a plain model on generated courses.
- Which stops count, and which split each belongs to.
- That the offered goal is the soonest one in reach.
- That the arithmetic never overflows. The proofs cover calculations that finish, and an overflow would stop one, not give a wrong time.
- Reading and writing times, units and GPX files, and all that the page draws, saves and does. The page tests read back the figures, the chart, the table and the band. Printing is tested by its layout in the browser, and not on paper.

## Where the brief is silent

- The limit applies to the pace that you'd really run on every slope, descents included. The page doesn't hold you back downhill and push you harder uphill to rescue a goal, since the effort would no longer be even. Leave the limit blank to have none.
- A prediction is held to the limit too. A plan that breaks it shows its paces and splits, but has no wristband.
- You can pin several sections, to any pace, so long as they don't overlap.
- Only the running total is rounded, so two splits on the same slope may differ by a second.
- A stop right at a marker counts in the split that ends there. One on the start or finish line doesn't count.
- The ground is straight between elevation points, and level before the first and after the last. Points, stops and pins past the finish are kept, in case you lengthen the race again.
- A place that's very near the finish, such as 26.2 in a marathon, is taken as the finish. A goal of `3:30` is taken as hours if it's impossible as minutes. A point or a comma can stand for the colon, so `8.30` is 8:30.
- A race is from 100 m to 400 km, with up to 100 each of points, stops and pins. A GPX track is thinned to at most 40 points, so its smallest hills are lost.

## Working on it

    stet run --watch    # serves the page, and shows each change that you save
    stet test           # runs the tests, which need Node 22.15 or later and Chromium
    stet prove          # proves the claims
    stet release        # writes the site to site/dist

In site/src, `rules/` has the calculation, with no state or views. Start at units.stet, and then read legs.stet, schedule.stet and verdict.stet. state.stet holds the plan, `chart/` draws and drags it, and `views/` has the rest of the page.

The page uses Stet's look, data table, undo, uploads, icons, tabs, menus, dialog, toasts, tooltips and shortcuts. Two parts that might have fitted were left:

- **The data table, for the editors and the wristband.** The editors are short forms whose fields are always open, and the band is laid out in millimeters.
- **The range slider, for a pin's ends.** Those are dragged on the chart, where they line up with the hills.
