# Reviews

## 2027-01-08, at dbfec16

I tried the built page in Chromium, with real key presses and a real pointer.

- 1,177 random plans of up to 400 km, with hills, curves, fades, pins, stops, limits and cutoffs, agreed with a model that I wrote for this review. It compared the splits and their sum, the checkpoints' leaving times, the band, whether the plan is in reach, and the offered goal.
- I found nothing wrong with odd entries in the fields, dragging while an entry is unfinished, the print layout, undo, pins across halfway, cut-off and replaced links, a damaged save, two copies of the page, odd names, a phone's width, or the largest plan (under half a second an edit).
- I opened GPX files that were cut short, doubled, opened twice, and 18 MB long. I didn't try paper, a touch screen, another browser or a killed one.

### Bug: typing a checkpoint's distance again doesn't put it at the stop or the finish

The plan then gets a band, although it misses a cutoff.

**At a stop.**

1. Open "A flat course to draw on". Enter a goal of `2:00:00` and a limit of `7:00`.
2. Add a checkpoint at `6.21` mi, with a cutoff of `57:00`.
3. Switch to km, add a stop of `300` seconds at `10`, and switch back to mi. The stop and the checkpoint both show 6.21.
4. Clear the checkpoint's distance, type `6.21` again, and press Enter.

The right answer is "Misses a cutoff. You leave Checkpoint 1 at 59:31, 2:31 after it closes.", with no band. README.md says "Type its distance again to put it at the stop", and that a typed distance "that shows the same as a stop's becomes the nearest such stop's place". Typing `6.210` does give that answer.

The page left the checkpoint 6 m before the stop. It said "Within reach." and "Your tightest cutoff is Checkpoint 1, with 2:31 to spare.", had her leave at 54:29, and gave a band.

**At the finish.** On the same example in km, enter a distance of `42.2`, a goal of `6:30:00` and a limit of `4:00`. Add a checkpoint at `42.2`, with a cutoff of `6:00:00`. Press **Marathon**, then type `42.2` again as the checkpoint's distance, and press Enter.

The right answer is that she misses the cutoff by 30:00, since "a typed distance that's very near the finish is the finish". Typing `42.20` gives that. The page said "Within reach.", and gave a band.

### For the owner to decide

README.md allows each of these, but they could hurt a runner.

1. **A cutoff just past the finish is ignored, and only the Checkpoints tab says so.** In the second case above, pressing **Marathon** shortens the race by 5 m, and that alone turns "Misses a cutoff" into "Within reach", with a band. A GPX file also sets the length, from the Hills tab. Should the notice mention a cutoff that's ignored?
2. **A stop a few meters past a checkpoint doesn't count toward its cutoff, and nothing warns of it.** After step 3 above, both show 6.21 mi, and she's told that she has 2:31 to spare when she'd be 2:31 late.
3. **Thinning a GPX track to 40 points can lose big hills, without a warning.** I opened a 160 km track of 25 laps, each with one 200 m hill. The last 38 km came out flat, with 3,800 m of climb in place of 5,000. From 6:00/km it predicts 16:52:41, where the same hills as 51 points give 17:09:36. README.md says only that the "smallest hills" are lost, and a plan has room for 100 points.
4. **Separate runs in one GPX file can become one race.** A 5 km and a 10 km loop from the same start gave 15 km. Two 5 km segments of one track, 25 km apart, gave 35 km. The only hint is the usual request to check the distance.
5. **One wild elevation changes the whole plan.** A flat 10 km track at 1,600 m that logs 0 m once is predicted at 58:00 in place of 50:00. The ravine does show on the chart.

## 2027-01-08, at 971b7e8

A second look at the same code, in Chromium, where the review above didn't look. Its bug is still open.

- I made about 4,400 random edits, drags and undos, a third of them by emulated touch, with values at the limits. Nothing panicked. At 525 points, the fields, figures, tables and band matched a fresh page opened from the plan's link. So did the chart, at the 180 where I compared it.
- I found nothing wrong with two fingers at once, rows that reorder while she types, the browser's own undo in a field, Back after another tab changed the plan, a frozen tab, Back from a link, closing or reloading with an entry unfinished, full storage, or the print layout with messages showing.
- A browser killed 1 second after an edit lost it, as README.md warns. After 10 seconds it was kept.
- I opened GPX files with a byte-order mark, CDATA, waypoints, missing elevations, and both a route and a track. I wrote them all myself. I didn't try paper, a real phone or another browser.

### Bug: `<!--` in a GPX file's description drops the rest of the course

Few files will have this. Open "A flat course to draw on", switch to km, predict from `5:00`, and open this well-formed file:

```xml
<gpx version="1.1" creator="me" xmlns="http://www.topografix.com/GPX/1/1"><trk><trkseg>
<trkpt lat="46" lon="8"><ele>100</ele></trkpt>
<trkpt lat="46.045" lon="8"><ele>100</ele><desc><![CDATA[Water <!-- on the left]]></desc></trkpt>
<trkpt lat="46.09" lon="8"><ele>400</ele></trkpt>
</trkseg></trk></gpx>
```

The right answer is 10.01 km, with 300 m of climb and a finish of 55:44, since what's in CDATA is only text. The page gives that when the same description is written `Water &lt;!-- on the left`.

The page said "Loaded 5 km of hills", with no climb and a finish of 25:01. With such a description in `<metadata>`, before the track, it says "That file has no GPX track or route in it."

### For the owner to decide

README.md allows each of these, or is silent on it.

1. **Correcting a GPX track's distance, as the page asks, leaves the hills in the wrong places.** They aren't stretched to fit. I opened a 50 km course with one 1,000 m climb, from a track that measures 5% short, and typed `50`. From 5:00/km, the band has 2:49:38 at 28 km, where the true course gives 2:39:30. A 10K whose track measures 10.3 km lost 29 m of its closing 50 m climb when I pressed **10K**.
2. **A goal that she can run within her limit may be called out of reach.** Take 10 km with 0 m at the start, 1,000 m at 8 km and 900 m at the finish, a limit of 5:30/km and a goal of 1:15:00. The page says "Out of reach" and offers 1:23:50. Pin 8–10 km at 5:30, and the same goal is "Within reach". Nothing is held because the flat pace would be faster than her limit, though this course has no flat.
3. **The usual figures in miles for a 5K, 10K, 50K and 100K aren't taken as the finish,** as 13.1 and 26.2 are. In a 5K, a checkpoint typed at `3.1` with a cutoff of 45:00 lets a goal of 45:04 through, "with 0:02 to spare". In a 10K, `6.2` lets through one that's 10 seconds late, and in a 100K, `62.1` one that's 30 seconds late. In a 50K, `31.1` is past the finish, so its cutoff is ignored, as in the first item of the review above.
4. **A GPX track whose elevations stop partway is level from there, with no warning.** A 10 km track with elevations for only its first 3 km says "Loaded 10 km of hills". It's predicted at 50:00, where the whole track gives 55:06.
5. **Some valid GPX files aren't understood.** One in UTF-16, or with prefixed tags such as `<g:trkpt>`, is said to have no track. A route whose bends are in Garmin's `<gpxx:rpt>` extension is measured straight between its main points.
6. **On a phone, a swipe to scroll pins a section if it starts on a pace.** The handles cover about a ninth of the chart. In the opening example, one swipe up pinned 6–8 mi at 6:55 and put the plan out of reach. Undo is off the screen by then.
7. **On a touch screen, some fields are too narrow to read.** At 360 pixels wide, a marathon's distance shows as "42…", and a pin's pace of 11:34 as "11…". The distance is cut at 390 too. At 320, the race's form runs off the side of the page.
