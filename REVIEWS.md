# Reviews

## 2027-01-08, at dbfec16

I tried the built page in Chromium, with real key presses and a real pointer.

- 1,177 random plans of up to 400 km, with hills, curves, fades, pins, stops, limits and cutoffs, agreed with a model that I wrote for this review. It compared the splits and their sum, the checkpoints' leaving times, the band, whether the plan is in reach, and the offered goal.
- I found nothing wrong with odd entries in the fields, dragging while an entry is unfinished, the print layout, undo, pins across halfway, cut-off and replaced links, a damaged save, two copies of the page, odd names, a phone's width, or the largest plan (under half a second an edit).
- I opened GPX files that were cut short, doubled, opened twice, and 18 MB long. I didn't try paper, a touch screen, another browser or a killed one.

### Bug: typing a checkpoint's distance again doesn't put it at the stop or the finish

The plan then gets a band, although it misses a cutoff.

**At a stop.**

1. Open "A flat course to draw on". Enter a goal of `2:00:00` and a limit of `7:00`.
2. Add a checkpoint at `6.21` mi, with a cutoff of `57:00`.
3. Switch to km, add a stop of `300` seconds at `10`, and switch back to mi. The stop and the checkpoint both show 6.21.
4. Clear the checkpoint's distance, type `6.21` again, and press Enter.

The right answer is "Misses a cutoff. You leave Checkpoint 1 at 59:31, 2:31 after it closes.", with no band. README.md says "Type its distance again to put it at the stop", and that a typed distance "that shows the same as a stop's becomes the nearest such stop's place". Typing `6.210` does give that answer.

The page left the checkpoint 6 m before the stop. It said "Within reach." and "Your tightest cutoff is Checkpoint 1, with 2:31 to spare.", had her leave at 54:29, and gave a band.

**At the finish.** On the same example in km, enter a distance of `42.2`, a goal of `6:30:00` and a limit of `4:00`. Add a checkpoint at `42.2`, with a cutoff of `6:00:00`. Press **Marathon**, then type `42.2` again as the checkpoint's distance, and press Enter.

The right answer is that she misses the cutoff by 30:00, since "a typed distance that's very near the finish is the finish". Typing `42.20` gives that. The page said "Within reach.", and gave a band.

### For the owner to decide

README.md allows each of these, but they could hurt a runner.

1. **A cutoff just past the finish is ignored, and only the Checkpoints tab says so.** In the second case above, pressing **Marathon** shortens the race by 5 m, and that alone turns "Misses a cutoff" into "Within reach", with a band. A GPX file also sets the length, from the Hills tab. Should the notice mention a cutoff that's ignored?
2. **A stop a few meters past a checkpoint doesn't count toward its cutoff, and nothing warns of it.** After step 3 above, both show 6.21 mi, and she's told that she has 2:31 to spare when she'd be 2:31 late.
3. **Thinning a GPX track to 40 points can lose big hills, without a warning.** I opened a 160 km track of 25 laps, each with one 200 m hill. The last 38 km came out flat, with 3,800 m of climb in place of 5,000. From 6:00/km it predicts 16:52:41, where the same hills as 51 points give 17:09:36. README.md says only that the "smallest hills" are lost, and a plan has room for 100 points.
4. **Separate runs in one GPX file can become one race.** A 5 km and a 10 km loop from the same start gave 15 km. Two 5 km segments of one track, 25 km apart, gave 35 km. The only hint is the usual request to check the distance.
5. **One wild elevation changes the whole plan.** A flat 10 km track at 1,600 m that logs 0 m once is predicted at 58:00 in place of 50:00. The ravine does show on the chart.
