import test_tabs { BrowserTab, css, open_tab }
import ../rules/checkpoints { Checkpoint }
import ../rules/fixtures {
  climb_to_the_gate, evenly_spaced, gpx_track, hills, per_km, pin_km, predicted_ten_k,
}
import ../rules/plan { Plan, Stop }
import ../rules/profile { Point, Profile }
import ../rules/random_plans { random_plan }
import ../rules/units { kilometer, longest_race, meter }
import ../steps {
  Figures, band_times, choose_example, drawn_paces, enter, figures, leaving_times, notice,
  open_plan, saved_plan, swap_plan,
}

with test_tabs

const fit = "Fit hills to the distance"

const advice =
  "Check that against the race's official distance. If they differ, enter it and press {fit}."

fn drop_track(tab: BrowserTab, gpx: Str) {
  tab.add_file("course.gpx", "application/gpx+xml", gpx.bytes)
  tab.drop_files("Open a GPX file", ["course.gpx"])
}

fn open_track(gpx: Str) -> BrowserTab {
  tab = open_plan(predicted_ten_k([]))
  drop_track(tab, gpx)
  tab
}

test "a hill that's typed in slows the climb and speeds the descent" {
  tab = open_tab("/")
  choose_example(tab, "A flat course to draw on")
  tab.click("km")
  tab.click("10K")
  expect tab.is_visible("This is past the finish.")
  enter(tab, "Distance of point 2", "10")
  tab.click("Add a point")
  expect tab.value("Distance of point 2") == "5"
  enter(tab, "Elevation of point 2", "250")

  // At 5% each way, that's as hard as 5 * 1.17 + 5 * 0.91 = 10.4 flat kilometers.
  enter(tab, "Goal time", "52:00")
  expect drawn_paces(tab) == ["5:51", "4:33"]
  expect figures(tab) == Figures {
    finish: "52:00",
    flat_pace: "5:00/km",
    average: "5:12/km",
    climb: "250 m",
    at_water: "0:00",
  }
}

test "a point that's moved past others takes its row and the focus with it" {
  tab = open_tab("/")
  tab.type("Distance of point 2", "5.5")
  tab.press("tab")
  expect tab.value("Elevation of point 4") == "160"
  expect tab.is_focused("Elevation of point 4")
}

test "two points can't be at one distance" {
  tab = open_tab("/")
  enter(tab, "Distance of point 2", each("5", "13.1"))
  expect tab.is_visible("There's already a point at that distance.")
  expect tab.value("Distance of point 2") == "2"
}

test "with every point removed, the course is flat" {
  tab = open_tab("/")
  for _ in 0..9 { tab.click("Remove point 1") }
  expect tab.is_visible("With no elevation points, the course is flat.")
  expect drawn_paces(tab) == ["8:42"]
}

test "fitting the hills moves only the points, as one step to undo" {
  var plan = predicted_ten_k([(0, 100), (4750, 100), (9500, 350)])
  expect plan.pins.add(pin_km(1, 2, 360))
  plan.stops.push(Stop { at: 7 * kilometer, seconds: 30 })
  expect plan.checkpoints.add(Checkpoint { name: "Aid", at: 8 * kilometer })
  tab = open_plan(plan)
  expect figures(tab).finish == "55:54"

  tab.click(fit)
  fitted = predicted_ten_k([(0, 100), (5000, 100), (10_000, 350)]).profile
  expect saved_plan(tab) == Plan { ..plan, profile: fitted }
  expect figures(tab).finish == "55:45" and tab.is_disabled(fit)
  tab.click("Undo")
  expect figures(tab).finish == "55:54" and tab.is_disabled("Undo") and tab.is_enabled(fit)
}

test "a track that measures long gets its closing climb back" {
  tab = open_track(gpx_track(hills([(0, 0), (9800, 0), (10_300, 50)])))
  expect tab.is_visible("Loaded 10.3 km of hills. {advice}")
  tab.click("10K")
  expect figures(tab).climb == "20 m"
  tab.click(fit)
  expect figures(tab) is Figures { finish: "51:10", climb: "50 m", .. }
}

test "a track that measures short gets the true course's times" {
  tab = open_track(gpx_track(hills([
    (0, 0), (19_000, 0), (28_500, 1000), (38_000, 0), (47_500, 0),
  ])))
  enter(tab, "Distance", "50")
  expect band_times(tab)[27] == "2:42:31"
  tab.click(fit)
  expect band_times(tab)[27] == "2:38:24" and figures(tab).finish == "4:27:00"
}

test "fitting the hills can bring a cutoff at the finish within reach" {
  course = predicted_ten_k([(0, 200), (1600, 100), (6400, 100), (8000, 200)])
  var plan = Plan { ..course, limit: per_km(290), fade: 10 }
  expect plan.checkpoints.add(Checkpoint { name: "Top", at: plan.length, cutoff: 54 * 60 + 10 })
  tab = open_plan(plan)
  expect notice(tab) == "Misses a cutoff. You reach Top at 54:22, 0:12 after it closes."

  tab.click(fit)
  holding = "Within reach. You hold back to your limit of 4:50/km for 2 km in all."
  expect notice(tab) == "{holding} Your tightest cutoff is Top, with 0:08 to spare."
  expect band_times(tab).last() == "54:02"
}

test "it takes two points to fit the hills, and the furthest can't be at the finish" {
  (points, can_fit) = each<(List<(Int, Int)>, Bool)>(
    ([], false),
    ([(5000, 10)], false),
    ([(10_000, 10), (0, 0)], false),
    ([(5000, 10), (2000, 0)], true),
    ([(10_001, 10), (10_000, 0)], true),
  )
  expect open_plan(predicted_ten_k(points)).is_enabled(fit) == can_fit
}

test "a fit that would put two points at one place is refused" {
  var plan = predicted_ten_k([(0, 0), (40_000, 10)])
  expect plan.profile.add(Point { at: 1, height: 0 })
  tab = open_plan(plan)
  tab.click(fit)
  expect tab.is_visible("Two points would land on one place. Move or remove one of them first.")
  expect saved_plan(tab) == plan and tab.is_disabled("Undo")
}

test "on random plans, hills that were measured long or short go back to their true places" {
  set_time_limit(120s)
  tab = open_tab("/")
  var fits = 0
  for seed in 0..20 {
    plan = random_plan(u64(seed))
    percent = [90, 97, 103, 110][seed % 4]
    if plan.length * percent / 100 > longest_race { continue }

    // The true course has a point on the finish, and no two in the same meter.
    on_course = plan.profile.points.filter(point => point.at < plan.length - meter)
    whole = on_course.map(point => Point { ..point, at: point.at / meter * meter })
    truth = Profile([Point { at: plan.length, height: 0 }] + whole).points
    if truth.size < 2 { continue }

    measured = Profile(truth.map(point => Point { ..point, at: point.at * percent / 100 }))
    swap_plan(tab, Plan { ..plan, profile: measured })
    tab.click(fit)
    fitted = saved_plan(tab) else panic("a plan is saved")
    expect fitted == Plan { ..plan, profile: fitted.profile } and tab.is_disabled(fit)
    expect fitted.profile.points.map(point => point.height) == truth.map(point => point.height)
    for i, point in fitted.profile.points { expect (point.at - truth[i].at).abs() <= 1 }
    fits += 1
  }

  expect fits >= 12
}

test "a GPX file sets the distance and the hills" {
  tab = open_tab("/")
  tab.click("km")
  drop_track(tab, gpx_track(evenly_spaced(List.filled_by(181, i => 500 - 3 * (i - 90).abs()))))
  expect tab.value("Distance") == "20.015" and figures(tab).climb == "270 m"
  expect tab.count(css(".entries li")) == 3
}

test "a file that isn't GPX changes nothing" {
  tab = open_tab("/")
  tab.add_file("notes.gpx", "text/plain", "Pack socks.".bytes)
  tab.type(css("input[type=file]"), "notes.gpx")
  expect tab.is_visible("That file has no GPX track or route in it.") and tab.is_disabled("Undo")
}

test "a track replaces only the distance and the hills, as one step to undo" {
  plan = climb_to_the_gate()
  tab = open_plan(plan)
  expect leaving_times(tab) == ["47:27", "59:09"]

  track = hills([(0, 100), (4000, 100), (6000, 200), (12_000, 200)])
  drop_track(tab, gpx_track(track))
  expect saved_plan(tab) == Plan { ..plan, length: 12 * kilometer, profile: Profile(track) }
  expect leaving_times(tab) == ["43:12", "1:03:12"] and figures(tab).finish == "1:03:12"

  tab.click("Undo")
  expect saved_plan(tab) == plan and figures(tab).finish == "59:09"
  tab.press("ctrl+shift+z")
  expect figures(tab).finish == "1:03:12"
}

test "a track that's refused is explained, and changes nothing" {
  (gpx, reason) = each(
    (
      gpx_track(hills([(0, 0), (5000, 0)])).replace("<ele>0.000</ele>", ""),
      "That track has no elevations.",
    ),
    (
      gpx_track(hills([(0, 0), (50, 0)])),
      "That track is shorter than 100 m or longer than 400 km.",
    ),
    (
      (gpx_track(hills([(0, 0), (5000, 0)])) + gpx_track(hills([(6000, 0), (10_000, 0)]))).replace(
        "</gpx><gpx>",
        "",
      ),
      "That file has tracks that don't join up. Open one that has just your race.",
    ),
  )
  tab = open_plan(climb_to_the_gate())
  drop_track(tab, gpx)
  expect tab.is_visible(reason)
  expect saved_plan(tab) == climb_to_the_gate() and tab.is_disabled("Undo")
}

// Each lap climbs steadily from 100 m, and comes down again. The sizes are in meters.
fn laps(count: Int, lap: Int, hill: Int, spacing: Int) -> Text {
  gpx_track(List.filled_by(count * lap / spacing + 1, i => {
    at = i * spacing
    climbed = 2 * hill * meter * min(at % lap, lap - at % lap) / lap
    Point { at: at * meter, height: 100 * meter + climbed }
  }))
}

test "a long track keeps its big hills" {
  tab = open_track(laps(25, 6400, 200, 200))
  enter(tab, "Pace on the flat", "6:00")
  expect figures(tab) is Figures { finish: "17:09:36", climb: "5,000 m", .. }
  expect tab.is_visible("Loaded 160 km of hills. {advice}")
}

test "a track with too many big hills loads, and says that some didn't fit" {
  tab = open_track(laps(60, 2000, 100, 200))
  expect tab.count(css(".entries li")) == 100
  expect tab.is_visible(
    "Loaded 120 km of hills. {advice} Some hills didn't fit, so the climb is too low."
  )
}

test "a track of many small bumps keeps only 40 points, with no warning" {
  tab = open_track(laps(60, 1000, 8, 100))
  expect tab.count(css(".entries li")) == 40 and tab.is_visible("Loaded 60 km of hills. {advice}")
}

test "what's in a CDATA section is only text, and what's in a comment starts none" {
  (before_track, description) = each(
    ("", "Water"),
    ("", "<![CDATA[Water <!-- on the left]]>"),
    ("<metadata><desc><![CDATA[Water <!-- on the left]]></desc></metadata>", ""),
    ("", "<![CDATA[</trkpt></trk><trkpt lat='47' lon='8'><ele>9</ele></trkpt>]]>"),
    ("<!-- <![CDATA[ -->", ""),
  )
  tab = open_track("""
    <gpx>{before_track}<trk><trkseg>
    <trkpt lat="46" lon="8"><ele>100</ele></trkpt>
    <trkpt lat="46.045" lon="8"><ele>100</ele><desc>{description}</desc></trkpt>
    <trkpt lat="46.09" lon="8"><ele>400</ele></trkpt>
    </trkseg></trk></gpx>
    """)
  expect figures(tab) is Figures { finish: "55:44", climb: "300 m", .. }
  expect tab.is_visible("Loaded 10.01 km of hills. {advice}")
}
