// Plans as a link or the browser's storage holds them. Each broken one is well formed, and differs
// from the sound one in one place, so that it's refused for the rule that it breaks and no other.

// It's on the very edge of most rules. Links that have been shared depend on these names.
pub const sound_plan = `{"name":"Sound","unit":"km","length":4500000,"aim":"goal_time","goal":1400,`
  + `"flat_pace":90525600,"limit":1508760,"stops":[{"at":400000000,"seconds":21600}],`
  + `"profile":{"points":[{"at":0,"height":-500000},{"at":1,"height":9000000}]},`
  + `"pins":{"all":[{"span":{"from":1000,"to":2000},"pace":7000000},`
  + `{"span":{"from":5000,"to":5001},"pace":8000000},`
  + `{"span":{"from":2000,"to":3000},"pace":9000000}]},`
  + `"checkpoints":{"all":[{"name":"A","at":7,"cutoff":3599999},`
  + `{"name":"Refuge de la Croix Bénie","at":399999999}]},"start_time":1439,"band":"by_marker",`
  + `"fade":50,`
  + `"curve":{"changes":[-40,-6,-12,-9,0,17,46,85,200]}}`

fn changed(part: Str, replacement: Str) -> Text {
  expect sound_plan.split_text(part).list().size == 2
  sound_plan.replace(part, replacement)
}

// Puts this many more items at the front of a list. Each has a different number in place of its #.
fn with_more(start: Str, count: Int, item: Str) -> Text {
  changed(start, start + List.filled_by(count, i => item.replace("#", "{i + 1}") + ",").join(""))
}

fn crowded(count: Int) -> List<(Text, Text)> {
  pin = `{"span":{"from":#0000,"to":#0001},"pace":7000000}`
  checkpoint = `{"name":"#","at":#0000}`
  [
    ("{count} stops", with_more(`"stops":[`, count - 1, `{"at":#0000,"seconds":1}`)),
    ("{count} points", with_more(`"points":[`, count - 2, `{"at":#0000,"height":0}`)),
    ("{count} pins", with_more(`"pins":{"all":[`, count - 3, pin)),
    ("{count} checkpoints", with_more(`"checkpoints":{"all":[`, count - 2, checkpoint)),
  ]
}

pub fn sound_plans() -> List<Text> { crowded(100).map(((_, plan)) => plan) + [sound_plan] }

// What's wrong with each, and its text.
pub fn broken_plans() -> List<(Text, Text)> {
  crowded(101) + [
    ("pins that overlap by a millimeter", changed(`"from":2000`, `"from":1999`)),
    ("a pin inside another", changed(`"from":5000,"to":5001`, `"from":2500,"to":2501`)),
    ("two pins on the same ground", changed(`"from":2000,"to":3000`, `"from":1000,"to":2000`)),
    ("a pin with no length", changed(`"to":5001`, `"to":5000`)),
    ("a pin that runs backward", changed(`"to":5001`, `"to":4999`)),
    ("a pin before the start", changed(`"from":1000`, `"from":-1`)),
    ("a pin that takes no time", changed(`"pace":8000000`, `"pace":0`)),
    ("a curve with a knot missing", changed(",85,200]", ",85]")),
    ("a curve that ends before the flat", changed(",0,17,46,85,200]", "]")),
    ("a curve with no knots", changed("[-40,-6,-12,-9,0,17,46,85,200]", "[]")),
    ("a curve with a knot too many", changed(",200]", ",200,200]")),
    ("a curve that changes the flat", changed("-9,0,17", "-9,1,17")),
    ("a knot that's too low", changed("[-40,", "[-41,")),
    ("a knot that's too high", changed(",200]", ",201]")),
    ("two heights at one place", changed(`"at":1,`, `"at":0,`)),
    ("a point that's too low", changed("-500000", "-500001")),
    ("a point that's too high", changed(`"height":9000000`, `"height":9000001`)),
    ("a stop that gives time back", changed("21600", "-1")),
    ("a stop that's too long", changed("21600", "21601")),
    ("a stop past the longest race", changed("400000000", "400000001")),
    ("two checkpoints at one place", changed("399999999", "7")),
    ("a checkpoint past the longest race", changed("399999999", "400000001")),
    ("a checkpoint with no name", changed(`"A"`, `""`)),
    ("a checkpoint with a blank name", changed(`"A"`, `" "`)),
    ("a name of 25 characters", changed("Bénie", "Bénite")),
    ("a cutoff of no time", changed("3599999", "0")),
    ("a cutoff of 1,000 hours", changed("3599999", "3600000")),
    ("a start at 24:00", changed("1439", "1440")),
    ("a start before 00:00", changed("1439", "-1")),
    ("a race that's too short", changed("4500000", "99999")),
    ("a race that's too long", changed("4500000", "400000001")),
    ("a goal of no time", changed("1400", "0")),
    ("a goal of 1,000 hours", changed("1400", "3600000")),
    ("a goal with part of a second", changed("1400", "1400.5")),
    ("no goal", changed(`"goal":1400,`, "")),
    ("a flat pace that's too slow", changed("90525600", "90525601")),
    ("a limit that's too fast", changed("1508760", "1508759")),
    ("a fade of 51", changed(`"fade":50`, `"fade":51`)),
    ("a fade that speeds her up", changed(`"fade":50`, `"fade":-1`)),
    ("a fade with part of a percent", changed(`"fade":50`, `"fade":2.5`)),
    ("an unknown unit", changed(`"km"`, `"furlong"`)),
    ("an unknown kind of band", changed("by_marker", "by_ear")),
    ("an unknown aim", changed("goal_time", "win")),
  ]
}
