import ./units { kilometer, mile }

test "times show hours only when there are some" {
  expect [0, 59, 3599, 3600, 12_605].map(time_text)
    == ["0:00", "0:59", "59:59", "1:00:00", "3:30:05"]
}

test "distances drop their trailing zeros" {
  expect distance_text(42_195_000, :mi) == "26.22"
  expect distance_text(42_195_000, :km, places: 3) == "42.195"
  expect distance_text(100 * kilometer, :km) == "100"
  expect distance_text(0, :mi) == "0"
}

test "a pace converts between units" {
  expect read_pace("8:00", :mi).map(pace => pace_with_unit(pace, :km)) == "4:58/km"
  expect read_pace("5", :km).map(pace => pace_with_unit(pace, :mi)) == "8:03/mi"
  expect read_pace(" 8.30 ", :mi) == read_pace("8:30", :mi)
}

test "a goal is read as hours or minutes, whichever suits the race" {
  expect read_goal("25:00", 5 * kilometer) == 1500
  expect read_goal("3:30", 42_195_000) == 12_600
  expect read_goal("4", 42_195_000) == 14_400
  expect read_goal("45", 10 * kilometer) == 2700
  expect read_goal("24:00", 100 * mile) == 86_400
  expect read_goal("0:03:30", 42_195_000) == 210
}

test "what isn't a time is refused" {
  text = each("", "soon", "8:5", "8.5", "8:60", "-8:00", ":30", "8:", "1:00:00:00", "0", "99999999")
  expect read_pace(text, :mi) is none
  expect read_goal(text, 5 * kilometer) is none
}

test "a stop is in seconds, or is a time" {
  expect ["20", "2:30", "-1", "6:00:01"].map(read_stop_time) == [20, 150, none, none]
}

test "distances and heights take either decimal mark" {
  expect read_position("21,1", :km) == 21_100_000
  expect read_position("2", :mi) == 2 * mile
  expect read_height("1,250", :mi) == 381_000
  expect read_height("-12,5", :km) == -12_500
}

test "numbers out of range are refused" {
  text = each("", "far", "-600", "9001", "1e400", "NaN")
  expect read_position(text, :km) is none
  expect read_height(text, :km) is none
}

test "a pace reads back as it was written" (pace: Pace) {
  text = pace_text(pace, :km)
  expect read_pace(text, :km).map(again => pace_text(again, :km)) == text
}

test "no text makes a reader panic" (text: Text, unit: Unit, length: RaceLength) {
  _ = (read_goal(text, length), read_pace(text, unit), read_fade(text))
  _ = (read_position(text, unit), read_height(text, unit))
}

test length_text {
  1, :km          => "under 0.01 km"
  4999, :km       => "under 0.01 km"
  5001, :km       => "0.01 km"
  8046, :mi       => "under 0.01 mi"
  8047, :mi       => "0.01 mi"
  10_000_000, :km => "10 km"
}

test "a name has 1 to 24 characters, however many bytes they take" {
  letter = each("a", "é", "峠", "🏔")
  expect read_name(letter) == letter
  expect read_name(" {letter.repeat(24)}\u{a0}") == letter.repeat(24)
  expect read_name(letter.repeat(25)) is none
  expect read_name(each("", "  ", "\u{3000}", "\u{200b}")) is none
}

test time_of_day_text {
  0, 0          => "00:00"
  390, 59       => "06:30"
  1439, 59      => "23:59"
  1439, 60      => "00:00 +1"
  1080, 109_836 => "00:30 +2"
  0, 3_599_999  => "15:59 +41"
}

test read_time_of_day {
  "00:00"   => 0
  " 6.30 "  => 390
  "18"      => 1080
  "23:59"   => 1439
  "24:00"   => none
  "6:60"    => none
  "0015"    => none
  "0:06:30" => none
  "6:30 pm" => none
}

test read_fade {
  ""                     => 0
  "  "                   => 0
  "0"                    => 0
  "10"                   => 10
  "50%"                  => 50
  " 7 % "                => 7
  "51"                   => none
  "-5"                   => none
  "2.5"                  => none
  "2,5"                  => none
  "lots"                 => none
  "%"                    => none
  "5%%"                  => none
  "1 0"                  => none
  "18446744073709551615" => none
  "99999999999999999999" => none
}
