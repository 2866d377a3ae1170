// Every quantity is a whole number of a unit so small that miles and kilometers are both exact. So
// switching between them changes no plan, and sums of times have no rounding error.

pub const meter = 1000
pub const kilometer = 1_000_000
pub const mile = 1_609_344

pub const shortest_race = 100 * meter
pub const longest_race = 400 * kilometer

// Millimeters from the start line.
pub type Position = Int where 0 <= it <= longest_race
pub type RaceLength = Int where shortest_race <= it <= longest_race

// Millimeters above the sea, from below the Dead Sea's shore to above Everest.
pub const lowest_height = -500 * meter
pub const highest_height = 9000 * meter
pub type Height = Int where lowest_height <= it <= highest_height

// Seconds, up to 999:59:59.
pub const longest_goal = 1000 * 3600 - 1
pub type Goal = Int where 1 <= it <= longest_goal

// Minutes after midnight.
pub const minutes_a_day = 24 * 60
pub type TimeOfDay = Int where 0 <= it < minutes_a_day

// A pace is the seconds that it takes to run 25,146 km, which is exactly 15,625 miles. A larger
// pace is a slower one. A runner can enter any from 1:00 to 60:00 a kilometer.
const pace_distance = 25_146 * kilometer
pub const fastest_pace = 60 * 25_146
pub const slowest_pace = 3600 * 25_146
pub type Pace = Int where fastest_pace <= it <= slowest_pace

// A pace times a distance is an exact time, in what this program calls ticks.
pub const ticks_per_second = pace_distance

pub fn nearest_second(ticks: Int) -> Int {
  (ticks + ticks_per_second / 2).floor_div(ticks_per_second)
}

pub table Unit | length: Int | noun: Str   | height_name: Str | height_size: F64 {
  mi           | mile        | "mile"      | "ft"             | 304.8
  km           | kilometer   | "kilometer" | "m"              | 1000.0
}

// The pace of one second for each mile or kilometer.
pub fn Unit.pace_step(self) -> Int { pace_distance / @length }

expect Unit.mi.pace_step() * mile == ticks_per_second
expect Unit.km.pace_step() * kilometer == ticks_per_second
expect nearest_second(ticks_per_second / 2 - 1) == 0
expect nearest_second(ticks_per_second / 2) == 1
