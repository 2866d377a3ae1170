import ./fixtures { one_hill }
import ./plan { Plan }
import ./schedule { Schedule }
import ./units { kilometer }

// The rows in each column of each band, for a race of this many kilometers.
fn layout(kilometers: Int) -> List<List<Int>> {
  run = Schedule(Plan { ..one_hill(), length: kilometers * kilometer })
  bands_of(splits.splits_of(run)).map(band => band.columns.map(column => Int(column.size)))
}

test layout {
  1   => [[1]]
  27  => [[27]]
  28  => [[14, 14]]
  43  => [[22, 21]]
  54  => [[27, 27]]
  55  => [[19, 19], [17]]
  109 => [[22, 22], [22, 22], [21]]
}

test "no race has more bands than it needs, or a column of just a few rows left over" {
  for kilometers in 1..=400 {
    bands = layout(kilometers)
    expect bands.size == kilometers.ceil_div(54)
    expect bands.all(band => band.all(rows => rows >= min(kilometers, 13)))
  }
}
