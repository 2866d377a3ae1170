import ./fixtures { one_hill, with_checkpoints }
import ./plan { Plan }
import ./schedule { Schedule }
import ./units { kilometer }

// The rows in each column of each band, for a race of this many kilometers.
fn layout(kilometers: Int) -> List<List<Int>> {
  run = Schedule(Plan { ..one_hill(), length: kilometers * kilometer })
  marker_bands_of(splits.splits_of(run)).map(column_sizes)
}

fn column_sizes(band: Band) -> List<Int> {
  match band {
    :by_marker(columns) => columns.map(column => Int(column.size))
    :by_checkpoint(rows) => [rows.size]
  }
}

test layout {
  1   => [[1]]
  27  => [[27]]
  28  => [[14, 14]]
  43  => [[22, 21]]
  54  => [[27, 27]]
  55  => [[19, 19], [17]]
  109 => [[22, 22], [22, 22], [21]]
}

test "no race has more bands than it needs, or a column of just a few rows left over" {
  for kilometers in 1..=400 {
    bands = layout(kilometers)
    expect bands.size == kilometers.ceil_div(54)
    expect bands.all(band => band.all(rows => rows >= min(kilometers, 13)))
  }
}

// The rows on each band, for this many checkpoints and the finish.
fn checkpoint_layout(count: Int) -> List<Int> {
  run = Schedule(with_checkpoints(one_hill(), count))
  checkpoint_bands_of(stages.stages_of(run)).flat_map(column_sizes)
}

test checkpoint_layout {
  1   => [2]
  11  => [12]
  12  => [7, 6]
  23  => [12, 12]
  100 => [12, 12, 12, 12, 12, 12, 12, 12, 5]
}
