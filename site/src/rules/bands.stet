// How the splits, or the stages, are laid out on wristbands.
import ./splits { Split }
import ./stages { Stage }

// This many rows go round a wrist. A longer race has two columns on a band, and then more bands.
const max_splits = 27

// A checkpoint's row has two lines, and is as wide as two columns.
const max_stages = 12

pub type Band = by_marker(columns: List<List<Split>>) | by_checkpoint(stages: List<Stage>)

// The splits on these bands, in the order that they're read.
pub spec fn splits_on(bands: [Band]) -> [Split] {
  bands.flat_map(band => if band is :by_marker(columns) {
    columns.flat_map(column => column)
  } else {
    []
  })
}

pub spec fn stages_on(bands: [Band]) -> [Stage] {
  bands.flat_map(band => if band is :by_checkpoint(stages) { stages } else { [] })
}

pub fn marker_bands_of(splits: [Split]) -> List<Band> {
  claim splits_on(result) == splits
  claim result.is_empty() == splits.is_empty()
  claim every band in result {
    band is :by_marker(columns)
      and 1 <= columns.size <= 2
      and every column in columns { 1 <= column.size <= 27 }
  }

  if splits.is_empty() { return [] }
  rows = rows_per_column(splits.size, max_splits)
  var bands = List<Band>(), from = 0
  while from < splits.size {
    invariant 0 <= from <= splits.size and splits_on(bands) == splits[..from]

    to = min(from + 2 * rows, splits.size)
    bands.push(marker_band_of(splits[from..to], rows))
    from = to
  }

  bands
}

pub fn checkpoint_bands_of(stages: [Stage]) -> List<Band> {
  claim stages_on(result) == stages
  claim result.is_empty() == stages.is_empty()
  claim if stages.size <= 12 { result.size <= 1 }
  claim every band in result { band is :by_checkpoint(column) and 1 <= column.size <= 12 }

  if stages.is_empty() { return [] }
  rows = rows_per_column(stages.size, max_stages)
  var bands = List<Band>(), from = 0
  while from < stages.size {
    to = min(from + rows, stages.size)
    bands.push(:by_checkpoint(stages[from..to]))
    from = to
  }

  bands
}

// The columns are of about equal length, so that the last doesn't have just a row or two.
fn rows_per_column(count: Size, most: Size) -> Int {
  require count > 0 and most > 0
  claim 1 <= result <= most

  count.ceil_div(count.ceil_div(most))
}

fn marker_band_of(splits: [Split], rows: Size) -> Band {
  if splits.size <= rows { return :by_marker([splits]) }
  :by_marker([splits[..rows], splits[rows..]])
}
