// How the splits are laid out on wristbands.
import ./splits { Split }

// This many rows go round a wrist. A longer race has two columns on a band, and then more bands.
const max_rows = 27

pub data Band { columns: List<List<Split>> }

// The splits on these bands, in the order that they're read.
pub spec fn rows_on(bands: [Band]) -> [Split] {
  bands.flat_map(band => band.columns.flat_map(column => column))
}

pub fn bands_of(splits: [Split]) -> List<Band> {
  claim rows_on(result) == splits
  claim result.is_empty() == splits.is_empty()
  claim every band in result {
    1 <= band.columns.size <= 2 and every column in band.columns { 1 <= column.size <= 27 }
  }

  if splits.is_empty() { return [] }
  rows = rows_per_column(splits.size)
  var bands = List<Band>(), from = 0
  while from < splits.size {
    invariant 0 <= from <= splits.size and rows_on(bands) == splits[..from]

    to = min(from + 2 * rows, splits.size)
    bands.push(band_of(splits[from..to], rows))
    from = to
  }

  bands
}

// The columns are of about equal length, so that the last doesn't have just a row or two.
fn rows_per_column(count: Size) -> Int {
  require count > 0
  claim 1 <= result <= max_rows

  count.ceil_div(count.ceil_div(max_rows))
}

fn band_of(splits: [Split], rows: Size) -> Band {
  if splits.size <= rows { return Band { columns: [splits] } }
  Band { columns: [splits[..rows], splits[rows..]] }
}
