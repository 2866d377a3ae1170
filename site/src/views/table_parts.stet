// What the splits' table and the checkpoints' table have in common.
import extra/data_table
import ../rules/notation { whole_height }
import ../rules/span { Span }
import ../state

// Rows are read in course order, so no column can be sorted.
pub fn column(field: Str, label: Str, numeric: Bool = true) -> data_table.Column {
  data_table.column(field, label, sortable: false, numeric: numeric, has_data: false)
}

// How far the ground goes up over a stretch, and how far down.
pub view Hills(span: Span) {
  (gain, loss) = state.plan.profile.gain_and_loss(span.from, span.to)

  <span class="hills">
    <span class="up">
      if whole_height(gain, state.unit) > 0 { "+{whole_height(gain, state.unit)} " }
    </span>
    <span class="down">
      if whole_height(loss, state.unit) > 0 { "−{whole_height(loss, state.unit)}" }
    </span>
  </span>
}
