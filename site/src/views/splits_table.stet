import fields
import icons { Icon }
import extra/data_table { Query }
import ../rules/notation { marker_text, pace_with_unit, span_text, time_text }
import ../rules/span { Span }
import ../rules/splits { Split }
import ../rules/units { kilometer, longest_race }
import ../state
import ./pin_actions { pin_slower, unpin }
import ./table_parts { Hills, column }

data Row { split: Split }
Row is fields.Fields

// Splits are read all at once, so they're on one page.
const every_row = Query { page_size: longest_race / kilometer }

pub view SplitsTable() {
  live columns = [
    column("marker", if state.unit is :mi { "Mile" } else { "Km" }, numeric: false),
    column("hills", "Hills ({state.unit.height_name})", numeric: false),
    column("running", "Split"),
    column("stopped", "Water"),
    column("clock", "Clock"),
    data_table.actions_column("Pin", width: 48),
  ]
  live rows = state.splits.map(split => Row { split })
  live table = data_table.table(@rows, row => "{row.split.span.to}", @columns, every_row)

  <section class="panel splits" aria-labelledby="splits-title">
    <h2 id="splits-title">"Splits"</h2>
    if state.has_paces and state.verdict is :over_limit | :pin_over_limit {
      <p class="hint over-limit">"These splits would take you faster than your limit."</p>
    }
    <data_table.Table
      table={@table}
      label="Splits"
      cards={false}
      empty="No splits add up to this goal."
    >
      view cell(row, field) { <Cell split={row.split} field={field}/> }
    </data_table.Table>
    if state.splits.last() is some(last) {
      <p class="total">
        "{time_text(state.splits.sum(split => split.running))} running + "
        "{time_text(state.splits.sum(split => split.stopped))} at water = "
        <strong>{time_text(last.clock)}</strong>
      </p>
    }
  </section>
}

view Cell(split: Split, field: Str) {
  match field {
    "marker" => <strong class="marker">{marker_text(split.span, state.unit)}</strong>
    "hills" => <Hills span={split.span}/>
    "running" => {
      <span class="running">{time_text(split.running)}</span>
      if split.span.length() < state.unit.length {
        <small>"at {pace_with_unit(state.schedule.pace_over(split.span), state.unit)}"</small>
      }
    }
    "stopped" => if split.has_stop { <span class="stopped">"+{time_text(split.stopped)}"</span> }
    "clock" => <strong class="clock">{time_text(split.clock)}</strong>
    else => <PinButton span={split.span}/>
  }
}

view PinButton(span: Span) {
  live is_pinned = state.plan.pins.overlap(span)

  <button
    class="ghost icon small"
    aria-label="Pin {span_text(span, state.unit)}"
    aria-pressed={@is_pinned}
    data-tip={if @is_pinned { "Unpin" } else { "Pin to a slower pace" }}
    on.click={if @is_pinned { unpin(span) } else { pin_slower(span) }}
  >
    <Icon name={icons.pin}/>
  </button>
}
