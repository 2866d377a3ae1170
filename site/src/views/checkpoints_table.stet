import fields
import extra/data_table { Query }
import ../rules/checkpoints { max_checkpoints }
import ../rules/notation { distance_text, spare_text, time_of_day_text, time_text }
import ../rules/stages { Stage }
import ../state
import ./table_parts { Hills, column }

data Row { stage: Stage }
Row is fields.Fields

// The finish may have a row too.
const every_row = Query { page_size: max_checkpoints + 1 }

pub view CheckpointsTable() {
  live has_cutoffs = state.stages.any(stage => stage.end.cutoff is not none)
  live columns = [
    column("name", "Checkpoint", numeric: false),
    column("distance", if state.unit is :mi { "Mile" } else { "Km" }),
    column("hills", "Hills ({state.unit.height_name})", numeric: false),
    column("leg", "Leg"),
    column("arrival", "Arrive"),
    column("leaving", "Leave"),
    column("cutoff", "Cutoff"),
    column("spare", "To spare"),
  ].filter(one => @has_cutoffs or one.field is not "cutoff" | "spare")
  live rows = state.stages.map(stage => Row { stage })
  live table = data_table.table(@rows, row => "{row.stage.span.to}", @columns, every_row)

  <section class="panel checkpoints" aria-labelledby="checkpoints-title">
    <h2 id="checkpoints-title">"Checkpoint times"</h2>
    <data_table.Table table={@table} label="Checkpoint times" cards={false}>
      view cell(row, field) {
        if field != "name" and @table.column_for(field) is some(one) {
          <small class="heading">{one.label}</small>
        }
        <Cell stage={row.stage} field={field}/>
      }
    </data_table.Table>
  </section>
}

view Cell(stage: Stage, field: Str) {
  match field {
    "name" => <strong class="name">{stage.end.name}</strong>
    "distance" => <span class="at">{distance_text(stage.end.at, state.unit)}</span>
    "hills" => <Hills span={stage.span}/>
    "leg" => <span class="leg">{time_text(stage.seconds)}</span>
    "arrival" => <Time kind="arrival" seconds={stage.arrival}/>
    "leaving" => <Time kind="leaving" seconds={stage.leaving}/>
    "cutoff" => if stage.end.cutoff is some(cutoff) {
      <Time kind="cutoff" seconds={cutoff}/>
    }
    else => if stage.to_spare() is some(seconds) {
      <span class="spare" class.late={seconds < 0}>{spare_text(seconds)}</span>
    }
  }
}

view Time(kind: Literal, seconds: Int) {
  <span class={kind}>
    {time_text(seconds)}
    if state.plan.start_time is some(start) { <small>" {time_of_day_text(start, seconds)}"</small> }
  </span>
}
