// The call sheet, which can be searched, sorted and printed.
import icons { Icon }
import extra/data_table { column }
import ../plan
import ../rules/calendar { Session }
import ../rules/call_sheet { Line, heading, lines_of, off }
import ../rules/time_text { duration }
import ./totals { Unplaced }

// No column has a width, since the table would cut off whatever is wider.
fn columns() -> List<data_table.Column> {
  [column("name", "Player", cell_class: "wrap"), column("chair", "Chair", cell_class: "wrap")]
    + Session.all.map(session => column(session.name, heading(session), has_data: false))
    + [
      column("playing", "Playing", searchable: false),
      column("waiting", "Waiting", searchable: false),
    ]
}

pub view Sheet() {
  live table = data_table.table(
    lines_of(plan.soloist, plan.week.hours, plan.week.parts),
    line => line.id,
    columns(),
    is_paged: false,
  )

  <div class="call-sheet">
    <div class="row">
      <data_table.Search table={@table}/>
      <button class="end" on.click={Window.print()}><Icon name={icons.printer}/>"Print"</button>
    </div>
    <Unplaced week={plan.week}/>
    <data_table.Table table={@table} label="Calls for the week" class="sheet-table">
      view cell(line, field) { <Cell line={line} field={field}/> }
    </data_table.Table>
  </div>
}

view Cell(line: Line, field: Str) {
  match field {
    "name" => "{line.name}"
    "chair" => <span class="muted">{line.chair}</span>
    "playing" => "{duration(line.playing)}"
    "waiting" => <span class={if line.waiting > 0 { "waits" } else { "muted" }}>
      {duration(line.waiting)}
    </span>
    else => if Session.from_name(field) is some(session) {
      call = line.calls[Int(session)]
      <span class.muted={call == off}>{call}</span>
    }
  }
}
