// A student's mock exam results, newest first.
import fields
import locale
import extra/data_table
import ../../src/paper { Draw }
import ../../src/results { Summary }

data Row { summary: Summary }

Row is fields.Fields

pub table draw_label(draw: Draw) -> Str {
  :random     => "Random draw"
  :unluckiest => "Unluckiest draw"
}

// Only the student who took an exam can review it.
pub view ResultTable(summaries: List<Summary>, links_to_review: Bool) {
  live columns = [
    data_table.column("summary.handed_in_at", "Handed in"),
    data_table.column("summary.draw", "Draw"),
    data_table.column("summary.points", "Score"),
    data_table.column("summary.is_pass", "Result", cell_class: "card-top"),
  ]

  live rows = summaries.map(summary => Row { summary })
  live table = data_table.table(@rows, row => row.summary.id, @columns)

  <data_table.Table table={@table} label="Mock exam results">
    view cell(row, field) {
      summary = row.summary
      match field {
        "summary.draw" => "{draw_label(summary.draw)}"
        "summary.points" => <strong class="points">"{summary.points} of {summary.size}"</strong>
        "summary.is_pass" => <PassBadge is_pass={summary.is_pass}/>
        else => <HandedIn summary={summary} is_link={links_to_review}/>
      }
    }
  </data_table.Table>
}

view HandedIn(summary: Summary, is_link: Bool) {
  live when = locale.date_time(summary.handed_in_at)

  if is_link { <a class="row-link" href="/exam/{summary.id}">{@when}</a> } else { {@when} }
}

view PassBadge(is_pass: Bool) {
  <span class="badge" class.success={is_pass}>
    if is_pass { "Passed" } else { "Not passed" }
  </span>
}
