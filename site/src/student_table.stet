// The class as a table, with the highest of the lowest scores first.
import avatar { Avatar }
import icons { Icon }
import extra/data_table { FilterOption }
import widgets/relative_time
import ../../src/confirming { ConfirmedScore }
import ../../src/roster { Student }
import ../../src/scoring { Outlook, Score }
import ./score_arc { segment_class }

pub table outlook_label(outlook: Outlook) -> Str {
  :certain      => "Passes on any draw"
  :possible     => "Depends on the draw"
  :out_of_reach => "Not passing yet"
}

pub view StudentTable(students: List<Student>, question_count: Int) {
  live outlooks = Outlook.all.map(it => FilterOption { value: it.name, label: outlook_label(it) })
  live columns = [
    data_table.column("name", "Student"),
    data_table.column("score.outlook", "Outlook", options: @outlooks, cell_class: "card-top"),
    data_table.column("range", "Range", has_data: false),
    data_table.column("score.lowest", "Lowest"),
    data_table.column("score.highest", "Highest"),
    data_table.column("confirmed.points", "Confirmed"),
    data_table.column("mastered_count", "Mastered"),
    data_table.column("last_answer", "Last answer"),
  ]

  live table =
    data_table.table(students, it => it.id, @columns, default_sort: "-score.lowest,-score.highest")

  <div class="row">
    <data_table.Search table={@table} label="Find a student"/>
    <data_table.Filter table={@table} field="score.outlook"/>
  </div>
  <data_table.Table table={@table} label="Students" class="students">
    view cell(row, field) {
      match field {
        "name" => <a class="row-link student" href="/class/{row.id}">
          <Avatar name={row.name}/><span class="name">{row.name}</span>
        </a>
        "score.outlook" => <OutlookBadge outlook={row.score.outlook}/>
        "range" => <RangeBar score={row.score}/>
        "score.lowest" => <strong class="lowest">"{row.score.lowest}"</strong>
        "score.highest" => <span class="highest">"{row.score.highest}"</span>
        "confirmed.points" => <Confirmed score={row.confirmed}/>
        "mastered_count" => <span class="mastered">"{row.mastered_count} of {question_count}"</span>
        else => <LastAnswer at={row.last_answer}/>
      }
    }
  </data_table.Table>
  <data_table.Footer table={@table}/>
}

view OutlookBadge(outlook: Outlook) {
  <span class="badge" class.success={outlook is :certain} class.warning={outlook is :possible}>
    {outlook_label(outlook)}
  </span>
}

view Confirmed(score: ConfirmedScore) {
  <span class="confirmed">
    <strong class="points">"{score.points}"</strong>
    if score.is_pass {
      <span class="badge success confirmed-pass"><Icon name={icons.badge_check}/>"Pass"</span>
    }
  </span>
}

// The student's arc, laid flat.
view RangeBar(score: Score) {
  <span
    class="range"
    role="img"
    aria-label="From {score.lowest} to {score.highest} of {score.size}"
  >
    for position in 0..score.size key position {
      <span
        class={segment_class(score, position)}
        class.pass-mark={position + 1 == score.needed}
      ></span>
    }
  </span>
}

view LastAnswer(at: Moment?) {
  if at is some(moment) {
    <relative_time.RelativeTime at={moment} is_past={true}/>
  } else {
    <span class="muted">"Not started"</span>
  }
}
