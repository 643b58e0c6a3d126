// A mock exam that has been marked, question by question.
import icons { Icon }
import locale
import ../../src/paper { MarkedLine }
import ./layout { BackLink, Shell }
import ./result_table { draw_label }
import ../../src/results

view ResultScreen(id: Text) at "/exam/{id}" in Shell {
  live review = await Server.results.review(id)
  live summary = @review.summary

  <title>"Exam result"</title>
  <div class="review">
    <BackLink to="/exam" label="Mock exams"/>
    <div class="sky dark outcome">
      <p class="eyebrow">
        "{draw_label(@summary.draw)}, {locale.date_time(@summary.handed_in_at)}"
      </p>
      <h1>"{@summary.points} of {@summary.size}"</h1>
      if @summary.is_pass {
        <p class="success">"That's a pass. It took {@summary.needed}."</p>
      } else {
        <p class="warning">"That's {@summary.needed - @summary.points} short of a pass."</p>
      }
      <a class="button primary" href="/practice">"Keep practicing"</a>
    </div>
    <ol class="list">
      for position, line in @review.lines key position { <ReviewedLine line={line}/> }
    </ol>
  </div>
}

view ReviewedLine(line: MarkedLine) {
  <li class.missed={not line.is_right}>
    if line.is_right {
      <Icon name={icons.circle_check} aria-label="Right"/>
    } else {
      <Icon name={icons.circle_x} aria-label="Wrong"/>
    }
    <div>
      <h2>{line.prompt}</h2>
      if not line.is_right {
        <p class="given danger">
          if line.given is some(given) { "You answered: {given}" } else { "You left this blank." }
        </p>
      }
      <p class="right success">"Right answer: {line.right}"</p>
      if not line.explanation.is_blank() { <p class="muted">{line.explanation}</p> }
    </div>
    <span class="code">{line.label}</span>
  </li>
}
