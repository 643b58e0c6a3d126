// Where a student draws a mock exam, or goes on with the one that's under way.
import icons { Icon }
import ../../src/paper { Draw }
import ../../src/scoring { Score }
import ./exam_sheet { ExamSheet }
import ./layout { Loading, NoQuestions, Shell }
import ./result_table { ResultTable }
import ../../src/exams
import ../../src/progress
import ../../src/results

view ExamScreen() at "/exam" in Shell {
  // If these were awaited, Back would show the last results and then start the screen over, which
  // would replace a question's wording with no notice.
  live under_way = Server.exams.under_way()
  live progress = Server.progress.mine()
  live history = Server.results.mine()

  <title>"Mock exam"</title>
  if @under_way is some(some(exam)) {
    <ExamSheet exam={exam} key={exam.id}/>
  } else if @under_way is some(none) and @progress is some(progress) and @history is some(history) {
    <header>
      <hgroup>
        <h1>"Mock exam"</h1>
        <p>"One question from each group, marked at the end. Your answers count toward mastery."</p>
      </hgroup>
    </header>
    if progress.groups.is_empty() { <NoQuestions/> } else { <Draws score={progress.score}/> }
    if not history.is_empty() {
      <section>
        <h2>"Your results"</h2>
        <ResultTable summaries={history} links_to_review={true}/>
      </section>
    }
  } else {
    <Loading failure={@under_way.failure else @progress.failure else @history.failure}/>
  }
}

view Draws(score: Score) {
  <div class="draws">
    <div class="card">
      <Icon name={icons.dices}/>
      <h2>"A random draw"</h2>
      <p class="muted">
        "Just like the real thing. You'll have mastered "
        if score.lowest == score.highest {
          "{score.lowest}"
        } else {
          "from {score.lowest} to {score.highest}"
        }
        " of its {score.size.with_noun("question", "questions")}, and need {score.needed} to pass."
      </p>
      <button class="primary" on.click={await Server.exams.start(Draw.random)}>
        "Draw an exam"
      </button>
    </div>
    <div class="sky dark">
      <Icon name={icons.cloud_lightning}/>
      <h2>"Your worst possible exam"</h2>
      <p class="muted">
        "Wherever a group has a question that you haven't mastered, you get it. You'll have mastered {score.lowest} of the {score.size}."
      </p>
      <button on.click={await Server.exams.start(Draw.unluckiest)}>"Face the worst"</button>
    </div>
  </div>
}
