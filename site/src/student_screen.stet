// One student's progress, as an instructor sees it.
import ./layout { BackLink, NoQuestions, Shell }
import ./progress_parts { ConfirmedCard, GroupGrid, ScorePanel }
import ./result_table { ResultTable }
import ../../src/roster

view StudentScreen(id: Text) at "/class/{id}" in Shell {
  live student = await Server.roster.student(id)

  <title>{@student.name}</title>
  <BackLink to="/class" label="The class"/>
  <header><h1>{@student.name}</h1></header>
  if @student.progress.groups.is_empty() {
    <NoQuestions/>
  } else {
    <ScorePanel score={@student.progress.score}/>
    <ConfirmedCard progress={@student.progress}/>
    <GroupGrid progress={@student.progress} links_to_practice={false}/>
  }
  if not @student.exams.is_empty() {
    <section>
      <h2>"Mock exams"</h2>
      <ResultTable summaries={@student.exams} links_to_review={false}/>
    </section>
  }
}
