// A student's own scores, and where they stand in each group.
import icons { Icon }
import ./layout { NoQuestions, Shell }
import ./progress_parts { ConfirmedCard, GroupGrid, ScorePanel }
import ../../src/progress

view ProgressScreen() at "/progress" in Shell {
  live progress = await Server.progress.mine()

  <title>"Your worst possible exam"</title>
  <header>
    <hgroup>
      <h1>"Your worst possible exam"</h1>
      <p>
        "The exam takes one question from each group. These scores count only the questions that you've mastered, by getting your last two answers right."
      </p>
    </hgroup>
  </header>
  if @progress.groups.is_empty() {
    <NoQuestions/>
  } else {
    <ScorePanel score={@progress.score}>
      <div class="row">
        <a class="button primary" href="/practice">
          <Icon name={icons.radio_tower}/>
          if @progress.nearest is some(group) {
            "Practice {group.code}, {group.questions_left} to go"
          } else {
            "Review"
          }
        </a>
        <a class="button" href="/exam">"Take a mock exam"</a>
      </div>
    </ScorePanel>
    <ConfirmedCard progress={@progress}>
      <a class="button" href="/recheck"><Icon name={icons.moon_star}/>"Go to the recheck"</a>
    </ConfirmedCard>
    <GroupGrid progress={@progress} links_to_practice={true}/>
  }
}
