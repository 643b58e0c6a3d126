// One question at a time, with the scores beside it.
import icons
import ../../share/standing { Standing }
import ../../src/practice { Turn }
import ../../src/progress { GroupProgress, Progress }
import ./layout { Empty, Loading, NoQuestions, Shell }
import ./asking { group_of, GroupCard, held_question, Question }
import ./score_arc { ScoreArc }

view PracticeScreen(group: Text? = none) at "/practice" in Shell {
  // Awaiting these would let a question be taken away unannounced: by the error page if the chosen
  // group is deleted, and after Back, which shows the last results and then starts the screen over.
  live offered = Server.practice.next(group)
  live progress = Server.progress.mine()
  live held = held_question(@offered else none, group)

  <div on.keydown={@held.choose_by_key(event)}>
    <title>"Practice"</title>
    if @held.turn is some(turn) {
      <Question turn={turn} held={@held}>
        view verdict(marking) {
          {verdict_for(marking.standing, turn.standing is :mastered)}
        }
        if @progress is some(progress) {
          <Sidebar progress={progress} turn={turn} chosen_group={group}/>
        }
      </Question>
    } else if @offered is none or @progress is none {
      <Loading failure={@offered.failure else @progress.failure}/>
    } else if @progress?.groups.is_empty() == true {
      <NoQuestions/>
    } else {
      <Empty icon={icons.satellite_dish} title="This group has no questions">
        <a class="button primary" href="/practice">"Practice the rest of the pool"</a>
      </Empty>
    }
  </div>
}

table verdict_for(standing: Standing, was_mastered: Bool) -> Str {
  :mastered | true  => "Right, and still mastered."
  :mastered | false => "Right twice running. That's mastered."
  :halfway  | _     => "Right. Once more, and it's mastered."
  _         | true  => "Not this time, so it's no longer mastered."
  _         | false => "Not this time. It takes two right in a row."
}

view Sidebar(progress: Progress, turn: Turn, chosen_group: Text?) {
  live score = progress.score

  if group_of(progress, turn) is some(group) {
    <GroupCard
      group={group}
      turn={turn}
      eyebrow={why_served(progress, group, chosen_group == group.id)}
    >
      if chosen_group is not none and progress.nearest is some(nearest) and nearest.id != group.id {
        <a href="/practice">"Switch to {nearest.code}, which is nearest completion"</a>
      }
    </GroupCard>
  }
  <div class="sky dark scores">
    <ScoreArc score={@score}/>
    <p>"{@score.highest} on the luckiest draw, and {@score.needed} to pass"</p>
  </div>
}

fn why_served(progress: Progress, group: GroupProgress, is_chosen: Bool) -> Str {
  if progress.nearest is none { return "Whole pool mastered" }
  if group.questions_left == 0 { return "Group mastered" }
  if progress.nearest?.id == group.id { return "Nearest completion" }
  if is_chosen { "Your choice of group" } else { "This group" }
}
