// The parts that show one student's progress, to them or to an instructor.
import icons { Icon }
import ../../share/standing { Standing }
import ../../src/progress { GroupProgress, Progress, QuestionProgress }
import ../../src/scoring { Outlook, Score }
import ./score_arc { ScoreArc }

table headline(outlook: Outlook) -> Str {
  :certain      => "Every draw is a pass"
  :possible     => "Passing depends on the draw"
  :out_of_reach => "No draw passes yet"
}

// `children` is for buttons.
pub view ScorePanel(score: Score, children: view()) {
  <div class="sky dark panel">
    <ScoreArc score={score}/>
    <div class="summary">
      <h2>{headline(score.outlook)}</h2>
      <p class="advice">
        if score.outlook is :certain {
          "Even the unluckiest exam has enough mastered questions in it."
        } else {
          groups = (score.needed - score.lowest).with_noun("more group", "more groups")
          "Mastering {groups} makes every draw a pass."
        }
      </p>
      <dl class="figures">
        <div><dt class="sure">"Unluckiest draw"</dt><dd>"{score.lowest} of {score.size}"</dd></div>
        <div><dt class="lucky">"Luckiest draw"</dt><dd>"{score.highest} of {score.size}"</dd></div>
        <div><dt>"To pass"</dt><dd>"{score.needed} of {score.size}"</dd></div>
      </dl>
      children()
    </div>
  </div>
}

// How much has been got right again after a rest. `children` is for a button.
pub view ConfirmedCard(progress: Progress, children: view()) {
  <div class="card confirmation">
    <div>
      <h2 class.success={progress.confirmed.is_pass}>
        if progress.confirmed.is_pass {
          <Icon name={icons.badge_check}/>"Confirmed pass"
        } else {
          "No confirmed pass"
        }
      </h2>
      <p class="muted">
        "A right answer confirms a mastered question for {progress.confirmation_days} days, if it comes 12 hours or more after the one before. This score counts fully confirmed groups."
      </p>
    </div>
    <dl>
      <div>
        <dt>"Confirmed score"</dt>
        <dd>"{progress.confirmed.points} of {progress.score.size}"</dd>
      </div>
      <div><dt>"Due now"</dt><dd>{progress.due_count.with_noun("question", "questions")}</dd></div>
    </dl>
    children()
  </div>
}

// With `links_to_practice`, each group opens practice on it.
pub view GroupGrid(progress: Progress, links_to_practice: Bool) {
  <div class="row legend-row">
    <h2>"Group by group"</h2>
    <ul class="legend end">
      <li><span class="pip confirmed"></span>"Confirmed"</li>
      for standing in Standing.all key standing {
        <li><span class="pip {standing.name}"></span>{standing.label}</li>
      }
    </ul>
  </div>
  <ul class="groups">
    for group in progress.groups {
      <li class="card" class.nearest={progress.nearest?.id == group.id}>
        <div class="row">
          <span class="code">{group.code}</span>
          if progress.nearest?.id == group.id { <span class="up-next">"Up next"</span> }
          <Worth group={group}/>
        </div>
        if links_to_practice {
          <a class="group-title" href="/practice?group={group.id}">{group.title}</a>
        } else {
          <span class="group-title">{group.title}</span>
        }
        <Pips group={group}/>
      </li>
    }
  </ul>
}

// What a group is worth on the exam.
view Worth(group: GroupProgress) {
  if group.questions_left == 0 {
    <small class="worth sure end">"Sure point"</small>
  } else if group.questions_left < group.questions.size {
    <small class="worth lucky end">"Depends on the draw"</small>
  } else {
    <small class="worth muted end">"Not scoring yet"</small>
  }
}

fn tip(question: QuestionProgress) -> Text {
  state = if question.is_confirmed { "Confirmed" } else { question.standing.label }
  "{question.label}: {state}"
}

// A dot for each of a group's questions, and how many are left. The keyboard stops once for the
// group, and is given all of their tips.
pub view Pips(group: GroupProgress, current_id: Str = "") {
  <div
    class="pips"
    role="group"
    aria-label="Questions in {group.code}"
    tabindex="0"
    data-tip={group.questions.map(tip).join(", ")}
  >
    for question in group.questions {
      <span
        class="pip {question.standing.name}"
        class.confirmed={question.is_confirmed}
        class.current={question.id == current_id}
        role="img"
        aria-label={tip(question)}
        data-tip={tip(question)}
      ></span>
    }
    <small class="left muted">
      if group.questions.all(it => it.is_confirmed) {
        "All confirmed"
      } else if group.questions_left == 0 {
        "All mastered"
      } else {
        "{group.questions_left} to go"
      }
    </small>
  </div>
}
