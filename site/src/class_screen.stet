// The instructors' first screen: whose lowest score already passes, and what to teach next.
import editing { Draft }
import icons { Icon }
import widgets/dialog
import ../../src/confirming { Days }
import ../../src/roster { Roster }
import ../../src/scoring { Outlook, Percent }
import ./layout { Empty, Field, Shell }
import ./student_table { outlook_label, StudentTable }

view ClassScreen() at "/class" in Shell {
  live roster = await Server.roster.everyone()
  var is_setting_mark = false
  var is_setting_days = false

  <title>"The class"</title>
  <header>
    <hgroup>
      <h1>"The class"</h1>
      if not @roster.groups.is_empty() {
        <p>
          "A pass is {@roster.needed} of {@roster.groups.size}. A student's lowest score counts only the groups that they've fully mastered, and their confirmed score those that they've got right again after 12 hours or more."
        </p>
      }
    </hgroup>
    <div class="row">
      <button on.click={@is_setting_mark = true}>
        <Icon name={icons.flag}/>"Pass mark: {@roster.pass_mark}%"
      </button>
      <button on.click={@is_setting_days = true}>
        <Icon name={icons.moon_star}/>"Confirmations last {@roster.confirmation_days} days"
      </button>
    </div>
  </header>
  if @roster.groups.is_empty() {
    <Empty icon={icons.library_big} title="Begin with the questions">
      <p>"Students have nothing to practice until the pool has some."</p>
      <a class="button primary" href="/pool">"Open the question pool"</a>
    </Empty>
  } else if @roster.students.is_empty() {
    <Empty icon={icons.users} title="No students yet">
      <p>"They can join at this site's address, or you can invite them."</p>
      <a class="button primary" href="/people">"Invite a student"</a>
    </Empty>
  } else {
    <dl class="sky dark tallies">
      for outlook in Outlook.all key outlook {
        <div class={outlook.name}>
          <dt>{outlook_label(outlook)}</dt>
          <dd>"{@roster.students.count(it => it.score.outlook == outlook)}"</dd>
        </div>
      }
      <div class="confirmed">
        <dt>"Confirmed pass"</dt>
        <dd>"{@roster.students.count(it => it.confirmed.is_pass)}"</dd>
      </div>
    </dl>
    <StudentTable students={@roster.students} question_count={@roster.question_count}/>
    <div class="columns">
      <GroupTallies roster={@roster}/>
      <MostMissed roster={@roster}/>
    </div>
  }
  if @is_setting_mark {
    <PassMarkDialog pass_mark={@roster.pass_mark} on.close={@is_setting_mark = false}/>
  }
  if @is_setting_days {
    <DaysDialog days={@roster.confirmation_days} on.close={@is_setting_days = false}/>
  }
}

view GroupTallies(roster: Roster) {
  live class_size = roster.students.size

  <section>
    <h2>"Who has mastered each group"</h2>
    <ul class="list group-tallies">
      for group in roster.groups {
        <li>
          <span class="code">{group.code}</span>
          <div>{group.title}</div>
          <progress
            aria-label={group.title}
            max={@class_size}
            value={group.student_count}
          ></progress>
          <small class="number">"{group.student_count} of {@class_size}"</small>
        </li>
      }
    </ul>
  </section>
}

view MostMissed(roster: Roster) {
  <section>
    <h2>"Worth going over"</h2>
    if roster.most_missed.is_empty() {
      <p class="muted">
        "The questions that the most students missed last time will be listed here."
      </p>
    }
    <ul class="list most-missed">
      for question in roster.most_missed {
        <li>
          <span class="code">{question.label}</span>
          <div>
            <a class="group-title" href="/pool/{question.group_id}">{question.prompt}</a>
            <small>
              "Missed last time by {question.student_count.with_noun("student", "students")}"
            </small>
          </div>
        </li>
      }
    </ul>
  </section>
}

view PassMarkDialog(pass_mark: Percent, on.close) {
  var draft = Draft.of(pass_mark)

  <SettingDialog
    title="Pass mark"
    note="It's rounded up to a whole question. The US license exams need 74%."
    edits={edit @draft}
    key={1}
    on.submit={
      await Server.roster.set_pass_mark(form)
      await on.close()
    }
    on.close={on.close()}
  >
    <Field label="Percent" inputmode="numeric" value={edit @draft} required/>
  </SettingDialog>
}

view DaysDialog(days: Days, on.close) {
  var draft = Draft.of(days)

  <SettingDialog
    title="How long a confirmation lasts"
    note="From 3 to 90 days, for the whole class. It applies at once to past answers too."
    edits={edit @draft}
    key={1}
    on.submit={
      await Server.roster.set_confirmation_days(form)
      await on.close()
    }
    on.close={on.close()}
  >
    <Field label="Days" inputmode="numeric" value={edit @draft} required/>
  </SettingDialog>
}

// The draft and its field are left to the caller. A draft can't be generic, and it's the draft's
// type that gives the field its limits and their message.
view SettingDialog(title: Str, note: Str, children: view(), on.close, ...form) {
  <dialog.Dialog aria-label={title} on.close={on.close()}>
    <form ...>
      <h2>{title}</h2>
      <p class="muted">{note}</p>
      children()
      <footer>
        <button type="button" on.click={on.close()}>"Cancel"</button>
        <button class="primary">"Save"</button>
      </footer>
    </form>
  </dialog.Dialog>
}
