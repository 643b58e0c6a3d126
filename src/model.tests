// Plays generated lessons on the real server and on a plain model of NOTES.md, which keeps every
// answer and shares no code with the server. This covers what the proofs leave out, such as ties,
// which question comes next, the instructor's edits, and restarts.
import calls { Edit }
import server/scenarios { TestClient, kill, wait }
import ../share/choices { Letter }
import ./exams
import ./helpers {
  add_group, choose, current, delete_question, handed_in, joined, move_question, reword, signed_in,
  started, wording,
}
import ./main { play }
import ./paper { Draw }
import ./practice { Turn }
import ./progress
import ./questions { Wording }
import ./recheck
import ./roster

// With so few of each, steps often meet at the same question.
type Student = Int where 0 <= it <= 1
type Group = Int where 0 <= it <= 2
type Position = Int where 0 <= it <= 4
type FewDays = Int where 3 <= it <= 4

data Move { position: Position, group: Group }

// What an instructor does in the middle of an exam. `reword` takes a position on the sheet.
type Interruption = move(Move) | reword(Position)
type Interruptions = List<Interruption> where it.size <= 3

type Step =
  | practice(Student, right_count: Position, ends_wrong: Bool)
  | sit_exam(Student, Draw, wrong_at: Position, blank_at: Position, meanwhile: Interruptions)
  | add(Group, right: Letter)
  | change(Position, right: Letter)
  | delete(Position)
  | set_pass_mark(is_low: Bool)
  | restart
  | recheck(Student, right_count: Position, ends_wrong: Bool)
  | pass_time(pause: Position)
  | set_days(FewDays)
  | move(Move)

type Lesson = List<Step> where it.size <= 12

const codes: [Str] = ["ORB", "ANT", "DOP"]

// In hours. A whole lesson of the longest still ends before anyone's session does.
const pauses = [1, 11, 12, 24, 48]

data Answer { is_right: Bool, hour: Int, is_on_exam: Bool }

// `answers` are to the current wording, and `last_tried` is when any wording was last answered.
data Tries { answers: List<Answer> = [], last_tried: Int = 0 }
data Asked { group: Group, number: Int, right: Letter, tries: [Tries; 2] = [Tries {}, Tries {}] }
data Model { pool: List<Asked>, pass_mark: Int = 74, days: Int = 14, clock: Int = 0, hour: Int = 0 }

fn Asked.label(self) -> Text { "{codes[@group]}{@number.zero_pad(2)}" }

fn Asked.choice(self, is_right: Bool) -> Letter {
  if is_right { @right } else if @right is :a { :b } else { :a }
}

fn Asked.answers_needed(self, student: Student) -> Int {
  match @tries[student].answers.map(it => it.is_right).reversed() {
    [true, true, ..] => 0
    [true, ..] => 1
    else => 2
  }
}

fn Asked.is_mastered(self, student: Student) -> Bool { @answers_needed(student) == 0 }

fn Model.groups(self) -> List<List<Asked>> {
  [0, 1, 2].map(group => @pool.filter(it => it.group == group)).filter(it => not it.is_empty())
}

// What the student would score on each exam that could be drawn.
fn Model.every_score(self, student: Student) -> List<Int> {
  var totals: List<Int> = [0]
  for group in @groups() {
    totals = totals.flat_map(total => group.map(it => total + Int(it.is_mastered(student))))
  }

  totals
}

fn Model.passes(self, points: Int) -> Bool {
  points > 0 and points * 100 >= @groups().size * @pass_mark
}

fn Model.next_label(self, student: Student) -> Text? {
  unfinished = @groups()
    .map(group => group.filter(it => not it.is_mastered(student)))
    .filter(left => not left.is_empty())
  nearest = unfinished.min_by(left => (left.size, left.sum(it => it.answers_needed(student))))
  due = nearest else @groups().flat_map(group => copy group)
  due.min_by(it => it.tries[student].last_tried)?.label()
}

// How many hours are left of the question's confirmation, if it's confirmed.
fn Model.hours_left(self, asked: Asked, student: Student) -> Int? {
  answers = asked.tries[student].answers
  for i in reverse 1..answers.size {
    if not answers[i].is_right or not asked.is_mastered(student) { return none }
    if answers[i].is_on_exam or answers[i].hour - answers[i - 1].hour < 12 { continue }
    left = @days * 24 - (@hour - answers[i].hour)
    return if left > 0 { left } else { none }
  }

  none
}

fn Model.is_confirmed(self, asked: Asked, student: Student) -> Bool {
  @hours_left(asked, student) is not none
}

fn Model.is_due(self, asked: Asked, student: Student) -> Bool {
  last = asked.tries[student].answers.last() else return false
  is_running_out = @hours_left(asked, student) is not some(left) or left <= 48
  asked.is_mastered(student) and @hour - last.hour >= 12 and is_running_out
}

// Lets the hours go by until something is due.
fn Model.hours_until_due(self, student: Student) -> Int? {
  var later = copy self
  for hours in 0..=@days * 24 {
    if later.pool.any(it => later.is_due(it, student)) { return hours }
    later.hour += 1
  }

  none
}

fn Model.recheck_label(self, student: Student) -> Text? {
  due = @pool.filter(it => @is_due(it, student))
  first = due.min_by(asked => {
    group = @pool.filter(it => it.group == asked.group)
    (
      group.any(it => not it.is_mastered(student)),
      group.count(it => not @is_confirmed(it, student)),
      asked.group,
      asked.tries[student].last_tried,
      asked.number,
    )
  })

  first?.label()
}

fn Model.place_of(self, label: Str) -> Int {
  @pool.find_where(it => it.label() == label) else panic("it isn't in the pool")
}

// Notes an answer, and returns the choice to send for it.
fn Model.answer(
  edit self,
  student: Student,
  label: Str,
  is_right: Bool,
  is_on_exam: Bool = false,
) -> Letter {
  edit asked = @pool[@place_of(label)]
  asked.tries[student].answers.push(Answer { is_right, hour: @hour, is_on_exam })
  asked.tries[student].last_tried = @clock
  asked.choice(is_right)
}

data Class { instructor: TestClient, students: List<TestClient>, group_ids: List<Text> }

fn practice_once(class: Class, edit model: Model, student: Student, is_right: Bool) {
  served = class.students[student].send(Server.practice.next(none))
  expect served?.card.label == model.next_label(student)
  if served is some(turn) { answer_turn(class, edit model, student, turn, is_right) }
}

fn recheck_once(class: Class, edit model: Model, student: Student, is_right: Bool) {
  :due(turn) = class.students[student].send(Server.recheck.next()) else return
  answer_turn(class, edit model, student, turn, is_right)
  compare_rechecks(class, model)
}

fn answer_turn(class: Class, edit model: Model, student: Student, turn: Turn, is_right: Bool) {
  wait(1s)
  model.clock += 1
  letter = model.answer(student, turn.card.label, is_right)
  marking = class.students[student].send(Server.practice.answer(turn.ticket, letter))
  expect (marking.right == letter) == is_right
  expect marking.is_confirmed
    == model.pool.any(it => it.label() == turn.card.label and model.is_confirmed(it, student))
}

fn Model.next_number(self, group: Group) -> Int {
  (@pool.filter(it => it.group == group).map(it => it.number).max() else 0) + 1
}

fn change(class: Class, edit asked: Asked, right: Letter) {
  reword(class.instructor, asked.label(), Wording { ..wording("Which?"), right })
  if right != asked.right {
    for edit tries in asked.tries { tries.answers.clear() }
  }

  asked.right = right
}

// Returns the question's old label and its new one.
fn move(class: Class, edit model: Model, step: Move) -> (Text, Text)? {
  var asked = copy try model.pool.get(step.position)
  was = asked.label()
  if asked.group != step.group {
    asked.group = step.group
    asked.number = model.next_number(step.group)
    _ = model.pool.remove(step.position)
    model.pool.push(copy asked)
  }

  expect move_question(class.instructor, was, codes[step.group]) == asked.label()
  (was, asked.label())
}

// A question on an exam. `is_right` is none for a blank.
data Entry { label: Text, is_right: Bool?, is_reworded: Bool = false }

fn Entry.is_answered(self) -> Bool { @is_right is not none and not @is_reworded }

// What's left of a sheet once each group has only one: an answered one, then one that has to be
// answered again, and then the lower number.
fn Model.kept_of(self, sheet: [Entry]) -> List<Entry> {
  @groups().filter_map(group => {
    entries = group.filter_map(asked => sheet.first_where(it => it.label == asked.label()))
    entries.min_by(it => (not it.is_answered(), it.is_right is none))
  })
}

fn interrupt(class: Class, edit model: Model, edit sheet: List<Entry>, step: Interruption) {
  match step {
    :move(moved) => if move(class, edit model, moved) is some((was, label)) {
      for edit entry in sheet {
        if entry.label == was { entry.label = label }
      }
    }
    :reword(position) => if edit sheet.get(position) is some(entry) {
      edit asked = model.pool[model.place_of(entry.label)]
      change(class, edit asked, asked.choice(false))
      entry.is_reworded = true
    }
  }
}

fn sit_exam(
  class: Class,
  edit model: Model,
  student: Student,
  draw: Draw,
  wrong_at: Position,
  blank_at: Position,
  meanwhile: [Interruption],
) {
  client = class.students[student]
  if model.pool.is_empty() {
    expect started(client, draw) fails e and e.kind is :invalid
    return
  }

  exam = started(client, draw)
  drawn = model.pool.filter(asked => exam.questions.any(it => it.card.label == asked.label()))
  expect exam.questions.size == drawn.size
  expect drawn.map(it => it.group).sorted() == model.groups().map(it => it[0].group)
  if draw is :unluckiest {
    expect model.every_score(student).min() == drawn.count(it => it.is_mastered(student))
  }

  var sheet = List<Entry>()
  for position, question in exam.questions {
    label = question.card.label
    sheet.push(Entry {
      label,
      is_right: if position == blank_at { none } else { position != wrong_at },
    })

    asked = drawn.first_where(it => it.label() == label) else panic("it isn't in the pool")
    if position != blank_at {
      choose(client, exam, position, asked.choice(position != wrong_at))
    }
  }

  for step in meanwhile { interrupt(class, edit model, edit sheet, step) }

  expect current(client).questions.map(it => (it.card.label, it.chosen is none))
    == sheet.map(it => (it.label, not it.is_answered()))
  kept = model.kept_of(sheet)
  if kept.size != sheet.size or kept.size != model.groups().size {
    expect handed_in(client, exam) fails e and e.kind is :invalid
    client.send(Server.exams.top_up(exam.id))
  }

  wait(1s)
  model.clock += 1
  updated = current(client)
  for entry in kept {
    position = updated.questions.find_where(it => it.card.label == entry.label)
    expect position is not none
    is_right = entry.is_right else continue
    letter = model.answer(student, entry.label, is_right, is_on_exam: true)
    if entry.is_reworded and position is some(it) { choose(client, updated, it, letter) }
  }

  (summary, points) = (handed_in(client, exam), kept.count(it => it.is_right == true))
  expect (summary.points, summary.is_pass) == (points, model.passes(points))
  expect summary.size == model.groups().size
}

fn take_step(class: Class, edit model: Model, step: Step) {
  ida = class.instructor
  match step {
    :practice(student, right_count, ends_wrong) => {
      for _ in 0..right_count { practice_once(class, edit model, student, true) }
      practice_once(class, edit model, student, not ends_wrong)
    }
    :sit_exam(student, draw, wrong_at, blank_at, meanwhile) =>
      sit_exam(class, edit model, student, draw, wrong_at, blank_at, meanwhile)
    :add(group, right) => {
      ida.send(Server.questions.add(class.group_ids[group], Wording { ..wording("Which?"), right }))
      model.pool.push(Asked { group, number: model.next_number(group), right })
    }
    :change(position, right) => if edit model.pool.get(position) is some(asked) {
      change(class, edit asked, right)
    }
    :delete(position) => if position < model.pool.size {
      delete_question(ida, model.pool.remove(position).label())
    }
    :set_pass_mark(is_low) => {
      percent = if is_low { 33 } else { 50 }
      model.pass_mark = ida.send(Server.roster.set_pass_mark(Edit.of(model.pass_mark, percent)))
    }
    :restart => {
      kill()
      scenarios.start([])
    }
    :recheck(student, right_count, ends_wrong) => {
      for _ in 0..right_count { recheck_once(class, edit model, student, true) }
      recheck_once(class, edit model, student, not ends_wrong)
    }
    :pass_time(pause) => {
      wait(1h * pauses[pause])
      model.hour += pauses[pause]
    }
    :set_days(days) => {
      _ = ida.send(Server.roster.set_confirmation_days(Edit.of(model.days, days)))
      model.days = days
    }
    :move(moved) => _ = move(class, edit model, moved)
  }
}

fn compare_scores(class: Class, model: Model) {
  listed = class.instructor.send(Server.roster.everyone()).students
  for student in [0, 1] {
    (score, totals) =
      (class.students[student].send(Server.progress.mine()).score, model.every_score(student))
    expect totals.min() == score.lowest and totals.max() == score.highest
    expect (score.outlook is :certain) == totals.all(points => model.passes(points))
    expect listed[student].score == score
    expect listed[student].mastered_count == model.pool.count(it => it.is_mastered(student))
  }
}

fn compare_rechecks(class: Class, model: Model) {
  listed = class.instructor.send(Server.roster.everyone()).students
  for student, client in class.students {
    shown = client.send(Server.progress.mine())
    points = model.groups().count(group => group.all(it => model.is_confirmed(it, student)))
    expect (shown.confirmed.points, shown.confirmed.is_pass) == (points, model.passes(points))
    expect listed[student].confirmed == shown.confirmed and points <= shown.score.lowest
    expect shown.due_count == model.pool.count(it => model.is_due(it, student))
    expect shown.groups.map(group => group.questions.map(it => (it.label, it.is_confirmed)))
      == model.groups().map(group => group.map(it => (it.label(), model.is_confirmed(it, student))))

    // The seconds that a lesson's answers take come to less than an hour.
    match client.send(Server.recheck.next()) {
      :due(turn) => expect model.recheck_label(student) == turn.card.label
      :next_due(at) => expect model.hours_until_due(student) == (at - Clock.now()).round_up(1h) / 1h
      :nothing_mastered => expect not model.pool.any(it => it.is_mastered(student))
    }
  }
}

fn play_lesson(steps: [Step]) {
  play(() => {
    instructor = signed_in("admin")
    group_ids = codes.map(code => add_group(instructor, code, 0))
    class = Class { instructor, students: [joined("ann"), joined("bo")], group_ids }
    var model = Model { pool: [] }
    opening: List<Step> = [:add(0, :a), :add(0, :b), :add(1, :c), :add(2, :d)]
    for step in opening + steps {
      take_step(class, edit model, step)
      compare_scores(class, model)
      compare_rechecks(class, model)
    }
  })
}

test "the server agrees with a plain model of the class" (lesson: Lesson) with scenarios {
  set_time_limit(5m)
  play_lesson(lesson)
}

// Few lessons would get this far by themselves. Both students have mastered the pool, and Ann has
// confirmed three of its four questions.
test "the server agrees with the model on the morning after" (lesson: Lesson) with scenarios {
  set_time_limit(5m)
  studying = [0, 1, 0, 1].map(student => Step.practice(student, 3, false))
  morning: List<Step> = [:set_days(3), :pass_time(2), :recheck(0, 2, false)]
  play_lesson(studying + morning + lesson)
}

// Few lessons would get here either. The exam's second and third questions end up in one group, in
// either order, and each is answered, blank or reworded.
test "the server agrees with the model on which question an updated exam keeps" with scenarios {
  set_time_limit(5m)
  moved = each(Move { position: 2, group: 2 }, Move { position: 3, group: 1 })
  reworded = each<List<Position>>([], [1], [2], [1, 2])
  meanwhile = reworded.map(it => Interruption.reword(it)) + [Interruption.move(moved)]
  play_lesson([:sit_exam(0, :random, 0, each(0, 1, 2), meanwhile)])
}
