// The helpers that tests share. Two more need a module's private names, so `play` is in main.tests
// and `sample_state` is in state.tests.
//
// `Server.FILE.NAME(…)` makes the call that the page would. A client's `send` sends it and returns
// the result, or fails as it would on the page. `post_call` returns the whole reply.
import calls { Edit, Seen }
import test_tabs { BrowserTab, css, in_row }
import server/scenarios {
  Checkpoint, Reply, TestClient, anonymous, as_user, becomes_true, checkpoint, last_as_reply, wait,
}
import ../share/choices { Choices, Letter }
import ../share/joining { anyone_may_join }
import ../share/standing { Standing }
import ./account
import ./exams
import ./groups { Heading, ListedGroup }
import ./mastery { Record }
import ./paper { Draw }
import ./people
import ./practice { Ticket, Turn }
import ./progress { QuestionProgress }
import ./questions { ShownQuestion, Wording }
import ./recheck
import ./reset
import ./results { Summary }
import ./roles { Role }
import ./sheet { Exam }

// ## People

pub fn joined(name: Str) -> TestClient {
  if not anyone_may_join { return invited(name).0 }
  since = checkpoint()
  _ = post_join(name, none)
  as_user(name).with_login(post_join(name, mailed_code(name, since)))
}

pub fn post_join(name: Str, code: Text?) -> Reply {
  anonymous().post_call(Server.account.join(name, "{name}@example.com", "a-password", code))
}

// Returns the code in the newest mail to them, which starts with that or with a link that ends in
// it.
pub fn mailed_code(name: Str, since: Checkpoint) -> Text {
  to_them: Text = "MAIL {name.lower_ascii()}@example.com"
  expect becomes_true(20s, () => not since.outgoing_calls(to_them).is_empty())
  line = copy last_as_reply(since.outgoing_calls(to_them)).body.lines()[0]
  Text(line.cut('#').1 else line)
}

// The settings in `play` add an admin, who is `signed_in("admin")`.
pub fn signed_in(name: Str) -> TestClient {
  signing_in = Server.account.sign_in("{name}@example.com", "a-password")
  as_user(name).with_login(anonymous().post_call(signing_in))
}

// Returns someone whom the admin has invited, and their account's id.
pub fn invited(name: Str, role: Role = :student) -> (TestClient, Text) {
  (admin, since) = (signed_in("admin"), checkpoint())
  admin.send(Server.people.invite(name, "{name}@example.com", role))
  anonymous().send(Server.reset.set_password(mailed_code(name, since), "a-password"))
  (signed_in(name), id_of(admin, name))
}

pub fn id_of(staff: TestClient, name: Str) -> Text {
  everyone = staff.send(Server.people.list())
  copy (everyone.first_where(it => it.email == "{name}@example.com") else panic("not listed")).id
}

pub fn join_by_form(tab: BrowserTab, name: Str) {
  if not anyone_may_join {
    _ = invited(name)
    return sign_in_by_form(tab, name, "a-password")
  }

  tab.click("Create an account")
  tab.type("Email", "{name}@example.com")
  tab.type("Name", name)
  tab.type("Password", "a-password")
  since = checkpoint()
  tab.click("Join")
  tab.type("Code", mailed_code(name, since))
  tab.click("Join")
}

pub fn sign_in_by_form(tab: BrowserTab, name: Str, password: Str) {
  tab.type("Email", "{name}@example.com")
  tab.type("Password", password)
  tab.click("Sign in")
}

// ## The pool

// The right choice isn't the first, so that a test notices if it's lost.
pub fn wording(prompt: Str) -> Wording {
  choices = Choices { a: "Wrong", b: "Also wrong", c: "Right", d: "Way off" }
  Wording { prompt, choices, right: :c, explanation: "Because of physics." }
}

// Adds a group whose questions read "ORB 1?", "ORB 2?" and so on, and returns its id.
pub fn add_group(instructor: TestClient, code: Str, size: Int) -> Text {
  id = instructor.send(Server.groups.add(Heading { code, title: "About {code}" }))
  for number in 1..=size {
    instructor.send(Server.questions.add(id, wording("{code} {number}?")))
  }

  id
}

// Adds ORB01, ORB02, ANT01 and ANT02, and returns the id of ORB.
pub fn add_two_groups(instructor: TestClient) -> Text {
  (orbits, _) = (add_group(instructor, "ORB", 2), add_group(instructor, "ANT", 2))
  orbits
}

// Five groups are on the exam, so four make a pass. Returns their ids.
pub fn add_pool(instructor: TestClient) -> List<Text> {
  sizes = [("ORB", 2), ("ANT", 3), ("NEW", 0), ("DOP", 2), ("LAW", 1), ("PWR", 2)]
  sizes.map(((code, size)) => add_group(instructor, code, size))
}

pub const all_five: [Str] = ["ORB01", "ORB02", "ORB03", "ANT01", "ANT02"]

// Ida is the instructor, and Ann is a student. `orbits` and `antennas` are the groups' ids.
pub data Class { ida: TestClient, ann: TestClient, orbits: Text, antennas: Text }

// The pool has `all_five`, so a pass is 2 of 2.
pub fn new_class() -> Class {
  (ida, ann) = (signed_in("admin"), joined("ann"))
  Class { ida, ann, orbits: add_group(ida, "ORB", 3), antennas: add_group(ida, "ANT", 2) }
}

// Finds a question by its label, such as ORB01.
pub fn labeled(instructor: TestClient, label: Str) -> ShownQuestion {
  for group in instructor.send(Server.groups.list()) {
    for listed in instructor.send(Server.questions.in_group(group.id)).questions {
      if listed.label == label { return listed.question }
    }
  }

  panic("no question has that label")
}

pub fn labels(instructor: TestClient, group_id: Str) -> List<Text> {
  instructor.send(Server.questions.in_group(group_id)).questions.map(it => it.label)
}

pub fn reword(instructor: TestClient, label: Str, new_wording: Wording) {
  seen = labeled(instructor, label)
  _ = instructor.send(Server.questions.change(seen.id, Edit.of(seen.wording, new_wording)))
}

pub fn delete_question(instructor: TestClient, label: Str) {
  instructor.send(Server.questions.delete(Seen.of(labeled(instructor, label))))
}

// Moves a question to the group that has this code, and returns its new label.
pub fn move_question(instructor: TestClient, label: Str, code: Str) -> Text {
  group = listed_group(instructor, code)
  instructor.send(Server.questions.move(labeled(instructor, label).id, group.id))
}

pub fn listed_group(instructor: TestClient, code: Str) -> ListedGroup {
  instructor.send(Server.groups.list()).first_where(it => it.heading.code == code)
    else panic("no group has that code")
}

pub fn rename_group(instructor: TestClient, code: Str, heading: Heading) {
  group = listed_group(instructor, code)
  _ = instructor.send(Server.groups.rename(group.id, Edit.of(group.heading, heading)))
}

pub fn delete_group(instructor: TestClient, code: Str) {
  instructor.send(Server.groups.delete(Seen.of(listed_group(instructor, code))))
}

// ## Text to import

pub fn pasted_choices(last_choice: Str = "Four") -> Text {
  "A. One\nB. Two\nC. Three\nD. {last_choice}\n"
}

// This takes six lines, and nothing after them ends the question.
pub fn pasted_question(label: Str, prompt: Str = "What?", last_choice: Str = "Four") -> Text {
  "{label} (D)\n{prompt}\n{pasted_choices(last_choice)}"
}

pub fn pasted_pool(labels: [Str]) -> Text {
  labels.map(label => "{pasted_question(label)}~~\n").join("")
}

// ## Practice

pub fn next_turn(student: TestClient, group_id: Text? = none) -> Turn {
  student.send(Server.practice.next(group_id)) else panic("there are no questions")
}

// Answers whatever is served, and returns its label.
pub fn answer_next(student: TestClient, is_right: Bool, group_id: Text? = none) -> Text {
  wait(1s)
  served = next_turn(student, group_id)
  _ = student.send(Server.practice.answer(served.ticket, if is_right { :c } else { :a }))
  served.card.label
}

// Gives two right answers to each of these questions, which the student hasn't yet tried.
pub fn master(student: TestClient, labels: [Str]) {
  for question in question_progress(student).filter(it => labels.has(it.label)) {
    for answer_count in 0..2 {
      ticket = Ticket { question_id: question.id, revision: 1, answer_count }
      _ = student.send(Server.practice.answer(ticket, :c))
    }
  }
}

// Every question in the pool, as their progress lists it.
pub fn question_progress(student: TestClient) -> List<QuestionProgress> {
  student.send(Server.progress.mine()).questions()
}

pub fn standings(student: TestClient) -> List<Standing> {
  question_progress(student).map(it => it.standing)
}

pub fn scores(student: TestClient) -> (Int, Int) {
  score = student.send(Server.progress.mine()).score
  (score.lowest, score.highest)
}

// ## Rechecks

pub fn due_turn(student: TestClient) -> Turn {
  :due(turn) = student.send(Server.recheck.next()) else panic("nothing is due")
  turn
}

// Answers whatever the recheck serves, and returns its label.
pub fn recheck_next(student: TestClient, is_right: Bool) -> Text {
  served = due_turn(student)
  marking = student.send(Server.practice.answer(served.ticket, if is_right { :c } else { :a }))
  expect marking.is_confirmed == is_right
  served.card.label
}

// Calls take a few milliseconds, which this rounds away.
pub fn next_due_in(student: TestClient) -> Duration? {
  :next_due(at) = student.send(Server.recheck.next()) else return none
  (at - Clock.now()).round_up(1m)
}

// The lowest score, the confirmed score, and whether that's a pass.
pub fn confirmed_scores(student: TestClient) -> (Int, Int, Bool) {
  progress = student.send(Server.progress.mine())
  (progress.score.lowest, progress.confirmed.points, progress.confirmed.is_pass)
}

pub fn confirmed_labels(student: TestClient) -> List<Text> {
  question_progress(student).filter(it => it.is_confirmed).map(it => it.label)
}

pub fn hour(number: Int) -> Moment { Moment.epoch() + 1h * number }

// Replays practice answers to revision 1, each with its hour.
pub fn practiced(answers: [(Int, Bool)]) -> Record? {
  var record: Record? = none
  for (at, is_right) in answers {
    record = mastery.after_answer(record, 1, is_right, :practice, hour(at))
  }

  record
}

// ## Mock exams

pub fn started(student: TestClient, draw: Draw = :random) -> Exam {
  student.send(Server.exams.start(draw))
  current(student)
}

// Ann has mastered all but ORB01 and ANT01, so those are her unluckiest exam.
pub fn sitting_exam() -> Class {
  class = new_class()
  master(class.ann, ["ORB02", "ORB03", "ANT02"])
  _ = started(class.ann, :unluckiest)
  class
}

pub fn current(student: TestClient) -> Exam {
  student.send(Server.exams.under_way()) else panic("no exam is under way")
}

pub fn choose(student: TestClient, exam: Exam, position: Int, letter: Letter) {
  card = exam.questions[position].card
  student.send(Server.exams.pick(card.question_id, card.revision, letter, exam.id))
}

// What a screen that's up to date has chosen.
pub fn chosen(student: TestClient) -> List<Letter?> {
  current(student).questions.map(it => it.chosen)
}

pub fn handed_in(student: TestClient, exam: Exam) -> Summary {
  student.send(Server.exams.hand_in(exam.id, chosen(student)))
  student.send(Server.results.review(exam.id)).summary
}

// ## The page

pub fn check_answer(tab: BrowserTab, choice: Str) {
  wait(1s)
  tab.click(choice)
  tab.click("Check answer")
}

// Picks a choice on an exam sheet.
pub fn pick(tab: BrowserTab, label: Str, choice: Str) { tab.click(in_row(label, choice)) }

// The notice on each question, or "" if it has none.
pub fn notices(tab: BrowserTab) -> List<Text> {
  List.filled_by(tab.count(css("article")), i => {
    tab.texts(css("article:nth-of-type({i + 1}) [role=alert]")).join("")
  })
}

// The unluckiest draw, the luckiest, and the pass mark.
pub fn figures(tab: BrowserTab) -> List<Text> { tab.texts(css(".figures dd")) }

// Whether it's a confirmed pass, the confirmed score, and how many questions are due.
pub fn confirmation(tab: BrowserTab) -> List<Text> {
  tab.texts(css(".confirmation h2, .confirmation dd"))
}
