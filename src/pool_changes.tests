// Changes the pool in generated ways while a student is reading. The server only knows what she
// read from the revision that the page sends, so no claim can say that her answer was to that.
import test_tabs { BrowserTab, css }
import server/scenarios { TestClient, wait }
import ../share/choices { Letter }
import ./cards { Card }
import ./exams
import ./groups { Heading }
import ./helpers {
  add_two_groups, current, delete_group, delete_question, joined, notices, pick, question_progress,
  rename_group, reword, signed_in, started, wording,
}
import ./main { play }
import ./practice
import ./questions { ListedQuestion }

// A place in a list, which wraps round.
type Place = Int where 0 <= it <= 3
type Part = prompt | choice | right | explanation

type Change =
  | reword(Place, Part)
  | delete(Place)
  | add(group: Place)
  | rename_group(Place)
  | delete_group(Place)
  | move(Place, group: Place)

fn at<T: Copy>(items: [T], place: Place) -> T? {
  if items.is_empty() { none } else { items[place % items.size] }
}

fn whole_pool(instructor: TestClient) -> List<ListedQuestion> {
  groups = instructor.send(Server.groups.list())
  groups.flat_map(group => instructor.send(Server.questions.in_group(group.id)).questions)
}

// Each change has a `stamp` of its own, so no two prompts are alike.
fn Change.make(self, instructor: TestClient, stamp: Int) {
  groups = instructor.send(Server.groups.list())
  match self {
    :reword(place, part) => if at(whole_pool(instructor), place) is some(listed) {
      var changed = copy listed.question.wording
      match part {
        :prompt => changed.prompt = "Reworded {stamp}?"
        :choice => changed.choices.a = "Wrong {stamp}"
        :right => changed.right = Letter.all[(Int(changed.right) + 1) % Letter.all.size]
        :explanation => changed.explanation = "Because of {stamp}."
      }

      reword(instructor, listed.label, changed)
    }
    :delete(place) => if at(whole_pool(instructor), place) is some(listed) {
      delete_question(instructor, listed.label)
    }
    :add(place) => if at(groups, place) is some(group) {
      instructor.send(Server.questions.add(group.id, wording("Added {stamp}?")))
    }
    :rename_group(place) => if at(groups, place) is some(group) {
      rename_group(instructor, group.heading.code, Heading { code: "G{stamp}X", title: "Renamed" })
    }
    :delete_group(place) => if at(groups, place) is some(group) {
      delete_group(instructor, group.heading.code)
    }
    :move(place, to) => if at(whole_pool(instructor), place) is some(listed)
        and at(groups, to) is some(group) {
      _ = instructor.send(Server.questions.move(listed.question.id, group.id))
    }
  }

  wait(2s)
}

// Leaves the screen while the change is made, and comes Back on a slow line. Whatever is shown at
// first has to stay.
fn miss_change(tab: BrowserTab, instructor: TestClient, change: Change, stamp: Int, query: Str) {
  tab.click("Progress")
  change.make(instructor, stamp)
  tab.set_network(:late_reply(3s), only: query)
  tab.back()
  at_first = words_shown(tab)
  wait(5s)
  expect at_first.is_empty() or at_first == words_shown(tab)
}

fn words_shown(tab: BrowserTab) -> List<Text> { tab.texts(css("legend, .words")) }

fn words_of(card: Card) -> List<Text> { [copy card.prompt] + card.choices.map(it => it.text) }

// ## Practice

type PracticeStep = change(Change) | miss(Change) | choose | answer | reload
type PracticeSteps = List<PracticeStep> where it.size <= 6

// What she was served. `is_current` turns false once an instructor has changed or deleted it.
data Served { id: Text?, words: List<Text>, is_current: Bool = true }

// The screen has just been served, so it has what's due now, with nothing chosen.
fn newly_served(tab: BrowserTab, student: TestClient, group_id: Text?) -> Served {
  due = student.send(Server.practice.next(group_id)) catch _ { none }
  words = due.map(it => words_of(it.card)) else []
  expect words_shown(tab) == words and tab.count(css("input:checked")) == 0
  Served { id: due?.card.question_id, words }
}

// The ids of the questions that she has answered since then.
fn answered_since(student: TestClient, since: Moment) -> List<Text> {
  questions = question_progress(student)
  questions.filter(it => it.answered_at is some(moment) and moment > since).map(it => it.id)
}

test "a practice question stays as it was served, and an answer counts just if it's unchanged" (
  steps: PracticeSteps,
  has_chosen_group: Bool,
) with scenarios, test_tabs {
  set_time_limit(5m)
  play(() => {
    (ida, ann) = (signed_in("admin"), joined("ann"))
    orbits = add_two_groups(ida)
    group_id = if has_chosen_group { some(orbits) } else { none }
    tab = ann.open_tab(if has_chosen_group { "/practice?group={orbits}" } else { "/practice" })
    var served = newly_served(tab, ann, group_id)
    for stamp, step in steps + [PracticeStep.answer] {
      wait(1s)
      match step {
        :change(change) => {
          before = whole_pool(ida).first_where(it => it.question.id == served.id)?.question
          change.make(ida, stamp)
          if before is some(question) {
            if not whole_pool(ida).any(it => it.question == question) { served.is_current = false }
          } else if served.id is none {
            served = newly_served(tab, ann, group_id)
          }
        }
        :miss(change) => {
          miss_change(tab, ida, change, stamp, "practice/next")
          served = newly_served(tab, ann, group_id)
        }
        :choose => if served.id is not none { tab.click("Way off") }
        :answer => if served.id is some(id) {
          since = Clock.now()
          wait(1s)
          tab.click("Right")
          tab.click("Check answer")
          expect answered_since(ann, since) == if served.is_current { [copy id] } else { [] }
          expect tab.has_text(css("body"), "your answer wasn't counted") != served.is_current
          wait(1s)
          if served.is_current { tab.click("Next question") }
          served = newly_served(tab, ann, group_id)
        }
        :reload => {
          tab.reload()
          served = newly_served(tab, ann, group_id)
        }
      }

      expect words_shown(tab) == served.words
    }
  })
}

// ## Mock exams

type ExamStep = change(Change) | miss(Change) | pick(Place) | top_up | reload
type ExamSteps = List<ExamStep> where it.size <= 6

// The notice that each question has, by its id.
fn notices_by_id(tab: BrowserTab, student: TestClient) -> Map<Text, Text> {
  (questions, shown) = (current(student).questions, notices(tab))
  expect shown.size == questions.size
  var by_id = Map<Text, Text>()
  for position, question in questions { by_id[question.card.question_id] = shown[position] }
  by_id
}

test "an exam sheet tells of each change to a question that's on it, and of no other" (
  steps: ExamSteps,
) with scenarios, test_tabs {
  set_time_limit(5m)
  play(() => {
    (ida, ann) = (signed_in("admin"), joined("ann"))
    _ = add_two_groups(ida)
    exam_id = started(ann).id
    tab = ann.open_tab("/exam")
    var changed_while_open = Set<Text>()
    for stamp, step in steps {
      wait(1s)
      match step {
        :change(change) => {
          (old_pool, old_notices) = (whole_pool(ida), notices_by_id(tab, ann))
          change.make(ida, stamp)
          new_pool = whole_pool(ida)
          for id, notice in notices_by_id(tab, ann) {
            is_changed = old_pool.first_where(it => it.question.id == id)?.question
              != new_pool.first_where(it => it.question.id == id)?.question
            expect (notice != old_notices[id]) == is_changed
            if is_changed { _ = changed_while_open.add(id) }
          }
        }
        :miss(change) => {
          miss_change(tab, ida, change, stamp, "exams/under_way")
          changed_while_open = Set()
        }
        :pick(place) => if at(current(ann).questions, place) is some(question) {
          pick(tab, question.card.label, "Right")
        }
        :top_up => {
          ann.send(Server.exams.top_up(exam_id))
          wait(2s)
        }
        :reload => {
          tab.reload()
          changed_while_open = Set()
        }
      }

      questions = current(ann).questions
      expect words_shown(tab) == questions.flat_map(it => words_of(it.card))
      expect notices(tab).map(it => it.contains("Read it"))
        == questions.map(it => it.was_changed or changed_while_open.has(it.card.question_id))
    }
  })
}
