import calls { Edit }
import tasks
import test_tabs { css }
import server/scenarios { TestClient, anonymous, becomes_true, kill, start, wait }
import ./groups
import ./helpers {
  add_group, add_two_groups, answer_next, check_answer, choose, confirmation, confirmed_labels,
  confirmed_scores, delete_question, due_turn, handed_in, hour, joined, master, next_due_in,
  next_turn, recheck_next, reword, signed_in, started, wording,
}
import ./main { play, play_on }
import ./practice
import ./progress
import ./roster

const all_four: [Str] = ["ORB01", "ORB02", "ANT01", "ANT02"]

// Ann masters ORB01, ORB02, ANT01 and ANT02, in that order. Returns the instructor and her.
fn after_mastering() -> (TestClient, TestClient) {
  (ida, ann) = (signed_in("admin"), joined("ann"))
  _ = add_two_groups(ida)
  master(ann, all_four)
  (ida, ann)
}

// She then confirms them all, at hour 12.
fn after_confirming() -> (TestClient, TestClient) {
  (ida, ann) = after_mastering()
  wait(12h)
  for label in all_four { expect recheck_next(ann, true) == label }
  (ida, ann)
}

fn due_count(student: TestClient) -> Int { student.send(Server.progress.mine()).due_count }

test "mastered questions fall due after 12 hours, and right answers make a confirmed pass"
    with scenarios {
  play(() => {
    (ida, ann) = after_mastering()
    expect confirmed_scores(ann) == (2, 0, false) and next_due_in(ann) == 12h
    wait(12h - 1m)
    expect due_count(ann) == 0 and next_due_in(ann) == 1m
    wait(1m)
    for done, (label, points) in [("ORB01", 0), ("ORB02", 1), ("ANT01", 1), ("ANT02", 2)] {
      expect due_count(ann) == 4 - done and recheck_next(ann, true) == label
      expect confirmed_scores(ann) == (2, points, points == 2)
    }

    expect ida.send(Server.roster.everyone()).students.map(it => it.confirmed.is_pass) == [true]
  })
}

test "a confirmation falls due two days before it runs out, and more days bring it back"
    with scenarios {
  play(() => {
    (ida, ann) = after_confirming()
    wait(288h - 1m)
    expect due_count(ann) == 0 and next_due_in(ann) == 1m
    wait(1m)
    expect due_count(ann) == 4 and confirmed_scores(ann) == (2, 2, true)
    wait(48h)
    expect due_count(ann) == 4 and confirmed_scores(ann) == (2, 0, false)
    wait(2h)
    expect ida.send(Server.roster.set_confirmation_days(Edit.of(14, 15))) == 15
    expect confirmed_scores(ann) == (2, 2, true)
  })
}

test "only an instructor sets the days, and only to a whole number from 3 to 90" with scenarios {
  play(() => {
    (ida, ann) = (signed_in("admin"), joined("ann"))
    setting = Server.roster.set_confirmation_days(Edit.of(14, 15))
    expect ann.send(setting) fails e and e.kind is :forbidden
    expect anonymous().send(setting) fails e and e.kind is :signed_out
    for days in ["2", "91", "0", "-14", "14.5", "null", `"many"`] {
      expect post_days(ida, 14, days) == 400
    }

    expect ida.send(Server.roster.everyone()).confirmation_days == 14
    expect post_days(ida, 14, "3") == 200 and post_days(ida, 3, "90") == 200
    expect ida.send(Server.roster.everyone()).confirmation_days == 90
  })
}

// The page's own call can't hold a value that's out of range. Returns the reply's status.
fn post_days(instructor: TestClient, was: Int, typed: Str) -> Int {
  body = "\{\"typed\": \{\"was\": {was}, \"now\": {typed}}}"
  instructor.post("/_calls/roster/set_confirmation_days", body).status()
}

test "a wrong recheck answer takes mastery away, and sends its group to the back" with scenarios {
  play(() => {
    (_, ann) = after_mastering()
    wait(12h)
    expect recheck_next(ann, false) == "ORB01" and confirmed_scores(ann) == (1, 0, false)
    expect [0, 1, 2].map(_ => recheck_next(ann, true)) == ["ANT01", "ANT02", "ORB02"]
    expect [0, 1].map(_ => answer_next(ann, true)) == ["ORB01", "ORB01"]
    expect confirmed_scores(ann) == (2, 1, false) and next_due_in(ann) == 12h
    wait(12h)
    expect due_count(ann) == 1 and due_turn(ann).card.label == "ORB01"
  })
}

test "practicing a question too soon puts off its recheck" with scenarios {
  play(() => {
    (ida, ann) = after_mastering()
    wait(11h)
    expect answer_next(ann, true, ida.send(Server.groups.list())[0].id) == "ORB01"
    wait(1h)
    expect due_count(ann) == 3
    expect [0, 1, 2].map(_ => recheck_next(ann, true)) == ["ORB02", "ANT01", "ANT02"]
    expect next_due_in(ann) == 11h
  })
}

test "a right pick on a mock exam confirms nothing, but counts from the hand-in" with scenarios {
  play(() => {
    (_, ann) = after_mastering()
    exam = started(ann)
    choose(ann, exam, 0, :c)
    wait(12h)
    _ = handed_in(ann, exam)
    expect confirmed_labels(ann) == [] and due_count(ann) == 3
    expect [0, 1, 2].map(_ => recheck_next(ann, true))
      == all_four.filter(it => it != exam.questions[0].card.label).map(it => Text(it))
    expect next_due_in(ann) == 12h
  })
}

test "a wrong pick takes a confirmation away, and a right pick or a blank doesn't" with scenarios {
  play(() => {
    (_, ann) = after_confirming()
    (exam, is_right) = (started(ann), each(true, false))
    choose(ann, exam, 0, if is_right { :c } else { :a })
    _ = handed_in(ann, exam)
    expect confirmed_scores(ann) == if is_right { (2, 2, true) } else { (1, 1, false) }
  })
}

test "nothing is due, or will be, until something is mastered" with scenarios {
  play(() => {
    (ida, ann) = (signed_in("admin"), joined("ann"))
    expect ann.send(Server.recheck.next()) is :nothing_mastered
    _ = add_group(ida, "ORB", 1)
    _ = answer_next(ann, true)
    wait(12h)
    expect ann.send(Server.recheck.next()) is :nothing_mastered and due_count(ann) == 0
  })
}

test "a question that's open in a recheck and in practice is only answered once" with scenarios {
  play(() => {
    (_, ann) = after_mastering()
    wait(12h)
    answers = [
      Server.practice.answer(due_turn(ann).ticket, :c),
      Server.practice.answer(next_turn(ann).ticket, :a),
    ]
    accepted =
      simulate(only: [], () => tasks.map_index(2, i => ann.post_call(answers[i]).status() == 200))
    expect accepted[0] != accepted[1]
    expect confirmed_labels(ann).size == Int(accepted[0])
    expect confirmed_scores(ann).0 == if accepted[0] { 2 } else { 1 }
  })
}

// The last release without rechecks saved this, in a scene that did what `after_mastering` does.
// So its answers are from the first second of any scene.
const old_journal: [u8] = embed "before_rechecks.journal"

test "answers from before rechecks confirm nothing, but count as previous answers"
    with scenarios, test_tabs {
  play_on([("data/state.1", old_journal)], () => {
    wait(20h)
    (ida, ann) = (signed_in("admin"), signed_in("ann"))
    expect confirmed_scores(ann) == (2, 0, false) and due_count(ann) == 4
    expect ida.send(Server.roster.everyone()).confirmation_days == 14

    // A client would repeat that scene's idempotency keys, but a page has its own.
    tab = ann.open_tab("/recheck")
    for label in all_four {
      expect tab.texts(css("h1")) == [label]
      check_answer(tab, "Right")
      wait(1s)
      tab.click("Next question")
    }

    kill()
    start([])
    expect confirmed_scores(ann) == (2, 2, true) and next_due_in(ann) == 288h
  })
}

// ## The order

// Its questions are mastered, and are due 12 hours after the hour that's given for each.
fn group_of(
  code: Str,
  answered: [Int],
  confirmed_count: Int = 0,
  questions_left: Int = 0,
) -> GroupProgress {
  questions = List.filled_by(answered.size, i => QuestionProgress {
    id: "{code}{i + 1}",
    label: "",
    standing: :mastered,
    answered_at: hour(answered[i]),
    is_confirmed: i < confirmed_count,
    due_at: hour(answered[i] + 12),
  })

  GroupProgress { id: code, code, title: "", questions, questions_left }
}

fn first_id(groups: [GroupProgress]) -> Text? { first_due(groups, hour(20))?.id }

expect first_id([]) is none and first_id([group_of("A", [9, 20])]) is none
expect first_id([group_of("A", [9, 5, 3, 3])]) == "A3"
expect first_id([group_of("A", [9]), group_of("B", [8, 8])]) == "B1"
expect first_id([group_of("A", [5, 5]), group_of("B", [1, 1])]) == "A1"
expect first_id([group_of("A", [1, 1]), group_of("B", [5, 5, 5], confirmed_count: 2)]) == "B1"
expect first_id([group_of("A", [1], questions_left: 1), group_of("B", [5, 5, 5])]) == "B1"

// ## Through the page

test "an open recheck says when the next question is due, and then serves it"
    with scenarios, test_tabs {
  play(() => {
    (ida, ann) = (signed_in("admin"), joined("ann"))
    _ = add_two_groups(ida)
    tab = ann.open_tab("/")
    tab.click("Recheck")
    expect tab.is_visible("Nothing is mastered yet")
    master(ann, all_four)
    expect becomes_true(5s, () => tab.is_visible("Nothing is due"))
    expect tab.texts(css(".next-due")) == ["The next question will be due on Mar 1, 2027, 9:00 PM."]
    tab.close()

    wait(12h - 1m)
    later = ann.open_tab("/recheck")
    expect later.is_visible("Nothing is due")
    expect confirmation(later) == ["No confirmed pass", "0 of 2", "0 questions"]
    wait(2m)
    for (label, shown) in [
      ("ORB01", ["No confirmed pass", "0 of 2", "3 questions"]),
      ("ORB02", ["No confirmed pass", "1 of 2", "2 questions"]),
      ("ANT01", ["No confirmed pass", "1 of 2", "1 question"]),
      ("ANT02", ["Confirmed pass", "2 of 2", "0 questions"]),
    ] {
      expect later.texts(css("h1")) == [label] and not later.is_visible("Because of physics.")
      check_answer(later, "Right")
      expect later.is_visible("Right. That's confirmed.")
        and later.is_visible("Because of physics.")
      expect confirmation(later) == shown.map(it => Text(it))
      wait(1s)
      later.click("Next question")
    }

    expect later.has_text(css(".next-due"), "on Mar 13, 2027, 9:01 PM.")
  })
}

test "her progress and her recheck say how many days a confirmation lasts"
    with scenarios, test_tabs {
  stage = each("nothing mastered", "nothing due", "something due")
  play(() => {
    (ida, ann) = (signed_in("admin"), joined("ann"))
    _ = add_two_groups(ida)
    if stage != "nothing mastered" { master(ann, all_four) }
    if stage == "something due" { wait(12h) }
    tabs = [ann.open_tab("/progress"), ann.open_tab("/recheck")]
    for tab in tabs { expect tab.has_text(css("main"), "for 14 days") }
    _ = ida.send(Server.roster.set_confirmation_days(Edit.of(14, 30)))
    wait(5s)
    for tab in tabs {
      expect tab.has_text(css("main"), "for 30 days") and not tab.has_text(css("main"), "14 days")
    }
  })
}

test "a recheck can be answered by key, and says when a question is lost"
    with scenarios, test_tabs {
  play(() => {
    (_, ann) = after_mastering()
    wait(12h)
    tab = ann.open_tab("/recheck")
    position = tab.texts(css(".words")).find("Way off") else panic("it isn't offered")
    for key in [["a", "b", "c", "d"][position], "enter"] {
      wait(1s)
      tab.press(key)
    }

    expect tab.is_visible("Not this time, so it isn't confirmed, and it's no longer mastered.")
    expect tab.texts(css(".choice.right .words")) == ["Right"]
    wait(1s)
    tab.press("enter")
    expect tab.texts(css("h1")) == ["ANT01"] and confirmed_scores(ann) == (1, 0, false)
  })
}

test "a recheck keeps a changed question as it was served, and refuses her answer"
    with scenarios, test_tabs {
  play(() => {
    (ida, ann) = after_confirming()
    wait(288h)
    tab = ann.open_tab("/recheck")
    reword(ida, "ORB01", wording("Reworded?"))
    wait(5s)
    expect tab.texts(css("legend")) == ["ORB 1?"]
    expect confirmation(tab) == ["No confirmed pass", "1 of 2", "3 questions"]

    check_answer(tab, "Right")
    expect tab.has_text(css("body"), "An instructor has changed that question")
    expect tab.texts(css("h1")) == ["ANT01"] and tab.count(css("input:checked")) == 0
    expect [0, 1].map(_ => answer_next(ann, true)) == ["ORB01", "ORB01"]
    expect confirmed_scores(ann) == (2, 1, false)
    expect confirmed_labels(ann) == ["ORB02", "ANT01", "ANT02"]
  })
}

test "a recheck refuses an answer to a question that's been deleted, or answered meanwhile"
    with scenarios, test_tabs {
  play(() => {
    (ida, ann) = after_mastering()
    wait(12h)
    (tab, is_deleted) = (ann.open_tab("/recheck"), each(true, false))
    if is_deleted { delete_question(ida, "ORB01") } else { _ = recheck_next(ann, true) }
    wait(5s)
    expect tab.texts(css("h1")) == ["ORB01"]
    check_answer(tab, "Wrong")
    expect tab.has_text(
      css("body"),
      if is_deleted { "taken out of the pool" } else { "another window" },
    )
    expect tab.texts(css("h1")) == ["ORB02"] and confirmed_scores(ann).0 == 2
  })
}

test "a question that was due when it was served stays, and counts, if the days grow"
    with scenarios, test_tabs {
  play(() => {
    (ida, ann) = after_confirming()
    wait(288h)
    tab = ann.open_tab("/recheck")
    _ = ida.send(Server.roster.set_confirmation_days(Edit.of(14, 20)))
    wait(5s)
    check_answer(tab, "Right")
    expect tab.is_visible("Right. That's confirmed.")
    wait(1s)
    tab.click("Next question")
    expect tab.is_visible("Nothing is due")
  })
}

test "after Back on a slow line, a recheck doesn't show a question that's no longer due"
    with scenarios, test_tabs {
  play(() => {
    (_, ann) = after_mastering()
    wait(12h)
    tab = ann.open_tab("/recheck")
    tab.click("Progress")
    expect recheck_next(ann, true) == "ORB01"
    tab.set_network(:late_reply(3s), only: "recheck/next")
    tab.back()
    expect not tab.is_visible("ORB 1?")
    expect becomes_true(5s, () => tab.is_visible("ORB 2?"))
  })
}

test "a recheck answer counts once, whatever the network does" with scenarios, test_tabs {
  play(() => {
    (_, ann) = after_mastering()
    wait(12h)
    tab = ann.open_tab("/recheck")
    tab.set_network(each(:lost_request(1), :lost_reply(1), :repeat(5s)))
    check_answer(tab, "Right")
    wait(45s)
    expect tab.is_visible("Right. That's confirmed.") and confirmed_labels(ann) == ["ORB01"]
  })
}
