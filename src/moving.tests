// Moving a question to another group, and what that does to everyone else.
import tasks
import test_tabs { css }
import server/scenarios { TestClient, anonymous, becomes_true, kill, start, wait }
import ../share/choices { Letter }
import ./exams
import ./groups
import ./helpers {
  add_group, all_five, answer_next, check_answer, choose, chosen, Class, confirmed_labels,
  confirmed_scores, current, delete_group, delete_question, figures, handed_in, invited, joined,
  labeled, labels, master, move_question, new_class, next_due_in, next_turn, notices, pasted_pool,
  pick, recheck_next, reword, scores, signed_in, sitting_exam, standings, started, wording,
}
import ./importing
import ./main { play }
import ./practice
import ./progress
import ./questions
import ./results
import ./roster

test "a moved question takes the number after the highest, and keeps its wording" with scenarios {
  play(() => {
    Class { ida, orbits, antennas, .. } = new_class()
    before = labeled(ida, "ORB02")
    expect move_question(ida, "ORB02", "ANT") == "ANT03" and labeled(ida, "ANT03") == before
    expect labels(ida, orbits) == ["ORB01", "ORB03"]
    expect move_question(ida, "ANT03", "ANT") == "ANT03"
    expect move_question(ida, "ANT01", "ANT") == "ANT01"
    expect labels(ida, antennas) == ["ANT01", "ANT02", "ANT03"]
    expect move_question(ida, "ANT03", "ORB") == "ORB04" and labeled(ida, "ORB04") == before
  })
}

test "scores, practice and the roster count a moved question in its new group" with scenarios {
  play(() => {
    Class { ida, ann, .. } = new_class()
    master(ann, ["ORB01", "ORB02"])
    expect scores(ann) == (0, 1) and next_turn(ann).card.label == "ORB03"
    _ = move_question(ida, "ORB03", "ANT")
    expect scores(ann) == (1, 1) and next_turn(ann).card.label == "ANT01"
    listed = ida.send(Server.roster.everyone())
    expect listed.students.map(it => (it.score.lowest, it.score.highest)) == [(1, 1)]
    expect listed.groups.map(it => it.student_count) == [1, 0]
  })
}

test "a moved question stays mastered and confirmed, and falls due when it would have"
    with scenarios {
  play(() => {
    Class { ida, ann, .. } = new_class()
    master(ann, all_five)
    wait(12h)
    for _ in all_five { _ = recheck_next(ann, true) }
    wait(1h)
    expect move_question(ida, "ORB01", "ANT") == "ANT03"
    if each(false, true) {
      kill()
      start([])
    }

    expect confirmed_labels(ann) == ["ORB02", "ORB03", "ANT01", "ANT02", "ANT03"]
    expect confirmed_scores(ann) == (2, 2, true) and next_due_in(ann) == 300h - 13h
    wait(300h - 13h)
    expect all_five.map(_ => recheck_next(ann, true))
      == ["ORB02", "ORB03", "ANT01", "ANT02", "ANT03"]
  })
}

// The lowest score, what a pass takes, and the exam's size.
fn pass_figures(student: TestClient) -> (Int, Int, Int) {
  score = student.send(Server.progress.mine()).score
  (score.lowest, score.needed, score.size)
}

test "a move can put a group on the exam, and take it off again" with scenarios {
  play(() => {
    Class { ida, ann, .. } = new_class()
    master(ann, all_five)
    _ = add_group(ida, "DOP", 0)
    expect move_question(ida, "ORB03", "DOP") == "DOP01" and pass_figures(ann) == (3, 3, 3)
    expect move_question(ida, "DOP01", "ANT") == "ANT03" and pass_figures(ann) == (2, 2, 2)
    expect ida.send(Server.groups.list()).map(it => it.question_ids.size) == [2, 3, 0]
  })
}

test "a move is refused from anyone but an instructor, or if its question or group has gone"
    with scenarios {
  play(() => {
    Class { ida, ann, orbits, antennas } = new_class()
    first = Server.questions.move(labeled(ida, "ORB01").id, antennas)
    second = Server.questions.move(labeled(ida, "ORB02").id, antennas)
    expect ann.send(first) fails e and e.kind is :forbidden
    expect anonymous().send(first) fails e and e.kind is :signed_out
    delete_question(ida, "ORB01")
    expect ida.send(first) fails e and e.message == "That question has been deleted."
    delete_group(ida, "ANT")
    expect ida.send(second) fails e and e.message == "That group is no longer in the pool."
    expect labels(ida, orbits) == ["ORB02", "ORB03"]
  })
}

test "moves that race get a number each, and an answer that races them counts" with scenarios {
  play(() => {
    Class { ida, ann, orbits, antennas } = new_class()
    ids = ["ORB01", "ORB02", "ORB01"].map(label => labeled(ida, label).id)
    racing = ids.map(id => ida.new_call(Server.questions.move(id, antennas)))
      + [ann.new_call(Server.practice.answer(next_turn(ann, orbits).ticket, :c))]
    replies = simulate(only: [], () => tasks.map(racing, call => call.send()))
    expect replies.all(it => it.status() == 200)
    expect labels(ida, antennas) == ["ANT01", "ANT02", "ANT03", "ANT04"]
    moved = ann.send(Server.progress.mine()).groups[1].questions
    expect moved.filter(it => it.standing is :halfway).map(it => it.id) == [copy ids[0]]
  })
}

test "pasting a moved question's old label adds a copy, and its new one is skipped" with scenarios {
  play(() => {
    Class { ida, orbits, .. } = new_class()
    _ = move_question(ida, "ORB02", "ANT")
    expect ida.send(Server.importing.add(pasted_pool(["ORB02", "ANT03"]))) == 1
    expect labels(ida, orbits) == ["ORB01", "ORB02", "ORB03"]
    expect labeled(ida, "ANT03").wording.prompt == "ORB 2?"
  })
}

// ## The group's page

test "an instructor moves a question from its group's page, and is told its new label"
    with scenarios, test_tabs {
  play(() => {
    Class { ida, orbits, antennas, .. } = new_class()
    _ = add_group(ida, "DOP", 0)
    tab = ida.open_tab("/pool/{orbits}")
    tab.click("Move ORB02")
    expect tab.texts(css("option")) == ["Choose a group", "ANT: About ANT", "DOP: About DOP"]

    // No group is taken to be the one until it's chosen.
    tab.click("Move")
    expect labels(ida, orbits).size == 3
    tab.type("Move to", "ANT: About ANT")
    tab.set_network(each(:ok, :lost_reply(1), :repeat(5s)))
    tab.click("Move")
    expect becomes_true(30s, () => tab.is_visible("ORB02 is now ANT03."))
    expect tab.texts(css("article .code")) == ["ORB01", "ORB03"] and not tab.is_visible("Move to")

    wait(10s)  // for a repeated request to arrive
    tab.visit("/pool/{antennas}")
    expect tab.texts(css("article .code")) == ["ANT01", "ANT02", "ANT03"]
    expect tab.texts(css("article .prompt")) == ["ANT 1?", "ANT 2?", "ORB 2?"]
  })
}

test "an instructor is told why, if the question or the chosen group goes while they choose"
    with scenarios, test_tabs {
  is_group_deleted = each(false, true)
  play(() => {
    Class { ida, orbits, .. } = new_class()
    _ = add_group(ida, "DOP", 0)
    tab = invited("ivy", :instructor).0.open_tab("/pool/{orbits}")
    tab.click("Move ORB02")
    tab.type("Move to", "ANT: About ANT")
    if is_group_deleted { delete_group(ida, "ANT") } else { delete_question(ida, "ORB02") }

    wait(5s)
    tab.click("Move")
    expect tab.has_text(
      css("dialog"),
      if is_group_deleted {
        "That group is no longer in the pool."
      } else {
        "That question has been deleted."
      },
    )
    expect labels(ida, orbits).has("ORB02") == is_group_deleted
  })
}

test "with only one group, an instructor is told to add another" with scenarios, test_tabs {
  play(() => {
    ida = signed_in("admin")
    tab = ida.open_tab("/pool/{add_group(ida, "ORB", 1)}")
    tab.click("Move ORB01")
    expect tab.has_text(css("dialog"), "There's no other group") and tab.is_disabled("Move")
  })
}

test "an open progress screen and class screen follow a move" with scenarios, test_tabs {
  play(() => {
    Class { ida, ann, .. } = new_class()
    master(ann, ["ORB01", "ORB02"])
    (own, instructors) = (ann.open_tab("/progress"), ida.open_tab("/class"))
    expect figures(own) == ["0 of 2", "1 of 2", "2 of 2"]
    expect instructors.texts(css(".lowest, .highest")) == ["0", "1"]
    _ = move_question(ida, "ORB03", "ANT")
    wait(5s)
    expect figures(own) == ["1 of 2", "1 of 2", "2 of 2"]
    expect instructors.texts(css(".lowest, .highest")) == ["1", "1"]
  })
}

test "an instructor who is editing a question when it's moved can still save it"
    with scenarios, test_tabs {
  meanwhile = each("nothing", "a change", "a deletion")
  play(() => {
    Class { ida, orbits, antennas, .. } = new_class()
    tab = invited("ivy", :instructor).0.open_tab("/pool/{orbits}")
    tab.click("Edit ORB02")
    tab.type("Question", "Mine?")
    _ = move_question(ida, "ORB02", "ANT")
    if meanwhile == "a change" { reword(ida, "ANT03", wording("Theirs?")) }
    if meanwhile == "a deletion" { delete_question(ida, "ANT03") }
    wait(5s)
    tab.click("Save")
    expect tab.is_visible("Save") == (meanwhile != "nothing")
    if meanwhile == "a deletion" {
      expect tab.is_visible("That question has been deleted.") and labels(ida, antennas).size == 2
    } else {
      expect labeled(ida, "ANT03").wording.prompt
        == if meanwhile == "nothing" { "Mine?" } else { "Theirs?" }
    }
  })
}

// ## Practice and rechecks

test "a practice question stays on the screen when it's moved, and her answer counts"
    with scenarios, test_tabs {
  has_chosen_group = each(false, true)
  play(() => {
    Class { ida, ann, orbits, .. } = new_class()
    master(ann, all_five[1..])
    expect answer_next(ann, true) == "ORB01"
    tab = ann.open_tab(if has_chosen_group { "/practice?group={orbits}" } else { "/practice" })
    shown = tab.texts(css("h1, legend, .words"))
    _ = move_question(ida, "ORB01", "ANT")
    wait(5s)
    expect tab.texts(css("h1, legend, .words")) == shown and shown[0] == "ORB01"
    expect tab.texts(css(".group-title")) == ["About ANT"]

    check_answer(tab, "Right")
    expect tab.is_visible("Right twice running. That's mastered.") and scores(ann) == (2, 2)
    expect tab.attribute(css(".pip.current"), "aria-label") == "ANT03: Mastered"
  })
}

test "a recheck's question stays on the screen when it's moved, and her answer confirms it"
    with scenarios, test_tabs {
  play(() => {
    Class { ida, ann, .. } = new_class()
    master(ann, all_five)
    wait(12h)
    tab = ann.open_tab("/recheck")
    _ = move_question(ida, "ANT01", "ORB")
    wait(5s)
    expect tab.texts(css("legend, .group-title")) == ["ANT 1?", "About ORB"]
    check_answer(tab, "Right")
    expect tab.is_visible("Right. That's confirmed.") and confirmed_labels(ann) == ["ORB04"]
  })
}

// ## Mock exams

test "an exam is handed in as usual after a move, and its result outlasts another"
    with scenarios, test_tabs {
  play(() => {
    Class { ida, ann, .. } = sitting_exam()
    tab = ann.open_tab("/exam")
    for label in ["ORB01", "ANT01"] { pick(tab, label, "Right") }
    _ = move_question(ida, "ORB03", "ANT")
    wait(5s)
    expect notices(tab) == ["", ""] and tab.count(css(".alert")) == 0
    tab.click("Hand in")
    expect tab.texts(css("h1")) == ["2 of 2"]

    expect move_question(ida, "ORB01", "ANT") == "ANT04"
    tab.reload()
    expect tab.texts(css("li .code")) == ["ORB01", "ANT01"] and tab.texts(css("h1")) == ["2 of 2"]
  })
}

test "an exam whose questions change places keeps its order and its picks"
    with scenarios, test_tabs {
  play(() => {
    Class { ida, ann, .. } = sitting_exam()
    tab = ann.open_tab("/exam")
    pick(tab, "ORB01", "Right")
    pick(tab, "ANT01", "Way off")
    _ = [move_question(ida, "ORB01", "ANT"), move_question(ida, "ANT01", "ORB")]
    wait(5s)
    expect tab.texts(css("article .code")) == ["ANT03", "ORB04"] and tab.count(css(".alert")) == 0
    expect tab.texts(css(".chosen .words")) == ["Right", "Way off"]
    tab.click("Hand in")
    expect tab.texts(css("h1")) == ["1 of 2"] and tab.texts(css(".missed h2")) == ["ANT 1?"]
  })
}

test "an exam is handed in as usual if a group's only question moves to an empty group"
    with scenarios {
  play(() => {
    (ida, ann) = (signed_in("admin"), joined("ann"))
    _ = [add_group(ida, "ORB", 1), add_group(ida, "ANT", 1), add_group(ida, "DOP", 0)]
    exam = started(ann)
    _ = move_question(ida, "ORB01", "DOP")
    choose(ann, exam, 0, :c)
    expect chosen(ann) == [some(Letter.c), none] and handed_in(ann, exam).points == 1
    expect ann.send(Server.results.review(exam.id)).lines.map(it => it.label) == ["DOP01", "ANT01"]
  })
}

test "an exam that a move has left short of a group keeps all of its picks" with scenarios {
  play(() => {
    Class { ida, ann, .. } = sitting_exam()
    (exam, _) = (current(ann), add_group(ida, "DOP", 0))
    for position in 0..2 { choose(ann, exam, position, :c) }
    (moved, is_on_exam) = each(("ORB01", true), ("ORB03", false))
    _ = move_question(ida, moved, "DOP")
    expect handed_in(ann, exam) fails e and e.message.contains("your exam is short")
    ann.send(Server.exams.top_up(exam.id))
    expect chosen(ann).map(it => it is not none) == [not is_on_exam, true, is_on_exam]
    summary = handed_in(ann, exam)
    expect (summary.points, summary.size) == (2, 3)
  })
}

test "an exam with two questions from one group is updated before it's handed in"
    with scenarios, test_tabs {
  (picked, kept) =
    each((["ANT01", "ANT03"][..], "ANT01"), (["ANT01"][..], "ANT01"), (["ANT03"][..], "ANT03"))
  play(() => {
    Class { ida, ann, .. } = sitting_exam()
    tab = ann.open_tab("/exam")
    _ = move_question(ida, "ORB01", "ANT")
    wait(5s)
    expect tab.texts(css("article .code")) == ["ANT03", "ANT01"] and notices(tab) == ["", ""]
    expect tab.has_text(css(".bar"), "more than one from the same group")
    for label in picked { pick(tab, label, "Right") }
    expect not tab.is_visible("Hand in")
    expect handed_in(ann, current(ann)) fails e and e.message.contains("Update the exam")

    tab.click("Update the exam")
    shown = tab.texts(css("article .code"))
    expect shown.size == 2 and shown[0].starts_with("ORB") and shown[1] == kept
    expect chosen(ann) == [none, some(Letter.c)]
    wait(1s)
    pick(tab, shown[0], "Right")
    tab.click("Hand in")
    expect tab.texts(css("h1")) == ["2 of 2"] and standings(ann).count(it => it is :halfway) == 1
  })
}

test "a student who is sure to pass isn't failed by a move mid-exam" with scenarios {
  play(() => {
    (ida, ann) = (signed_in("admin"), joined("ann"))
    for code in ["ORB", "ANT", "DOP", "LAW", "PWR"] { _ = add_group(ida, code, 1) }
    master(ann, ["ORB01", "ANT01", "DOP01"])
    exam = started(ann)
    for position in 0..3 { choose(ann, exam, position, :c) }

    // Marked as it was drawn, this would be 3 of 5, and a fail.
    _ = move_question(ida, "PWR01", "LAW")
    expect ann.send(Server.progress.mine()).score.outlook is :certain
    expect handed_in(ann, exam) fails e and e.message.contains("Update the exam")
    ann.send(Server.exams.top_up(exam.id))
    expect current(ann).questions.map(it => it.card.label) == ["ORB01", "ANT01", "DOP01", "LAW01"]
    summary = handed_in(ann, exam)
    expect (summary.points, summary.size, summary.is_pass) == (3, 4, true)
  })
}

test "an exam is whole again once its question is moved back" with scenarios {
  play(() => {
    Class { ida, ann, .. } = sitting_exam()
    exam = current(ann)
    for position in 0..2 { choose(ann, exam, position, :c) }
    expect move_question(ida, move_question(ida, "ORB01", "ANT"), "ORB") == "ORB04"
    expect handed_in(ann, exam).points == 2
  })
}

test "updating an exam keeps the answered question, and not one that was reworded after her pick"
    with scenarios, test_tabs {
  picks_again = each(false, true)
  play(() => {
    Class { ida, ann, .. } = sitting_exam()
    tab = ann.open_tab("/exam")
    for label in ["ORB01", "ANT01"] { pick(tab, label, "Right") }
    reword(ida, "ANT01", wording("Reworded?"))
    _ = move_question(ida, "ORB01", "ANT")
    wait(5s)
    expect tab.is_visible("1 of 2 answered")
    if picks_again {
      // The sheet counts this pick at once, though it's still on its way when she updates.
      tab.set_network(:late_request(3s), only: "exams/pick")
      pick(tab, "ANT01", "Right")
    }

    tab.click("Update the exam")
    wait(5s)
    shown = tab.texts(css("article .code"))
    expect shown.size == 2 and shown[1] == if picks_again { "ANT01" } else { "ANT03" }
    expect shown[0] is "ORB02" | "ORB03"
    expect chosen(ann) == [none, some(Letter.c)] and tab.is_visible("1 of 2 answered")
    pick(tab, shown[0], "Right")
    tab.click("Hand in")
    expect tab.texts(css("h1")) == ["2 of 2"]
  })
}

test "of three questions in one group, updating an exam keeps the one that's answered"
    with scenarios {
  play(() => {
    Class { ida, ann, .. } = new_class()
    _ = add_group(ida, "DOP", 1)
    master(ann, ["ORB02", "ORB03", "ANT02"])
    exam = started(ann, :unluckiest)
    for (position, letter) in [(1, Letter.c), (2, :b)] { choose(ann, exam, position, letter) }
    reword(ida, "ANT01", wording("Reworded?"))
    expect ["ORB01", "DOP01"].map(label => move_question(ida, label, "ANT")) == ["ANT03", "ANT04"]

    ann.send(Server.exams.top_up(exam.id))
    [drawn, kept] = current(ann).questions else panic("there are two groups")
    expect drawn.card.label is "ORB02" | "ORB03" and drawn.chosen is none
    expect kept.card.label == "ANT04" and kept.chosen == Letter.b
  })
}
