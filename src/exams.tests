import calls { Edit }
import tasks
import server/scenarios { TestClient, kill }
import ./helpers {
  add_group, add_pool, choose, chosen, Class, current, delete_question, handed_in, joined, labeled,
  master, reword, signed_in, sitting_exam, standings, started, wording,
}
import ./main { play }
import ./progress
import ./questions { Wording }
import ./results

// The labels that turn up in 20 draws, each of which has to take one question from each group.
fn labels_drawn(student: TestClient, draw: Draw) -> List<Text> {
  var seen = List<Text>()
  for _ in 0..20 {
    exam = started(student, draw)
    labels = exam.questions.map(it => it.card.label)
    expect labels.map(it => Text(it.first_bytes(3))) == ["ORB", "ANT", "DOP", "LAW", "PWR"]
    seen.extend(labels.filter(label => not seen.has(label)))
    student.send(Server.exams.discard(exam.id))
  }

  seen.sorted()
}

test "a random draw can take any question, and the unluckiest avoids mastered ones" with scenarios {
  play(() => {
    ann = joined("ann")
    expect started(ann) fails e and e.message == "The pool has no questions yet."
    _ = add_pool(signed_in("admin"))
    master(ann, ["ORB01", "ANT02", "DOP01", "DOP02", "PWR02"])
    expect labels_drawn(ann, :random).size == 10
    expect labels_drawn(ann, :unluckiest)
      == ["ANT01", "ANT03", "DOP01", "DOP02", "LAW01", "ORB02", "PWR01"]
  })
}

test "picks outlast a restart, and count toward mastery once, at the hand-in" with scenarios {
  play(() => {
    (ida, ann) = (signed_in("admin"), joined("ann"))
    for code in ["ORB", "ANT", "DOP"] { _ = add_group(ida, code, 1) }
    master(ann, ["ANT01", "DOP01"])
    exam = started(ann)
    for (position, letter) in [(0, Letter.a), (0, :c), (0, :c), (1, :b)] {
      choose(ann, exam, position, letter)
    }

    kill()
    scenarios.start([])
    expect started(ann) fails e and e.message == "You already have an exam under way."
    expect chosen(ann) == [some(Letter.c), some(Letter.b), none]
    expect standings(ann) == [:unseen, :mastered, :mastered]

    handing_in = Server.exams.hand_in(exam.id, chosen(ann))
    replies = tasks.map_index(3, _ => ann.post_call(handing_in))
    expect replies.count(it => it.status() == 200) == 1
    expect standings(ann) == [:halfway, :missed, :mastered]
    expect ann.send(Server.results.mine()).map(it => (it.points, it.size, it.is_pass))
      == [(1, 3, false)]
    expect choose(ann, exam, 2, :c) fails e and e.message.starts_with("That exam is over.")
  })
}

test "an exam is marked once, even if the server crashes or its disk fails" with scenarios {
  set_time_limit(2m)
  play(() => {
    ann = joined("ann")
    _ = add_group(signed_in("admin"), "ORB", 1)
    exam = started(ann)
    choose(ann, exam, 0, :c)
    same_call = ann.with_header("idempotency-key", "hand-in")
    handing_in = Server.exams.hand_in(exam.id, chosen(ann))
    _ = simulate(() => same_call.post_call(handing_in))
    same_call.send(handing_in)
    expect standings(ann) == [:halfway] and ann.send(Server.results.mine()).size == 1
  })
}

test "a pick for the old wording is refused, whether it's made before the change or after"
    with scenarios {
  play(() => {
    (ida, ann) = (signed_in("admin"), joined("ann"))
    _ = [add_group(ida, "ORB", 1), add_group(ida, "ANT", 1)]
    exam = started(ann)
    for position in 0..2 { choose(ann, exam, position, :c) }
    reword(ida, "ANT01", wording("Reworded?"))
    expect choose(ann, exam, 1, :c) fails e and e.message.starts_with("An instructor has changed")
    expect handed_in(ann, exam) fails e and e.message.contains("changed question 2 since")
    expect standings(ann) == [:unseen, :unseen]

    choose(ann, current(ann), 1, :c)
    expect handed_in(ann, exam).is_pass and standings(ann) == [:halfway, :halfway]
  })
}

test "a hand-in is refused for a missing question first, and then for a changed one"
    with scenarios {
  play(() => {
    Class { ida, ann, .. } = sitting_exam()
    exam = current(ann)
    choose(ann, exam, 0, :c)
    reword(ida, "ORB01", wording("Reworded?"))
    _ = add_group(ida, "DOP", 1)
    expect handed_in(ann, exam) fails e and e.message.contains("your exam is short")
    ann.send(Server.exams.top_up(exam.id))
    expect handed_in(ann, exam) fails e and e.message.contains("changed question 1 since")

    choose(ann, current(ann), 0, :c)
    summary = handed_in(ann, exam)
    expect (summary.points, summary.size) == (1, 3)
  })
}

test "a hand-in that races a change is marked by the old key, or refused whole" with scenarios {
  play(() => {
    (ida, ann) = (signed_in("admin"), joined("ann"))
    _ = [add_group(ida, "ORB", 1), add_group(ida, "ANT", 1)]
    (exam, seen) = (started(ann), labeled(ida, "ANT01"))
    for position in 0..2 { choose(ann, exam, position, :c) }
    rekeyed = Wording { ..seen.wording, right: :d }
    racing = [
      ida.new_call(Server.questions.change(seen.id, Edit.of(seen.wording, rekeyed))),
      ann.new_call(Server.exams.hand_in(exam.id, chosen(ann))),
    ]

    replies = simulate(only: [], () => tasks.map(racing, call => call.send()))
    expect replies[0].status() == 200
    points = ann.send(Server.results.mine()).map(it => it.points)
    if replies[1].status() == 200 {
      expect standings(ann) == [:halfway, :changed] and points == [2]
    } else {
      expect replies[1].contains("changed question 2 since")
      expect standings(ann) == [:unseen, :unseen] and points.is_empty()
    }
  })
}

test "a group's last question drops off an open exam when it's deleted, but stays in a result"
    with scenarios {
  play(() => {
    (ida, ann, bo) = (signed_in("admin"), joined("ann"), joined("bo"))
    _ = [add_group(ida, "ORB", 1), add_group(ida, "ANT", 1)]
    (exam, bos_exam) = (started(ann), started(bo))
    for position in 0..2 { choose(ann, exam, position, :c) }
    delete_question(ida, "ORB01")
    summary = handed_in(ann, exam)
    expect (summary.points, summary.size, summary.needed) == (1, 1, 1)

    delete_question(ida, "ANT01")
    expect ann.send(Server.results.review(exam.id)).lines.map(it => it.prompt) == ["ANT 1?"]
    expect handed_in(bo, bos_exam) fails e and e.message.contains("have left the pool")
  })
}

test "a student who is sure to pass isn't failed by a question that's deleted mid-exam"
    with scenarios {
  play(() => {
    (ida, ann) = (signed_in("admin"), joined("ann"))
    for (code, size) in [("ORB", 2), ("ANT", 1), ("DOP", 1), ("LAW", 1)] {
      _ = add_group(ida, code, size)
    }

    master(ann, ["ORB01", "ORB02", "ANT01", "DOP01"])
    exam = started(ann)
    for position in 0..3 { choose(ann, exam, position, :c) }
    delete_question(ida, exam.questions[0].card.label)
    expect ann.send(Server.progress.mine()).score.outlook is :certain
    expect handed_in(ann, exam) fails e and e.message.contains("your exam is short")

    ann.send(Server.exams.top_up(exam.id))
    expect chosen(ann) == [none, some(Letter.c), some(Letter.c), none]
    choose(ann, current(ann), 0, :c)
    summary = handed_in(ann, exam)
    expect (summary.points, summary.size, summary.is_pass) == (3, 4, true)
  })
}

test "nobody can work on or read someone else's exam" with scenarios {
  play(() => {
    (ida, ann, bo) = (signed_in("admin"), joined("ann"), joined("bo"))
    _ = add_group(ida, "ORB", 1)
    (exam, other) = (started(ann), if each(true, false) { bo } else { ida })
    _ = started(other)
    expect choose(other, exam, 0, :a) fails e and e.kind is :not_found
    expect other.send(Server.exams.top_up(exam.id)) fails e and e.kind is :not_found
    expect other.send(Server.exams.discard(exam.id)) fails e and e.kind is :not_found
    expect handed_in(other, exam) fails e and e.kind is :not_found
    _ = handed_in(ann, exam)
    expect other.send(Server.results.review(exam.id)) fails e and e.kind is :not_found
  })
}
