// Moving a question to another group, and what that does to everyone else.
import calls { Seen }
import tasks
import server/scenarios { TestClient, anonymous, kill, start, wait }
import ./account { joined, signed_in }
import ./importing { pasted }
import ./main { play }
import ./practice { master, next_turn, scores }
import ./progress { confirmed_labels, confirmed_scores }
import ./questions { add_group, delete_question, labeled, labels, move_question }
import ./recheck { next_due_in, recheck_next }
import ./groups
import ./roster

const all_five: [Str] = ["ORB01", "ORB02", "ORB03", "ANT01", "ANT02"]

// Ida is the instructor, and Ann is a student. `orbits` and `antennas` are the groups' ids.
data Class { ida: TestClient, ann: TestClient, orbits: Text, antennas: Text }

// The pool has `all_five`, so a pass is 2 of 2.
fn new_class() -> Class {
  (ida, ann) = (signed_in("admin"), joined("ann"))
  Class { ida, ann, orbits: add_group(ida, "ORB", 3), antennas: add_group(ida, "ANT", 2) }
}

test "a moved question takes the number after the highest, and keeps its wording" with scenarios {
  play(() => {
    Class { ida, orbits, antennas, .. } = new_class()
    before = labeled(ida, "ORB02")
    expect move_question(ida, "ORB02", "ANT") == "ANT03" and labeled(ida, "ANT03") == before
    expect labels(ida, orbits) == ["ORB01", "ORB03"]
    expect move_question(ida, "ANT03", "ANT") == "ANT03"
    expect move_question(ida, "ANT01", "ANT") == "ANT01"
    expect labels(ida, antennas) == ["ANT01", "ANT02", "ANT03"]
    expect move_question(ida, "ANT03", "ORB") == "ORB04" and labeled(ida, "ORB04") == before
  })
}

test "scores, practice and the roster count a moved question in its new group" with scenarios {
  play(() => {
    Class { ida, ann, .. } = new_class()
    master(ann, ["ORB01", "ORB02"])
    expect scores(ann) == (0, 1) and next_turn(ann).card.label == "ORB03"
    _ = move_question(ida, "ORB03", "ANT")
    expect scores(ann) == (1, 1) and next_turn(ann).card.label == "ANT01"
    listed = ida.send(Server.roster.everyone())
    expect listed.students.map(it => (it.score.lowest, it.score.highest)) == [(1, 1)]
    expect listed.groups.map(it => it.student_count) == [1, 0]
  })
}

test "a moved question stays mastered and confirmed, and falls due when it would have"
    with scenarios {
  play(() => {
    Class { ida, ann, .. } = new_class()
    master(ann, all_five)
    wait(12h)
    for _ in all_five { _ = recheck_next(ann, true) }
    wait(1h)
    expect move_question(ida, "ORB01", "ANT") == "ANT03"
    if each(false, true) {
      kill()
      start([])
    }

    expect confirmed_labels(ann) == ["ORB02", "ORB03", "ANT01", "ANT02", "ANT03"]
    expect confirmed_scores(ann) == (2, 2, true) and next_due_in(ann) == 300h - 13h
    wait(300h - 13h)
    expect all_five.map(_ => recheck_next(ann, true))
      == ["ORB02", "ORB03", "ANT01", "ANT02", "ANT03"]
  })
}

// The lowest score, what a pass takes, and the exam's size.
fn pass_figures(student: TestClient) -> (Int, Int, Int) {
  score = student.send(Server.progress.mine()).score
  (score.lowest, score.needed, score.size)
}

test "a move can put a group on the exam, and take it off again" with scenarios {
  play(() => {
    Class { ida, ann, .. } = new_class()
    master(ann, all_five)
    _ = add_group(ida, "DOP", 0)
    expect move_question(ida, "ORB03", "DOP") == "DOP01" and pass_figures(ann) == (3, 3, 3)
    expect move_question(ida, "DOP01", "ANT") == "ANT03" and pass_figures(ann) == (2, 2, 2)
    expect ida.send(Server.groups.list()).map(it => it.question_count) == [2, 3, 0]
  })
}

test "a move is refused from anyone but an instructor, or if its question or group has gone"
    with scenarios {
  play(() => {
    Class { ida, ann, orbits, antennas } = new_class()
    first = Server.questions.move(labeled(ida, "ORB01").id, antennas)
    second = Server.questions.move(labeled(ida, "ORB02").id, antennas)
    expect ann.send(first) fails e and e.kind is :forbidden
    expect anonymous().send(first) fails e and e.kind is :signed_out
    delete_question(ida, "ORB01")
    expect ida.send(first) fails e and e.message == "That question has been deleted."
    ida.send(Server.groups.delete(Seen.of(ida.send(Server.groups.list())[1])))
    expect ida.send(second) fails e and e.message == "That group is no longer in the pool."
    expect labels(ida, orbits) == ["ORB02", "ORB03"]
  })
}

test "moves that race get a number each, and an answer that races them counts" with scenarios {
  play(() => {
    Class { ida, ann, orbits, antennas } = new_class()
    ids = ["ORB01", "ORB02", "ORB01"].map(label => labeled(ida, label).id)
    racing = ids.map(id => ida.new_call(Server.questions.move(id, antennas)))
      + [ann.new_call(Server.practice.answer(next_turn(ann, orbits).ticket, :c))]
    replies = simulate(only: [], () => tasks.map(racing, call => call.send()))
    expect replies.all(it => it.status() == 200)
    expect labels(ida, antennas) == ["ANT01", "ANT02", "ANT03", "ANT04"]
    moved = ann.send(Server.progress.mine()).groups[1].questions
    expect moved.filter(it => it.standing is :halfway).map(it => it.id) == [copy ids[0]]
  })
}

test "pasting a moved question's old label adds a copy, and its new one is skipped" with scenarios {
  play(() => {
    Class { ida, orbits, .. } = new_class()
    _ = move_question(ida, "ORB02", "ANT")
    expect ida.send(Server.importing.add(pasted(["ORB02", "ANT03"]))) == 1
    expect labels(ida, orbits) == ["ORB01", "ORB02", "ORB03"]
    expect labeled(ida, "ANT03").wording.prompt == "ORB 2?"
  })
}
