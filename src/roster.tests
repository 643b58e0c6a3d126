import server/scenarios { TestClient }
import ./account { joined, signed_in }
import ./main { play }
import ./people { invited }
import ./practice { answer_next, master }
import ./progress { add_pool }

// Four of five make a pass. Ann is sure of four, Bo could be lucky, Cy hasn't started, and Di can't
// pass yet. Bo and Di last got ANT02 wrong, and Di did ORB01.
fn add_class(instructor: TestClient) -> List<TestClient> {
  ids = add_pool(instructor)
  (bo, cy, ann, di) = (joined("Bo"), joined("Cy"), joined("Ann"), joined("Di"))
  master(ann, ["ORB01", "ORB02", "DOP01", "DOP02", "LAW01", "PWR01", "PWR02"])
  master(bo, ["ORB01", "ANT01", "DOP01", "LAW01", "PWR01"])
  master(di, ["ANT01", "LAW01", "DOP01", "DOP02"])
  _ = [
    answer_next(bo, false, ids[1]),
    answer_next(di, false, ids[1]),
    answer_next(di, false, ids[0]),
  ]
  [ann, bo, cy, di]
}

test "the roster has each student's scores, and what the class finds hard" with scenarios {
  play(() => {
    ida = signed_in("admin")
    _ = add_class(ida)
    roster = ida.send(Server.roster.everyone())
    expect roster.students.map(
      it => "{it.name} {it.score.lowest} {it.score.highest} {it.score.outlook.name}"
    ) == ["Bo 1 5 possible", "Cy 0 0 out_of_reach", "Ann 4 4 certain", "Di 2 3 out_of_reach"]
    expect roster.groups.map(it => it.student_count) == [1, 0, 2, 3, 1]
    expect roster.most_missed.map(it => "{it.label} {it.student_count}") == ["ANT02 2", "ORB01 1"]
  })
}

test "the class leaves out instructors, invitees and anyone who is disabled" with scenarios {
  play(() => {
    (ida, (_, leaver_id), _) = (signed_in("admin"), invited("ed"), invited("flo", :instructor))
    _ = joined("ann")
    ida.send(Server.people.invite("gus", "gus@example.com", :student))
    ida.send(Server.people.set_disabled(leaver_id, true))
    expect ida.send(Server.roster.everyone()).students.map(it => it.name) == ["ann"]
  })
}

test "a student can't see the class or a classmate, or lower the pass mark" with scenarios {
  play(() => {
    (ann, (_, bo_id)) = (joined("ann"), invited("bo"))
    expect ann.send(Server.roster.everyone()) fails e and e.kind is :forbidden
    expect ann.send(Server.roster.student(bo_id)) fails e and e.kind is :forbidden
    expect ann.send(Server.roster.set_pass_mark(Edit.of(74, 1))) fails e and e.kind is :forbidden
  })
}
