import test_tabs { BrowserTab, css }
import server/scenarios { TestClient, becomes_true, wait }
import ./helpers {
  add_group, add_pool, add_two_groups, all_five, answer_next, Class, figures, id_of, invited,
  joined, master, new_class, recheck_next, signed_in,
}
import ./main { play }
import ./people

// Four of five make a pass. Ann is sure of four, Bo could be lucky, Cy hasn't started, and Di can't
// pass yet. Bo and Di last got ANT02 wrong, and Di did ORB01.
fn add_class(instructor: TestClient) -> List<TestClient> {
  ids = add_pool(instructor)
  (bo, cy, ann, di) = (joined("Bo"), joined("Cy"), joined("Ann"), joined("Di"))
  master(ann, ["ORB01", "ORB02", "DOP01", "DOP02", "LAW01", "PWR01", "PWR02"])
  master(bo, ["ORB01", "ANT01", "DOP01", "LAW01", "PWR01"])
  master(di, ["ANT01", "LAW01", "DOP01", "DOP02"])
  _ = [
    answer_next(bo, false, ids[1]),
    answer_next(di, false, ids[1]),
    answer_next(di, false, ids[0]),
  ]
  [ann, bo, cy, di]
}

test "the roster has each student's scores, and what the class finds hard" with scenarios {
  play(() => {
    ida = signed_in("admin")
    _ = add_class(ida)
    roster = ida.send(Server.roster.everyone())
    expect roster.students.map(
      it => "{it.name} {it.score.lowest} {it.score.highest} {it.score.outlook.name}"
    ) == ["Bo 1 5 possible", "Cy 0 0 out_of_reach", "Ann 4 4 certain", "Di 2 3 out_of_reach"]
    expect roster.groups.map(it => it.student_count) == [1, 0, 2, 3, 1]
    expect roster.most_missed.map(it => "{it.label} {it.student_count}") == ["ANT02 2", "ORB01 1"]
  })
}

test "the roster has each student's latest answer, and only five missed questions" with scenarios {
  play(() => {
    (ida, ann) = (signed_in("admin"), joined("ann"))
    _ = add_group(ida, "ORB", 7)
    for _ in 0..6 { _ = answer_next(ann, false) }
    earlier =
      ida.send(Server.roster.everyone()).students[0].last_answer else panic("she has answered")
    wait(1h)
    _ = answer_next(ann, false)
    roster = ida.send(Server.roster.everyone())
    expect roster.students[0].last_answer is some(latest) and latest - earlier > 1h
    expect roster.most_missed.size == 5
  })
}

test "the class leaves out instructors, invitees and anyone who is disabled" with scenarios {
  play(() => {
    (ida, (_, leaver_id), _) = (signed_in("admin"), invited("ed"), invited("flo", :instructor))
    _ = joined("ann")
    ida.send(Server.people.invite("gus", "gus@example.com", :student))
    ida.send(Server.people.set_disabled(leaver_id, true))
    expect ida.send(Server.roster.everyone()).students.map(it => it.name) == ["ann"]
  })
}

test "a student can't see the class or a classmate, or lower the pass mark" with scenarios {
  play(() => {
    (ann, (_, bo_id)) = (joined("ann"), invited("bo"))
    expect ann.send(Server.roster.everyone()) fails e and e.kind is :forbidden
    expect ann.send(Server.roster.student(bo_id)) fails e and e.kind is :forbidden
    expect ann.send(Server.roster.set_pass_mark(Edit.of(74, 1))) fails e and e.kind is :forbidden
  })
}

// ## Through the page

fn sure_to_pass(tab: BrowserTab) -> List<Text> { tab.texts(css("tr:has(.badge.success) .name")) }

test "an instructor reads who passes, and opens one student" with scenarios, test_tabs {
  play(() => {
    ida = signed_in("admin")
    tab = ida.open_tab("/")
    expect tab.is_visible("Begin with the questions")
    _ = add_class(ida)
    tab.reload()

    expect tab.has_text(css("hgroup"), "A pass is 4 of 5.")
    expect tab.texts(css(".tallies dd")) == ["1", "1", "2", "0"]
    expect tab.texts(css(".name")) == ["Ann", "Di", "Bo", "Cy"]
    expect tab.texts(css("td .badge"))
      == ["Passes on any draw", "Not passing yet", "Depends on the draw", "Not passing yet"]
    expect tab.texts(css(".lowest")) == ["4", "2", "1", "0"]
    expect tab.texts(css(".highest")) == ["4", "3", "5", "0"]
    expect tab.texts(css(".mastered")) == ["7 of 10", "4 of 10", "5 of 10", "0 of 10"]
    expect tab.count(css(".range .sure")) == 7 and tab.count(css(".range .lucky")) == 5
    expect tab.count(css(".range > .pass-mark:nth-child(4)")) == 4
    expect tab.count(css("td time")) == 3 and tab.is_visible("Not started")
    expect tab.texts(css(".group-tallies small"))
      == ["1 of 4", "0 of 4", "2 of 4", "3 of 4", "1 of 4"]
    expect tab.texts(css(".most-missed a")) == ["ANT 2?", "ORB 1?"]
    expect tab.texts(css(".most-missed small"))
      == ["Missed last time by 2 students", "Missed last time by 1 student"]

    tab.click(css("a.student", showing: "Di"))
    expect figures(tab) == ["2 of 5", "3 of 5", "4 of 5"]
  })
}

test "a student who is disabled or made an instructor leaves the class, and returns as she was"
    with scenarios, test_tabs {
  play(() => {
    Class { ida, ann, .. } = new_class()
    master(ann, all_five)
    (tab, id) = (ida.open_tab("/class"), id_of(ida, "ann"))
    for is_away in [true, false] {
      ida.send(Server.people.set_disabled(id, is_away))
      wait(5s)
      expect tab.texts(css(".name, .lowest")) == if is_away { [] } else { ["ann", "2"] }
    }

    for is_away in [true, false] {
      ida.send(Server.people.set_role(id, if is_away { :instructor } else { :student }))
      wait(5s)
      expect tab.texts(css(".name, .lowest")) == if is_away { [] } else { ["ann", "2"] }
    }
  })
}

test "who passes follows the pass mark, and the students' answers" with scenarios, test_tabs {
  play(() => {
    ida = signed_in("admin")
    bo = copy add_class(ida)[1]
    tab = ida.open_tab("/class")
    tab.click("Pass mark: 74%")
    tab.type("Percent", "0")
    tab.click("Save")
    expect tab.is_visible("Enter a whole number from 1 to 100.")
    tab.type("Percent", "40")
    tab.click("Save")
    expect sure_to_pass(tab) == ["Ann", "Di"]

    master(bo, ["PWR02"])
    expect becomes_true(5s, () => sure_to_pass(tab) == ["Ann", "Bo", "Di"])
  })
}

// Ann, Bo and Cy master the whole pool, and 12 hours later confirm one group, both and neither.
fn add_rechecked_class(instructor: TestClient) {
  _ = add_two_groups(instructor)
  students = [(joined("Ann"), 3), (joined("Bo"), 4), (joined("Cy"), 0)]
  for (student, _) in students { master(student, ["ORB01", "ORB02", "ANT01", "ANT02"]) }
  wait(12h)
  for (student, count) in students {
    for _ in 0..count { _ = recheck_next(student, true) }
  }
}

// The confirmed passes that are counted, and the students who are marked as having one.
fn confirmed_passes(tab: BrowserTab) -> List<Text> {
  tab.texts(css(".tallies .confirmed dd, tr:has(.confirmed-pass) .name"))
}

test "an instructor reads and sorts the confirmed scores" with scenarios, test_tabs {
  play(() => {
    ida = signed_in("admin")
    add_rechecked_class(ida)
    tab = ida.open_tab("/class")
    expect tab.texts(css(".name")) == ["Ann", "Bo", "Cy"]
    expect tab.texts(css(".points")) == ["1", "2", "0"] and confirmed_passes(tab) == ["1", "Bo"]
    tab.click("Confirmed")
    expect tab.texts(css(".name")) == ["Cy", "Ann", "Bo"]
    tab.click("Confirmed")
    expect tab.texts(css(".name")) == ["Bo", "Ann", "Cy"]
  })
}

test "a confirmed pass runs out on an open screen, and more days bring it back"
    with scenarios, test_tabs {
  play(() => {
    ida = signed_in("admin")
    add_rechecked_class(ida)
    wait(336h - 1m)
    tab = ida.open_tab("/class")
    expect confirmed_passes(tab) == ["1", "Bo"]
    wait(90s)
    expect confirmed_passes(tab) == ["0"] and tab.texts(css(".lowest")) == ["2", "2", "2"]

    tab.click("Confirmations last 14 days")
    for days in ["2", "91"] {
      tab.type("Days", days)
      tab.click("Save")
      expect tab.is_visible("Enter a whole number from 3 to 90.")
    }

    tab.type("Days", "15")
    tab.click("Save")
    expect confirmed_passes(tab) == ["1", "Bo"] and tab.is_visible("Confirmations last 15 days")
  })
}
