import calls { Edit }
import test_tabs { css }
import server/scenarios
import ./helpers { add_group, add_pool, choose, handed_in, joined, signed_in, started }
import ./main { play }
import ./results
import ./roster

test "a result keeps the pass mark that was set when it was handed in" with scenarios {
  play(() => {
    (ida, ann) = (signed_in("admin"), joined("ann"))
    _ = add_pool(ida)
    exam = started(ann)
    _ = ida.send(Server.roster.set_pass_mark(Edit.of(74, 40)))
    expect handed_in(ann, exam).needed == 2
    _ = ida.send(Server.roster.set_pass_mark(Edit.of(40, 100)))
    expect ann.send(Server.results.review(exam.id)).summary.needed == 2
  })
}

test "a student's latest 20 results are kept, newest first" with scenarios {
  play(() => {
    ann = joined("ann")
    _ = add_group(signed_in("admin"), "ORB", 1)
    ids = List.filled_by(22, _ => handed_in(ann, started(ann)).id)
    expect ann.send(Server.results.mine()).map(it => it.id) == ids[2..].reversed()
  })
}

test "a student and their instructor see the same results" with scenarios, test_tabs {
  play(() => {
    (ida, ann) = (signed_in("admin"), joined("ann"))
    _ = [add_group(ida, "ORB", 1), add_group(ida, "ANT", 1)]
    for (draw, right_count) in [(Draw.random, 1), (:unluckiest, 2)] {
      exam = started(ann, draw)
      for position in 0..right_count { choose(ann, exam, position, :c) }
      _ = handed_in(ann, exam)
    }

    (own, instructors) = (ann.open_tab("/exam"), ida.open_tab("/class"))
    instructors.click(css("a.student"))
    for tab in [own, instructors] {
      expect tab.texts(css("td .points")) == ["2 of 2", "1 of 2"]
      expect tab.texts(css("td .badge")) == ["Passed", "Not passed"]
      expect tab.has_text(css("tr:has(.badge.success)"), "Unluckiest draw")
    }
  })
}
