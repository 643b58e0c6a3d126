import calls { Edit }
import test_tabs { BrowserTab, css }
import server/scenarios { becomes_true, wait }
import ./helpers {
  add_group, add_pool, add_two_groups, answer_next, confirmation, confirmed_labels,
  confirmed_scores, delete_question, figures, invited, joined, master, reword, signed_in, wording,
}
import ./main { play }
import ./roster

fn segments(tab: BrowserTab) -> List<Int> {
  ["sure", "lucky", "open"].map(kind => tab.count(css(".segment.{kind}")))
}

test "a student reads their scores, and what each group is worth" with scenarios, test_tabs {
  play(() => {
    ann = joined("ann")
    tab = ann.open_tab("/")
    expect tab.is_visible("No signal yet")
    ids = add_pool(signed_in("admin"))
    master(ann, ["ORB01", "ORB02", "ANT01", "DOP02"])
    _ = [answer_next(ann, true, ids[1]), answer_next(ann, false, ids[1])]
    tab.reload()

    expect figures(tab) == ["1 of 5", "3 of 5", "4 of 5"] and segments(tab) == [1, 2, 2]
    expect tab.has_text(css(".arc .figure"), "1 / 5")

    // A fifth of the way round is 36°, and 150 × cos 36° is 121.35. The pass mark is at four
    // fifths.
    expect tab.count(css(`.satellite[transform^="translate(-121.35"]`)) == 1
    expect tab.count(css(`.pass-mark line[x1^="106.79"]`)) == 1
    expect tab.is_visible("No draw passes yet")
    expect tab.is_visible("Mastering 3 more groups makes every draw a pass.")
    expect tab.texts(css(".worth")) == [
      "Sure point",
      "Depends on the draw",
      "Depends on the draw",
      "Not scoring yet",
      "Not scoring yet",
    ]
    expect tab.texts(css(".left")) == ["All mastered", "2 to go", "1 to go", "1 to go", "2 to go"]
    expect tab.count(css(`.pip.halfway[aria-label="ANT02: Right once"]`)) == 1
    expect tab.count(css(`.pip.missed[aria-label="ANT03: Missed last time"]`)) == 1
    expect tab.texts(css(".nearest .code")) == ["DOP"] and tab.is_visible("Practice DOP, 1 to go")
  })
}

test "a sure pass is taken back on an open screen when a question changes"
    with scenarios, test_tabs {
  play(() => {
    (ida, ann) = (signed_in("admin"), joined("ann"))
    _ = add_pool(ida)
    master(ann, ["ORB01", "ORB02", "DOP01", "DOP02", "LAW01", "PWR01", "PWR02"])
    tab = ann.open_tab("/progress")
    expect tab.is_visible("Every draw is a pass") and segments(tab) == [4, 0, 1]

    reword(ida, "PWR02", wording("Reworded?"))
    expect becomes_true(5s, () => tab.is_visible("Passing depends on the draw"))
    expect figures(tab) == ["3 of 5", "4 of 5", "4 of 5"]
    expect tab.count(css(`.pip.changed[aria-label="PWR02: Changed, so reset"]`)) == 1
  })
}

test "a screen says that the pool has no questions just when it has none"
    with scenarios, test_tabs {
  (orbit_count, antenna_count) = (each(0, 1), each(0, 1))
  play(() => {
    (ida, (ann, ann_id)) = (signed_in("admin"), invited("ann"))
    (orbits, _) = (add_group(ida, "ORB", orbit_count), add_group(ida, "ANT", antenna_count))
    addresses: List<Text> = ["/progress", "/practice", "/practice?group={orbits}", "/exam"]
    for tab in addresses.map(it => ann.open_tab(it)) + [ida.open_tab("/class/{ann_id}")] {
      expect tab.has_text(css("main"), "The pool has no questions")
        == (orbit_count + antenna_count == 0)
    }
  })
}

test "the keyboard can find out which question each dot is" with scenarios, test_tabs {
  play(() => {
    (ida, ann) = (signed_in("admin"), joined("ann"))
    _ = add_group(ida, "ORB", 3)
    delete_question(ida, "ORB02")
    master(ann, ["ORB03"])
    tab = ann.open_tab("/progress")
    tab.press_in("About ORB", "tab")
    expect becomes_true(2s, () => tab.is_visible("ORB01: Not tried yet, ORB03: Mastered"))
  })
}

test "the keyboard can reach every tip" with scenarios, test_tabs {
  play(() => {
    (ida, (ann, ann_id)) = (signed_in("admin"), invited("ann"))
    orbits = add_group(ida, "ORB", 2)
    students: List<Text> = ["/progress", "/practice", "/recheck", "/exam", "/account"]
    instructors: List<Text> = ["/class", "/class/{ann_id}", "/pool", "/pool/{orbits}", "/people"]
    reachable = `a, button, [tabindex="0"], [tabindex="0"][data-tip] *`
    for tab in students.map(it => ann.open_tab(it)) + instructors.map(it => ida.open_tab(it)) {
      expect tab.count(css("[data-tip]:not({reachable})")) == 0
    }
  })
}

// ## Confirming

test "a confirmation dates from its answer, even if mastery came later" with scenarios {
  play(() => {
    (ida, ann) = (signed_in("admin"), joined("ann"))
    expect confirmed_scores(ann) == (0, 0, false)
    _ = add_group(ida, "ORB", 1)
    _ = answer_next(ann, false)
    wait(12h)
    _ = answer_next(ann, true)
    expect confirmed_scores(ann) == (0, 0, false) and confirmed_labels(ann) == []
    wait(1h)
    _ = answer_next(ann, true)
    expect confirmed_scores(ann) == (1, 1, true) and confirmed_labels(ann) == ["ORB01"]
    wait(335h - 1m)
    expect confirmed_labels(ann) == ["ORB01"]
    wait(1m)
    expect confirmed_scores(ann) == (1, 0, false) and confirmed_labels(ann) == []
  })
}

test "the confirmed score counts whole groups, and follows the pass mark and the days"
    with scenarios {
  play(() => {
    (ida, ann) = (signed_in("admin"), joined("ann"))
    _ = [add_two_groups(ida), add_group(ida, "NEW", 0)]
    master(ann, ["ORB01", "ORB02", "ANT01", "ANT02"])
    wait(12h)
    expect [0, 1, 2].map(_ => answer_next(ann, true)) == ["ORB01", "ORB02", "ANT01"]
    expect confirmed_scores(ann) == (2, 1, false)
    _ = ida.send(Server.roster.set_pass_mark(Edit.of(74, 50)))
    wait(72h)
    expect confirmed_scores(ann) == (2, 1, true)
    _ = ida.send(Server.roster.set_confirmation_days(Edit.of(14, 3)))
    expect confirmed_scores(ann) == (2, 0, false)
  })
}

test "a student and an instructor see which questions are confirmed, until that runs out"
    with scenarios, test_tabs {
  play(() => {
    (ida, (ann, ann_id)) = (signed_in("admin"), invited("ann"))
    _ = add_two_groups(ida)
    _ = ida.send(Server.roster.set_pass_mark(Edit.of(74, 50)))
    master(ann, ["ORB01", "ORB02", "ANT01", "ANT02"])
    wait(12h)
    for _ in 0..3 { _ = answer_next(ann, true) }
    wait(336h - 1m)
    tabs = [ann.open_tab("/progress"), ida.open_tab("/class/{ann_id}")]
    for tab in tabs {
      expect confirmation(tab) == ["Confirmed pass", "1 of 2", "4 questions"]
      expect tab.count(css(".pips .confirmed")) == 3
      expect tab.count(css(`.pip.confirmed[aria-label="ANT01: Confirmed"]`)) == 1
      expect tab.count(css(`.pip:not(.confirmed)[aria-label="ANT02: Mastered"]`)) == 1
      expect tab.texts(css(".left")) == ["All confirmed", "All mastered"]
    }

    wait(90s)
    for tab in tabs {
      expect confirmation(tab) == ["No confirmed pass", "0 of 2", "4 questions"]
      expect tab.count(css(".pips .confirmed")) == 0 and figures(tab)[0] == "2 of 2"
    }

    tabs[0].click("Go to the recheck")
    expect tabs[0].texts(css("h1")) == ["ORB01"]
  })
}

test "a hidden tab has caught up with the time once it's shown" with scenarios, test_tabs {
  play(() => {
    ann = joined("ann")
    _ = add_group(signed_in("admin"), "ORB", 1)
    master(ann, ["ORB01"])
    tab = ann.open_tab("/progress")
    expect confirmation(tab)[2] == "0 questions"
    tab.hide()
    wait(12h)
    tab.show()
    expect becomes_true(5s, () => confirmation(tab)[2] == "1 question")
  })
}
