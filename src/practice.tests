import calls { Edit }
import tasks
import test_tabs { css }
import server/scenarios { anonymous, becomes_true, kill, start, wait }
import ./groups { Heading }
import ./helpers {
  add_group, add_two_groups, answer_next, check_answer, delete_group, delete_question, joined,
  labeled, master, next_turn, rename_group, reword, scores, signed_in, standings, wording,
}
import ./main { play }
import ./questions { Wording }

test "practice finishes the nearest group, taking its questions in turn, and then reviews"
    with scenarios {
  play(() => {
    (ida, ann) = (signed_in("admin"), joined("ann"))
    expect ann.send(Server.practice.next(none)) is none
    _ = [add_group(ida, "ORB", 3), add_group(ida, "ANT", 2), add_group(ida, "NEW", 0)]
    expect [true, false, true, true].map(it => answer_next(ann, it))
      == ["ANT01", "ANT02", "ANT01", "ANT02"]
    expect scores(ann) == (0, 1)
    expect answer_next(ann, true) == "ANT02" and scores(ann) == (1, 1)

    for _ in 0..6 { expect answer_next(ann, true).starts_with("ORB") }
    expect scores(ann) == (2, 2)
    expect answer_next(ann, false) == "ANT01" and scores(ann) == (1, 2)
  })
}

test "a student can choose another group, even one that they've mastered" with scenarios {
  play(() => {
    (ida, ann) = (signed_in("admin"), joined("ann"))
    (orbits, antennas) = (add_group(ida, "ORB", 3), add_group(ida, "ANT", 1))
    expect next_turn(ann, orbits).card.label == "ORB01"
    master(ann, ["ANT01"])
    expect next_turn(ann, antennas).card.label == "ANT01"
  })
}

test "changing any part of a question resets it for everyone, even if it's changed back"
    with scenarios {
  play(() => {
    (ida, ann, bo) = (signed_in("admin"), joined("ann"), joined("bo"))
    _ = add_group(ida, "ORB", 2)
    for student in [copy ann, copy bo] { master(student, ["ORB01", "ORB02"]) }
    var changed = wording("ORB 1?")
    match each(0..4) {
      0 => changed.prompt = "Reworded?"
      1 => changed.choices.b = "Still wrong"
      2 => changed.right = :d
      else => changed.explanation = ""
    }

    for new_wording in [changed, wording("ORB 1?")] {
      reword(ida, "ORB01", new_wording)
      expect standings(ann) == [:changed, :mastered] and scores(ann) == (0, 1)
      expect standings(bo) == [:changed, :mastered]
    }

    expect answer_next(ann, true) == "ORB01" and standings(ann) == [:halfway, :mastered]
  })
}

test "saving a question as it was, or renaming its group, resets nothing" with scenarios {
  play(() => {
    (ida, ann) = (signed_in("admin"), joined("ann"))
    _ = add_group(ida, "ORB", 1)
    master(ann, ["ORB01"])
    reword(ida, "ORB01", labeled(ida, "ORB01").wording)
    rename_group(ida, "ORB", Heading { code: "SKY", title: "Sky" })
    expect scores(ann) == (1, 1)
  })
}

test "adding a question reopens its group, and deleting it closes the group again" with scenarios {
  play(() => {
    (ida, ann) = (signed_in("admin"), joined("ann"))
    orbits = add_group(ida, "ORB", 1)
    master(ann, ["ORB01"])
    ida.send(Server.questions.add(orbits, wording("Another?")))
    expect answer_next(ann, false) == "ORB02" and scores(ann) == (0, 1)

    served = next_turn(ann)
    delete_question(ida, "ORB02")
    expect ann.send(Server.practice.answer(served.ticket, :c)) fails e
      and e.message.contains("taken out of the pool")
    expect scores(ann) == (1, 1)
  })
}

test "an answer that races a change never counts toward the new wording" with scenarios {
  play(() => {
    (ida, ann) = (signed_in("admin"), joined("ann"))
    _ = add_group(ida, "ORB", 1)
    seen = labeled(ida, "ORB01")
    changing = Server.questions.change(seen.id, Edit.of(seen.wording, wording("New?")))
    answering = Server.practice.answer(next_turn(ann).ticket, :c)
    replies = simulate(only: [], () => {
      tasks.map_index(2, i => if i == 0 {
        ida.post_call(changing)
      } else {
        ann.post_call(answering)
      })
    })

    was_first = replies[1].status() == 200
    expect standings(ann) == [if was_first { Standing.changed } else { Standing.unseen }]
    expect ann.send(answering) fails e and e.message.starts_with("An instructor has changed")
  })
}

test "one answer counts once, from several tabs at once or again after a restart" with scenarios {
  play(() => {
    ann = joined("ann")
    _ = add_group(signed_in("admin"), "ORB", 1)
    answering = Server.practice.answer(next_turn(ann).ticket, :c)
    expect tasks.map_index(4, _ => ann.post_call(answering)).count(it => it.status() == 200) == 1
    kill()
    start([])
    expect ann.send(answering) fails e and e.message.starts_with("You've already answered")
    expect standings(ann) == [:halfway]
    expect anonymous().send(answering) fails e and e.kind is :signed_out
  })
}

// ## Through the page

test "a student misses a question, masters it, and loses it in review" with scenarios, test_tabs {
  play(() => {
    ann = joined("ann")
    _ = add_group(signed_in("admin"), "ORB", 1)
    tab = ann.open_tab("/")
    tab.click("Practice ORB, 1 to go")
    expect tab.is_visible("ORB 1?") and tab.is_disabled("Check answer")
    for (choice, verdict, lowest) in [
      ("Way off", "Not this time. It takes two right in a row.", 0),
      ("Right", "Right. Once more, and it's mastered.", 0),
      ("Right", "Right twice running. That's mastered.", 1),
      ("Right", "Right, and still mastered.", 1),
      ("Wrong", "Not this time, so it's no longer mastered.", 0),
    ] {
      expect not tab.is_visible("Because of physics.") and tab.count(css(".choice.chosen")) == 0
      check_answer(tab, choice)
      expect tab.is_visible(verdict) and tab.is_visible("Because of physics.")
      expect tab.texts(css(".choice.right .words")) == ["Right"]
      expect tab.texts(css(".choice.chosen .words")) == [choice]
      expect tab.has_text(css(".arc .figure"), "{lowest} / 1")
      wait(1s)
      tab.click("Next question")
    }
  })
}

test "a letter's key chooses what's shown at that letter" with scenarios, test_tabs {
  play(() => {
    ann = joined("ann")
    _ = add_group(signed_in("admin"), "ORB", 2)
    tab = ann.open_tab("/practice")
    for _ in 0..4 {
      position = tab.texts(css(".words")).find("Right") else panic("it isn't offered")
      for key in [Letter.all[position].name, "enter", "enter"] {
        wait(1s)
        tab.press(key)
      }
    }

    expect tab.is_visible("Whole pool mastered") and scores(ann) == (1, 1)
  })
}

test "a student practices the group that they chose, and can switch back"
    with scenarios, test_tabs {
  play(() => {
    (ida, ann) = (signed_in("admin"), joined("ann"))
    _ = [add_group(ida, "ORB", 1), add_group(ida, "ANT", 2)]
    master(ann, ["ORB01"])
    tab = ann.open_tab("/")
    tab.click("About ORB")
    expect tab.is_visible("ORB 1?") and tab.is_visible("Group mastered")
    tab.click("Right")
    tab.click("Switch to ANT, which is nearest completion")
    expect tab.is_visible("ANT 1?") and tab.is_visible("Nearest completion")
    master(ann, ["ANT01"])
    expect becomes_true(5s, () => tab.is_visible("2 on the luckiest draw, and 2 to pass"))
    expect tab.has_text(css(".arc .figure"), "1 / 2")
  })
}

test "a student whose chosen group is emptied is led back to the rest" with scenarios, test_tabs {
  play(() => {
    (ida, ann) = (signed_in("admin"), joined("ann"))
    tab = ann.open_tab("/practice?group={add_two_groups(ida)}")
    for label in ["ORB01", "ORB02"] { delete_question(ida, label) }
    expect becomes_true(5s, () => tab.has_text(css(".arc .figure"), "0 / 1"))
    expect tab.texts(css("legend")) == ["ORB 1?"]

    check_answer(tab, "Right")
    expect tab.has_text(css("body"), "That question has been taken out of the pool")
    expect tab.is_visible("This group has no questions") and standings(ann) == [:unseen, :unseen]
    wait(1s)
    tab.click("Practice the rest of the pool")
    expect tab.is_visible("ANT 1?")
  })
}

test "an answer to the old wording is refused, and the new is shown" with scenarios, test_tabs {
  play(() => {
    (ida, ann) = (signed_in("admin"), joined("ann"))
    _ = add_group(ida, "ORB", 1)
    tab = ann.open_tab("/practice")
    tab.click("Right")
    reword(ida, "ORB01", wording("Reworded?"))
    wait(2s)
    tab.click("Check answer")
    expect tab.has_text(css("body"), "An instructor has changed that question")
    expect tab.is_visible("Reworded?") and tab.count(css("input:checked")) == 0
    expect standings(ann) == [:unseen]
    check_answer(tab, "Right")
    expect standings(ann) == [:halfway]
  })
}

test "a question that changes before she has chosen stays as it was, and her answer is refused"
    with scenarios, test_tabs {
  play(() => {
    (ida, ann) = (signed_in("admin"), joined("ann"))
    _ = add_two_groups(ida)
    tab = ann.open_tab("/practice")
    reword(ida, "ORB01", Wording { ..wording("NOT ORB 1?"), right: :d })
    wait(5s)
    expect tab.texts(css("legend")) == ["ORB 1?"]

    check_answer(tab, "Right")
    expect tab.has_text(css("body"), "An instructor has changed that question")
    expect standings(ann) == [:unseen, :unseen, :unseen, :unseen]
    expect tab.texts(css("legend")) == ["NOT ORB 1?"] and tab.count(css("input:checked")) == 0

    check_answer(tab, "Way off")
    expect tab.is_visible("Right. Once more, and it's mastered.")
    expect standings(ann) == [:halfway, :unseen, :unseen, :unseen]
  })
}

test "a question stays, and her answer counts, when another group becomes the nearest"
    with scenarios, test_tabs {
  play(() => {
    (ida, ann) = (signed_in("admin"), joined("ann"))
    orbits = add_two_groups(ida)
    tab = ann.open_tab("/practice")
    choices = tab.texts(css(".words"))
    ida.send(Server.questions.add(orbits, wording("ORB 3?")))
    wait(5s)
    expect tab.texts(css("legend")) == ["ORB 1?"] and tab.texts(css(".words")) == choices
    expect tab.is_visible("3 to go")

    check_answer(tab, "Right")
    expect standings(ann) == [:halfway, :unseen, :unseen, :unseen, :unseen]
    wait(1s)
    tab.click("Next question")
    expect tab.texts(css("h1")) == ["ANT01"]
  })
}

test "a question stays when its group is deleted, and her answer is refused"
    with scenarios, test_tabs {
  play(() => {
    (ida, ann) = (signed_in("admin"), joined("ann"))
    tab = ann.open_tab("/practice?group={add_two_groups(ida)}")
    delete_group(ida, "ORB")
    wait(5s)
    expect tab.texts(css("legend")) == ["ORB 1?"] and tab.has_text(css(".arc .figure"), "0 / 1")

    check_answer(tab, "Right")
    expect tab.has_text(css("body"), "That question has been taken out of the pool")
    expect tab.texts(css("h1")) == ["That group is no longer in the pool."]
    tab.reload()
    expect tab.texts(css("h1")) == ["That group is no longer in the pool."]
  })
}

test "a question that she has answered in another window stays, but doesn't count again"
    with scenarios, test_tabs {
  play(() => {
    ann = joined("ann")
    _ = add_two_groups(signed_in("admin"))
    tab = ann.open_tab("/practice")
    expect answer_next(ann, true) == "ORB01"
    wait(5s)
    check_answer(tab, "Right")
    expect tab.has_text(css("body"), "You've already answered that question in another window")
    expect tab.texts(css("h1")) == ["ORB02"]
    expect standings(ann) == [:halfway, :unseen, :unseen, :unseen]
  })
}

test "a slow answer doesn't bring its question back once she has changed groups"
    with scenarios, test_tabs {
  play(() => {
    ann = joined("ann")
    orbits = add_two_groups(signed_in("admin"))
    master(ann, ["ANT01"])
    tab = ann.open_tab("/practice?group={orbits}")
    tab.set_network(:late_reply(1500ms))
    check_answer(tab, "Right")
    tab.click("Switch to ANT, which is nearest completion")
    wait(5s)
    expect tab.texts(css("h1")) == ["ANT02"] and tab.count(css("input:checked")) == 0
    tab.back()
    expect tab.texts(css("h1")) == ["ORB02"]
    expect standings(ann) == [:halfway, :unseen, :mastered, :unseen]
  })
}

test "after Back on a slow line, an old wording isn't shown and then replaced"
    with scenarios, test_tabs {
  play(() => {
    (ida, ann) = (signed_in("admin"), joined("ann"))
    _ = add_two_groups(ida)
    tab = ann.open_tab("/practice")
    tab.click("Progress")
    reword(ida, "ORB01", wording("NOT ORB 1?"))
    tab.set_network(:late_reply(3s), only: "practice/next")
    tab.back()
    expect not tab.is_visible("ORB 1?")
    expect becomes_true(5s, () => tab.is_visible("NOT ORB 1?"))
  })
}

test "an answer counts once, whatever the network does" with scenarios, test_tabs {
  play(() => {
    ann = joined("ann")
    _ = add_group(signed_in("admin"), "ORB", 1)
    tab = ann.open_tab("/practice")
    tab.set_network(each(:lost_request(1), :lost_reply(1), :repeat(5s)))
    check_answer(tab, "Right")
    wait(45s)
    expect tab.is_visible("Right. Once more, and it's mastered.") and standings(ann) == [:halfway]
  })
}
