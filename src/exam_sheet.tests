// Mock exams through the page, from the draw to the hand-in. exams.tests makes the calls directly.
import test_tabs { css }
import server/scenarios { becomes_true, wait }
import ./helpers {
  add_group, add_pool, add_two_groups, choose, delete_question, joined, master, notices, pick,
  reword, signed_in, standings, started, wording,
}
import ./main { play }
import ./questions { Wording }
import ./results

test "a student takes their worst exam, and reads what they missed" with scenarios, test_tabs {
  play(() => {
    ann = joined("ann")
    _ = add_pool(signed_in("admin"))
    master(ann, ["ORB01", "ANT01", "ANT02", "DOP02", "LAW01", "PWR01"])
    tab = ann.open_tab("/exam")
    expect tab.has_text(css(".draws"), "from 1 to 5 of its 5 questions, and need 4 to pass")
    expect tab.has_text(css(".draws"), "mastered 1 of the 5")
    tab.click("Face the worst")
    expect tab.texts(css("article .code")) == ["ORB02", "ANT03", "DOP01", "LAW01", "PWR02"]

    for label in ["ORB02", "ANT03", "LAW01"] { pick(tab, label, "Right") }
    pick(tab, "ANT03", "Way off")
    pick(tab, "PWR02", "Right")
    tab.reload()
    expect tab.texts(css(".chosen .words")) == ["Right", "Way off", "Right", "Right"]
    expect tab.is_visible("4 of 5 answered")
    tab.click("Hand in")
    expect tab.is_visible("Hand in with 1 question unanswered?")
    tab.click("Hand in anyway")

    expect tab.texts(css("h1")) == ["3 of 5"] and tab.is_visible("That's 1 short of a pass.")
    expect tab.texts(css(".missed h2")) == ["ANT 3?", "DOP 1?"]
    expect tab.texts(css(".given")) == ["You answered: Way off", "You left this blank."]
    expect tab.count(css(".right", text: "Right answer: Right")) == 5
  })
}

test "a question that changes during an exam has to be answered again" with scenarios, test_tabs {
  play(() => {
    (ida, ann) = (signed_in("admin"), joined("ann"))
    _ = add_group(ida, "ORB", 1)
    tab = ann.open_tab("/exam")
    tab.click("Draw an exam")
    pick(tab, "ORB01", "Right")
    reword(ida, "ORB01", wording("Reworded?"))
    expect becomes_true(5s, () => tab.has_text(css("article"), "An instructor changed this"))
    expect tab.is_visible("Reworded?") and tab.is_visible("0 of 1 answered")

    wait(1s)
    pick(tab, "ORB01", "Right")
    tab.click("Hand in")
    expect tab.is_visible("That's a pass. It took 1.") and standings(ann) == [:halfway]
  })
}

const read_again = "An instructor changed this question. Read it again."

test "an unanswered question that changes has a notice, until the sheet is left or reloaded"
    with scenarios, test_tabs {
  ending = each("hand in", "leave", "reload")
  play(() => {
    (ida, ann) = (signed_in("admin"), joined("ann"))
    _ = add_two_groups(ida)
    labels = started(ann).questions.map(it => it.card.label)
    tab = ann.open_tab("/exam")
    reword(ida, labels[0], wording("Reworded?"))
    expect becomes_true(5s, () => tab.is_visible("Reworded?"))
    expect notices(tab) == [read_again, ""]

    wait(1s)
    for label in labels { pick(tab, label, "Right") }
    expect notices(tab) == [read_again, ""]
    if ending != "hand in" {
      if ending == "reload" {
        tab.reload()
      } else {
        tab.click("Progress")
        tab.back()
      }

      expect notices(tab) == ["", ""]
    }

    tab.click("Hand in")
    expect tab.texts(css("h1")) == ["2 of 2"]
  })
}

test "a question with a new explanation gets a notice, and can be left blank"
    with scenarios, test_tabs {
  play(() => {
    (ida, ann) = (signed_in("admin"), joined("ann"))
    _ = add_two_groups(ida)
    cards = started(ann).questions.map(it => it.card)
    tab = ann.open_tab("/exam")
    reword(ida, cards[0].label, Wording { ..wording(cards[0].prompt), explanation: "Just so." })
    wait(5s)
    pick(tab, cards[1].label, "Right")
    expect notices(tab) == [read_again, ""]
    tab.click("Hand in")
    tab.click("Hand in anyway")
    expect tab.texts(css("h1")) == ["1 of 2"]
  })
}

test "a question's notice counts its changes, and says if a pick has gone"
    with scenarios, test_tabs {
  play(() => {
    (ida, ann) = (signed_in("admin"), joined("ann"))
    _ = add_group(ida, "ORB", 1)
    choose(ann, started(ann), 0, :c)
    tab = ann.open_tab("/exam")
    reword(ida, "ORB01", wording("Reworded?"))
    wait(5s)
    expect notices(tab) == ["{read_again} Then pick your answer again."]

    pick(tab, "ORB01", "Right")
    reword(ida, "ORB01", wording("Reworded again?"))
    wait(5s)
    expect notices(tab) == [
      "An instructor changed this question 2 times. Read it again. Then pick your answer again.",
    ]
    tab.reload()
    expect notices(tab)
      == ["An instructor changed this after you answered it. Read it, and answer again."]
  })
}

test "a student draws the questions that a change to the pool has left their exam short of"
    with scenarios, test_tabs {
  play(() => {
    (ida, ann) = (signed_in("admin"), joined("ann"))
    (orbits, _) = (add_group(ida, "ORB", 2), add_group(ida, "ANT", 1))
    master(ann, ["ORB01"])
    tab = ann.open_tab("/exam")
    tab.click("Face the worst")
    for label in ["ORB02", "ANT01"] { pick(tab, label, "Right") }

    // A group that already has a question on the exam can gain another.
    ida.send(Server.questions.add(orbits, wording("Another?")))
    wait(5s)
    expect tab.is_visible("Hand in")

    delete_question(ida, "ORB02")
    _ = add_group(ida, "DOP", 1)
    expect becomes_true(5s, () => tab.has_text(css(".bar"), "The pool has changed"))
    tab.click("Draw the missing questions")
    expect tab.texts(css("article .code")) == ["ORB03", "ANT01", "DOP01"]
    expect tab.is_visible("1 of 3 answered")

    wait(1s)
    for label in ["ORB03", "DOP01"] { pick(tab, label, "Right") }
    tab.click("Hand in")
    expect tab.texts(css("h1")) == ["3 of 3"]
  })
}

test "a pick that can't be saved is taken back, and a discarded exam counts for nothing"
    with scenarios, test_tabs {
  play(() => {
    ann = joined("ann")
    _ = add_group(signed_in("admin"), "ORB", 1)
    choose(ann, started(ann), 0, :a)
    tab = ann.open_tab("/exam")
    tab.set_network(:offline)
    pick(tab, "ORB01", "Right")
    expect tab.texts(css(".chosen .words")) == ["Right"]
    wait(1m)
    expect tab.texts(css(".chosen .words")) == ["Wrong"]

    tab.set_network(:ok)
    tab.click("Discard")
    tab.click("Discard it")
    expect becomes_true(15s, () => tab.is_visible("Draw an exam")) and standings(ann) == [:unseen]
  })
}

test "a hand-in that waits behind a pick which fails isn't marked without that pick"
    with scenarios, test_tabs {
  is_reworded = each(false, true)
  play(() => {
    (ida, ann) = (signed_in("admin"), joined("ann"))
    _ = [add_group(ida, "ORB", 1), add_group(ida, "ANT", 1)]
    master(ann, ["ORB01"])
    choose(ann, started(ann), 0, :a)
    tab = ann.open_tab("/exam")
    if is_reworded { pick(tab, "ORB01", "Right") } else { pick(tab, "ANT01", "Right") }

    // Her last pick is refused as being to the old wording, or else is given up on after 30s.
    tab.set_network(:offline)
    if is_reworded { reword(ida, "ANT01", wording("Reworded?")) }
    pick(tab, if is_reworded { "ANT01" } else { "ORB01" }, "Right")
    wait(if is_reworded { 1s } else { 20s })
    expect tab.texts(css(".chosen .words")) == ["Right", "Right"]
    tab.click("Hand in")
    wait(if is_reworded { 2s } else { 25s })
    tab.set_network(:ok)
    wait(1m)
    expect ann.send(Server.results.mine()).is_empty()
    expect tab.has_text(css("body"), "so nothing was handed in")
    expect standings(ann) == [:mastered, :unseen]

    for label in ["ORB01", "ANT01"] { pick(tab, label, "Right") }
    tab.click("Hand in")
    expect tab.texts(css("h1")) == ["2 of 2"]
  })
}

test "a hand-in that waits behind a slow pick is marked with it" with scenarios, test_tabs {
  play(() => {
    ann = joined("ann")
    _ = add_group(signed_in("admin"), "ORB", 1)
    choose(ann, started(ann), 0, :a)
    tab = ann.open_tab("/exam")
    tab.set_network(each(:late_request(5s), :lost_request(1), :lost_reply(1), :offline))
    pick(tab, "ORB01", "Right")
    tab.click("Hand in")
    wait(3s)
    tab.set_network(:ok)
    wait(1m)
    expect tab.texts(css("h1")) == ["1 of 1"] and standings(ann) == [:halfway]
  })
}
