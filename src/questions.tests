import test_tabs { css }
import server/scenarios
import ./groups
import ./helpers {
  add_group, delete_group, delete_question, joined, labeled, labels, reword, signed_in, wording,
}
import ./main { play }

test "a question keeps its label when an earlier one is deleted" with scenarios {
  play(() => {
    ida = signed_in("admin")
    orbits = add_group(ida, "orb", 3)
    delete_question(ida, "ORB02")
    ida.send(Server.questions.add(orbits, wording("Another?")))
    expect labels(ida, orbits) == ["ORB01", "ORB03", "ORB04"]
  })
}

test "a question can't have the same choice twice" with scenarios {
  play(() => {
    ida = signed_in("admin")
    orbits = add_group(ida, "ORB", 1)
    var repeated = wording("Which?")
    repeated.choices.d = " Right "
    message = "Two of the choices are the same."
    expect ida.send(Server.questions.add(orbits, repeated)) fails e and e.message == message
    expect reword(ida, "ORB01", repeated) fails e and e.message == message
  })
}

test "an instructor whose screen is behind can't undo another's work" with scenarios {
  play(() => {
    ida = signed_in("admin")
    orbits = add_group(ida, "ORB", 1)
    (question, group) = (labeled(ida, "ORB01"), copy ida.send(Server.groups.list())[0])
    reword(ida, "ORB01", wording("Better?"))
    ida.send(Server.questions.add(orbits, wording("Another?")))

    late_edit = Server.questions.change(question.id, Edit.of(question.wording, wording("Worse?")))
    expect ida.send(late_edit) fails e and e.code == "changed_elsewhere"
    expect ida.send(Server.questions.delete(Seen.of(question))) fails e
      and e.code == "changed_elsewhere"
    expect ida.send(Server.groups.delete(Seen.of(group))) fails e and e.code == "changed_elsewhere"
    expect labeled(ida, "ORB01").wording.prompt == "Better?"
  })
}

test "a deleted group takes its own questions with it, and takes no more" with scenarios {
  play(() => {
    ida = signed_in("admin")
    (orbits, antennas) = (add_group(ida, "ORB", 2), add_group(ida, "ANT", 1))
    delete_group(ida, "ORB")
    expect labels(ida, antennas) == ["ANT01"]
    expect ida.send(Server.questions.add(orbits, wording("Late?"))) fails e
      and e.message == "That group is no longer in the pool."
  })
}

test "a student can't read, add, change or delete a question" with scenarios {
  play(() => {
    (ida, ann) = (signed_in("admin"), joined("ann"))
    (orbits, seen) = (add_group(ida, "ORB", 1), labeled(ida, "ORB01"))
    changing = Server.questions.change(seen.id, Edit.of(seen.wording, wording("Easy?")))
    expect ann.send(Server.questions.in_group(orbits)) fails e and e.kind is :forbidden
    expect ann.send(Server.questions.add(orbits, wording("Easy?"))) fails e and e.kind is :forbidden
    expect ann.send(changing) fails e and e.kind is :forbidden
    expect ann.send(Server.questions.delete(Seen.of(seen))) fails e and e.kind is :forbidden
  })
}

// ## Through the page

test "an instructor writes a question, changes its answer, and deletes it"
    with scenarios, test_tabs {
  play(() => {
    ida = signed_in("admin")
    tab = ida.open_tab("/pool/{add_group(ida, "ORB", 0)}")
    expect tab.is_visible("No questions yet")
    tab.click("Add a question")
    tab.type("Question", "What is a LEO?")
    for (letter, text) in [("A", "Lunar"), ("B", "Low"), ("C", "Long"), ("D", "Lost")] {
      tab.type("Choice {letter}", text)
    }

    // No choice is taken to be the right one until it's chosen.
    tab.click("Add the question")
    expect tab.count(css("article")) == 0
    tab.type("Right answer", "Choice C")
    tab.click("Add the question")
    expect tab.value("Question") == ""
    tab.click("Close")
    expect tab.texts(css(".options li")) == ["Lunar", "Low", "Long", "Lost"]
    expect tab.texts(css(".options .right")) == ["Long"]

    tab.click("Edit ORB01")
    tab.type("Right answer", "Choice B")
    tab.click("Save")
    expect tab.texts(css(".options .right")) == ["Low"]

    tab.click("Delete ORB01")
    tab.click("Delete")
    expect tab.is_visible("No questions yet")
  })
}
