import test_tabs { BrowserTab, css }
import server/scenarios { wait }
import ./account { joined, signed_in }
import ./main { play }
import ./moving { Class, new_class }
import ./people { invited }
import ./practice { answer_next, master, standings }
import ./questions { add_group, delete_question, labels, move_question, wording }

test "an instructor adds groups, but can't use a code twice" with scenarios, test_tabs {
  play(() => {
    tab = signed_in("admin").open_tab("/pool")
    expect tab.is_visible("The pool is empty")
    for (code, title) in [("ORB", "Orbits"), ("ANT", "Antennas"), ("orb", "Orbs")] {
      tab.visit("/pool")
      tab.click("Add a group")
      tab.type("Code", code)
      tab.type("Topic", title)
      tab.click("Add the group")
    }

    expect tab.is_visible("ORB is already the code of “Orbits”.")
    tab.click("Cancel")
    expect tab.texts(css(".group-title")) == ["Orbits", "Antennas"]
  })
}

test "an instructor renames a group, and deletes another" with scenarios, test_tabs {
  play(() => {
    ida = signed_in("admin")
    _ = [add_group(ida, "ORB", 2), add_group(ida, "ANT", 1), add_group(ida, "NEW", 0)]
    tab = ida.open_tab("/pool")
    expect tab.texts(css("li small"))
      == ["2 questions", "1 question", "No questions yet, so it isn't on the exam"]

    tab.click("Rename ANT")
    tab.type("Topic", "Antennas")
    tab.click("Save")
    tab.click("Delete ORB")
    expect tab.has_text(css("dialog"), "Its 2 questions will be deleted too")
    tab.click("Delete")
    expect tab.texts(css(".group-title")) == ["Antennas", "About NEW"]
  })
}

test "a student can't add, rename or delete a group" with scenarios {
  play(() => {
    (ida, ann, sky) = (signed_in("admin"), joined("ann"), Heading { code: "SKY", title: "Sky" })
    _ = add_group(ida, "ORB", 1)
    seen = copy ida.send(Server.groups.list())[0]
    renaming = Server.groups.rename(seen.id, Edit.of(seen.heading, sky))
    expect ann.send(Server.groups.add(sky)) fails e and e.kind is :forbidden
    expect ann.send(renaming) fails e and e.kind is :forbidden
    expect ann.send(Server.groups.delete(Seen.of(seen))) fails e and e.kind is :forbidden
  })
}

// ## Deleting a group that changes meanwhile

// Ivy presses Delete on ANT, and `meanwhile` happens before she confirms.
fn deleting_antennas(attention: Str, meanwhile: fn()) -> BrowserTab {
  tab = invited("ivy", :instructor).0.open_tab("/pool")
  tab.click("Delete ANT")
  if attention == "hidden" { tab.hide() }
  if attention == "offline" { tab.set_network(:offline) }
  wait(1m)
  meanwhile()
  if attention == "hidden" { tab.show() }
  if attention == "offline" { tab.set_network(:ok) }
  wait(1m)
  tab.click("Delete")
  tab
}

fn says_it_changed(tab: BrowserTab) -> Bool { tab.has_text(css("body"), "changed") }

test "a group isn't deleted once it has traded a question, until she's asked again"
    with scenarios, test_tabs {
  attention = each("hidden", "offline", "watching")
  play(() => {
    Class { ida, ann, orbits, antennas } = new_class()
    master(ann, ["ORB01"])
    tab = deleting_antennas(attention, () => {
      _ = [move_question(ida, "ORB01", "ANT"), move_question(ida, "ANT01", "ORB")]
    })

    expect says_it_changed(tab)
    expect labels(ida, orbits) + labels(ida, antennas)
      == ["ORB02", "ORB03", "ORB04", "ANT02", "ANT03"]
    expect standings(ann).find(:mastered) == 4

    wait(1s)
    tab.click("Delete ANT")
    tab.click("Delete")
    expect tab.texts(css(".group-title")) == ["About ORB"]
    expect labels(ida, orbits) == ["ORB02", "ORB03", "ORB04"] and standings(ann).size == 3
  })
}

test "nor once a new question has taken another's label" with scenarios, test_tabs {
  attention = each("hidden", "offline", "watching")
  play(() => {
    Class { ida, antennas, .. } = new_class()
    tab = deleting_antennas(attention, () => {
      delete_question(ida, "ANT02")
      ida.send(Server.questions.add(antennas, wording("New?")))
    })

    expect says_it_changed(tab) and labels(ida, antennas) == ["ANT01", "ANT02"]
  })
}

test "a student's answer doesn't stop a group from being deleted" with scenarios, test_tabs {
  attention = each("hidden", "offline", "watching")
  play(() => {
    Class { ann, antennas, .. } = new_class()
    tab = deleting_antennas(attention, () => { expect answer_next(ann, true, antennas) == "ANT01" })
    expect not says_it_changed(tab) and tab.texts(css(".group-title")) == ["About ORB"]
  })
}
