import test_tabs { css }
import server/scenarios
import ./account { joined, signed_in }
import ./main { play }
import ./questions { add_group }

test "an instructor adds groups, but can't use a code twice" with scenarios, test_tabs {
  play(() => {
    tab = signed_in("admin").open_tab("/pool")
    expect tab.is_visible("The pool is empty")
    for (code, title) in [("ORB", "Orbits"), ("ANT", "Antennas"), ("orb", "Orbs")] {
      tab.visit("/pool")
      tab.click("Add a group")
      tab.type("Code", code)
      tab.type("Topic", title)
      tab.click("Add the group")
    }

    expect tab.is_visible("ORB is already the code of “Orbits”.")
    tab.click("Cancel")
    expect tab.texts(css(".group-title")) == ["Orbits", "Antennas"]
  })
}

test "an instructor renames a group, and deletes another" with scenarios, test_tabs {
  play(() => {
    ida = signed_in("admin")
    _ = [add_group(ida, "ORB", 2), add_group(ida, "ANT", 1), add_group(ida, "NEW", 0)]
    tab = ida.open_tab("/pool")
    expect tab.texts(css("li small"))
      == ["2 questions", "1 question", "No questions yet, so it isn't on the exam"]

    tab.click("Rename ANT")
    tab.type("Topic", "Antennas")
    tab.click("Save")
    tab.click("Delete ORB")
    expect tab.has_text(css("dialog"), "Its 2 questions will be deleted too")
    tab.click("Delete")
    expect tab.texts(css(".group-title")) == ["Antennas", "About NEW"]
  })
}

test "a student can't add, rename or delete a group" with scenarios {
  play(() => {
    (ida, ann, sky) = (signed_in("admin"), joined("ann"), Heading { code: "SKY", title: "Sky" })
    _ = add_group(ida, "ORB", 1)
    seen = copy ida.send(Server.groups.list())[0]
    renaming = Server.groups.rename(seen.id, Edit.of(seen.heading, sky))
    expect ann.send(Server.groups.add(sky)) fails e and e.kind is :forbidden
    expect ann.send(renaming) fails e and e.kind is :forbidden
    expect ann.send(Server.groups.delete(Seen.of(seen))) fails e and e.kind is :forbidden
  })
}
