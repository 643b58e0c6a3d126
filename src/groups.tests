import test_tabs { css }
import server/scenarios
import ./account { joined, signed_in }
import ./main { play }

test "an instructor adds groups, but can't use a code twice" with scenarios, test_tabs {
  play(() => {
    tab = signed_in("admin").open_tab("/pool")
    expect tab.is_visible("The pool is empty")
    for (code, title) in [("ORB", "Orbits"), ("ANT", "Antennas"), ("orb", "Orbs")] {
      tab.click("Add a group")
      tab.type("Code", code)
      tab.type("Topic", title)
      tab.click("Add the group")
    }

    expect tab.is_visible("ORB is already the code of “Orbits”.")
    tab.click("Cancel")
    expect tab.texts(css(".group-title")) == ["Orbits", "Antennas"]
  })
}

test "a student can't add a group" with scenarios {
  play(() => {
    adding = Server.groups.add(Heading { code: "ORB", title: "Orbits" })
    expect joined("ann").send(adding) fails e and e.kind is :forbidden
  })
}
