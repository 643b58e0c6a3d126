import test_tabs { BrowserTab, css }
import server/scenarios { TestClient, wait }
import ./helpers {
  add_group, answer_next, Class, delete_question, invited, joined, labels, master, move_question,
  new_class, pasted_pool, question_progress, rename_group, reword, signed_in, standings, wording,
}
import ./importing
import ./main { play }
import ./questions

test "an instructor adds groups, but can't use a code twice" with scenarios, test_tabs {
  play(() => {
    tab = signed_in("admin").open_tab("/pool")
    expect tab.is_visible("The pool is empty")
    for (code, title) in [("ORB", "Orbits"), ("ANT", "Antennas"), ("orb", "Orbs")] {
      tab.visit("/pool")
      tab.click("Add a group")
      tab.type("Code", code)
      tab.type("Topic", title)
      tab.click("Add the group")
    }

    expect tab.is_visible("ORB is already the code of “Orbits”.")
    tab.click("Cancel")
    expect tab.texts(css(".group-title")) == ["Orbits", "Antennas"]
  })
}

test "an instructor renames a group, and deletes another" with scenarios, test_tabs {
  play(() => {
    ida = signed_in("admin")
    _ = [add_group(ida, "ORB", 2), add_group(ida, "ANT", 1), add_group(ida, "NEW", 0)]
    tab = ida.open_tab("/pool")
    expect tab.texts(css("li small"))
      == ["2 questions", "1 question", "No questions yet, so it isn't on the exam"]

    tab.click("Rename ANT")
    tab.type("Topic", "Antennas")
    tab.click("Save")
    tab.click("Delete ORB")
    expect tab.has_text(css("dialog"), "Its 2 questions will be deleted too")
    tab.click("Delete")
    expect tab.texts(css(".group-title")) == ["Antennas", "About NEW"]
  })
}

test "a student can't add, rename or delete a group" with scenarios {
  play(() => {
    (ida, ann, sky) = (signed_in("admin"), joined("ann"), Heading { code: "SKY", title: "Sky" })
    _ = add_group(ida, "ORB", 1)
    seen = copy ida.send(Server.groups.list())[0]
    renaming = Server.groups.rename(seen.id, Edit.of(seen.heading, sky))
    expect ann.send(Server.groups.add(sky)) fails e and e.kind is :forbidden
    expect ann.send(renaming) fails e and e.kind is :forbidden
    expect ann.send(Server.groups.delete(Seen.of(seen))) fails e and e.kind is :forbidden
  })
}

// ## Deleting a group that changes meanwhile

// What Ivy's tab is doing while it asks. If it's `saving`, an earlier change of hers is still on
// its way, and a page takes what comes back with that for her own change.
type Attention = hidden | offline | watching | saving

// Ivy presses Delete on ANT, and `meanwhile` happens. She confirms `pause` after she's back.
fn deleting_antennas(attention: Attention, pause: Duration, meanwhile: fn()) -> BrowserTab {
  tab = invited("ivy", :instructor).0.open_tab("/pool")
  if attention is :saving {
    tab.set_network(:late_request(10s), only: "groups/rename")
    tab.click("Rename ORB")
    tab.type("Code", "orb")
    tab.click("Save")
    tab.press("escape")
  }

  tab.click("Delete ANT")
  if attention is :hidden { tab.hide() }
  if attention is :offline { tab.set_network(:offline) }
  wait(5s)
  meanwhile()
  wait(1m)
  if attention is :hidden { tab.show() }
  if attention is :offline { tab.set_network(:ok) }
  wait(pause)
  tab.click("Delete")
  tab
}

fn says_it_changed(tab: BrowserTab) -> Bool { tab.has_text(css("body"), "changed") }

test "a group isn't deleted once it has traded a question, until she's asked again"
    with scenarios, test_tabs {
  (attention, pause) = (each(Attention.all), each(0s, 1m))
  play(() => {
    Class { ida, ann, orbits, antennas } = new_class()
    master(ann, ["ORB01"])
    tab = deleting_antennas(attention, pause, () => {
      _ = [move_question(ida, "ORB01", "ANT"), move_question(ida, "ANT01", "ORB")]
    })

    expect says_it_changed(tab)
    expect labels(ida, orbits) + labels(ida, antennas)
      == ["ORB02", "ORB03", "ORB04", "ANT02", "ANT03"]
    expect standings(ann).find(:mastered) == 4

    wait(1s)
    tab.click("Delete ANT")
    tab.click("Delete")
    expect tab.texts(css(".group-title")) == ["About ORB"]
    expect labels(ida, orbits) == ["ORB02", "ORB03", "ORB04"] and standings(ann).size == 3
  })
}

test "a group isn't deleted once a new question has taken another's label"
    with scenarios, test_tabs {
  attention = each(Attention.all)
  play(() => {
    Class { ida, antennas, .. } = new_class()
    tab = deleting_antennas(attention, 1m, () => {
      delete_question(ida, "ANT02")
      ida.send(Server.questions.add(antennas, wording("New?")))
    })

    expect says_it_changed(tab) and labels(ida, antennas) == ["ANT01", "ANT02"]
  })
}

test "a student's answer doesn't stop a group from being deleted" with scenarios, test_tabs {
  attention = each(Attention.all)
  play(() => {
    Class { ann, antennas, .. } = new_class()
    tab = deleting_antennas(attention, 1m, () => {
      expect answer_next(ann, true, antennas) == "ANT01"
    })

    expect not says_it_changed(tab) and tab.texts(css(".group-title")) == ["About ORB"]
  })
}

test "a new title stops a group from being deleted, and a reworded question doesn't"
    with scenarios, test_tabs {
  attention = each(Attention.all)
  play(() => {
    Class { ida, ann, .. } = new_class()
    tab = deleting_antennas(attention, 1m, () => {
      rename_group(ida, "ANT", Heading { code: "ANT", title: "Aerials" })
    })

    expect says_it_changed(tab) and standings(ann).size == 5

    wait(1s)
    tab.click("Delete ANT")
    reword(ida, "ANT01", wording("Reworded?"))
    wait(5s)
    tab.click("Delete")
    expect tab.texts(css(".group-title")) == ["About ORB"] and standings(ann).size == 3
  })
}

type Leaving = nothing | moved | deleted
type Joining = nothing | moved | added | imported

fn question_ids(instructor: TestClient) -> List<Text> {
  question_progress(instructor).map(it => it.id)
}

test "a deletion takes just what was in the group when she pressed Delete, or else nothing"
    with scenarios, test_tabs {
  set_time_limit(5m)
  (attention, leaving, joining) = (each(Attention.all), each(Leaving.all), each(Joining.all))
  play(() => {
    Class { ida, antennas, .. } = new_class()
    agreed = ida.send(Server.questions.in_group(antennas)).questions.map(it => it.question.id)
    var before = List<Text>()
    tab = deleting_antennas(attention, 1m, () => {
      match leaving {
        :nothing => {}
        :moved => _ = move_question(ida, "ANT02", "ORB")
        :deleted => delete_question(ida, "ANT02")
      }

      match joining {
        :nothing => {}
        :moved => _ = move_question(ida, "ORB01", "ANT")
        :added => ida.send(Server.questions.add(antennas, wording("New?")))
        :imported => _ = ida.send(Server.importing.add(pasted_pool(["ANT07"])))
      }

      before = question_ids(ida)
    })

    is_changed = leaving is not :nothing or joining is not :nothing
    expect question_ids(ida) == before.filter(id => is_changed or not agreed.has(id))
    expect says_it_changed(tab) == is_changed
  })
}
