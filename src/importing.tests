import test_tabs { BrowserTab, css }
import server/scenarios { TestClient, becomes_true, wait }
import ../share/choices { Choices }
import ./helpers {
  add_group, delete_question, joined, labeled, listed_group, master, new_class, pasted_pool,
  pasted_question, rename_group, scores, signed_in,
}
import ./main { play }
import ./pool
import ./progress
import ./questions { Wording }

test "an instructor starts from the sample pool" with scenarios, test_tabs {
  play(() => {
    tab = signed_in("admin").open_tab("/pool")
    tab.click("Import")
    tab.click("Use the satellite sample")
    expect tab.is_visible("Add 28 questions") and tab.count(css(".skipped")) == 0
    tab.click("Add 28 questions")
    expect tab.address() == "/pool" and tab.is_visible("Added 28 questions.")
    expect tab.texts(css("li .code")) == ["ORB", "DOP", "MOD", "ANT", "OPS", "LAW", "ELE", "SAF"]
  })
}

test "an import says what it will add, and leaves what's there alone" with scenarios, test_tabs {
  play(() => {
    (ida, ann) = (signed_in("admin"), joined("ann"))
    _ = add_group(ida, "orb", 1)
    master(ann, ["ORB01"])
    tab = ida.open_tab("/pool/import")
    tab.type("Questions to import", "ORB01 (A)")
    expect becomes_true(5s, () => tab.has_text(css(".alert"), "Line 1: ORB01 needs four choices"))

    tab.type("Questions to import", pasted_pool(["ORB01", "ORB07", "ORB03", "ANT01"]))
    expect becomes_true(5s, () => {
      tab.texts(css("li small")) == ["2 new, 1 skipped as already in the pool", "1 new"]
    })

    tab.click("Add 3 questions")
    expect labeled(ida, "ORB01").wording.prompt == "orb 1?" and scores(ann) == (0, 1)
    expect labeled(ida, "ORB07").wording.right == :d
    expect ann.send(Server.progress.mine()).groups[0].questions.map(it => it.label)
      == ["ORB01", "ORB03", "ORB07"]
  })
}

fn previewing(instructor: TestClient, text: Str) -> BrowserTab {
  tab = instructor.open_tab("/pool/import")
  tab.paste("Questions to import", text)
  expect becomes_true(5s, () => tab.count(css(".list li")) > 0)
  tab
}

fn marked_new(tab: BrowserTab) -> List<Text> { tab.texts(css("li:has(.badge) .code")) }
fn said_of_exam(tab: BrowserTab) -> List<Text> { tab.texts(css("form p", showing: "exam")) }

// Each group that has questions named under it, and what's said there.
fn named(tab: BrowserTab) -> List<Text> { tab.texts(css("li:has(.added) :is(.code, .added)")) }

test "pasting a pool again shows what will come back, and what that does to the exam"
    with scenarios, test_tabs {
  play(() => {
    ida = signed_in("admin")
    _ = ida.send(Server.importing.add(sample_text))
    delete_question(ida, "ORB01")
    tab = previewing(ida, sample_text)
    expect named(tab) == ["ORB", "Adds ORB01"]
    expect marked_new(tab).is_empty() and said_of_exam(tab).is_empty()

    rename_group(ida, "DOP", Heading { ..listed_group(ida, "DOP").heading, code: "SHF" })
    expect becomes_true(5s, () => marked_new(tab) == ["DOP"])
    expect named(tab) == ["ORB", "Adds ORB01"] and tab.texts(css(".badge")) == ["New group"]
    expect said_of_exam(tab) == ["The exam will grow from 8 questions to 9."]
    tab.click("Add 4 questions")
    expect tab.is_visible("Added 4 questions.")
  })
}

test "filling an empty group grows the exam, though the group isn't new" with scenarios, test_tabs {
  play(() => {
    ida = signed_in("admin")
    _ = [add_group(ida, "ORB", 1), add_group(ida, "ANT", 0)]
    tab = previewing(ida, pasted_pool(["ANT01", "ANT02"]))
    expect named(tab) == ["ANT", "Adds ANT01, ANT02"] and marked_new(tab).is_empty()
    expect said_of_exam(tab) == ["The exam will grow from 1 question to 2."]
  })
}

test "nothing can be added while the preview is still of an earlier text"
    with scenarios, test_tabs {
  play(() => {
    ida = signed_in("admin")
    _ = add_group(ida, "ORB", 1)
    tab = previewing(ida, pasted_pool(["ORB02"]))
    tab.set_network(:late_reply(3s), only: "importing/preview")
    tab.paste("Questions to import", pasted_pool(["ANT01"]))
    expect tab.is_disabled("Add 1 question")
    expect becomes_true(5s, () => marked_new(tab) == ["ANT"])
    tab.click("Add 2 questions")
    expect tab.is_visible("Added 2 questions.")
  })
}

// With so few labels, a paste often meets what's in the pool.
type Code = orb | ant | dop
type Number = Int where 1 <= it <= 2
type Labels = List<(Code, Number)> where it.size <= 5

fn distinct(labels: Labels) -> List<Text> {
  var texts = List<Text>()
  for (code, number) in labels {
    label = pool.label(code.name.upper_ascii(), number)
    if not texts.has(label) { texts.push(label) }
  }

  texts
}

data Contents { codes: List<Text>, labels: List<Text>, exam_size: Int }

fn contents(instructor: TestClient) -> Contents {
  overall = instructor.send(Server.progress.mine())
  Contents {
    codes: instructor.send(Server.groups.list()).map(it => it.heading.code),
    labels: overall.questions().map(it => it.label),
    exam_size: overall.score.size,
  }
}

// Pastes them in two goes on a slow line, and waits only until the button can be pressed.
fn hurried(instructor: TestClient, labels: [Text], first_count: Int) -> BrowserTab {
  tab = instructor.open_tab("/pool/import")
  if first_count > 0 {
    tab.paste("Questions to import", pasted_pool(labels[..first_count]))
  }

  tab.set_network(:late_reply(1s), only: "importing/preview")
  tab.paste("Questions to import", pasted_pool(labels[first_count..]))
  _ = becomes_true(5s, () => tab.is_enabled(css("form button")))
  tab
}

test "an import does just what its preview showed" (
  earlier: Labels,
  deleted: Labels,
  pasting: Labels,
  split: u8,
) with scenarios, test_tabs {
  set_time_limit(5m)
  labels = distinct(pasting)
  if labels.is_empty() { return }
  play(() => {
    ida = signed_in("admin")
    if not earlier.is_empty() {
      _ = ida.send(Server.importing.add(pasted_pool(distinct(earlier))))
    }

    for label in distinct(deleted) {
      if distinct(earlier).has(label) { delete_question(ida, label) }
    }

    before = contents(ida)
    tab = hurried(ida, labels, Int(split) % labels.size)
    (new_codes, said, button) = (marked_new(tab), said_of_exam(tab), tab.texts(css("form button")))
    (rows, names) = (tab.texts(css(".list li")), tab.texts(css(".added")))
    if tab.is_enabled(css("form button")) { tab.click(css("form button")) }
    after = contents(ida)

    added = labels.filter(label => not before.labels.has(label))
    expect after.labels.sorted() == (before.labels + added).sorted()
    expect button == ["Add {added.size.with_noun("question", "questions")}"]
    expect new_codes == after.codes.filter(code => not before.codes.has(code))
    for code in after.codes {
      gained = added.filter(it => it.starts_with(code))
      is_named = before.codes.has(code) and not gained.is_empty()
      expect gained.is_empty()
        or rows.any(it => it.starts_with(code) and it.contains("{gained.size} new"))
      expect names.filter(it => it.contains(code))
        == if is_named { ["Adds {gained.join(", ")}"] } else { [] }
    }

    was = before.exam_size.with_noun("question", "questions")
    growth = "The exam will grow from {was} to {after.exam_size}."
    expect said == if after.exam_size == before.exam_size { [] } else { [growth] }
  })
}

test "an instructor is told which lines an import leaves out" with scenarios, test_tabs {
  play(() => {
    tab = signed_in("admin").open_tab("/pool/import")
    tab.type(
      "Questions to import",
      """
        ORB - Orbits

        ORB01 (D) [97.3]
        When is it safe?
        A. 1
        B. 2
        C. 3
        D. Only when

        the power is off
        ~~
        ORB02 (B) Which is NOT
        an orbit?
        A. 1
        B. 2
        C. 3
        D. 4
        """,
    )
    expect becomes_true(5s, () => tab.is_visible("2 new"))
    expect tab.texts(css(".skipped li")) == ["Line 10: the power is off", "Line 12: Which is NOT"]
  })
}

fn left_out(tab: BrowserTab) -> List<Text> { tab.texts(css(".skipped li")) }

// The pool has ORB01 to ORB03, ANT01 and ANT02, and an empty group RF.
fn instructor_with_rf() -> TestClient {
  ida = new_class().ida
  _ = ida.send(Server.groups.add(Heading { code: "RF", title: "RF safety" }))
  ida
}

test "a line that may be a choice's end or a heading is refused, with how to mend it"
    with scenarios, test_tabs {
  play(() => {
    ida = instructor_with_rf()
    before = contents(ida)
    text = pasted_question("ORB04", last_choice: "It blocks")
      + "RF current on the shield\n\n"
      + pasted_question("RF01")
    tab = ida.open_tab("/pool/import")
    tab.paste("Questions to import", text)
    wait(5s)
    expect tab.texts(css(".alert")) == [
      "Line 7: this could be the end of ORB04, or the heading of RF. If it's part of ORB04, put a line ~~ after it. If it's a heading, put a blank line above it, or a dash after its code, as in “RF - Topic”.",
    ]
    expect ida.send(Server.importing.add(text)) fails e and e.message.starts_with("Line 7: ")
    expect contents(ida) == before
  })
}

test "an unclear line joins the choice if ~~ follows it, and is left out after a blank line"
    with scenarios, test_tabs {
  (between, choice, listed) = each<(Str, Str, List<Text>)>(
    ("RF current on the shield\n~~\n", "It blocks RF current on the shield", []),
    ("\nRF current on the shield\n", "It blocks", ["Line 8: RF current on the shield"]),
  )
  play(() => {
    ida = instructor_with_rf()
    tab = previewing(
      ida,
      pasted_question("ORB04", last_choice: "It blocks") + between + pasted_question("RF01"),
    )
    expect left_out(tab) == listed
    tab.click("Add 2 questions")
    expect labeled(ida, "ORB04").wording.choices.d == choice
  })
}

test "a note is listed though it begins with a group's code, and the group's heading isn't"
    with scenarios, test_tabs {
  play(() => {
    ida = if each(true, false) { instructor_with_rf() } else { new_class().ida }
    note = "RF exposure limits are in the handout."
    tab = previewing(
      ida,
      "RF - RF safety\n{pasted_question("RF01")}\n{note}\n{pasted_question("RF02")}",
    )
    expect left_out(tab) == ["Line 9: {note}"] and tab.has_text(css(".list li"), "RF safety")
  })
}

test "straight after an explanation, a heading needs a dash" with scenarios {
  heading = each(
    "SUN - Solar power",
    "SUN — Solar power",
    "SUN\u{a0}- Solar power",
    "SUN\u{a0}—\u{a0}Solar power",
    "~~\nSUN Solar power",
    "~~\nSUN\u{a0}Solar power",
  )
  play(() => {
    ida = new_class().ida
    (above, below) = (pasted_question("ORB04") + "Why: In eclipse the\n", pasted_question("SUN01"))
    text = "{above}{heading}\n{below}"
    preview = ida.send(Server.importing.preview(text))
    expect preview.groups.map(it => it.title) == ["About ORB", "Solar power"]
    expect preview.skipped.is_empty()

    unclear = Server.importing.add("{above}sun cannot charge the battery.\n{below}")
    expect ida.send(unclear) fails e and e.message.starts_with("Line 8: ")
    expect ida.send(Server.importing.add(text)) == 2
    expect labeled(ida, "ORB04").wording.explanation == "In eclipse the"
    expect ida.send(Server.groups.list())[2].heading.title == "Solar power"
  })
}

test "a label, a choice and an explanation need no space after their markers" with scenarios {
  play(() => {
    ida = new_class().ida
    text = "orb04(d)\nWhat?\nA.1 mW\nB.1 MW\nC.1 W\nD.1 kW\nWhy:So."
    expect ida.send(Server.importing.add(text)) == 1
    choices = Choices { a: "1 mW", b: "1 MW", c: "1 W", d: "1 kW" }
    expect labeled(ida, "ORB04").wording
      == Wording { prompt: "What?", choices, right: :d, explanation: "So." }
  })
}

test "a new group takes its last heading that has a dash, cut to 120 characters" with scenarios {
  play(() => {
    ida = new_class().ida
    text = "SUN - First\nSUN - Second\nSUN is a note\n{pasted_question("SUN01")}"
    preview = ida.send(Server.importing.preview(text))
    expect preview.groups.map(it => it.title) == ["Second"]
    expect preview.skipped.map(it => it.line_number) == [1, 3]

    _ = ida.send(Server.importing.add("EM - {"x".repeat(130)}\n{pasted_question("EM01")}"))
    expect listed_group(ida, "EM").heading.title == "x".repeat(120)
  })
}

test "a pasted prompt can have 600 characters, however many bytes they take" with scenarios {
  play(() => {
    ida = new_class().ida
    too_long = Server.importing.add(pasted_question("ORB04", prompt: "é".repeat(601)))
    expect ida.send(too_long) fails e and e.message == "Line 1: part of ORB04 is blank or too long."
    expect ida.send(Server.importing.add(pasted_question("ORB04", prompt: "é".repeat(600)))) == 1
  })
}

type Piece =
  | question
  | question_with_tail
  | other_layout
  | heading
  | note_with_code
  | prose
  | blank
  | tildes

type Pieces = List<(Piece, Code)> where it.size <= 8

// Each `@` is where a word of the instructor's goes.
fn Piece.text(self, code: Code, number: Int) -> Text {
  match self {
    :question => "{code.name}0{number} (A) [97.3]\n@\nA. @\nB. @\nC. @\nD. @\nWhy: @"
    :question_with_tail => "\n{code.name}0{number} (A) @\n@\nA. @\nB. @\nC. @\nD. @"
    :other_layout => "{number}. @\na) @\nb) @"
    :heading => "{code.name} - @"
    :note_with_code => "\n{code.name} @"
    :prose => "@ @"
    :blank => ""
    :tildes => "~~"
  }
}

test "every word that's pasted is either imported, or shown in the preview" (pieces: Pieces)
    with scenarios {
  var template = Piece.question.text(:orb, 0)
  for position, (piece, code) in pieces { template.add("\n{piece.text(code, position + 1)}") }
  parts = template.split('@').list()
  words = List.filled_by(parts.size - 1, i => "w{i}w")
  text = parts[0] + List.filled_by(words.size, i => words[i] + parts[i + 1]).join("")
  play(() => {
    // A group that's in the pool keeps its title, and the others take theirs from the text.
    ida = signed_in("admin")
    _ = add_group(ida, "ORB", 0)
    preview = ida.post_call(Server.importing.preview(text))
    _ = ida.send(Server.importing.add(text))
    imported =
      ida.send(Server.groups.list()).map(it => ida.post_call(Server.questions.in_group(it.id)))
    expect words
      .filter(word => not preview.contains(word) and not imported.any(it => it.contains(word)))
      .is_empty()
  })
}

test "a text with a mistake in it adds nothing, and nor does a student" with scenarios {
  play(() => {
    (ida, good) = (signed_in("admin"), pasted_pool(["ORB01"]))
    expect ida.send(Server.importing.add("{good}ORB02 (A)")) fails e and e.kind is :invalid
    expect ida.send(Server.importing.add("Hello")) fails e and e.kind is :invalid
    expect joined("ann").send(Server.importing.add(good)) fails e and e.kind is :forbidden
    expect ida.send(Server.groups.list()).is_empty()
  })
}
