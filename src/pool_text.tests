import ./helpers { pasted_choices, pasted_pool, pasted_question }

fn refusal(text: Str) -> Text {
  _ = read(text) catch error { return error.message }
  ""
}

test "a published pool is read, with its wrapped lines and without its notes" {
  text = """
    SUBELEMENT T8 – SIGNALS - [4 Exam Questions - 4 Groups]
    T8B – Satellite operation
    T8B01 (C) [97.3]
    What is a LEO
    satellite?

    A. One
    B. Two and
    a half
    C. Three
    D. Four
    Why: It's low.
    ~~
    T8B02 Question Deleted (section not renumbered)
    t8c12 (a)
    Which?
    {pasted_choices()}
    """
  reading = read(text.replace("\n", each("\n", "\r\n")))
  expect reading.skipped.map(it => it.line_number) == [1, 14]
  [first, second] = reading.questions else panic("there are two")
  expect first.heading == Heading { code: "T8B", title: "Satellite operation" }
    and first.number == 1
  expect first.wording == Wording {
    prompt: "What is a LEO satellite?",
    choices: Choices { a: "One", b: "Two and a half", c: "Three", d: "Four" },
    right: :c,
    explanation: "It's low.",
  }

  expect second.heading == Heading { code: "T8C", title: "Group T8C" } and second.number == 12
  expect second.wording.right == :a and second.wording.explanation == ""
}

test "a long heading is cut at its first topic" {
  text = "T1A Licensing; {"and more; ".repeat(20)}\n{pasted_question("T1A01")}"
  expect read(text).questions[0].heading.title == "Licensing"
}

test "a mistake is reported with its line" {
  good = pasted_pool(["T1A01"])
  expect refusal("{good}T1A02 (B)\nWhich?\nA. One\nB. Two")
    == "Line 8: T1A02 needs four choices, on lines that begin A. to D."
  expect refusal("{good}T1A02\nWhich?\n{pasted_choices()}")
    .starts_with("Line 10: this isn't in a question.")
  expect refusal("{good}T1A02 (B)\n{pasted_choices()}")
    == "Line 8: part of T1A02 is blank or too long."
  expect refusal(good.replace("Four", "and so on\n".repeat(40)))
    == "Line 1: part of T1A01 is blank or too long."
  expect refusal("{good}{good}") == "Line 8: there's already a question T1A01 above."
  expect refusal(good.replace("Four", "One")) == "Line 1: two of the choices in T1A01 are the same."
}

test "a fifth choice, or a question with no label, isn't taken for the end of choice D" {
  expect refusal("{pasted_question("T1A01")}E.{each(Gap.all).text}Five").starts_with("Line 7: ")
  expect refusal("{pasted_question("T1A01")}And this?\n{pasted_choices()}").starts_with("Line 8: ")
}

test "what follows a question with no blank line isn't taken for the end of choice D" {
  first = pasted_question("T1A01")
  [above, below] =
    read("{first}T1B - Antennas\n{pasted_question("T1B01")}").questions else panic("not two")
  expect above.wording.choices.d == "Four" and below.heading.title == "Antennas"
  expect read("{first}~~~~End of question pool text~~~~").questions[0].wording.choices.d == "Four"

  // A word processor puts a tab after each letter.
  expect refusal("{first}T1A02 D\nAnd this?\n{pasted_choices().replace(" ", "\t")}")
    .starts_with("Line 9: ")
}

table Ending      | text: Str {
  nothing_between | ""
  blank_line      | "\n"
  two_tildes      | "~~\n"
  rule_of_tildes  | "~~~~ End of the page ~~~~\n"
}

// The words that a question's prompt, last choice and explanation end with, and may wrap onto.
type LastWords = own_code | section | section_and_stop | satellite | own_label | open_bracket

fn LastWords.text(self, group: Int) -> Text {
  match self {
    :own_code => "G{group} again"
    :section => "301(a) of the Act"
    :section_and_stop => "303(c)."
    :satellite => "AO07 (B) in sunlight"
    :own_label => "G{group}01 (B) [97.3] again"
    :open_bracket => "301(a) [as amended"
  }
}

table Gap  | text: Str {
  space    | " "
  tab      | "\t"
  no_break | "\u{a0}"
}

// One way to lay a question out.
data Layout {
  starts_group: Bool,
  is_wrapped: Bool,
  is_double_spaced: Bool,
  gap: Gap,
  has_reference: Bool,
  has_why: Bool,
  last_words: LastWords,
  ending: Ending,
}

test "a pool reads back as it was written, however it's laid out" (layouts: List<Layout>) {
  var text = "", written = List<ReadQuestion>(), group = 0, number = 0
  for layout in layouts {
    if layout.starts_group or number is 0 | 99 {
      group += 1
      number = 0
      text.add("G{group} - Topic {group}\n")
    }

    number += 1
    (code, last) = ("G{group}", layout.last_words.text(group))
    (gap, wrap) = (layout.gap.text, if layout.is_wrapped { "\n" } else { " " })
    end = if layout.is_double_spaced { "\n\n" } else { "\n" }
    reference = if layout.has_reference { "{gap}[97.3(a)]" } else { "" }
    text.add("{pool.label(code, number)}{gap}(B){reference}{end}Which{wrap}{last}{end}")
    text.add("A.{gap}One{end}B.{gap}Two{end}C.{gap}Three{end}D.{gap}See{wrap}{last}{end}")
    if layout.has_why { text.add("Why:{gap}It's{wrap}{last}{end}") }
    text.add(layout.ending.text)
    written.push(ReadQuestion {
      heading: Heading { code, title: "Topic {group}" },
      number,
      wording: Wording {
        prompt: "Which {last}",
        choices: Choices { a: "One", b: "Two", c: "Three", d: "See {last}" },
        right: :b,
        explanation: if layout.has_why { "It's {last}" } else { "" },
      },
    })
  }

  expect read(text) == Reading { questions: written, skipped: [] }
}

test "no text makes the reader panic" (noise: List<Text>) {
  _ = refusal(noise.map(it => "{it} (A)\n{it}\n{pasted_choices()}{it} {it}").join("\n"))
}

// ## Lines that look like something else

test "a wrapped line that begins like a label is the rest of its sentence" {
  reading = read("""
    ORB04 (D)
    What does section
    303(c) say?
    A. One
    B. Two
    C. Three
    D. See section
    301(a) of the Act
    Why: You can work
    AO07 (B) when it is in sunlight.
    ORB05 (D) [97.3(a)]
    What?
    {pasted_choices()}
    """)
  expect reading.questions.map(it => pool.label(it.heading.code, it.number)) == ["ORB04", "ORB05"]
  expect reading.skipped.is_empty()
  Wording { prompt, choices, explanation, .. } = reading.questions[0].wording
  expect prompt == "What does section 303(c) say?" and choices.d == "See section 301(a) of the Act"
  expect explanation == "You can work AO07 (B) when it is in sunlight."
}

test "a sentence can wrap onto a code, and then onto words like that group's label" {
  reading = read("{pasted_question("ORB04")}Why: Try\nAO birds such as\nAO07 (B) by day.")
  expect reading.questions.map(it => it.wording.explanation)
    == ["Try AO birds such as AO07 (B) by day."]
}

test "a hyphen that joins a code to a word doesn't make a heading" {
  reading = read("{pasted_question("ORB04")}RF-proof boxes\n\n{pasted_question("RF01")}")
  expect reading.questions[0].wording.choices.d == "Four RF-proof boxes"
}

test "a label that has words after it only begins a question if the one above has ended" {
  (first, second) = (pasted_question("T1A01"), "T1A02 (B) And\nthis?\n{pasted_choices()}")
  expect refusal(first + second).starts_with("Line 9: this is out of place.")
  reading = read(first + each("\n", "~~\n") + second)
  expect reading.questions.size == 2 and reading.skipped.map(it => it.text) == ["And"]
}

test "words after a label never give a title, and are left out unless they repeat one" {
  question = "RF01 (D) RF - Safety\nWhat?\n{pasted_choices()}"
  reading = read(question)
  expect reading.questions[0].heading.title == "Group RF"
  expect reading.skipped.map(it => it.text) == ["RF - Safety"]
  expect read("RF - Safety\n{question}").skipped.is_empty()
}

test "a wrapped line can begin with a marker that isn't due, if no space follows that" {
  reading = read("{pasted_question("ORB04")}E.g. this\nA.C. power")
  expect reading.questions[0].wording.choices.d == "Four E.g. this A.C. power"
}

test "a double-spaced question has its explanation, if only blank lines come before that" {
  spaced = pasted_question("ORB04").replace("\n", each("\n\n", "\n \n\n"))
  reading = read("{spaced}Why: So.\n\n")
  expect reading.questions.map(it => it.wording.explanation) == ["So."]
  expect reading.skipped.is_empty()

  text = spaced + each("~~\n", "~~\n\n", "A note\n", "A note\n\n", "Why: First.\n\n") + "Why: So."
  expect refusal(text).starts_with("Line {text.lines().size}: this isn't in a question.")
}

test "a line between two groups is a heading, a note or the end of a question, and never a guess" {
  (code, space) = (each("RF", "rf", "ORB", "SUN"), each(" ", "\t", "\u{a0}"))
  dash = each("", "-", "–", "—")
  line = if dash == "" { "{code}{space}on it" } else { "{code}{space}{dash}{space}on it" }
  for why in ["", "Why: So\n"] {
    for above in Ending.all {
      for below in Ending.all {
        first = "{pasted_question("ORB04")}{why}{above.text}"
        text = "{first}{line}\n{below.text}{pasted_question("RF01")}"
        is_straight_after = above is :nothing_between
        may_head = code is "RF" | "rf" and below is :nothing_between | :blank_line
        if is_straight_after and may_head and dash == "" {
          expect refusal(text).starts_with("Line {first.lines().size + 1}: this could be the end")
          continue
        }

        reading = read(text)
        is_continued = is_straight_after and not may_head
        wording = reading.questions[0].wording
        expect "{wording.choices.d} {wording.explanation}".trim()
          == (if why == "" { "Four" } else { "Four So" })
            + if is_continued { " {line}" } else { "" }
        expect reading.questions.map(it => it.heading.title == "on it")
          == ["ORB", "RF"].map(it => not is_continued and it == code.upper_ascii())
        expect reading.skipped.is_empty() == (is_continued or code != "SUN")
      }
    }
  }
}
