// Reads questions in the layout that US license pools are published in, with an optional
// explanation of our own. Notes between the questions are left out, and listed, since one may be
// a piece of a question.
//
//     T8B - Satellite operation
//     T8B01 (C) [97.3]
//     What is a LEO satellite?
//     A. …
//     D. …
//     Why: …
//     ~~
import calls { CallError }
import unicode
import ../share/choices { Choices, ChoiceText, Letter }
import ./groups { Heading }
import ./pool { Explanation, GroupCode, GroupTitle, Prompt }
import ./questions { Wording }

pub data ReadQuestion { heading: Heading, number: Int, wording: Wording }

pub data SkippedLine { key line_number: Int, text: Text }
pub data Reading { questions: List<ReadQuestion>, skipped: List<SkippedLine> }

// `saved_titles` is by code. Those groups keep their titles, whatever the text calls them.
pub fn read(text: Str, saved_titles: Map<Text, Text> = Map()) -> Reading {
  (blocks, notes) = split(text)
  check_labels_differ(blocks)
  titles = titles_in(notes)
  questions = blocks.map(block => {
    code = block.opening.code
    block.finish(saved_titles.get(code) else titles.get(code) else "Group {code}")
  })

  Reading { questions, skipped: left_out(notes, questions) }
}

// Returns the text's questions, and the words between them.
fn split(text: Str) -> (List<Block>, List<Note>) {
  var blocks = List<Block>(), notes = List<Note>(), next = 0
  lines = text.lines().map(line => unicode.trim(line))
  while next < lines.size {
    (line, line_number) = (lines[next], next + 1)
    next += 1
    if read_opening(line) is some(opening) {
      if not opening.tail.is_empty() {
        notes.push(Note(line_number, opening.tail, follows_label: true))
      }

      var block = Block { line_number, opening }
      next = block.read_on(lines, next)
      blocks.push(block)
    } else if is_stray_marker(line) {
      fail problem(
        line_number,
        "this isn't in a question. Begin each with a line such as T8B01 (C).",
      )
    } else if not line.is_empty() and not line.starts_with("~~") {
      notes.push(Note(line_number, line))
    }
  }

  (blocks, notes)
}

fn problem(line_number: Int, what: Str) -> CallError { calls.invalid("Line {line_number}: {what}") }

// ## Between the questions

// Words that are in no question. `as_heading` is what they'd say if they were a heading, and most
// notes can be read as one.
data Note { line: SkippedLine, as_heading: HeadingLine?, follows_label: Bool }

fn Note.new(line_number: Int, text: Str, follows_label: Bool = false) -> Note {
  Note { line: SkippedLine { line_number, text }, as_heading: read_heading(text), follows_label }
}

// By code. A later heading replaces an earlier one, and those that have a dash are taken last.
fn titles_in(notes: [Note]) -> Map<Text, Text> {
  headings = notes.filter_map(note => if note.follows_label { none } else { note.as_heading })
  var titles = Map<Text, Text>()
  for found in headings.sorted_by(it => it.has_dash) {
    titles[found.heading.code] = found.heading.title
  }

  titles
}

// Every note is listed, unless it just gives the title that its group is shown with.
fn left_out(notes: [Note], questions: [ReadQuestion]) -> List<SkippedLine> {
  shown = Set.of(questions.map(it => it.heading))
  notes.filter_map(note => {
    if note.as_heading is some(found) and shown.has(found.heading) { none } else { note.line }
  })
}

// ## One question

// As much of a question as has been read.
data Block {
  line_number: Int,
  opening: Opening,
  prompt: Text = "",
  choices: List<Text> = [],
  explanation: Text? = none,
}

const choice_markers: [Str] = ["A.", "B.", "C.", "D."]
const explanation_marker: Str = "Why:"

fn Block.label(self) -> Text { pool.label(@opening.code, @opening.number) }

fn Block.has_all_choices(self) -> Bool { @choices.size == choice_markers.size }

// Reads the rest of the question, from `start`. Returns the index of the first line after it.
fn Block.read_on(edit self, lines: [Str], start: Int) -> Int {
  for index in start..lines.size {
    if lines[index].is_empty() { continue }
    match @place_of(lines, index) {
      :inside => @add_line(lines[index], index + 1)
      :after => return index

      // A wrong guess would cut the end off this question.
      :unclear(code) => fail problem(
        index + 1,
        "this could be the end of {@label()}, or the heading of {code}. If it's part of {@label()}, put a line ~~ after it. If it's a heading, put a blank line above it, or a dash after its code, as in “{code} - Topic”.",
      )
    }
  }

  lines.size
}

// Whether a line is part of the question above it. An `unclear` one could be, or could be the
// heading of the group with that code.
type Place = inside | after | unclear(GroupCode)

fn Block.place_of(self, lines: [Str], index: Int) -> Place {
  line = lines[index]
  if line.starts_with("~~") { return :after }
  if @has_all_choices() and lines[index - 1].is_empty() {
    return if @strip_due_marker(line) is none { :after } else { :inside }
  }

  // A sentence can wrap onto words such as "301(a) of the Act".
  if read_opening(line) is some(opening) {
    return if opening.tail.is_empty() { :after } else { :inside }
  }

  found = read_heading(line) else return :inside
  @place_of_heading(found, lines[index + 1..])
}

// What reads as a heading can only be one if it's another group's, and that group's label is next.
fn Block.place_of_heading(self, found: HeadingLine, below: [Str]) -> Place {
  gap = below.find_where(line => not line.is_empty()) else return :inside
  next = read_opening(below[gap]) else return :inside
  if next.code == @opening.code or next.code != found.heading.code { return :inside }
  if found.has_dash { return :after }

  // This question may run on through the next line too, which is then no label.
  may_run_on = not @has_all_choices() or (gap == 0 and not next.tail.is_empty())
  if may_run_on { :inside } else { :unclear(next.code) }
}

fn Block.add_line(edit self, line: Str, line_number: Int) {
  if @strip_due_marker(line) is some(words) {
    if @has_all_choices() { @explanation = words } else { @choices.push(words) }
  } else if is_stray_marker(line) {
    fail problem(line_number, "this is out of place. A question has choices A to D, in that order.")
  } else if edit @explanation is some(explanation) {
    explanation.add(" {line}")
  } else if edit @choices.last() is some(choice) {
    choice.add(" {line}")
  } else {
    @prompt.add(" {line}")
  }
}

// The line's words, if it begins with the marker that's due. Since that one is expected, it needs
// no space after it, as in "A.1 mW".
fn Block.strip_due_marker(self, line: Str) -> Text? {
  if @explanation is not none { return none }
  marker = choice_markers.get(@choices.size) else explanation_marker
  unicode.trim(try line.strip_prefix(marker))
}

// A marker that isn't due gets the import refused. So it needs a space after it, or else words such
// as "E.g." would be refused too. "E." would begin a fifth choice.
fn is_stray_marker(line: Str) -> Bool {
  (word, some(_)) = cut_first_word(line) else return false
  choice_markers.has(word) or word == "E." or word == explanation_marker
}

fn Block.finish(self, title: Str) -> ReadQuestion {
  if not @has_all_choices() {
    fail problem(@line_number, "{@label()} needs four choices, on lines that begin A. to D.")
  }

  wording = @wording() else fail problem(@line_number, "part of {@label()} is blank or too long.")
  if wording.repeats_a_choice() {
    fail problem(@line_number, "two of the choices in {@label()} are the same.")
  }

  Opening { code, number, .. } = @opening
  ReadQuestion { heading: Heading { code, title }, number, wording }
}

fn Block.wording(self) -> Wording? {
  [a, b, c, d] = @choices else return none
  choices = Choices {
    a: try ChoiceText.of(a),
    b: try ChoiceText.of(b),
    c: try ChoiceText.of(c),
    d: try ChoiceText.of(d),
  }

  Wording {
    prompt: try Prompt.of(@prompt.trim()),
    choices,
    right: @opening.right,
    explanation: try Explanation.of(@explanation else ""),
  }
}

fn check_labels_differ(blocks: [Block]) {
  var labels = Set<Text>()
  for block in blocks {
    if not labels.add(block.label()) {
      fail problem(block.line_number, "there's already a question {block.label()} above.")
    }
  }
}

// ## One line

// A question's first line, such as "T8B01 (C) [97.3]". `tail` is anything that follows those.
data Opening { code: GroupCode, number: Int, right: Letter, tail: Text }

// The label's last two digits are the question's number, and the rest is its group's code.
fn read_opening(line: Str) -> Opening? {
  (before, some(rest)) = line.cut('(') else return none
  (letter, some(after)) = rest.cut(')') else return none
  tail = if unicode.trim(after).starts_with("[") { after.cut(']').1 else after } else { after }
  label = unicode.trim(before)
  code = label.first_bytes(max(0, label.size - 2))
  digits = try label.strip_prefix(code)
  Opening {
    code: try GroupCode.of(code.upper_ascii()),
    number: try digits.parse_digits(10),
    right: try Letter.from_name(letter.lower_ascii()),
    tail: unicode.trim(tail),
  }
}

// A line that begins with a code and a space. With no dash next, it may just be a sentence.
data HeadingLine { heading: Heading, has_dash: Bool }

// A published heading can list topics for several lines, so a long one is cut short.
fn read_heading(line: Str) -> HeadingLine? {
  (code, some(rest)) = cut_first_word(line) else return none
  (dash, after) = unicode.split_prefix_where(rest, c => unicode.category(c) is :dash_punctuation)
  title = unicode.trim(after)
  heading = Heading {
    code: try GroupCode.of(code.upper_ascii()),
    title: try (GroupTitle.of(title) else GroupTitle.of(title.cut(';').0.first_bytes(120))),
  }

  HeadingLine { heading, has_dash: not dash.is_empty() }
}

// A tab or a no-break space ends a word too.
fn cut_first_word(line: Str) -> (Text, Text?) {
  (word, rest) = unicode.split_prefix_where(line, c => not c.is_space())
  (word, if rest.is_empty() { none } else { Text(unicode.trim(rest)) })
}
