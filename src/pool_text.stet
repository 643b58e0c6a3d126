// Reads questions in the layout that US license pools are published in, with an optional
// explanation of our own. Notes between the questions are left out, and listed, since one may be
// a piece of a question.
//
//     T8B - Satellite operation
//     T8B01 (C) [97.3]
//     What is a LEO satellite?
//     A. …
//     D. …
//     Why: …
//     ~~
import calls { CallError }
import unicode
import ../share/choices { Choices, ChoiceText, Letter }
import ./groups { Heading }
import ./pool { Explanation, GroupCode, GroupTitle, Prompt }
import ./questions { Wording }

pub data ReadQuestion { heading: Heading, number: Int, wording: Wording }

pub data SkippedLine { key line_number: Int, text: Text }
pub data Reading { questions: List<ReadQuestion>, skipped: List<SkippedLine> }

// A question's first line, such as "T8B01 (C) [97.3]". `tail` is anything that follows those.
data Opening { code: GroupCode, number: Int, right: Letter, tail: Text }

// The lines of one question. `parts` has its prompt, and then as many as have been read of its four
// choices and its explanation.
data Block {
  line_number: Int,
  opening: Opening,
  parts: List<Text> = [""],
  is_open: Bool = true,
  is_after_blank: Bool = false,
}

// What begins each part after the prompt.
const markers: [Str] = ["A.", "B.", "C.", "D.", "Why:"]
const parts_needed = 5

pub fn read(text: Str) -> Reading {
  var blocks = List<Block>(), titles = Map<Text, Text>(), skipped = List<SkippedLine>()
  lines = text.lines().map(line => unicode.trim(line))
  for index, line in lines {
    if edit blocks.last() is some(block) and block.is_open {
      block.is_open = not block.ends_at(lines[index..])
      if block.is_open {
        block.add_line(line, index + 1)
        continue
      }
    }

    if read_opening(line) is some(opening) {
      if not opening.tail.is_empty() {
        skipped.push(SkippedLine { line_number: index + 1, text: opening.tail })
      }

      blocks.push(Block { line_number: index + 1, opening })
    } else if is_marked(line) {
      fail problem(index + 1, "this isn't in a question. Begin each with a line such as T8B01 (C).")
    } else if not line.is_empty() and not line.starts_with("~~") {
      if read_heading(line) is some(heading) { titles[heading.code] = heading.title }
      skipped.push(SkippedLine { line_number: index + 1, text: line })
    }
  }

  check_labels_differ(blocks)
  questions = blocks.map(block => block.finish(titles))

  // Most notes read as headings too, so a line only counts as one if it gave a group its title.
  headings = Set.of(questions.map(it => it.heading))
  skipped.retain(it => read_heading(it.text) is not some(heading) or not headings.has(heading))
  Reading { questions, skipped }
}

fn is_marked(line: Str) -> Bool {
  spaced = line.replace("\t", " ")
  spaced.starts_with("E. ") or markers.any(marker => spaced.starts_with("{marker} "))
}

fn problem(line_number: Int, what: Str) -> CallError { calls.invalid("Line {line_number}: {what}") }

// The label's last two digits are the question's number, and the rest is its group's code.
fn read_opening(line: Str) -> Opening? {
  (label, some(rest)) = line.cut('(') else return none
  (letter, some(after)) = rest.cut(')') else return none
  tail = if after.trim().starts_with("[") { after.cut(']').1 else after } else { after }
  code = label.trim().first_bytes(max(0, label.trim().size - 2))
  digits = try label.trim().strip_prefix(code)
  Opening {
    code: try GroupCode.of(code.upper_ascii()),
    number: try digits.parse_digits(10),
    right: try Letter.from_name(letter.lower_ascii()),
    tail: unicode.trim(tail),
  }
}

// A published heading can list topics for several lines, so a long one is cut short.
fn read_heading(line: Str) -> Heading? {
  (code, some(rest)) = line.cut(' ') else return none
  title = (rest.strip_prefix("-") else rest.strip_prefix("–") else rest).trim()
  Heading {
    code: try GroupCode.of(code.upper_ascii()),
    title: try (GroupTitle.of(title) else GroupTitle.of(title.cut(';').0.first_bytes(120))),
  }
}

// Says whether the question is over before the first of these lines.
fn Block.ends_at(self, lines: [Str]) -> Bool {
  line = lines[0]
  if line.is_empty() { return false }
  if line.starts_with("~~") { return true }
  if @is_after_blank and @parts.size >= parts_needed { return @next_part(line) is none }

  // A sentence can wrap onto words such as "301(a) of the Act".
  if read_opening(line) is some(opening) { return opening.tail.is_empty() }
  @ends_at_heading(lines)
}

// Says whether these lines begin with another group's heading and then its first question. Any
// other line that comes straight after a choice is the rest of that choice.
fn Block.ends_at_heading(self, lines: [Str]) -> Bool {
  heading = read_heading(lines[0]) else return false
  next = lines[1..].first_where(line => not line.is_empty()) else return false
  heading.code != @opening.code and read_opening(next)?.code == heading.code
}

// The line's words, if it begins with the marker that's due.
fn Block.next_part(self, line: Str) -> Text? {
  unicode.trim(try line.strip_prefix(try markers.get(@parts.size - 1)))
}

fn Block.add_line(edit self, line: Str, line_number: Int) {
  @is_after_blank = line.is_empty()
  if line.is_empty() { return }
  if @next_part(line) is some(part) {
    @parts.push(part)
  } else if is_marked(line) {
    fail problem(line_number, "this is out of place. A question has choices A to D, in that order.")
  } else {
    @parts[@parts.size - 1].add(" {line}")
  }
}

fn Block.label(self) -> Text { pool.label(@opening.code, @opening.number) }

fn Block.finish(self, titles: Map<Text, Text>) -> ReadQuestion {
  if @parts.size < parts_needed {
    fail problem(@line_number, "{@label()} needs four choices, on lines that begin A. to D.")
  }

  wording = @wording() else fail problem(@line_number, "part of {@label()} is blank or too long.")
  if wording.repeats_a_choice() {
    fail problem(@line_number, "two of the choices in {@label()} are the same.")
  }

  Opening { code, number, .. } = @opening
  title = titles.get(code) else "Group {code}"
  ReadQuestion { heading: Heading { code, title }, number, wording }
}

fn Block.wording(self) -> Wording? {
  choices = Choices {
    a: try ChoiceText.of(@parts[1]),
    b: try ChoiceText.of(@parts[2]),
    c: try ChoiceText.of(@parts[3]),
    d: try ChoiceText.of(@parts[4]),
  }

  Wording {
    prompt: try Prompt.of(@parts[0].trim()),
    choices,
    right: @opening.right,
    explanation: try Explanation.of(@parts.get(5) else ""),
  }
}

fn check_labels_differ(blocks: [Block]) {
  var labels = Set<Text>()
  for block in blocks {
    if not labels.add(block.label()) {
      fail problem(block.line_number, "there's already a question {block.label()} above.")
    }
  }
}
