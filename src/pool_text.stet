// Reads questions in the layout that US license pools are published in, with an optional
// explanation of our own. Notes between the questions are left out, and listed, since one may be
// a piece of a question.
//
//     T8B - Satellite operation
//     T8B01 (C) [97.3]
//     What is a LEO satellite?
//     A. …
//     D. …
//     Why: …
//     ~~
import calls { CallError }
import unicode
import ../share/choices { Choices, ChoiceText, Letter }
import ./groups { Heading }
import ./pool { Explanation, GroupCode, GroupTitle, Prompt }
import ./questions { Wording }

pub data ReadQuestion { heading: Heading, number: Int, wording: Wording }

pub data SkippedLine { key line_number: Int, text: Text }
pub data Reading { questions: List<ReadQuestion>, skipped: List<SkippedLine> }

// A question's first line, such as "T8B01 (C) [97.3]". `tail` is anything that follows those.
data Opening { code: GroupCode, number: Int, right: Letter, tail: Text }

// A line that begins with a code and a space. With no dash next, it may just be a sentence.
data HeadingLine { heading: Heading, has_dash: Bool }

// The lines of one question. `parts` has its prompt, and then as many as have been read of its four
// choices and its explanation.
data Block {
  line_number: Int,
  opening: Opening,
  parts: List<Text> = [""],
  is_open: Bool = true,
  is_after_blank: Bool = false,
}

// What begins each part after the prompt.
const markers: [Str] = ["A.", "B.", "C.", "D.", "Why:"]
const parts_needed = 5

// `saved_titles` is by code. Those groups keep their titles, whatever the text calls them.
pub fn read(text: Str, saved_titles: Map<Text, Text> = Map()) -> Reading {
  var blocks = List<Block>(), headings = Map<Text, HeadingLine>(), skipped = List<SkippedLine>()
  lines = text.lines().map(line => unicode.trim(line))
  for index, line in lines {
    if edit blocks.last() is some(block) and block.is_open {
      block.is_open = not block.ends_at(lines[index..], index + 1)
      if block.is_open {
        block.add_line(line, index + 1)
        continue
      }
    }

    if read_opening(line) is some(opening) {
      if not opening.tail.is_empty() {
        skipped.push(SkippedLine { line_number: index + 1, text: opening.tail })
      }

      blocks.push(Block { line_number: index + 1, opening })
    } else if is_marked(line) {
      fail problem(index + 1, "this isn't in a question. Begin each with a line such as T8B01 (C).")
    } else if not line.is_empty() and not line.starts_with("~~") {
      // A note that begins with a group's code doesn't replace a heading that has a dash.
      if read_heading(line) is some(found)
          and (found.has_dash or headings.get(found.heading.code)?.has_dash != true) {
        headings[found.heading.code] = found
      }

      skipped.push(SkippedLine { line_number: index + 1, text: line })
    }
  }

  check_labels_differ(blocks)
  questions = blocks.map(block => {
    code = block.opening.code
    block.finish(saved_titles.get(code) else headings.get(code)?.heading.title else "Group {code}")
  })

  // Most notes read as headings too, so a line only counts as one if its group has that title.
  shown = Set.of(questions.map(it => it.heading))
  skipped.retain(it => read_heading(it.text) is not some(found) or not shown.has(found.heading))
  Reading { questions, skipped }
}

fn is_marked(line: Str) -> Bool {
  (word, some(_)) = cut_first_word(line) else return false
  word == "E." or markers.has(word)
}

// A tab or a no-break space ends a word too.
fn cut_first_word(line: Str) -> (Text, Text?) {
  (word, rest) = unicode.split_prefix_where(line, c => not c.is_space())
  (word, if rest.is_empty() { none } else { Text(unicode.trim(rest)) })
}

fn problem(line_number: Int, what: Str) -> CallError { calls.invalid("Line {line_number}: {what}") }

// The label's last two digits are the question's number, and the rest is its group's code.
fn read_opening(line: Str) -> Opening? {
  (before, some(rest)) = line.cut('(') else return none
  (letter, some(after)) = rest.cut(')') else return none
  tail = if unicode.trim(after).starts_with("[") { after.cut(']').1 else after } else { after }
  label = unicode.trim(before)
  code = label.first_bytes(max(0, label.size - 2))
  digits = try label.strip_prefix(code)
  Opening {
    code: try GroupCode.of(code.upper_ascii()),
    number: try digits.parse_digits(10),
    right: try Letter.from_name(letter.lower_ascii()),
    tail: unicode.trim(tail),
  }
}

// A published heading can list topics for several lines, so a long one is cut short.
fn read_heading(line: Str) -> HeadingLine? {
  (code, some(rest)) = cut_first_word(line) else return none
  (dash, after) = unicode.split_prefix_where(rest, c => unicode.category(c) is :dash_punctuation)
  title = unicode.trim(after)
  heading = Heading {
    code: try GroupCode.of(code.upper_ascii()),
    title: try (GroupTitle.of(title) else GroupTitle.of(title.cut(';').0.first_bytes(120))),
  }

  HeadingLine { heading, has_dash: not dash.is_empty() }
}

// Says whether the question is over before the first of these lines.
fn Block.ends_at(self, lines: [Str], line_number: Int) -> Bool {
  line = lines[0]
  if line.is_empty() { return false }
  if line.starts_with("~~") { return true }
  if @is_after_blank and @parts.size >= parts_needed { return @next_part(line) is none }

  // A sentence can wrap onto words such as "301(a) of the Act".
  if read_opening(line) is some(opening) { return opening.tail.is_empty() }
  @ends_at_heading(lines, line_number)
}

// Says whether these lines begin with another group's heading and then its first question. It fails
// if the first could as well be the end of this question, since a wrong guess would cut that off.
fn Block.ends_at_heading(self, lines: [Str], line_number: Int) -> Bool {
  found = read_heading(lines[0]) else return false
  next_line = lines[1..].first_where(line => not line.is_empty()) else return false
  next = read_opening(next_line) else return false
  if next.code == @opening.code or next.code != found.heading.code { return false }
  if found.has_dash { return true }

  // This question may run on through the next line too, which is then no label.
  if @parts.size < parts_needed or (next_line == lines[1] and not next.tail.is_empty()) {
    return false
  }

  fail problem(
    line_number,
    "this could be the end of {@label()}, or the heading of {next.code}. If it's part of {@label()}, put a line ~~ after it. If it's a heading, put a blank line above it, or a dash after its code, as in “{next.code} - Topic”.",
  )
}

// The line's words, if it begins with the marker that's due.
fn Block.next_part(self, line: Str) -> Text? {
  unicode.trim(try line.strip_prefix(try markers.get(@parts.size - 1)))
}

fn Block.add_line(edit self, line: Str, line_number: Int) {
  @is_after_blank = line.is_empty()
  if line.is_empty() { return }
  if @next_part(line) is some(part) {
    @parts.push(part)
  } else if is_marked(line) {
    fail problem(line_number, "this is out of place. A question has choices A to D, in that order.")
  } else {
    @parts[@parts.size - 1].add(" {line}")
  }
}

fn Block.label(self) -> Text { pool.label(@opening.code, @opening.number) }

fn Block.finish(self, title: Str) -> ReadQuestion {
  if @parts.size < parts_needed {
    fail problem(@line_number, "{@label()} needs four choices, on lines that begin A. to D.")
  }

  wording = @wording() else fail problem(@line_number, "part of {@label()} is blank or too long.")
  if wording.repeats_a_choice() {
    fail problem(@line_number, "two of the choices in {@label()} are the same.")
  }

  Opening { code, number, .. } = @opening
  ReadQuestion { heading: Heading { code, title }, number, wording }
}

fn Block.wording(self) -> Wording? {
  choices = Choices {
    a: try ChoiceText.of(@parts[1]),
    b: try ChoiceText.of(@parts[2]),
    c: try ChoiceText.of(@parts[3]),
    d: try ChoiceText.of(@parts[4]),
  }

  Wording {
    prompt: try Prompt.of(@parts[0].trim()),
    choices,
    right: @opening.right,
    explanation: try Explanation.of(@parts.get(5) else ""),
  }
}

fn check_labels_differ(blocks: [Block]) {
  var labels = Set<Text>()
  for block in blocks {
    if not labels.add(block.label()) {
      fail problem(block.line_number, "there's already a question {block.label()} above.")
    }
  }
}
