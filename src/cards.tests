import server/scenarios { TestClient }
import ./exams
import ./helpers { add_group, answer_next, joined, next_turn, reword, signed_in, started, wording }
import ./main { play }
import ./questions
import ./state { sample_state }

// The orders that a question with this last choice is shown in, over 20 tries.
fn orders_with(last_choice: Str) -> Set<Text> {
  var db = sample_state(), typed = wording("Which?")
  typed.choices.d = last_choice
  question = typed.as_question("orbits", 1)
  db.questions.put("leo", question)
  Set.of(List.filled_by(20, i => order_of(Card(db, "leo", question, "{i}"))))
}

fn order_of(card: Card) -> Text { card.choices.map(it => it.letter.name).join("") }

test "a choice that refers to the others is shown with them as they were entered" {
  others = each("A and B", "B or C", "A & C", "(A), (B) and (C)", "A/B", "the above", "the Above")
  text = each("", "Only ", "Either ", "Choices ") + others + each("", ".", " are correct")
  expect orders_with(text).size == 1 and orders_with(text).has("abcd")
}

test "a choice that begins with All, None, Both or Neither keeps the choices in order" {
  text = each("All", "None", "both", "NEITHER") + each("", ".", ", ever", " of these")
  expect orders_with(text).size == 1 and orders_with(text).has("abcd")
}

test "a choice that only seems to refer to the others is shuffled" {
  text = each("Allocated bands", "A class AB amplifier", "Above 30 MHz", "DC and AC", "2 A")
  expect orders_with(text).size > 1
}

// The order that practice serves on each of these tries.
fn orders_practiced(student: TestClient, tries: Size, is_right: Bool) -> List<Text> {
  List.filled_by(tries, _ => {
    order = order_of(next_turn(student).card)
    _ = answer_next(student, is_right)
    order
  })
}

test "choices change places between tries, unless one refers to the others" with scenarios {
  play(() => {
    (ida, ann) = (signed_in("admin"), joined("ann"))
    _ = add_group(ida, "ORB", 1)
    expect Set.of(orders_practiced(ann, 6, false)).size > 1
    var fixed = wording("Which?")
    fixed.choices.d = each("None of the above", "A and B", "Any of the above", "Neither")
    reword(ida, "ORB01", fixed)
    expect orders_practiced(ann, 6, false).all(it => it == "abcd")
  })
}

test "naming two choices in small letters keeps the order, in practice and on an exam"
    with scenarios {
  (text, is_kept) =
    each(("(a) and (b)", true), ("a and b", true), ("A or c", true), ("a dipole or a beam", false))
  play(() => {
    (ida, ann) = (signed_in("admin"), joined("ann"))
    var typed = wording("Which?")
    typed.choices.d = text
    ida.send(Server.questions.add(add_group(ida, "ORB", 0), typed))
    var examined = List<Text>()
    for _ in 0..20 {
      exam = started(ann)
      examined.push(order_of(exam.questions[0].card))
      ann.send(Server.exams.discard(exam.id))
    }

    for orders in [orders_practiced(ann, 20, true), examined] {
      expect orders.all(it => it == "abcd") == is_kept
    }
  })
}

// The words of a choice. Each `other` has a letter from A to D that doesn't stand alone, or another
// letter that does.
type Other = Int where 0 <= it <= 5
type Word = letter(Letter, is_capital: Bool) | other(Other)
type Words = List<Word> where 1 <= it.size <= 5
type Gap = Int where 0 <= it <= 5

const other_words: [Str] = ["dipole", "AB", "dc", "2a", "E", "or"]
const gaps: [Str] = [" ", ", ", "/", ") (", "\u{a0}", "–"]

test "choices keep their order just if one has two different letters standing alone" (
  words: Words,
  gap: Gap,
) {
  var texts = List<Text>(), named = Set<Letter>()
  for word in words {
    match word {
      :letter(letter, is_capital) => {
        texts.push(if is_capital { letter.name.upper_ascii() } else { letter.name })
        _ = named.add(letter)
      }
      :other(position) => texts.push(other_words[position])
    }
  }

  orders = orders_with(texts.join(gaps[gap]))
  expect (orders.size == 1 and orders.has("abcd")) == (named.size >= 2)
}
