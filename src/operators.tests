import random

const shifts = Operators<Int>.of([(">", 1), (">>>=", 4), (">>", 2), ("≥", 9)])

fn matched(operators: Operators<Int>, text: Str) -> Int? { operators.longest_match(text)?.kind }

test "the longest entry wins" {
  expect matched(shifts, ">>>=>") == 4 and matched(shifts, ">> >") == 2
  expect matched(shifts, ">") == 1 and matched(shifts, "≥=") == 9
}

test "part of a long entry falls back on a shorter one" { expect matched(shifts, ">>>") == 2 }

test "only the start of the text can match" { expect matched(shifts, each("", " >", "≤")) is none }

test "get needs the whole spelling" {
  expect shifts.get(">>") == 2 and shifts.get(each("", ">>>", ">> ")) is none
}

test "empty and repeated spellings are refused" {
  var operators = shifts
  expect operators.add("", 5) fails :empty_spelling
  expect operators.add(">>", 5) fails :duplicate(">>")
  expect operators == shifts
  expect Operators<Int>.of([("+", 1), ("+", 2)]) fails :duplicate("+")
  expect "{OperatorError.duplicate("+")}" == `the operator "+" is already in the table`
  expect "{OperatorError.empty_spelling}" == "an operator's spelling can't be empty"
}

// With so few letters, spellings often overlap. The last two have the same first byte.
table Letter | text: Str {
  less       | "<"
  at_most    | "≤"
  at_least   | "≥"
}

fn spelled(letters: [Letter]) -> Text { letters.map(letter => letter.text).join("") }

test "a table agrees with a search of its entries, in any order" (
  words: List<List<Letter>>,
  input: List<Letter>,
  seed: u64,
) {
  spellings = Set.of(words.map(word => spelled(word.first_items(4)))).filter(word => word != "")
  var entries = List<(Str, Int)>(), rng = random.new(seed)
  for kind, spelling in spellings { entries.push((spelling, kind)) }

  text = spelled(input)
  longest = entries.filter(entry => text.starts_with(entry.0)).max_by(entry => entry.0.size)
  expected = longest.map(entry => entry.1)
  for _ in 0..3 {
    expect matched(Operators.of(entries), text) == expected
    rng.shuffle(edit entries)
  }
}
