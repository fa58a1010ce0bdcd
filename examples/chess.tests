test "each form of move is one token" {
  move = each("e4", "exd5", "Nb5", "Nbd7", "R1a3", "Qh4xe1#", "Bxc6+", "e8=Q", "O-O", "O-O-O+")
  expect read_game("12... {move}!? 1/2-1/2") == Game { moves: [move] }
}

test "tags, comments and nested variations aren't in the main line" {
  game = read_game(`[Site "e3"] 1. e4 {or (d4} e5 (1... c5 (1... e6) 2. c3) 2. Nf3 1-0`)
  expect game == Game { moves: ["e4", "e5", "Nf3"] }
}

test "reading carries on after each mistake" {
  game = read_game("1. e9 e5)\n2. Nf3 (2. f4 \{oops")
  expect game.moves == ["e5", "Nf3"]
  expect game.problems
    == ["1:4 not_a_move: e9", "1:9 unopened: )", "2:15 unclosed: \{oops", "2:8 unclosed: variation"]
}

test "removing judgments leaves comments and mistakes as they were" {
  expect without_judgments("1. e4!? \{why?} e9?? (é") == "1. e4 \{why?} e9 (é"
}

test "a move that a tag or a comment mentions isn't played" {
  aside = each(`[Event "Club [A] e4 theme"]`, "; or e4", "% or e4")
  expect read_game("{aside}\n1. d4 d5") == Game { moves: ["d4", "d5"] }
}

fn text_from(parts: [Text], picks: [u8]) -> Text {
  picks.map(pick => parts[Int(pick) % parts.size]).join("")
}

// Each of these means something in a game, or might seem to end a tag or a comment.
const remarks = `e4 ? [ ] " \ { } ( ) ; % é`.words().map(word => "{word}")

test "nothing that a tag or a comment says is taken for part of the game" (picks: List<u8>) {
  words = text_from(remarks, picks)
  escaped = words.replace("\\", "\\\\").replace("\"", "\\\"")
  aside = each("[Event \"{escaped}\"]", "\{{words.replace("}", "")}}", ";{words}\n", "\n%{words}\n")
  source = "{aside}1. d4 {aside} d5"
  expect read_game(source) == Game { moves: ["d4", "d5"] }
  expect without_judgments(source) == source
}

test "a tag that lacks its closing quote costs only its own line" {
  game = read_game("[Event \"oops]\n[Site \"here\"]\n1. e4")
  expect game == Game { moves: ["e4"], problems: [`1:1 unclosed: [Event "oops]`] }
}

test "a tag that lacks its ] costs only its own line" {
  expect read_game("[Result \"*\"\n\n1. e4 e5 2. Nf3 Nc6 *\n\n[Event \"b\"]\n\n1. d4 *")
    == Game { moves: ["e4", "e5", "Nf3", "Nc6", "d4"], problems: [`1:1 unclosed: [Result "*"`] }
  expect read_game("[Event\n1. e4 *\n[Site \"b\"]\n1. d4")
    == Game { moves: ["e4", "d4"], problems: ["1:1 unclosed: [Event"] }
}

test "a tag isn't closed by the next tag on its line, but its value may hold brackets" {
  line = `[Event "a" 1. e4 [Site "b"]`
  expect read_game("{line}\n1. d4") == Game { moves: ["d4"], problems: ["1:1 unclosed: {line}"] }
  expect read_game(`[Event "a [b]"] 1. e4`) == Game { moves: ["e4"] }
}

// Returns the size of the tag that `line` opens with, or none if it doesn't close.
fn size_of_tag(line: [u8]) -> Size? {
  var quotes = 0, is_escaped = false
  for at in 1..line.size {
    byte = line[at]
    if quotes == 1 {
      if byte == '"' and not is_escaped { quotes = 2 }
      is_escaped = byte == '\\' and not is_escaped
    } else if byte == '"' {
      quotes += 1
    } else if byte is '[' | ']' {
      return if byte == ']' { at + 1 } else { none }
    }
  }

  none
}

const tag_parts: List<Text> = ["[", "]", "\"", "\\", " e4 ", "\r", "é"]

test "a tag closes on its own line, or else that line is one problem" (picks: List<u8>) {
  line = "[" + text_from(tag_parts, picks.first_items(8))
  next_game = "\n1. d4 *\n[Site \"b\"]\n"
  if size_of_tag(line) is some(size) {
    first = lexkit.scan(line + next_game, Mode.game, recognize).tokens[0]
    expect first.kind() == :tag and first.text == line[..size]
  } else {
    problems: List<Text> = ["1:1 unclosed: {line}"]
    expect read_game(line) == Game { problems }
    expect read_game(line + next_game) == Game { moves: ["d4"], problems }
  }
}

test "a lone CR doesn't end a ; comment" {
  expect read_game("1. e4 ; best\r1... e5\n2. Nf3") == Game { moves: ["e4", "Nf3"] }
}

test "a comment that lacks its closing brace runs to the next one" {
  expect read_game(`1. e4 {oops e5 {ok} d5`) == Game { moves: ["e4", "d5"] }
}

test "a percent sign begins a comment only at the start of a line" {
  expect read_game("1. e4 % e5") == Game { moves: ["e4", "e5"], problems: ["1:7 not_a_move: %"] }
}

test "a mistyped move is reported, and isn't read as the move that it begins with" {
  word = each("e10", "e44", "Nf33", "Be4st", "O-O-O-O")
  expect read_game("1. {word} e5") == Game { moves: ["e5"], problems: ["1:4 not_a_move: {word}"] }
}

test "a word that ends like a move is one problem, and no move" {
  word = each("8c4", "♘f3", "\u{41a}f3", "e4é", "0-0", "1-0e5")
  expect read_game("1. e4 e5 2. {word}")
    == Game { moves: ["e4", "e5"], problems: ["1:13 not_a_move: {word}"] }
}

test "a check sign after a bad word is a problem of its own" {
  expect read_game("1. ♘f3+") == Game { problems: ["1:4 not_a_move: ♘f3", "1:7 not_a_move: +"] }
}

test "a move may follow a mark that isn't part of a word" {
  expect read_game("1. e4!e5 *d4+d5") == Game { moves: ["e4", "e5", "d4+", "d5"] }
}

test "a draw that runs into a word is one problem" {
  expect read_game("1/2-1/2e4") == Game { problems: ["1:1 not_a_move: 1/2-1/2e4"] }
}

test "a move number needs no dot, and no space after its dots" {
  expect read_game("1.e4 e5 2 Nf3 2...Nc6 1/2-1/2") == Game { moves: ["e4", "e5", "Nf3", "Nc6"] }
}

// Words of the first few parts are often moves, or nearly. The rest add numbers, results and junk.
const move_parts: List<Text> = ["e4", "N", "b", "3", "x", "=Q", "O-O", "-O", "z"]
const word_parts: List<Text> = move_parts + ["c", "8", "0", "1", "-", "1-0", "0-1", "é", "♘"]

const other_parts: List<Text> = [
  " ",
  "\n",
  ".",
  "+",
  "!",
  "*",
  "/",
  "$",
  "(",
  ")",
  "1/2-1/2",
  "\{}",
  "[]",
]

// Goes by the word's shape, in which every file is an a and every rank is a 1.
fn is_move(word: Str) -> Bool {
  var shape = ""
  for char in word.chars {
    shape.push_char(if char is 'a'..='h' { 'a' } else if char is '1'..='8' { '1' } else { char })
  }

  if shape is "O-O" | "O-O-O" { return true }
  origin = shape.trim_suffix("=Q").strip_suffix("a1") else return false
  origin.trim_suffix("x") is "" | "a" | "a1" | "N" | "Na" | "N1" | "Na1"
}

test "a word gives just what it wholly is, or else one problem" (picks: List<u8>) {
  parts = each(move_parts, word_parts)
  word = each(parts) + text_from(parts, picks.first_items(each(3, 4)))
  expect read_game("1. {word}")
    == if is_move(word) {
      Game { moves: [word] }
    } else if word is "1-0" | "0-1" or word.bytes.all(byte => byte.is_digit()) {
      Game {}
    } else {
      Game { problems: ["1:4 not_a_move: {word}"] }
    }
}

fn is_in_word(byte: u8) -> Bool {
  byte.is_letter() or byte.is_digit() or byte is '-' | '=' | 128..=255
}

test "no token starts inside a word, whatever is around it" (picks: List<u8>) {
  source = text_from(word_parts + other_parts, picks)
  for token in lexkit.scan(source, Mode.game, recognize).tokens {
    start = token.span.start
    expect start == 0 or not (is_in_word(source[start - 1]) and is_in_word(source[start]))
  }
}
