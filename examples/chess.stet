// Reads the main line of a chess game in PGN. It shows backtracking, and taking tokens one at a
// time.
//
// Each demo calls `scan` and `eat_while`. If one didn't, `stet prove` would list their invariants
// as "Not proved" for that demo, although they're proved for every program that does call them.
import lexkit { Cursor, LineIndex, Operators, Scanner }

type Mode = game | variation
type Kind = space | tag | comment | number | move | judgment | result | open | close
type Problem = not_a_move | unclosed | unopened

// The table finds O-O-O although O-O comes first, and 1-0 before the 1 is taken for a move number.
const fixed = Operators<Kind>.of([
  ("O-O", :move),
  ("O-O-O", :move),
  ("1-0", :result),
  ("0-1", :result),
  ("1/2-1/2", :result),
  ("*", :result),
  ("!", :judgment),
  ("?", :judgment),
  ("!!", :judgment),
  ("??", :judgment),
  ("!?", :judgment),
  ("?!", :judgment),
])

const spaces = ascii_set(" \t\r\n")
const digits = ascii_set("0123456789")

fn recognize(edit cursor: Cursor<Mode>) -> Kind fails Problem {
  if cursor.eat_run(spaces) != "" { return :space }
  if cursor.eat("[") { return rest_of_tag(edit cursor) }
  if cursor.eat("\{") { return rest_of_comment(edit cursor) }
  if cursor.eat(";") or (cursor.is_at_line_start() and cursor.eat("%")) {
    _ = cursor.eat_until("\n")
    return :comment
  }

  if cursor.eat(")") {
    return if cursor.pop_mode() { :close } else { fail :unopened }
  }

  if cursor.eat("(") {
    cursor.push_mode(:variation)
    return :open
  }

  kind = cursor.eat_operator(fixed) else number_or_move(edit cursor)

  // A word is never read in pieces, so e10 isn't e1 and a move number, nor 8c4 a number and c4.
  if ends_in_word(cursor.lexeme()) and cursor.eat_while(is_word_char) != "" { fail :not_a_move }
  if kind == :move { _ = cursor.eat_if(char => char is '+' | '#') }
  kind
}

// A tag has to close on its own line, and before another opens, so a missing ] doesn't swallow the
// game. Its value is in quotes, and brackets in there don't count.
fn rest_of_tag(edit cursor: Cursor<Mode>) -> Kind fails Problem {
  _ = cursor.eat_while(char => char is not '"' | '[' | ']' | '\n')
  if cursor.eat("\"") { rest_of_string(edit cursor) }
  _ = cursor.eat_while(char => char is not '[' | ']' | '\n')
  if cursor.eat("]") { return :tag }
  _ = cursor.eat_until("\n")
  fail :unclosed
}

// A string has to end on its own line, so a missing quote doesn't swallow the game.
fn rest_of_string(edit cursor: Cursor<Mode>) fails Problem {
  while cursor.eat_if(char => char != '\n') is some(char) {
    if char == '"' { return }
    if char == '\\' { _ = cursor.eat_if(next => next is '"' | '\\') }
  }

  fail :unclosed
}

fn rest_of_comment(edit cursor: Cursor<Mode>) -> Kind fails Problem {
  _ = cursor.eat_until("}")
  if cursor.eat("}") { :comment } else { fail :unclosed }
}

fn number_or_move(edit cursor: Cursor<Mode>) -> Kind fails Problem {
  if cursor.eat_run(digits) != "" {
    _ = cursor.eat_run(".")
    return :number
  }

  if eat_move(edit cursor) { return :move }
  _ = cursor.eat_while(is_word_char)  // The whole word becomes one error.
  fail :not_a_move
}

// In Nbd7 the b says which knight moves, but in Nb5 it's part of the square that it moves to. So
// this first tries to read where the piece comes from, and goes back if no square follows.
fn eat_move(edit cursor: Cursor<Mode>) -> Bool {
  _ = cursor.eat_if(char => char is 'K' | 'Q' | 'R' | 'B' | 'N')
  after_piece = cursor
  _ = cursor.eat_if(is_file)
  _ = cursor.eat_if(is_rank)
  _ = cursor.eat("x")
  if not eat_square(edit cursor) {
    cursor = after_piece
    if not eat_square(edit cursor) { return false }
  }

  not cursor.eat("=") or cursor.eat_if(char => char is 'Q' | 'R' | 'B' | 'N') is not none
}

fn eat_square(edit cursor: Cursor<Mode>) -> Bool {
  cursor.eat_if(is_file) is not none and cursor.eat_if(is_rank) is not none
}

fn ends_in_word(text: Str) -> Bool {
  var rest = text
  rest.next_back() is some(last) and is_word_char(last)
}

fn is_word_char(char: Char) -> Bool {
  char is 'a'..='z' | 'A'..='Z' | '0'..='9' | '-' | '=' or Int(char) > 0x7f
}

fn is_file(char: Char) -> Bool { char is 'a'..='h' }
fn is_rank(char: Char) -> Bool { char is '1'..='8' }

data Game { moves: List<Text> = [], problems: List<Text> = [] }

fn read_game(source: Str) -> Game {
  index = LineIndex.new(source)
  var scanner = Scanner.new(source, Mode.game), game = Game {}
  while scanner.next(recognize) is some(token) {
    if token.outcome is :failed(problem) {
      game.problems.push("{index.position(token.span.start)} {problem}: {token.text}")
    }

    if token.kind() == :move and scanner.open_modes.is_empty() { game.moves.push(token.text) }
  }

  for open in scanner.open_modes {
    game.problems.push("{index.position(open.opened_by.start)} unclosed: {open.mode}")
  }

  game
}

// Returns the game as it was written, mistakes and all, but without marks such as !? and ??.
fn without_judgments(source: Str) -> Text {
  tokens = lexkit.scan(source, Mode.game, recognize).tokens
  tokens.filter(token => token.kind() != :judgment).map(token => token.text).join("")
}

fn main() {
  source = `[Event "Club night"] 1. e4 e5 2. Nf3 (2. f4!? exf4 (2... d5)) Nc6 3. Bz5 1-0`
  Console.print(without_judgments(source))

  game = read_game(source)
  Console.print(game.moves.join(" "))
  for problem in game.problems { Console.print(problem) }
}
