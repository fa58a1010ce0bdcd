// A lexer for templates. Text holds expressions in {{ }}, expressions hold strings, and strings
// hold more expressions, to any depth.
import lexkit { Cursor, LineIndex, Operators }

pub type Mode = text | expression | string
pub type Kind = text | open | close | quote | space | comment | name | number | symbol(Symbol)
pub type Symbol = dot | range | pipe | either | plus | less | at_most | equals

pub table Problem  | message: Str {
  unexpected       | "unexpected character"
  bad_escape       | "unknown escape"
  unclosed_comment | "this comment never ends"
}

const symbols = Operators<Symbol>.of([
  (".", :dot),
  ("..", :range),
  ("|", :pipe),
  ("||", :either),
  ("+", :plus),
  ("<", :less),
  ("<=", :at_most),
  ("==", :equals),
])

const spaces = ascii_set(" \t\r\n")
const digits = ascii_set("0123456789")
const name_chars = ascii_set_where(c => c is 'a'..='z' | 'A'..='Z' | '0'..='9' | '_')

pub fn recognize(edit cursor: Cursor<Mode>) -> Kind fails Problem {
  match cursor.mode() {
    :text => in_text(edit cursor)
    :expression => in_expression(edit cursor)
    :string => in_string(edit cursor)
  }
}

fn in_text(edit cursor: Cursor<Mode>) -> Kind {
  if cursor.eat("\{\{") { return enter(edit cursor, :expression, :open) }
  _ = cursor.eat_until("\{\{")
  :text
}

fn in_expression(edit cursor: Cursor<Mode>) -> Kind fails Problem {
  if cursor.eat_run(spaces) != "" { return :space }
  if cursor.eat_run(digits) != "" { return :number }
  if cursor.eat_run(name_chars) != "" { return :name }
  if cursor.eat_operator(symbols) is some(symbol) { return :symbol(symbol) }
  if cursor.eat("\"") { return enter(edit cursor, :string, :quote) }
  if cursor.eat("}}") { return leave(edit cursor, :close) }
  if not cursor.eat("/*") { fail :unexpected }

  _ = cursor.eat_until("*/")
  if cursor.eat("*/") { :comment } else { fail :unclosed_comment }
}

fn in_string(edit cursor: Cursor<Mode>) -> Kind fails Problem {
  if cursor.eat("\"") { return leave(edit cursor, :quote) }
  if cursor.eat("\{\{") { return enter(edit cursor, :expression, :open) }
  if cursor.eat("\\") {
    return if cursor.eat_char() is some('n' | '"' | '\\' | '{') { :text } else { fail :bad_escape }
  }

  _ = cursor.eat_char()  // This may be a lone brace.
  _ = cursor.eat_while(char => char is not '"' | '\\' | '{')
  :text
}

fn enter(edit cursor: Cursor<Mode>, mode: Mode, kind: Kind) -> Kind {
  cursor.push_mode(mode)
  kind
}

fn leave(edit cursor: Cursor<Mode>, kind: Kind) -> Kind {
  _ = cursor.pop_mode()  // Expressions and strings are always pushed, so there's one to pop.
  kind
}

// Lists the tokens, apart from spaces, and then the modes that never close.
fn describe(source: Str) -> List<Text> {
  scan = lexkit.scan(source, Mode.text, recognize)
  index = LineIndex.new(source)
  var lines = List<Text>()
  for token in scan.tokens {
    what: Text = match token.outcome {
      :ok(:space) => continue
      :ok(kind) => "{kind}"
      :failed(problem) => "error: {problem.message}"
      :stalled => "error: the lexer is stuck"
    }

    lines.push("{index.position(token.span.start)} {what} `{token.text}`")
  }

  for open in scan.unclosed {
    lines.push("{index.position(open.opened_by.start)} error: this {open.mode} never closes")
  }

  lines
}

fn main() {
  source = `Hi {{ user.name || "guest {{ id + 1 }}" }}! {{ 2 § "oops`
  Console.print(source)
  for line in describe(source) { Console.print(line) }
}
