test "an expression nests inside a string inside an expression" {
  expect describe(`a{{"b{{c<=1}}"}}d`) == [
    "1:1 text `a`",
    "1:2 open `\{\{`",
    "1:4 quote `\"`",
    "1:5 text `b`",
    "1:6 open `\{\{`",
    "1:8 name `c`",
    "1:9 symbol(at_most) `<=`",
    "1:11 number `1`",
    "1:12 close `}}`",
    "1:14 quote `\"`",
    "1:15 close `}}`",
    "1:17 text `d`",
  ]
}

test "each mistake is reported where it is" {
  expect describe("\{\{ §\n\"\\q\{\{ /* }}").filter(line => line.contains("error")) == [
    "1:4 error: unexpected character `§`",
    "2:2 error: unknown escape `\\q`",
    "2:7 error: this comment never ends `/* }}`",
    "1:1 error: this expression never closes",
    "2:1 error: this string never closes",
    "2:4 error: this expression never closes",
  ]
}

const fragments: List<Text> = ["\{\{", "}}", "\{", "\"", "\\", "/*", "*/", " ", "a", "..", "é"]

test "a malformed template comes back exactly, and the lexer is never stuck" (picks: List<u8>) {
  source = picks.map(pick => fragments[Int(pick) % fragments.size]).join("")
  tokens = lexkit.scan(source, Mode.text, recognize).tokens
  expect tokens.map(token => token.text).join("") == source
  expect tokens.all(token => token.outcome is not :stalled)
}
