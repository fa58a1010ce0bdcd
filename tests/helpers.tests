// Helpers that tests share, whichever lexer they use.
import lexkit { Reader, Token }

pub fn after_taking<Mode: Owned, Kind: Owned + Copy, Problem: Owned + Copy>(
  count: Size,
  take reader: Reader<Mode, Kind, Problem, Text>,
) -> Reader<Mode, Kind, Problem, Text> {
  for _ in 0..count { _ = reader.take() }
  reader
}

// Skips the rest of a mode, and returns the text that was skipped.
pub fn skip<Mode: Owned, Kind: Owned + Copy, Problem: Owned + Copy>(
  edit reader: Reader<Mode, Kind, Problem, Text>,
) -> Text {
  reader.skip_mode().map(token => token.text).join("")
}

// Writes a token's span as "1-2".
pub fn span_of<Kind: Owned, Problem: Owned>(token: Token<Kind, Problem>?) -> Text {
  if token is some(found) { "{found.span.start}-{found.span.end}" } else { "none" }
}

pub fn spans_of<Kind: Owned + Copy, Problem: Owned + Copy>(
  tokens: [Token<Kind, Problem>],
) -> List<Text> {
  tokens.map(token => span_of(token))
}

// Writes each token as "0-1 name", "2-4 unexpected" or "4-5 stalled".
pub fn described<Kind: Owned + Shown, Problem: Owned + Shown>(
  tokens: [Token<Kind, Problem>],
) -> List<Text> {
  tokens.map(token => {
    what: Text = match token.outcome {
      :ok(kind) => "{kind}"
      :failed(problem) => "{problem}"
      :stalled => "stalled"
    }

    "{token.span.start}-{token.span.end} {what}"
  })
}

// Writes each entry of the list as "2-4 failed(unexpected)", or for a complaint as "5-6 X".
pub fn listed<Mode: Owned + Copy + Shown, Kind: Owned, Problem: Owned + Copy + Shown>(
  reader: Reader<Mode, Kind, Problem, Text>,
) -> List<Text> {
  reader.diagnostics().map(entry => {
    what: Text = if entry.cause is :complaint(text) { text } else { "{entry.cause}" }
    "{entry.span.start}-{entry.span.end} {what}"
  })
}
