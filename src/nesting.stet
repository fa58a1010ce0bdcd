// Records where modes close, as a source is scanned and joined. A reader needs that to skip a
// mode, and a plain scan doesn't pay for it.

must only panic explicitly

import ./cursor { Cursor, OpenMode }
import ./joining { is_joining_of, join_errors }
import ./scanning { Scan, scan_all }
import ./span { Span }
import ./tiling { are_in_order, is_tiling }
import ./token { Token }

// Of the modes that were open before a token, it `kept` this many, and left `depth` open in all.
// The depth alone wouldn't show that a token popped one mode and pushed another.
data Nesting { kept: Size, depth: Size }

// A scan, with what each token did to the modes.
pub type NestedScan<Mode: Owned, Kind: Owned, Problem: Owned> {
  pub readonly source: Str,
  pub readonly tokens: List<Token<Kind, Problem>>,
  pub readonly unclosed: List<OpenMode<Mode>>,
  nesting: List<Nesting>,
}
  claim is_tiling(@tokens, @source) and are_in_order(@tokens)
  claim @nesting.size == @tokens.size

pub fn NestedScan.new<Mode: Owned + Copy, Kind: Owned, Problem: Owned>(
  source: Str,
  take base_mode: Mode,
  recognize: fn(edit Cursor<Mode>) -> Kind fails Problem,
) -> NestedScan<Mode, Kind, Problem> {
  from source

  var nesting = List<Nesting>()
  Scan { tokens, unclosed } = take scan_all(
    source,
    base_mode,
    recognize,
    (span, open) => nesting.push(nesting_after(span, open)),
  )
  NestedScan { source, tokens, nesting, unclosed }
}

// The modes that a token pushed are the innermost ones, and have its span.
fn nesting_after<Mode: Owned>(span: Span, open: [OpenMode<Mode>]) -> Nesting {
  last_kept = open.find_last_where(mode => mode.opened_by != span)
  Nesting { kept: if last_kept is some(index) { index + 1 } else { 0 }, depth: open.size }
}

// Returns the scan with each run of errors joined. A run closes every mode that one of its parts
// closed, and leaves open what its last part did.
pub fn NestedScan.joined<Mode: Owned, Kind: Owned, Problem: Owned + Equal>(
  take self,
) -> NestedScan<Mode, Kind, Problem> {
  from self
  claim result.source == old @source and identical(result.unclosed, old @unclosed)
  claim is_joining_of(result.tokens, old @tokens, result.source)

  NestedScan { source, tokens: parts, nesting: steps, unclosed } = take self
  var nesting = List<Nesting>()
  tokens = join_errors(source, parts, (part, is_joined) => {
    step = steps.get(part) else panic("each part has its nesting")
    if is_joined {
      edit run = nesting.last() else panic("each token has its nesting")
      run = Nesting { kept: min(run.kept, step.kept), depth: step.depth }
    } else {
      nesting.push(step)
    }
  })

  NestedScan { source, tokens, nesting, unclosed }
}

// Returns the place after the token that closes the innermost mode that's open at `place`. If
// there's no such mode, or no such token, it returns the last place. A place is the number of
// tokens before it.
pub fn NestedScan.end_of_mode(self, place: Size) -> Size {
  require place <= @tokens.size
  claim place <= result <= @tokens.size

  depth = if place == 0 { 0 } else { @nesting[place - 1].depth }
  closer = @nesting[place..].find_where(nesting => nesting.kept < depth) else return @tokens.size
  place + closer + 1
}
