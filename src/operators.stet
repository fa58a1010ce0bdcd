// Tables of operators, keywords and other fixed spellings.

must only panic explicitly

pub data Operator<Kind: Owned> { spelling: Text, kind: Kind }

pub type OperatorError =
  // It would match everywhere, and consume nothing.
  | empty_spelling
  // Keeping either entry would make the table depend on the order that they were added in.
  | duplicate(Text)

OperatorError is Shown {
  fn text(self) -> Text {
    match self {
      :empty_spelling => "an operator's spelling can't be empty"
      :duplicate(spelling) => "the operator \"{spelling}\" is already in the table"
    }
  }
}

// Maps spellings to kinds. A lookup compares only the entries that have the same first byte.
pub type Operators<Kind: Owned> { by_first_byte: List<List<Operator<Kind>>> }
  where by_first_byte.size == 256

pub fn Operators.new() -> Operators<Kind> {
  Operators { by_first_byte: List.filled_by(256, _ => List<Operator<Kind>>()) }
}

// Makes a table of these entries. Keep it in a `const`, and a bad entry stops the build.
pub fn Operators.of<Kind: Owned + Copy>(entries: [(Str, Kind)]) -> Operators<Kind>
    fails OperatorError {
  var operators = Operators<Kind>.new()
  for (spelling, kind) in entries { operators.add(spelling, kind) }
  operators
}

// Adds an entry. If it's refused, the table stays as it was.
pub fn Operators.add(edit self, spelling: Str, take kind: Kind) fails OperatorError {
  if spelling.is_empty() { fail :empty_spelling }
  if @get(spelling) is not none { fail :duplicate(spelling) }
  @by_first_byte[spelling[0]].push(Operator { spelling, kind })
}

// Returns the kind that has exactly this spelling, as for telling a keyword from a name.
pub fn Operators.get(self, spelling: Str) -> read Kind? {
  from self

  for entry in @by_first_byte[try spelling.get(0)] {
    if entry.spelling == spelling { return entry.kind }
  }

  none
}

// Returns the longest entry that `text` starts with.
pub fn Operators.longest_match(self, text: Str) -> read Operator<Kind>? {
  from self

  candidates = @by_first_byte[try text.get(0)]
  var best = 0, best_size = 0
  for index, entry in candidates {
    if entry.spelling.size > best_size and text.starts_with(entry.spelling) {
      best = index
      best_size = entry.spelling.size
    }
  }

  if best_size > 0 { candidates[best] } else { none }
}
