// Tables of operators, keywords and other fixed spellings.

must only panic explicitly

pub data Operator<Kind: Owned> { spelling: Text, kind: Kind }

pub type OperatorError =
  // It would match everywhere, and consume nothing.
  | empty_spelling
  // Keeping either entry would make the table depend on the order that they were added in.
  | duplicate(Text)

OperatorError is Shown {
  fn text(self) -> Text {
    match self {
      :empty_spelling => "an operator's spelling can't be empty"
      :duplicate(spelling) => "the operator \"{spelling}\" is already in the table"
    }
  }
}

// Maps spellings to kinds. A lookup compares only the entries that have the same first byte.
pub type Operators<Kind: Owned> { by_first_byte: List<List<Operator<Kind>>> }
  where by_first_byte.size == 256
  claim every byte, entries in @by_first_byte {
    every i, entry in entries {
      entry.spelling.size > 0
        and entry.spelling[0] == byte
        and every j in 0..i { entries[j].spelling != entry.spelling }
    }
  }

pub fn Operators.new() -> Operators<Kind> {
  claim every spelling: Text { result.get(spelling) is none }

  Operators { by_first_byte: List.filled_by(256, _ => List<Operator<Kind>>()) }
}

// Makes a table of these entries. Keep it in a `const`, and a bad entry stops the build.
pub fn Operators.of<Kind: Owned + Copy>(entries: [(Str, Kind)]) -> Operators<Kind>
    fails OperatorError {
  claim succeeds == every i, entry in entries {
    entry.0 != "" and every j in 0..i { entries[j].0 != entry.0 }
  }

  claim if succeeds { result.holds_exactly(entries) }

  var operators = Operators<Kind>.new()
  for done, (spelling, kind) in entries {
    invariant operators.holds_exactly(entries[..done])

    operators.add(spelling, kind)
  }

  operators
}

// Adds an entry. If it's refused, the table stays as it was.
pub fn Operators.add(edit self, spelling: Str, take kind: Kind) fails OperatorError {
  claim fails == (spelling == "" or (old self).get(spelling) is not none)
  claim if succeeds { identical(@get(spelling), some(old kind)) } else { identical(self, old self) }
  claim every other: Text {
    other == spelling or identical(@get(other), (old self).get(other))
  }

  if spelling.is_empty() { fail :empty_spelling }
  if @get(spelling) is not none { fail :duplicate(spelling) }
  @by_first_byte[spelling[0]].push(Operator { spelling, kind })
}

// Returns the kind that has exactly this spelling, as for telling a keyword from a name.
pub fn Operators.get(self, spelling: Str) -> read Kind? {
  from self
  claim (result is not none)
    == (spelling != "" and any entry in @by_first_byte[spelling[0]] { entry.spelling == spelling })
  claim if spelling != "" {
    every entry in @by_first_byte[spelling[0]] {
      if entry.spelling == spelling { identical(result, some(entry.kind)) }
    }
  }

  for entry in @by_first_byte[try spelling.get(0)] {
    if entry.spelling == spelling { return entry.kind }
  }

  none
}

// Returns the longest entry that `text` starts with.
pub fn Operators.longest_match(self, text: Str) -> read Operator<Kind>? {
  from self
  claim if result is some(found) {
    found.spelling != ""
      and text.starts_with(found.spelling)
      and identical(@get(found.spelling), some(found.kind))
  }

  claim every spelling: Text {
    if @get(spelling) is not none and text.starts_with(spelling) {
      result is some(found) and found.spelling.size >= spelling.size
    }
  }

  candidates = @by_first_byte[try text.get(0)]
  var best = 0, best_size = 0
  for index, entry in candidates {
    invariant best_size == 0 or (0 <= best < index and best_size == candidates[best].spelling.size)
    invariant every seen in candidates[..index] {
      if text.starts_with(seen.spelling) { seen.spelling.size <= best_size }
    }

    if entry.spelling.size > best_size and text.starts_with(entry.spelling) {
      best = index
      best_size = entry.spelling.size
    }
  }

  if best_size > 0 { candidates[best] } else { none }
}

// Whether the table has each of these entries, and no other.
pub spec fn Operators.holds_exactly(self, entries: [(Str, Kind)]) -> Bool {
  (every entry in entries { identical(@get(entry.0), some(entry.1)) }) and every spelling: Text {
    @get(spelling) is none or any entry in entries { entry.0 == spelling }
  }
}
