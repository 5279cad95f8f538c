// Finds the names in the caller's tables, and refuses any that's repeated or unknown.

import ./law { has_no_repeats }
import ./tables { BadTables, Kind, Name }

// A list of names of one kind, with no repeats.
pub type Names {
  kind: Kind,
  pub readonly positions: Map<Text, Size>,
  pub readonly names: ProofOnly<List<Text>>,
}
  claim is_index(@positions, @names)

// Refuses a name that's listed twice.
pub fn Names.new(kind: Kind, names: [Text]) -> Names fails BadTables {
  claim if succeeds { result.names == names and has_no_repeats(names) }

  var positions = Map<Text, Size>()
  for at, text in names {
    invariant is_index(positions, names[..at])

    if positions.has(text) { fail :repeated(Name { kind, text }) }
    positions[text] = at
  }

  Names { kind, positions, names: proof_only(names) }
}

// Refuses a name that isn't listed.
pub fn Names.position(self, text: Str) -> Size fails BadTables {
  claim if succeeds { result < @names.size and @names[result] == text }

  @positions.get(text) else fail :unknown(Name { kind: @kind, text })
}

// For a list whose positions aren't needed.
pub fn refuse_repeats(kind: Kind, names: [Text]) fails BadTables {
  claim if succeeds { has_no_repeats(names) }

  _ = Names.new(kind, names)
}

pub spec fn is_index(positions: Map<Text, Size>, names: [Text]) -> Bool {
  every at, name in names { positions.get(name) is some(found) and found == at }
    and every name, at in positions { at < names.size and names[at] == name }
}
