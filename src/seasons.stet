// A search can count just some of the sun directions, which it chooses by how their names start.
import ./site { Name, Sun }

// Some of the table's directions, but not all. Its results are kept apart from any other's.
pub data Season { names: List<Name> }

pub data Refusal { prefix: Text }

pub Refusal is Shown {
  fn text(self) -> LogLine { "no sun direction starts with {@prefix}" }
}

spec fn is_start_of(prefix: Str, sun: Sun) -> Bool {
  prefix.size <= sun.name.size and sun.name.bytes[..prefix.size] == prefix.bytes
}

// The table that has only the chosen directions: each once, with its own hours.
pub spec fn chosen(suns: [Sun], prefixes: [Text]) -> [Sun] {
  if prefixes.is_empty() { return suns }
  suns.filter(sun => prefixes.any(prefix => is_start_of(prefix, sun)))
}

// Keeps the directions that start with any of the prefixes, or all of them if there's no prefix.
// Returns their season, or none if that's the whole table.
pub fn choose(edit suns: List<Sun>, prefixes: [Text]) -> Season? {
  claim match prefixes.first_where(it => not (old suns).any(sun => is_start_of(it, sun))) {
    some(slip) => fails Refusal { prefix } and prefix == slip
    none => succeeds and suns == chosen(old suns, prefixes)
  }

  // No choice leaves a search with no sun, which would show no shade anywhere.
  claim if suns.is_empty() { (old suns).is_empty() }

  // Fewer directions are never taken for the whole table, whose results they would replace.
  claim if succeeds { (result is none) == (suns == old suns) }

  if prefixes.is_empty() { return none }
  for prefix in prefixes {
    if not suns.any(sun => sun.name.starts_with(prefix)) { fail Refusal { prefix } }
  }

  whole = suns.size
  suns.retain(sun => prefixes.any(prefix => sun.name.starts_with(prefix)))
  if suns.size == whole { none } else { Season { names: suns.map(sun => sun.name) } }
}
