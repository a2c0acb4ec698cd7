// A search can count just some of the sun directions, which it chooses by how their names start.
import ./site { Name, Sun }

// Some of the table's directions, but not all. Its results are kept apart from any other's.
pub data Season { names: List<Name> }

pub data Refusal { prefix: Text }

pub Refusal is Shown {
  fn text(self) -> LogLine { "no sun direction starts with {@prefix}" }
}

// Keeps the directions that start with any of the prefixes, or all of them if there's no prefix.
// Returns their season, or none if that's the whole table.
pub fn choose(edit suns: List<Sun>, prefixes: [Text]) -> Season? {
  if prefixes.is_empty() { return none }
  for prefix in prefixes {
    if not suns.any(sun => sun.name.starts_with(prefix)) { fail Refusal { prefix } }
  }

  whole = suns.size
  suns.retain(sun => prefixes.any(prefix => sun.name.starts_with(prefix)))
  if suns.size == whole { none } else { Season { names: suns.map(sun => sun.name) } }
}
