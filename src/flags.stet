// Turns a checked set into flags for GCC and Clang.
//
// Those compilers know nothing of folder boundaries, so a flag for /home/ann also rewrites
// /home/anna. They do use the last flag that matches. So a later flag that maps /home/anna to
// itself protects it.
import shlex
import ./mappings { CheckedSet, Mapping }
import ./prefixes

// Returns the leaked folders that a compiler would rewrite though no mapping matches them.
pub fn lookalikes(set: CheckedSet, leaked_paths: [Text]) -> List<Text> {
  var found = Set<Text>()
  for path in leaked_paths {
    if set.mappings.any(mapping => prefixes.matches(mapping.prefix, path)) { continue }
    for mapping in set.mappings {
      if path.strip_prefix(mapping.prefix) is some(rest) {
        found.add(mapping.prefix + rest.cut('/').0)
      }
    }
  }

  found.keys().sorted()
}

// Returns the flags as one line for a shell.
pub fn line(set: CheckedSet, lookalikes: [Text]) -> Text {
  unchanged = lookalikes.map(folder => Mapping { prefix: folder, replacement: folder })

  // Sorting puts each prefix after any that it starts with, so the longest match is the last.
  in_order = (set.mappings + unchanged).sorted_by(mapping => mapping.prefix[..])
  in_order.map(mapping => flag(mapping)).join(" ")
}

// The sides are quoted separately so that an ordinary flag has no quotes, and also works in $(…).
fn flag(mapping: Mapping) -> Text {
  replacement = if mapping.replacement.is_empty() { "" } else { shlex.quote(mapping.replacement) }
  "-ffile-prefix-map={shlex.quote(mapping.prefix)}={replacement}"
}
