// The compilers that flags are printed for, and how each compares paths.
import ./prefixes { ends_at_boundary }

part proofs/compilers

// Clang takes GCC's flags. Given an empty replacement, rustc would drop the slash after the prefix.
pub table Compiler | option: Str           | empty_replacement: Str {
  gcc              | "-ffile-prefix-map"   | ""
  rustc            | "--remap-path-prefix" | "/"
}

// The path without each slash that leads to no name, or to a lone full stop. So the root is empty,
// as no prefix has a final slash, and a relative path stays relative.
pub spec fn without_extras(path: [u8]) -> [u8] {
  if path.is_empty() { return [] }
  if ends_at_boundary(['/'], path) { return without_extras(path[1..]) }
  if ends_at_boundary(['/', '.'], path) { return without_extras(path[2..]) }
  [path[0]] + without_extras(path[1..])
}

// GCC compares paths as they're spelled. rustc passes over extra slashes and lone full stops.
pub spec fn as_compared(compiler: Compiler, path: [u8]) -> [u8] {
  if compiler is :rustc { without_extras(path) } else { path }
}

// Returns the one spelling of all the paths that the compiler can't tell from this one.
pub fn Compiler.compared(self, path: Str) -> Text {
  claim result.bytes == as_compared(self, path.bytes)

  if self is :gcc { return path }
  var kept: Text = path.cut('/').0, at = kept.size
  proof name_is_kept(kept.bytes, path.bytes[at..])
  while at < path.size {
    decreases path.size - at
    invariant at <= path.size and is_tail(path.bytes[at..])
    invariant kept.bytes + without_extras(path.bytes[at..]) == without_extras(path.bytes)

    name = path[at + 1..].cut('/').0
    proof name_is_kept(name.bytes, path.bytes[at + 1 + name.size..])
    if name != "" and name != "." { kept.add("/{name}") }
    at += 1 + name.size
  }

  kept
}
