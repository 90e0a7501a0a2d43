// Mappings, and the check that a set of them is free of conflicts.
import ./compilers { Compiler, as_compared }
import ./prefixes { ends_at_boundary, matches }

part proofs/mappings

pub data Mapping { prefix: Text, replacement: Text }

pub spec fn rewritten(mapping: Mapping, path: [u8]) -> [u8] {
  if not ends_at_boundary(mapping.prefix.bytes, path) { return path }
  mapping.replacement.bytes + path[mapping.prefix.size..]
}

pub fn Mapping.apply(self, path: Str) -> Text {
  claim result.bytes == rewritten(self, path.bytes)

  if matches(@prefix, path) { @replacement + path[@prefix.size..] } else { path }
}

// Whether the mapping would change what it made of the path.
pub spec fn rewrites_twice(mapping: Mapping, path: [u8]) -> Bool {
  rewritten(mapping, rewritten(mapping, path)) != rewritten(mapping, path)
}

// Returns the first path in byte order that the mapping would rewrite twice.
pub fn Mapping.first_rewritten_twice(self, paths: [Text]) -> Text? {
  claim (result is not none) == any path in paths { rewrites_twice(self, path.bytes) }
  claim if result is some(first) {
    paths.has(first) and rewrites_twice(self, first.bytes) and every path in paths {
      if rewrites_twice(self, path.bytes) { first <= path }
    }
  }

  if @replacement == @prefix { return none }
  paths.filter(path => matches(@prefix, path) and matches(@prefix, @apply(path))).min()
}

// Whether applying `first` to this path changes whether or how `second` matches it. Either it
// rewrites a path that `second` would have matched, or it makes one that `second` matches.
pub spec fn disturbs(first: Mapping, second: Mapping, path: [u8]) -> Bool {
  ends_at_boundary(first.prefix.bytes, path)
    and (ends_at_boundary(second.prefix.bytes, path)
      or ends_at_boundary(second.prefix.bytes, rewritten(first, path)))
}

// Returns a path on which `first` disturbs `second`, or none if there can be no such path.
fn disturbed_path(first: Mapping, second: Mapping) -> Text? {
  claim if result is some(path) { disturbs(first, second, path.bytes) }
  claim if result is none {
    every path: List<u8> { not disturbs(first, second, path) }
  }

  if matches(first.prefix, second.prefix) { return second.prefix }
  if matches(second.prefix, first.prefix) { return first.prefix }
  if matches(second.prefix, first.replacement) { return first.prefix }

  // The replacement can also make just the start of the other prefix, and the path the rest.
  if matches(first.replacement, second.prefix) {
    return first.prefix + second.prefix[first.replacement.size..]
  }

  none
}

// Returns the mapping with each side spelled as the compiler compares it.
fn Mapping.compared_by(self, compiler: Compiler) -> Mapping {
  Mapping { prefix: compiler.compared(@prefix), replacement: compiler.compared(@replacement) }
}

// Whether `first` disturbs `second` on this path, when the compiler does the comparing.
pub spec fn disturbs_for(compiler: Compiler, first: Mapping, second: Mapping, path: [u8]) -> Bool {
  compared = as_compared(compiler, path)
  prefix = as_compared(compiler, first.prefix.bytes)
  other = as_compared(compiler, second.prefix.bytes)
  if not ends_at_boundary(prefix, compared) { return false }
  made = first.replacement.bytes + compared[prefix.size..]
  ends_at_boundary(other, compared) or ends_at_boundary(other, as_compared(compiler, made))
}

// `first` disturbs `second` on the path `example`, which is spelled as the compiler compares it.
pub data Conflict { first: Mapping, second: Mapping, example: Text }

pub spec fn are_independent(compiler: Compiler, one: Mapping, other: Mapping) -> Bool {
  every path: List<u8> {
    not disturbs_for(compiler, one, other, path) and not disturbs_for(compiler, other, one, path)
  }
}

pub spec fn is_about(conflict: Conflict, one: Mapping, other: Mapping) -> Bool {
  (conflict.first == one and conflict.second == other)
    or (conflict.first == other and conflict.second == one)
}

pub spec fn is_free_of_conflicts(compiler: Compiler, set: [Mapping]) -> Bool {
  every later in 0..set.size {
    every earlier in 0..later { are_independent(compiler, set[earlier], set[later]) }
  }
}

// Each of these conflicts is real, and is between two of the set's mappings.
pub spec fn are_real(compiler: Compiler, found: [Conflict], set: [Mapping]) -> Bool {
  every conflict in found {
    disturbs_for(compiler, conflict.first, conflict.second, conflict.example.bytes)
      and any later in 0..set.size {
        any earlier in 0..later { is_about(conflict, set[earlier], set[later]) }
      }
  }
}

pub spec fn miss_no_pair(compiler: Compiler, found: [Conflict], set: [Mapping]) -> Bool {
  every later in 0..set.size {
    every earlier in 0..later {
      are_independent(compiler, set[earlier], set[later])
        or any conflict in found { is_about(conflict, set[earlier], set[later]) }
    }
  }
}

// Returns one conflict for each pair of mappings that has any.
pub fn conflicts(compiler: Compiler, set: [Mapping]) -> List<Conflict> {
  claim are_real(compiler, result, set)
  claim miss_no_pair(compiler, result, set)

  compared = set.map(mapping => mapping.compared_by(compiler))
  var found = List<Conflict>()
  for later in 0..set.size {
    // The invariants only make the proof quick.
    invariant miss_no_pair(compiler, found, set[..later])

    for earlier in 0..later {
      invariant miss_no_pair(compiler, found, set[..later])
      invariant every done in 0..earlier {
        are_independent(compiler, set[done], set[later])
          or any conflict in found { is_about(conflict, set[done], set[later]) }
      }

      proof answer_holds_as_typed(
        compiler,
        set[earlier],
        set[later],
        compared[earlier],
        compared[later],
      )
      proof answer_holds_as_typed(
        compiler,
        set[later],
        set[earlier],
        compared[later],
        compared[earlier],
      )
      if disturbed_path(compared[earlier], compared[later]) is some(example) {
        found.push(Conflict { first: set[earlier], second: set[later], example })
      } else if disturbed_path(compared[later], compared[earlier]) is some(example) {
        found.push(Conflict { first: set[later], second: set[earlier], example })
      }
    }
  }

  found
}

// A set that has passed the check. Only `check` can make one.
pub type CheckedSet { pub readonly compiler: Compiler, pub readonly mappings: List<Mapping> }
  claim is_free_of_conflicts(@compiler, @mappings)

pub data Rejected { conflicts: List<Conflict> }

pub fn check(compiler: Compiler, set: [Mapping]) -> CheckedSet {
  claim succeeds == is_free_of_conflicts(compiler, set)
  claim if succeeds { result.compiler == compiler and result.mappings == set }
  claim if fails rejected {
    are_real(compiler, rejected.conflicts, set) and miss_no_pair(compiler, rejected.conflicts, set)
  }

  found = conflicts(compiler, set)
  if not found.is_empty() { fail Rejected { conflicts: found } }
  CheckedSet { compiler, mappings: copy set }
}

// The harm that the check is there to prevent: a result that depends on the order of the rewrites.
pub proof fn order_is_irrelevant(compiler: Compiler, one: Mapping, other: Mapping, path: List<u8>) {
  require are_independent(compiler, one, other)
  claim rewritten(other, rewritten(one, path)) == rewritten(one, rewritten(other, path))

  // Neither disturbs the other as they're spelled, since either compiler would see that.
  prove not disturbs(one, other, path) by { spelling_disturbs_too(compiler, one, other, path) }
  prove not disturbs(other, one, path) by { spelling_disturbs_too(compiler, other, one, path) }
}
