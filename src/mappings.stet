// Mappings, and the check that a set of them is free of conflicts.
import ./prefixes { ends_at_boundary, matches }

pub data Mapping { prefix: Text, replacement: Text }

pub spec fn rewritten(mapping: Mapping, path: [u8]) -> [u8] {
  if not ends_at_boundary(mapping.prefix.bytes, path) { return path }
  mapping.replacement.bytes + path[mapping.prefix.size..]
}

pub fn Mapping.apply(self, path: Str) -> Text {
  claim result.bytes == rewritten(self, path.bytes)

  if matches(@prefix, path) { @replacement + path[@prefix.size..] } else { path }
}

// Whether the mapping would change what it made of the path.
pub spec fn rewrites_twice(mapping: Mapping, path: [u8]) -> Bool {
  rewritten(mapping, rewritten(mapping, path)) != rewritten(mapping, path)
}

// Returns the first path in byte order that the mapping would rewrite twice.
pub fn Mapping.first_rewritten_twice(self, paths: [Text]) -> Text? {
  claim (result is not none) == any path in paths { rewrites_twice(self, path.bytes) }
  claim if result is some(first) {
    paths.has(first) and rewrites_twice(self, first.bytes) and every path in paths {
      if rewrites_twice(self, path.bytes) { first <= path }
    }
  }

  if @replacement == @prefix { return none }
  paths.filter(path => matches(@prefix, path) and matches(@prefix, @apply(path))).min()
}

// Whether applying `first` to this path changes whether or how `second` matches it. Either it
// rewrites a path that `second` would have matched, or it makes one that `second` matches.
pub spec fn disturbs(first: Mapping, second: Mapping, path: [u8]) -> Bool {
  ends_at_boundary(first.prefix.bytes, path)
    and (ends_at_boundary(second.prefix.bytes, path)
      or ends_at_boundary(second.prefix.bytes, rewritten(first, path)))
}

// Returns a path on which `first` disturbs `second`, or none if there can be no such path.
fn disturbed_path(first: Mapping, second: Mapping) -> Text? {
  claim if result is some(path) { disturbs(first, second, path.bytes) }
  claim if result is none {
    every path: List<u8> { not disturbs(first, second, path) }
  }

  if matches(first.prefix, second.prefix) { return second.prefix }
  if matches(second.prefix, first.prefix) { return first.prefix }
  if matches(second.prefix, first.replacement) { return first.prefix }

  // The replacement can also make just the start of the other prefix, and the path the rest.
  if matches(first.replacement, second.prefix) {
    return first.prefix + second.prefix[first.replacement.size..]
  }

  none
}

// `first` disturbs `second` on the path `example`.
pub data Conflict { first: Mapping, second: Mapping, example: Text }

fn find_conflict(one: Mapping, other: Mapping) -> Conflict? {
  if disturbed_path(one, other) is some(example) {
    return Conflict { first: one, second: other, example }
  }

  Conflict { first: other, second: one, example: try disturbed_path(other, one) }
}

pub spec fn are_independent(one: Mapping, other: Mapping) -> Bool {
  every path: List<u8> {
    not disturbs(one, other, path) and not disturbs(other, one, path)
  }
}

pub spec fn is_about(conflict: Conflict, one: Mapping, other: Mapping) -> Bool {
  (conflict.first == one and conflict.second == other)
    or (conflict.first == other and conflict.second == one)
}

pub spec fn is_free_of_conflicts(set: [Mapping]) -> Bool {
  every later in 0..set.size {
    every earlier in 0..later { are_independent(set[earlier], set[later]) }
  }
}

// Each of these conflicts is real, and is between two of the set's mappings.
pub spec fn are_real(found: [Conflict], set: [Mapping]) -> Bool {
  every conflict in found {
    disturbs(conflict.first, conflict.second, conflict.example.bytes) and any later in 0..set.size {
      any earlier in 0..later { is_about(conflict, set[earlier], set[later]) }
    }
  }
}

pub spec fn miss_no_pair(found: [Conflict], set: [Mapping]) -> Bool {
  every later in 0..set.size {
    every earlier in 0..later {
      are_independent(set[earlier], set[later])
        or any conflict in found { is_about(conflict, set[earlier], set[later]) }
    }
  }
}

// Returns one conflict for each pair of mappings that has any.
pub fn conflicts(set: [Mapping]) -> List<Conflict> {
  claim are_real(result, set)
  claim miss_no_pair(result, set)

  var found = List<Conflict>()
  for later in 0..set.size {
    // The invariants only make the proof quick.
    invariant miss_no_pair(found, set[..later])

    for earlier in 0..later {
      invariant miss_no_pair(found, set[..later])
      invariant every done in 0..earlier {
        are_independent(set[done], set[later])
          or any conflict in found { is_about(conflict, set[done], set[later]) }
      }

      if find_conflict(set[earlier], set[later]) is some(conflict) { found.push(conflict) }
    }
  }

  found
}

// A set that has passed the check. Only `check` can make one.
pub type CheckedSet { pub readonly mappings: List<Mapping> }
  claim is_free_of_conflicts(@mappings)

pub data Rejected { conflicts: List<Conflict> }

pub fn check(set: [Mapping]) -> CheckedSet {
  claim succeeds == is_free_of_conflicts(set)
  claim if succeeds { result.mappings == set }
  claim if fails rejected {
    are_real(rejected.conflicts, set) and miss_no_pair(rejected.conflicts, set)
  }

  found = conflicts(set)
  if not found.is_empty() { fail Rejected { conflicts: found } }
  CheckedSet { mappings: copy set }
}

// The harm that the check is there to prevent: a result that depends on the order of the rewrites.
pub proof fn order_is_irrelevant(one: Mapping, other: Mapping, path: List<u8>) {
  require are_independent(one, other)
  claim rewritten(other, rewritten(one, path)) == rewritten(one, rewritten(other, path))
}
