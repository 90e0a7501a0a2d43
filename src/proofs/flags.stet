// Why a compiler follows the flags as it should.
part of flags

// Of two flags that a path starts with, the later has the longer prefix, or the same one.
spec fn is_longest_last(flags: [Mapping]) -> Bool {
  every later in 0..flags.size {
    every earlier in 0..later {
      not (flags[earlier].prefix.bytes.starts_with(flags[later].prefix.bytes)
        and flags[earlier].prefix.size > flags[later].prefix.size)
    }
  }
}

// There's a flag for each mapping, one that keeps each lookalike, and no other.
spec fn is_made_of(flags: [Mapping], set: [Mapping], lookalikes: [Text]) -> Bool {
  (every mapping in set { flags.has(mapping) })
    and (every folder in lookalikes {
      any flag in flags { flag.prefix == folder }
    })
    and every flag in flags {
      set.has(flag) or (flag.replacement == flag.prefix and lookalikes.has(flag.prefix))
    }
}

// Each prefix that the path starts with is outdone by a longer lookalike.
spec fn is_protected(path: [u8], set: [Mapping], lookalikes: [Text]) -> Bool {
  every mapping in set {
    if path.starts_with(mapping.prefix.bytes) {
      any folder in lookalikes {
        path.starts_with(folder.bytes) and folder.size > mapping.prefix.size
      }
    }
  }
}

// A flag that outdid the mapping would be for a folder inside the mapping's own. That would be a
// conflict if it were another mapping, and such a folder isn't a lookalike.
proof fn mapped_path_is_rewritten(
  flags: [Mapping],
  set: CheckedSet,
  lookalikes: [Text],
  path: [u8],
) {
  require set.compiler is :gcc
  require is_longest_last(flags), is_made_of(flags, set.mappings, lookalikes)
  require every folder in lookalikes { not is_mapped(set.mappings, folder.bytes) }
  require is_mapped(set.mappings, path)
  claim is_compiled_as_mapped(flags, set.mappings, path)
}

proof fn protected_path_is_kept(flags: [Mapping], set: [Mapping], lookalikes: [Text], path: [u8]) {
  require is_longest_last(flags), is_made_of(flags, set, lookalikes)
  require is_protected(path, set, lookalikes)
  claim compiled(flags, path) == path
}

// No other mapping matches the result, since that would be a conflict. So it's kept as any other
// protected path is.
proof fn protected_result_is_kept(
  flags: [Mapping],
  set: CheckedSet,
  lookalikes: [Text],
  mapping: Mapping,
  path: [u8],
) {
  require is_longest_last(flags), is_made_of(flags, set.mappings, lookalikes)
  require set.compiler is :gcc, set.mappings.has(mapping)
  require not ends_at_boundary(mapping.prefix.bytes, path)
    or is_mapped(set.mappings, rewritten(mapping, path))
    or is_protected(rewritten(mapping, path), set.mappings, lookalikes)
  claim is_rewritten_once(flags, mapping, path)

  once = rewritten(mapping, path)
  if ends_at_boundary(mapping.prefix.bytes, path)
      and not ends_at_boundary(mapping.prefix.bytes, once) {
    protected_path_is_kept(flags, set.mappings, lookalikes, once)
  }
}

// Another prefix that reached past the replacement would conflict on a start of this path.
proof fn prefix_ends_in_replacement(set: CheckedSet, mapping: Mapping, other: Mapping, path: [u8]) {
  require set.compiler is :gcc, set.mappings.has(mapping), set.mappings.has(other)
  require ends_at_boundary(mapping.prefix.bytes, path)
  require not ends_at_boundary(mapping.replacement.bytes, mapping.prefix.bytes)
  claim if rewritten(mapping, path).starts_with(other.prefix.bytes) {
    mapping.replacement.bytes.starts_with(other.prefix.bytes)
  }

  beyond = other.prefix.size - mapping.replacement.size
  if rewritten(mapping, path).starts_with(other.prefix.bytes) and beyond > 0 {
    start = path[..mapping.prefix.size + beyond]
    prove rewritten(mapping, start) == other.prefix.bytes  // That's why this start was chosen.
    prove disturbs_for(:gcc, mapping, other, start)        // A checked set rules this out.
  }
}

// No prefix that a result starts with can reach past the replacement. So what protects the
// replacement protects the result.
proof fn replacement_protects_results(
  flags: [Mapping],
  set: CheckedSet,
  lookalikes: [Text],
  mapping: Mapping,
) {
  require is_longest_last(flags), is_made_of(flags, set.mappings, lookalikes)
  require set.compiler is :gcc, set.mappings.has(mapping)
  require not ends_at_boundary(mapping.replacement.bytes, mapping.prefix.bytes)
  require is_mapped(set.mappings, mapping.replacement.bytes)
    or is_protected(mapping.replacement.bytes, set.mappings, lookalikes)
  claim every path: List<u8> { is_rewritten_once(flags, mapping, path) }

  prove every path: List<u8> { is_rewritten_once(flags, mapping, path) } by {
    if ends_at_boundary(mapping.prefix.bytes, path) {
      prove every other in set.mappings {
        if rewritten(mapping, path).starts_with(other.prefix.bytes) {
          mapping.replacement.bytes.starts_with(other.prefix.bytes)
        }
      } by {
        prefix_ends_in_replacement(set, mapping, other, path)
      }

      protected_result_is_kept(flags, set, lookalikes, mapping, path)
    }
  }
}

// A mapping would conflict with a copy of itself.
proof fn mapping_is_there_once(compiler: Compiler, set: [Mapping], mapping: Mapping) {
  require is_free_of_conflicts(compiler, set)
  claim set.count(flag => flag == mapping) == if set.has(mapping) { 1 } else { 0 }

  if not set.is_empty() {
    mapping_is_there_once(compiler, set[..set.size - 1], mapping)
  }
}

proof fn only_own_flag_matches(set: CheckedSet, mapping: Mapping, path: [u8]) {
  require set.compiler is :rustc, set.mappings.has(mapping)
  claim if ends_at_boundary(mapping.prefix.bytes, path) {
    every flag in set.mappings { rustc_matches(flag, path) == (flag == mapping) }
  }

  if ends_at_boundary(mapping.prefix.bytes, path) {
    compilers.rest_is_compared_alone(:rustc, mapping.prefix.bytes, path, [])
    prove every flag in set.mappings {
      flag == mapping or not disturbs_for(:rustc, mapping, flag, path)
    }
  }
}
