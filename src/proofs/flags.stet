// Why a compiler follows the flags as it should.
part of flags

// Of two flags that a path starts with, the later has the longer prefix, or the same one.
spec fn is_longest_last(flags: [Mapping]) -> Bool {
  every later in 0..flags.size {
    every earlier in 0..later {
      not (flags[earlier].prefix.bytes.starts_with(flags[later].prefix.bytes)
        and flags[earlier].prefix.size > flags[later].prefix.size)
    }
  }
}

// There's a flag for each mapping, one that keeps each lookalike, and no other.
spec fn is_made_of(flags: [Mapping], set: [Mapping], lookalikes: [Text]) -> Bool {
  (every mapping in set { flags.has(mapping) })
    and (every folder in lookalikes {
      any flag in flags { flag.prefix == folder }
    })
    and every flag in flags {
      set.has(flag) or (flag.replacement == flag.prefix and lookalikes.has(flag.prefix))
    }
}

// Each prefix that the path starts with is outdone by a longer lookalike.
spec fn is_protected(path: [u8], set: [Mapping], lookalikes: [Text]) -> Bool {
  every mapping in set {
    if path.starts_with(mapping.prefix.bytes) {
      any folder in lookalikes {
        path.starts_with(folder.bytes) and folder.size > mapping.prefix.size
      }
    }
  }
}

// A flag that outdid the mapping would be for a folder inside the mapping's own. That would be a
// conflict if it were another mapping, and such a folder isn't a lookalike.
proof fn mapped_path_is_rewritten(
  flags: [Mapping],
  set: CheckedSet,
  lookalikes: [Text],
  path: [u8],
) {
  require is_longest_last(flags), is_made_of(flags, set.mappings, lookalikes)
  require every folder in lookalikes { not is_mapped(set.mappings, folder.bytes) }
  require is_mapped(set.mappings, path)
  claim is_compiled_as_mapped(flags, set.mappings, path)
}

proof fn protected_path_is_kept(flags: [Mapping], set: [Mapping], lookalikes: [Text], path: [u8]) {
  require is_longest_last(flags), is_made_of(flags, set, lookalikes)
  require is_protected(path, set, lookalikes)
  claim compiled(flags, path) == path
}
