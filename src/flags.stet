// Turns a checked set into flags for GCC and Clang, or for rustc.
//
// GCC and Clang know nothing of folder boundaries, so a flag for /home/ann also rewrites
// /home/anna. They do use the last flag that matches. So a later flag that maps /home/anna to
// itself protects it. What a mapping makes of a path needs that too, since GCC passes the flags on
// to its assembler, which applies them again. rustc compares whole names and applies the flags
// once, so it needs none of that.
import shlex
import ./compilers { Compiler, without_extras }
import ./mappings {
  CheckedSet, Mapping, disturbs_for, is_free_of_conflicts, rewrites_twice, rewritten,
}
import ./prefixes { ends_at_boundary }

part proofs/flags

// What GCC makes of a path. It uses the last flag whose prefix the path starts with, wherever that
// ends.
pub spec fn compiled(flags: [Mapping], path: [u8]) -> [u8] {
  at = flags.find_last_where(flag => path.starts_with(flag.prefix.bytes)) else return path
  flags[at].replacement.bytes + path[flags[at].prefix.size..]
}

pub spec fn is_mapped(set: [Mapping], path: [u8]) -> Bool {
  any mapping in set { ends_at_boundary(mapping.prefix.bytes, path) }
}

// Whether a compiler rewrites the path as the mapping that matches it says, or leaves it alone if
// none does.
pub spec fn is_compiled_as_mapped(flags: [Mapping], set: [Mapping], path: [u8]) -> Bool {
  if not is_mapped(set, path) { return compiled(flags, path) == path }
  every mapping in set {
    if ends_at_boundary(mapping.prefix.bytes, path) {
      compiled(flags, path) == rewritten(mapping, path)
    }
  }
}

// Whether a second pass with the flags leaves alone what a mapping made of the path. That's only
// asked if the mapping doesn't match its own result.
pub spec fn is_rewritten_once(flags: [Mapping], mapping: Mapping, path: [u8]) -> Bool {
  once = rewritten(mapping, path)
  if ends_at_boundary(mapping.prefix.bytes, path)
      and not ends_at_boundary(mapping.prefix.bytes, once) {
    compiled(flags, once) == once
  } else {
    true
  }
}

// Whether a second pass with the flags changes what the first made of the path.
pub spec fn is_compiled_twice(flags: [Mapping], path: [u8]) -> Bool {
  compiled(flags, compiled(flags, path)) != compiled(flags, path)
}

// Whether there's exactly one flag for each mapping, and no other.
pub spec fn is_one_for_each(flags: [Mapping], set: [Mapping]) -> Bool {
  flags.size == set.size
    and (every mapping in set { flags.count(flag => flag == mapping) == 1 })
    and every flag in flags { set.has(flag) }
}

spec fn rustc_matches(flag: Mapping, path: [u8]) -> Bool {
  ends_at_boundary(without_extras(flag.prefix.bytes), without_extras(path))
}

// These can only be made from a set that has passed the check for their compiler.
pub type Flags {
  pub readonly compiler: Compiler,
  pub readonly in_order: List<Mapping>,
  // The folders that have a flag just to keep them as they are.
  pub readonly lookalikes: List<Text>,
}

pub fn Flags.for_rustc(set: CheckedSet) -> Flags {
  proved require set.compiler is :rustc
  claim is_one_for_each(result.in_order, set.mappings) and result.lookalikes.is_empty()
  claim result.in_order.map(flag => flag.prefix).is_sorted()

  // A path that a mapping matches is matched by its flag, and by no other that rustc could prefer.
  claim every mapping in set.mappings {
    every path: List<u8> {
      if ends_at_boundary(mapping.prefix.bytes, path) {
        every flag in result.in_order { rustc_matches(flag, path) == (flag == mapping) }
      }
    }
  }

  in_order = set.mappings.sorted_by(mapping => mapping.prefix[..])
  prove every mapping in set.mappings { set.mappings.count(flag => flag == mapping) == 1 } by {
    mapping_is_there_once(set.compiler, set.mappings, mapping)
  }

  prove every mapping in set.mappings {
    every path: List<u8> {
      if ends_at_boundary(mapping.prefix.bytes, path) {
        every flag in in_order { rustc_matches(flag, path) == (flag == mapping) }
      }
    }
  } by {
    only_own_flag_matches(set, mapping, path)
  }

  Flags { compiler: :rustc, in_order, lookalikes: [] }
}

pub fn Flags.for_gcc(set: CheckedSet, leaked_paths: [Text]) -> Flags {
  proved require set.compiler is :gcc
  claim every path in leaked_paths {
    is_compiled_as_mapped(result.in_order, set.mappings, path.bytes)
  }

  // The extra flags never get in a mapping's way, even on a path that hasn't leaked yet.
  claim every path: List<u8> {
    if is_mapped(set.mappings, path) { is_compiled_as_mapped(result.in_order, set.mappings, path) }
  }

  // A path that doesn't even start with a mapped prefix is left alone, whether or not it was found.
  claim every path: List<u8> {
    if not any mapping in set.mappings { path.starts_with(mapping.prefix.bytes) } {
      compiled(result.in_order, path) == path
    }
  }

  // No other flag changes a mapping's result.
  claim every mapping in set.mappings {
    every path in leaked_paths { is_rewritten_once(result.in_order, mapping, path.bytes) }
  }

  // That holds on any path, unless the replacement is a folder that the mapping's prefix is in.
  claim every mapping in set.mappings {
    if not ends_at_boundary(mapping.replacement.bytes, mapping.prefix.bytes) {
      every path: List<u8> { is_rewritten_once(result.in_order, mapping, path) }
    }
  }

  // So a second pass changes a leaked path exactly when its own mapping would.
  claim every path in leaked_paths {
    is_compiled_twice(result.in_order, path.bytes)
      == any mapping in set.mappings { rewrites_twice(mapping, path.bytes) }
  }

  lookalikes = find_lookalikes(set.mappings, leaked_paths + results(set.mappings, leaked_paths))
  unchanged = lookalikes.map(folder => Mapping { prefix: folder, replacement: folder })

  // Sorting puts each prefix after any that it starts with, so the longest match is the last.
  in_order = (set.mappings + unchanged).sorted_by(mapping => mapping.prefix[..])

  // These two facts are all that the proof needs of the list.
  prove is_longest_last(in_order) and is_made_of(in_order, set.mappings, lookalikes)
  prove every path: List<u8> {
    if is_mapped(set.mappings, path) { is_compiled_as_mapped(in_order, set.mappings, path) }
  } by {
    mapped_path_is_rewritten(in_order, set, lookalikes, path)
  }

  prove every path in leaked_paths {
    is_compiled_as_mapped(in_order, set.mappings, path.bytes)
  } by {
    if not is_mapped(set.mappings, path.bytes) {
      protected_path_is_kept(in_order, set.mappings, lookalikes, path.bytes)
    }
  }

  prove every mapping in set.mappings {
    every path in leaked_paths { is_rewritten_once(in_order, mapping, path.bytes) }
  } by {
    protected_result_is_kept(in_order, set, lookalikes, mapping, path.bytes)
  }

  prove every mapping in set.mappings {
    if not ends_at_boundary(mapping.replacement.bytes, mapping.prefix.bytes) {
      every path: List<u8> { is_rewritten_once(in_order, mapping, path) }
    }
  } by {
    replacement_protects_results(in_order, set, lookalikes, mapping)
  }

  Flags { compiler: :gcc, in_order, lookalikes }
}

// Returns each replacement, and what the mappings make of the leaked paths.
fn results(set: [Mapping], leaked_paths: [Text]) -> List<Text> {
  claim every mapping in set { result.has(mapping.replacement) }
  claim every mapping in set {
    every path in leaked_paths {
      if ends_at_boundary(mapping.prefix.bytes, path.bytes) {
        any found in result { found.bytes == rewritten(mapping, path.bytes) }
      }
    }
  }

  set.flat_map(mapping => {
    [mapping.replacement] + leaked_paths
      .filter(path => prefixes.matches(mapping.prefix, path))
      .map(path => mapping.replacement + path[mapping.prefix.size..])
  })
}

// Returns the folders in these paths that a compiler would rewrite though no mapping matches them.
fn find_lookalikes(set: [Mapping], paths: [Text]) -> List<Text> {
  claim every folder in result { not is_mapped(set, folder.bytes) }
  claim every path in paths {
    is_mapped(set, path.bytes) or is_protected(path.bytes, set, result)
  }

  var found = Set<Text>()
  for at, path in paths {
    // The first invariant only makes the proof quick.
    invariant every folder in found { not is_mapped(set, folder.bytes) }
    invariant every done in paths[..at] {
      is_mapped(set, done.bytes) or is_protected(done.bytes, set, found.keys())
    }

    if set.any(mapping => prefixes.matches(mapping.prefix, path)) { continue }
    folders = set.filter_map(mapping => lookalike(mapping.prefix, path))
    prove is_protected(path.bytes, set, folders)
    found.extend(folders)
  }

  found.keys().sorted()
}

// Returns the path up to the end of the name that the prefix ends in, if it starts with the prefix.
fn lookalike(prefix: Str, path: Str) -> Text? {
  claim (result is not none) == path.bytes.starts_with(prefix.bytes)
  claim if result is some(folder) {
    ends_at_boundary(folder.bytes, path.bytes) and folder.size >= prefix.size
  }

  rest = try path.strip_prefix(prefix)
  prefix + rest.cut('/').0
}

// Returns the flags as one line for a shell.
pub fn Flags.line(self) -> Text { @in_order.map(mapping => flag(@compiler, mapping)).join(" ") }

// The sides are quoted separately so that an ordinary flag has no quotes, and also works in $(…).
fn flag(compiler: Compiler, mapping: Mapping) -> Text {
  // An = would move the place where a compiler splits the flag, which the claims take for granted.
  require prefixes.fits_in_flag(mapping.prefix) and prefixes.fits_in_flag(mapping.replacement)

  replacement = if mapping.replacement.is_empty() {
    compiler.empty_replacement
  } else {
    shlex.quote(mapping.replacement)
  }

  "{compiler.option}={shlex.quote(mapping.prefix)}={replacement}"
}
