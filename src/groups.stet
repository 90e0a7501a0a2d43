// Groups paths by the leading folders that they share.
import ./prefixes { ends_at_boundary, first_names, is_tidy, parent_of }

part proofs/groups

// How many leading folders have to be the same for paths to be in one group.
pub type Depth = Int where it >= 1

pub const default_depth: Depth = 2

pub data Group { prefix: Text, paths: List<Text> }

// The path without its file name, unless that would leave only the root. A path that has others
// below it is a folder, whatever its name.
pub spec fn folder(path: Text, paths: [Text]) -> [u8] {
  opaque

  claim if is_tidy(path.bytes) { is_tidy(result) and ends_at_boundary(result, path.bytes) }

  is_file = prefixes.looks_like_file(path.bytes)
    and not any other in paths { other.bytes.starts_with(path.bytes + ['/']) }
  if is_file and not parent_of(path.bytes).is_empty() { parent_of(path.bytes) } else { path.bytes }
}

// Paths are in one group exactly when this is the same for them.
pub spec fn key(path: Text, paths: [Text], depth: Int) -> [u8] {
  first_names(folder(path, paths), depth)
}

// Whether the members are all the paths that have some key, and there's at least one.
pub spec fn are_all_with_a_key(members: [Text], paths: [Text], depth: Int) -> Bool {
  not members.is_empty() and (every path in members { paths.has(path) }) and every path in paths {
    members.has(path) == (key(path, paths, depth) == key(members[0], paths, depth))
  }
}

// Whether the prefix is the longest that matches the folder of each member.
pub spec fn is_longest_shared(prefix: [u8], members: [Text], paths: [Text]) -> Bool {
  is_tidy(prefix)
    and (every path in members { ends_at_boundary(prefix, folder(path, paths)) })
    and every other: List<u8> {
      if is_tidy(other) and every path in members { ends_at_boundary(other, folder(path, paths)) } {
        other.size <= prefix.size
      }
    }
}

fn folder_of(path: Text, sorted_paths: [Text]) -> Str {
  claim if sorted_paths.is_sorted() { result.bytes == folder(path, sorted_paths) }

  parent = prefixes.parent(path)
  is_file = not parent.is_empty()
    and prefixes.looks_like_file(path.bytes)
    and not any_starts_with(sorted_paths, "{path}/")
  if is_file { parent } else { path }
}

fn any_starts_with(sorted_paths: [Text], start: Text) -> Bool {
  claim if sorted_paths.is_sorted() {
    result == any path in sorted_paths { path.bytes.starts_with(start.bytes) }
  }

  at = sorted_paths.partition_point(path => path < start)
  proof first_candidate_decides(sorted_paths, start, at)
  sorted_paths.get(at) is some(next) and next.starts_with(start)
}

// Returns the members of each group.
fn split(paths: [Text], sorted_paths: [Text], depth: Depth) -> List<List<Text>> {
  proved require are_tidy(paths), is_sorted_copy(sorted_paths, paths)
  claim every path in paths {
    any members in result { members.has(path) }
  }

  claim every later in 0..result.size {
    every earlier in 0..later {
      every path in result[earlier] { not result[later].has(path) }
    }
  }

  claim every members in result { are_all_with_a_key(members, paths, depth) }
  claim if paths.all_distinct(path => path) {
    every members in result { members.all_distinct(path => path) }
  }

  prove every path in paths { folder(path, sorted_paths) == folder(path, paths) } by {
    folder_ignores_order(path, sorted_paths, paths)
  }

  by_key = paths.group_by(path => key_of(path, sorted_paths, depth))
  prove every name, members in by_key {
    every path in members { paths.has(path) and key(path, paths, depth) == name.bytes }
  }

  prove every name, members in by_key {
    every path in paths {
      if key(path, paths, depth) == name.bytes { members.has(path) }
    }
  }

  prove every name, members in by_key {
    if paths.all_distinct(path => path) { members.all_distinct(path => path) }
  } by {
    filter_adds_no_repeat(paths, path => key_of(path, sorted_paths, depth) == name)
  }

  by_key.values()
}

fn key_of(path: Text, sorted_paths: [Text], depth: Depth) -> Text {
  claim if sorted_paths.is_sorted() and is_tidy(path.bytes) {
    result.bytes == key(path, sorted_paths, depth)
  }

  prefixes.leading(folder_of(path, sorted_paths), depth)
}

// Returns the longest folder that all the members share.
fn shared_prefix(members: [Text], sorted_paths: [Text]) -> Text {
  require not members.is_empty()
  claim if sorted_paths.is_sorted() and are_alike(members, sorted_paths) {
    is_longest_shared(result.bytes, members, sorted_paths)
  }

  var prefix: Text = folder_of(members[0], sorted_paths)
  for at, path in members {
    invariant if sorted_paths.is_sorted() and are_alike(members, sorted_paths) {
      is_longest_shared(prefix.bytes, members[..max(at, 1)], sorted_paths)
    }

    prefix = prefixes.shared(prefix, folder_of(path, sorted_paths))
  }

  prefix
}

pub fn group(paths: [Text], depth: Depth) -> List<Group> {
  require paths.all(path => path.starts_with("/") and not path.ends_with("/"))

  // Each path is in exactly one group, and the groups hold nothing else.
  claim every path in paths {
    any group in result { group.paths.has(path) }
  }

  claim every later in 0..result.size {
    every earlier in 0..later {
      every path in result[earlier].paths { not result[later].paths.has(path) }
    }
  }

  claim every group in result {
    every path in group.paths { paths.has(path) }
  }

  claim if paths.all_distinct(path => path) {
    every group in result { group.paths.all_distinct(path => path) }
  }

  // Mapping a group's prefix rewrites all of its paths.
  claim every group in result {
    every path in group.paths { ends_at_boundary(group.prefix.bytes, path.bytes) }
  }

  // No group is empty, and paths are split up only by their folders' first names.
  claim every group in result { are_all_with_a_key(group.paths, paths, depth) }

  // A group's prefix is the longest folder that its paths share, and no other group has it.
  claim every group in result { is_longest_shared(group.prefix.bytes, group.paths, paths) }
  claim every later in 0..result.size {
    every earlier in 0..later { result[earlier].prefix != result[later].prefix }
  }

  // If groups nest, a path is in the one with the longest prefix that matches it.
  claim every group in result {
    every path in group.paths {
      every other in result {
        if ends_at_boundary(other.prefix.bytes, path.bytes) {
          other.prefix.size <= group.prefix.size
        }
      }
    }
  }

  sorted_paths = paths.sorted()
  lists = split(paths, sorted_paths, depth)
  prove every members in lists { are_alike(members, sorted_paths) } by {
    members_are_alike(members, sorted_paths, paths, depth)
  }

  found =
    lists.map(members => Group { prefix: shared_prefix(members, sorted_paths), paths: members })

  prove every group in found { is_longest_shared(group.prefix.bytes, group.paths, paths) }

  prove every later in 0..found.size {
    every earlier in 0..later { found[earlier].prefix != found[later].prefix }
  } by {
    prefix_has_the_key(found[earlier], paths, depth)
    prefix_has_the_key(found[later], paths, depth)
    prove not found[later].paths.has(found[earlier].paths[0])
  }

  prove every group in found {
    every path in group.paths {
      every other in found {
        if ends_at_boundary(other.prefix.bytes, path.bytes) {
          other.prefix.size <= group.prefix.size
        }
      }
    }
  } by {
    longest_prefix_wins(path, group, other, paths, depth)
  }

  found
}
