// Groups paths by the leading folders that they share.
import ./prefixes { ends_at_boundary }

// How many leading folders have to be the same for paths to be in one group.
pub type Depth = Int where it >= 1

pub const default_depth: Depth = 2

pub data Group { prefix: Text, paths: List<Text> }

// Returns the path without its file name, unless that would leave only the root. A path that has
// others below it is a folder, whatever its name.
fn folder_of(path: Str, sorted_paths: [Text]) -> Str {
  claim ends_at_boundary(result.bytes, path.bytes)

  parent = prefixes.parent(path)
  if parent.is_empty() or not prefixes.looks_like_file(path.bytes) { return path }
  inside = "{path}/"
  next = sorted_paths.get(sorted_paths.partition_point(other => other < inside))
  if next is some(other) and other.starts_with(inside) { path } else { parent }
}

// Returns the longest folder that all the members share.
fn shared_prefix(members: [Text], sorted_paths: [Text]) -> Text {
  require not members.is_empty()
  claim every path in members { ends_at_boundary(result.bytes, path.bytes) }

  var prefix: Text = folder_of(members[0], sorted_paths)
  for path in members {
    prefix = prefixes.shared(prefix, folder_of(path, sorted_paths))
  }

  prefix
}

// Groups absolute paths, which have no slash at their ends.
pub fn group(paths: [Text], depth: Depth) -> List<Group> {
  // Each path is in exactly one group, and the groups hold nothing else.
  claim every path in paths {
    any group in result { group.paths.has(path) }
  }

  claim every later in 0..result.size {
    every earlier in 0..later {
      every path in result[earlier].paths { not result[later].paths.has(path) }
    }
  }

  claim every group in result {
    every path in group.paths { paths.has(path) }
  }

  // Mapping a group's prefix rewrites all of its paths.
  claim every group in result {
    every path in group.paths { ends_at_boundary(group.prefix.bytes, path.bytes) }
  }

  sorted_paths = paths.sorted()
  by_folder = paths.group_by(path => "{prefixes.leading(folder_of(path, sorted_paths), depth)}")
  lists = by_folder.values()
  prove every path in paths {
    any members in lists { members.has(path) }
  }

  lists.map(members => Group { prefix: shared_prefix(members, sorted_paths), paths: members })
}
