// Why the groups are as they should be.
part of groups

spec fn are_tidy(paths: [Text]) -> Bool {
  every path in paths { is_tidy(path.bytes) }
}

spec fn is_sorted_copy(sorted: [Text], paths: [Text]) -> Bool {
  sorted.is_sorted()
    and (every path in paths { sorted.has(path) })
    and every path in sorted { paths.has(path) }
}

spec fn is_group_of(group: Group, paths: [Text], depth: Int) -> Bool {
  are_all_with_a_key(group.paths, paths, depth)
    and is_longest_shared(group.prefix.bytes, group.paths, paths)
}

// The members' folders have some prefix in common.
spec fn are_alike(members: [Text], paths: [Text]) -> Bool {
  (every path in members { is_tidy(path.bytes) }) and any start: List<u8> {
    is_tidy(start) and every path in members { ends_at_boundary(start, folder(path, paths)) }
  }
}

// Texts with the same start are next to each other in a sorted list.
proof fn first_candidate_decides(sorted: [Text], start: Text, at: Int) {
  require 0 <= at <= sorted.size
  require at == 0 or sorted[at - 1] < start
  require at == sorted.size or not (sorted[at] < start)
  claim if sorted.is_sorted() {
    every path in sorted {
      if path.bytes.starts_with(start.bytes) {
        at < sorted.size and sorted[at].bytes.starts_with(start.bytes)
      }
    }
  }
}

proof fn folder_ignores_order(path: Text, sorted: [Text], paths: [Text]) {
  require is_sorted_copy(sorted, paths)
  claim folder(path, sorted) == folder(path, paths)
}

proof fn key_matches_folder(path: Text, paths: [Text], depth: Depth) {
  require is_tidy(path.bytes)
  claim is_tidy(key(path, paths, depth))
    and ends_at_boundary(key(path, paths, depth), folder(path, paths))

  prefixes.first_names_match(folder(path, paths), depth)
}

proof fn members_are_alike(members: [Text], sorted: [Text], paths: [Text], depth: Depth) {
  require are_tidy(paths), is_sorted_copy(sorted, paths), are_all_with_a_key(members, paths, depth)
  claim are_alike(members, sorted)

  start = key(members[0], paths, depth)
  prove every path in members { ends_at_boundary(start, folder(path, sorted)) } by {
    key_matches_folder(path, paths, depth)
  }
}

// The prefix is at least as long as the key, which all the members share, so it starts with it.
proof fn prefix_has_the_key(group: Group, paths: [Text], depth: Depth) {
  require are_tidy(paths), is_group_of(group, paths, depth)
  claim first_names(group.prefix.bytes, depth) == key(group.paths[0], paths, depth)
  claim every path in group.paths { ends_at_boundary(group.prefix.bytes, path.bytes) }

  key_matches_folder(group.paths[0], paths, depth)
  prefixes.first_names_are_kept(folder(group.paths[0], paths), group.prefix.bytes, depth)
}

// A prefix that matches a path but is longer than its folder is that path, and it's a file.
proof fn only_a_file_is_past_its_folder(prefix: [u8], path: Text, paths: [Text]) {
  require is_tidy(prefix), is_tidy(path.bytes), ends_at_boundary(prefix, path.bytes)
  require prefix.size > folder(path, paths).size
  claim prefix == path.bytes
  claim every other in paths { not other.bytes.starts_with(path.bytes + ['/']) }
}

// A longer prefix that matched the path's folder would have the path's key, so the groups would be
// one. And no group's prefix is a file in another group, since nothing is below a file.
proof fn longest_prefix_wins(path: Text, own: Group, other: Group, paths: [Text], depth: Depth) {
  require are_tidy(paths), is_group_of(own, paths, depth), is_group_of(other, paths, depth)
  require own.paths.has(path)
  claim if ends_at_boundary(other.prefix.bytes, path.bytes) { other.prefix.size <= own.prefix.size }

  if ends_at_boundary(other.prefix.bytes, path.bytes) and other.prefix.size > own.prefix.size {
    prefix_has_the_key(own, paths, depth)
    prefix_has_the_key(other, paths, depth)
    if other.prefix.size <= folder(path, paths).size {
      prefixes.first_names_are_kept(folder(path, paths), other.prefix.bytes, depth)
    } else {
      only_a_file_is_past_its_folder(other.prefix.bytes, path, paths)
      prove other.paths[0] == path
    }

    prove every member in own.paths { other.paths.has(member) }
  }
}

proof fn filter_adds_no_repeat(paths: [Text], is_kept: fn(Text) -> Bool) {
  claim if paths.all_distinct(path => path) { paths.filter(is_kept).all_distinct(path => path) }
}
