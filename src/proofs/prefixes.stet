// Facts about a path's first names.
part of prefixes

proof fn later_names_are_dropped(path: [u8], end: Int, depth: Int) {
  require 0 < end < path.size, path[end - 1] != '/', path[end] == '/'
  claim path.last() == '/' or name_count(path) > name_count(path[..end])
  claim name_count(path) >= name_count(path[..end])
  claim if name_count(path[..end]) == depth { first_names(path, depth) == path[..end] }

  if path.size > end + 1 { later_names_are_dropped(path[..path.size - 1], end, depth) }
}

// Cutting a path after its first names doesn't change them.
pub proof fn first_names_are_kept(path: [u8], start: [u8], depth: Int) {
  require path.starts_with(start), start.size >= first_names(path, depth).size
  claim first_names(start, depth) == first_names(path, depth)

  if start.size < path.size { first_names_are_kept(path[..path.size - 1], start, depth) }
}

pub proof fn first_names_match(path: [u8], depth: Int) {
  require path.first() == '/', depth >= 1
  claim if name_count(path) >= 1 {
    is_tidy(first_names(path, depth)) and ends_at_boundary(first_names(path, depth), path)
  }

  claim if is_tidy(path) { name_count(path) >= 1 }

  if path.size > 1 { first_names_match(path[..path.size - 1], depth) }
}
