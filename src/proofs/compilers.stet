// Facts about the paths that a compiler compares.
part of compilers

// Whether this can follow a prefix that matches.
spec fn is_tail(rest: [u8]) -> Bool { rest.is_empty() or rest[0] == '/' }

proof fn name_is_kept(name: [u8], rest: [u8]) {
  require not name.has('/')
  claim without_extras(name + rest) == name + without_extras(rest)

  if not name.is_empty() { name_is_kept(name[1..], rest) }
}

proof fn tail_stays_tail(rest: [u8]) {
  require is_tail(rest)
  claim is_tail(without_extras(rest))

  if ends_at_boundary(['/'], rest) { tail_stays_tail(rest[1..]) }
  if ends_at_boundary(['/', '.'], rest) { tail_stays_tail(rest[2..]) }
}

proof fn extras_split_at_slash(start: [u8], rest: [u8]) {
  require is_tail(rest)
  claim without_extras(start + rest) == without_extras(start) + without_extras(rest)

  if ends_at_boundary(['/', '.'], start) {
    extras_split_at_slash(start[2..], rest)
  } else if not start.is_empty() {
    extras_split_at_slash(start[1..], rest)
  }
}

proof fn no_extra_is_left(path: [u8]) {
  claim without_extras(without_extras(path)) == without_extras(path)

  if ends_at_boundary(['/', '.'], path) {
    no_extra_is_left(path[2..])
  } else if not path.is_empty() {
    no_extra_is_left(path[1..])
    if path[0] == '/' and not ends_at_boundary(['/'], path) {
      prove without_extras(path[1..]) == [path[1]] + without_extras(path[2..])
    }
  }
}

pub proof fn comparing_again_changes_nothing(compiler: Compiler, path: [u8]) {
  claim as_compared(compiler, as_compared(compiler, path)) == as_compared(compiler, path)

  no_extra_is_left(path)
}

// What follows a matching prefix is compared by itself, whatever is put in the prefix's place.
pub proof fn rest_is_compared_alone(compiler: Compiler, prefix: [u8], path: [u8], start: [u8]) {
  require ends_at_boundary(prefix, path)
  claim as_compared(compiler, path)
    == as_compared(compiler, prefix) + as_compared(compiler, path[prefix.size..])
  claim ends_at_boundary(as_compared(compiler, prefix), as_compared(compiler, path))
  claim as_compared(compiler, start + path[prefix.size..])
    == as_compared(compiler, start) + as_compared(compiler, path[prefix.size..])

  rest = path[prefix.size..]
  tail_stays_tail(rest)
  extras_split_at_slash(prefix, rest)
  extras_split_at_slash(start, rest)  // The same goes for what takes the prefix's place.
}

// So if the prefix and the path have no extras, the rest has none.
pub proof fn rest_has_no_extras(compiler: Compiler, prefix: [u8], path: [u8], start: [u8]) {
  require ends_at_boundary(prefix, path)
  require as_compared(compiler, prefix) == prefix, as_compared(compiler, path) == path
  claim as_compared(compiler, start + path[prefix.size..])
    == as_compared(compiler, start) + path[prefix.size..]

  rest_is_compared_alone(compiler, prefix, path, start)
}
