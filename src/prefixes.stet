// What it means for a prefix to match a path. Paths are compared as they're spelled, and
// compilers.stet has what rustc passes over.

part proofs/prefixes

// The rule in the spec's words: the prefix is the whole path, or a slash comes right after it.
pub spec fn ends_at_boundary(prefix: [u8], path: [u8]) -> Bool {
  path == prefix or path.starts_with(prefix + ['/'])
}

pub fn matches(prefix: Str, path: Str) -> Bool {
  claim result == ends_at_boundary(prefix.bytes, path.bytes)

  path.starts_with(prefix) and (path.size == prefix.size or path[prefix.size] == '/')
}

expect matches("/home/ann", "/home/ann")
expect matches("/home/ann", "/home/ann/main.c")
expect not matches("/home/ann", "/home/anna/main.c")
expect not matches("/home/ann", "/home")
expect not matches("/build", "/home/ann/build")

// Whether text can be either side of a flag. GCC splits a flag at its last = and Clang at its
// first.
pub fn fits_in_flag(text: Str) -> Bool {
  not text.has('=') and not text.chars.any(char => char.is_unsafe_to_print())
}

// Reads a prefix as a user types it. Returns none unless it's an absolute path below the root, and
// fits in a flag.
pub fn parse(typed: Str) -> Str? {
  prefix = typed.trim_end_chars("/")
  if prefix.starts_with("/") and fits_in_flag(prefix) { prefix } else { none }
}

expect parse("/tmp/build//") == "/tmp/build"
expect parse(each("", "/", "tmp/build", "~/build", "/a=b", "/a\nb")) is none

// Guesses from a path's last name whether it's a file, since an output doesn't say. The extension
// has to be short and begin with a letter, because folders have names like zlib-1.3 and tmp.Xy12ab.
pub fn looks_like_file(path: [u8]) -> Bool {
  name = path.cut_last('/').1 else path
  (stem, some(extension)) = name.cut_last('.') else return false
  not stem.is_empty() and 1 <= extension.size <= 5 and extension[0].is_letter()
}

expect looks_like_file(each("/a/main.c", "/a/lib.tar.gz", "Main.class").bytes)
expect not looks_like_file(each("/a.c/b", "/a/.cargo", "/a/zlib-1.3", "/tmp/tmp.Xy12ab").bytes)

// Whether a path is absolute and has no slash at its end, as every leaked path and prefix does.
pub spec fn is_tidy(path: [u8]) -> Bool { path.first() == '/' and path.last() != '/' }

pub spec fn parent_of(path: [u8]) -> [u8] { path[..path.find_last('/') else 0].trim_end_chars("/") }

// Returns the folder that holds a path. That's empty for the root, as a prefix has no final slash.
pub fn parent(path: Str) -> Str {
  require path.starts_with("/")
  claim result.bytes == parent_of(path.bytes)
  claim path.bytes.starts_with(result.bytes + ['/'])

  var end = path.bytes.find_last('/') else panic("the path is absolute")
  while end > 0 and path[end - 1] == '/' { end -= 1 }

  path[..end]
}

expect parent(each("/a/b/c", "/a/b//c")) == "/a/b"
expect parent("/a") == ""

// Returns the longest prefix that matches both absolute paths.
pub fn shared(one: Str, other: Str) -> Str {
  claim ends_at_boundary(result.bytes, one.bytes) and ends_at_boundary(result.bytes, other.bytes)
  claim if one.bytes.last() != '/' and other.bytes.last() != '/' { result.bytes.last() != '/' }
  claim every prefix: List<u8> {
    if is_tidy(prefix)
        and ends_at_boundary(prefix, one.bytes)
        and ends_at_boundary(prefix, other.bytes) {
      prefix.size <= result.size
    }
  }

  common = one.common_prefix(other)
  if matches(common, one) and matches(common, other) { common } else { parent(common) }
}

expect shared("/a/b/c", each("/a/b", "/a/b/d", "/a/b/cd", "/a/b//c")) == "/a/b"

// A name starts after each run of slashes.
pub spec fn name_count(path: [u8]) -> Int {
  claim result >= 0

  if path.size < 2 { return 0 }
  starts_name = path[path.size - 2] == '/' and path[path.size - 1] != '/'
  name_count(path[..path.size - 1]) + if starts_name { 1 } else { 0 }
}

// What `has_two_folders` has to give: whether a slash comes after some name. A prefix has no final
// slash, so another name follows.
pub spec fn has_two_folders_spec(prefix: [u8]) -> Bool {
  any slash in 0..prefix.size {
    prefix[slash] == '/' and any at in 0..slash { prefix[at] != '/' }
  }
}

// Whether a prefix has two folders or more.
pub fn has_two_folders(prefix: [u8]) -> Bool {
  claim result == has_two_folders_spec(prefix)

  prefix.trim_start_chars("/").has('/')
}

expect has_two_folders(each("/a/b", "/a//b", "/a/b/c").bytes)
expect not has_two_folders(each("/a", "//a").bytes)

// The longest start of a path that has at most `depth` names, and no slash at its end.
pub spec fn first_names(path: [u8], depth: Int) -> [u8] {
  claim path.starts_with(result)

  if path.is_empty() or (name_count(path) <= depth and path.last() != '/') { return path }
  first_names(path[..path.size - 1], depth)
}

// Returns a path's first `depth` names, or all of it if it has no more than that.
pub fn leading(path: Str, depth: Int) -> Str {
  claim if is_tidy(path.bytes) and depth >= 1 {
    result.bytes == first_names(path.bytes, depth) and is_tidy(result.bytes)
  }

  claim ends_at_boundary(result.bytes, path.bytes)

  var names = 0
  for at in 1..path.size {
    invariant if is_tidy(path.bytes) and depth >= 1 {
      names < depth
        and name_count(path.bytes[..at]) == names + if path[at - 1] == '/' { 0 } else { 1 }
    }

    if path[at] == '/' and path[at - 1] != '/' {
      names += 1
      if names == depth {
        proof later_names_are_dropped(path.bytes, at, depth)
        return path[..at]
      }
    }
  }

  path
}

expect leading(each("/a/b", "/a/b/c", "/a/b//c/d"), 2) == "/a/b"
expect leading("/a//b/c", 2) == "/a//b"
