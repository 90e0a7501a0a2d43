// What it means for a prefix to match a path. Paths are compared as they're spelled, which is how
// compilers compare them.

// The rule in the spec's words: the prefix is the whole path, or a slash comes right after it.
pub spec fn ends_at_boundary(prefix: [u8], path: [u8]) -> Bool {
  path == prefix or path.starts_with(prefix + ['/'])
}

pub fn matches(prefix: Str, path: Str) -> Bool {
  claim result == ends_at_boundary(prefix.bytes, path.bytes)

  path.starts_with(prefix) and (path.size == prefix.size or path[prefix.size] == '/')
}

expect matches("/home/ann", "/home/ann")
expect matches("/home/ann", "/home/ann/main.c")
expect not matches("/home/ann", "/home/anna/main.c")
expect not matches("/home/ann", "/home")
expect not matches("/build", "/home/ann/build")

// Whether text can be either side of a flag. GCC splits a flag at its last = and Clang at its
// first.
pub fn fits_in_flag(text: Str) -> Bool {
  not text.has('=') and not text.chars.any(char => char.is_unsafe_to_print())
}

// Reads a prefix as a user types it. Returns none unless it's an absolute path below the root, and
// fits in a flag.
pub fn parse(typed: Str) -> Str? {
  prefix = typed.trim_end_chars("/")
  if prefix.starts_with("/") and fits_in_flag(prefix) { prefix } else { none }
}

expect parse("/tmp/build//") == "/tmp/build"
expect parse(each("", "/", "tmp/build", "~/build", "/a=b", "/a\nb")) is none

// Guesses from a path's last name whether it's a file, since an output doesn't say. The extension
// has to be short and begin with a letter, because folders have names like zlib-1.3 and tmp.Xy12ab.
pub fn looks_like_file(path: [u8]) -> Bool {
  name = path.cut_last('/').1 else path
  (stem, some(extension)) = name.cut_last('.') else return false
  not stem.is_empty() and 1 <= extension.size <= 5 and extension[0].is_letter()
}

expect looks_like_file(each("/a/main.c", "/a/lib.tar.gz", "Main.class").bytes)
expect not looks_like_file(each("/a.c/b", "/a/.cargo", "/a/zlib-1.3", "/tmp/tmp.Xy12ab").bytes)

// Returns the folder that holds a path. That's empty for the root, as a prefix has no final slash.
pub fn parent(path: Str) -> Str {
  require path.starts_with("/")
  claim path.bytes.starts_with(result.bytes + ['/'])

  var end = path.bytes.find_last('/') else panic("the path is absolute")
  while end > 0 and path[end - 1] == '/' { end -= 1 }

  path[..end]
}

expect parent(each("/a/b/c", "/a/b//c")) == "/a/b"
expect parent("/a") == ""

// Returns the longest prefix that matches both absolute paths.
pub fn shared(one: Str, other: Str) -> Str {
  claim ends_at_boundary(result.bytes, one.bytes) and ends_at_boundary(result.bytes, other.bytes)

  common = one.common_prefix(other)
  if matches(common, one) and matches(common, other) { common } else { parent(common) }
}

expect shared("/a/b/c", each("/a/b", "/a/b/d", "/a/b/cd", "/a/b//c")) == "/a/b"

// Returns a path's first `depth` names, or all of it if it has no more than that.
pub fn leading(path: Str, depth: Int) -> Str {
  var names = 0
  for at in 1..path.size {
    if path[at] == '/' and path[at - 1] != '/' {
      names += 1
      if names == depth { return path[..at] }
    }
  }

  path
}

expect leading(each("/a/b", "/a/b/c", "/a/b//c/d"), 2) == "/a/b"
expect leading("/a//b/c", 2) == "/a//b"
