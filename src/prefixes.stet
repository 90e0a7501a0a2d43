// What it means for a prefix to match a path. Paths are compared as they're spelled, which is how
// compilers compare them.

// The rule in the spec's words: the prefix is the whole path, or a slash comes right after it.
pub spec fn ends_at_boundary(prefix: [u8], path: [u8]) -> Bool {
  path == prefix or path.starts_with(prefix + ['/'])
}

pub fn matches(prefix: Str, path: Str) -> Bool {
  claim result == ends_at_boundary(prefix.bytes, path.bytes)

  path.starts_with(prefix) and (path.size == prefix.size or path[prefix.size] == '/')
}

expect matches("/home/ann", "/home/ann")
expect matches("/home/ann", "/home/ann/main.c")
expect not matches("/home/ann", "/home/anna/main.c")
expect not matches("/home/ann", "/home")
expect not matches("/build", "/home/ann/build")

// Reads a prefix as a user types it. Returns none unless it's an absolute path below the root.
pub fn parse(typed: Str) -> Str? {
  prefix = typed.trim_end_chars("/")
  if prefix.starts_with("/") { prefix } else { none }
}

expect parse("/tmp/build//") == "/tmp/build"
expect parse(each("", "/", "tmp/build", "~/build")) is none

// Guesses from a path's last name whether it's a file, since an output doesn't say. The extension
// has to be short and begin with a letter, because folders have names like zlib-1.3 and tmp.Xy12ab.
pub fn looks_like_file(path: [u8]) -> Bool {
  name = path.cut_last('/').1 else path
  (stem, some(extension)) = name.cut_last('.') else return false
  not stem.is_empty() and 1 <= extension.size <= 5 and extension[0].is_letter()
}

expect looks_like_file(each("/a/main.c", "/a/lib.tar.gz", "Main.class").bytes)
expect not looks_like_file(each("/a.c/b", "/a/.cargo", "/a/zlib-1.3", "/tmp/tmp.Xy12ab").bytes)
