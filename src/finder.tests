import ./sample_paths { short_paths }

fn Finder.paths_in(self, bytes: [u8]) -> List<Text> {
  var paths = List<Text>()
  @each_path(bytes, path => paths.push(path))
  paths
}

fn paths_in(bytes: [u8], known: [Text] = []) -> List<Text> { Finder.new(known).paths_in(bytes) }

test "a path that starts a word is found" {
  expect paths_in("\0/opt/app/main.c\0/opt/app\0") == ["/opt/app/main.c", "/opt/app"]
  expect paths_in("PATH=/opt/bin:/usr/bin") == ["/opt/bin", "/usr/bin"]
  expect paths_in("cc -I/opt/include -isystem/opt/sys") == ["/opt/include", "/opt/sys"]
  expect paths_in("at /opt/app/main.rs:3:1") == ["/opt/app/main.rs"]
  expect paths_in("#!/opt/venv/python3\n") == ["/opt/venv/python3"]
  expect paths_in("\"file:///opt/app/a.js\"") == ["/opt/app/a.js"]
  expect paths_in("Built in /opt/app/.") == ["/opt/app"]
}

test "names can be in any script, and end at a byte that isn't text" {
  expect paths_in("/opt/zoë/源.c") == ["/opt/zoë/源.c"]
  expect paths_in(concat([[u8(0xc3)], "/opt/app", [u8(0xda), 8]])) == ["/opt/app"]
  expect paths_in("/opt/app\u{1b}[2J /opt/a\u{202e}b") == ["/opt/app", "/opt/a"]
}

test "other text with slashes isn't a path" {
  text = each(
    "src/app/main.c",
    "zoë/app/main.c",
    "./tmp/main.c",
    "../home/main.c",
    "~/app/main.c",
    "$(ROOT)/app/main.c",
    "https://example.com/home/ann",
    "</title> // a/b /* c */ 1/2/2027",
    "a /x/y b",
    "use /verbose here",
    "my/homework/main.c",
  )
  expect paths_in(text).is_empty()
}

test "a lone folder counts as a C string, or if it's known" {
  expect paths_in("\0/src\0") == ["/src"]
  expect paths_in("cd /src", ["/src"]) == ["/src"]
}

test "that takes a name of two bytes or more, with a zero byte or an edge on each side" {
  (finder, sides) = (Finder.new([]), ["", "\0", " ", "\n"])
  for size in 1..=8 {
    folder = "/" + "w".repeat(size)
    for before in sides {
      for after in sides {
        is_found = size >= 2 and [before, after].all(side => side is "" | "\0")
        expected: List<Text> = if is_found { [folder] } else { [] }
        for trailer in trailers + [""] {
          expect finder.paths_in("{before}{folder}{trailer}{after}") == expected
        }
      }
    }
  }

  expect paths_in("\0/w\0", ["/w"]) == ["/w"]
}

test "a full stop ends a known folder's name only at the path's end" {
  expect paths_in("in/tmp. in/tmp../") == ["/tmp", "/tmp"]
  expect paths_in("in/tmp.old in/tmp./a.c in/tmp..é").is_empty()
}

test "a known prefix is found when it's joined to other text" {
  expect paths_in("called unwrap/home/ann/a.rs") == ["/home/ann/a.rs"]
  expect paths_in("/opt/a.rs/home/ann/b.rs") == ["/opt/a.rs", "/home/ann/b.rs"]
  expect paths_in("/var/tmp/build") == ["/var/tmp/build"]
  expect paths_in("Z/srv/ci/a.py Z/srv/city/b.py", ["/srv/ci"])
    == ["/srv/ci/a.py", "/srv/city/b.py"]
  expect paths_in("/opt/a.rs/srv/cimain.rs/tmp/b.rs", ["/srv/ci"])
    == ["/opt/a.rs", "/srv/cimain.rs", "/tmp/b.rs"]
  expect paths_in("/srv/a.b/tmp/b.rs", ["/srv/a.b"]) == ["/srv/a.b/tmp/b.rs"]
}

test "a known prefix is found after a length byte that spells a full stop, as in a .pyc" {
  path = "/home/ann/projects/app/src/app/handlers/api.py"
  expect paths_in(concat([[u8(0xfa), 46], path, [u8(0xda), 1], "f"])) == [path]
}

test "that holds for any length, whichever byte comes before the length" {
  for size in 14..=255 {
    path = "/home/ann/a.c".pad_end(size, 'c')
    for tag in 0..=255 {
      // A tag can make the length a name in a longer path, but the leak is still shown.
      found = paths_in(concat([[u8(tag), u8(size)], path, [u8(1)]]))
      expect found.any(leak => leak.ends_with(path))
    }

    // In a .pyc, the next tag can be a letter, and so look like more of the path.
    expect paths_in(concat([[u8(0xfa), u8(size)], path, "r\u{1}"])) == [path + "r"]
  }
}

test "a longer or shorter relative path in text is still passed over" {
  for size in 14..=255 {
    if size == 46 { continue }  // That one can't be told from a Java class's string.
    path = "/home/ann/a.c".pad_end(size, 'c')
    for before in ["", " ", "\0", "."] { expect paths_in("{before}.{path}").is_empty() }
  }
}

test "a known prefix can hold spaces" {
  known: List<Text> = ["/Users/Ann Lee"]
  expect paths_in("/Users/Ann Lee/a.c /Users/Ann Leeds", known)
    == ["/Users/Ann Lee/a.c", "/Users/Ann Leeds"]
}

test "one of two folders can hold other punctuation, further into a path too" {
  expect paths_in("/home-I/srv/cifile:", ["/srv/cifile:"]) == ["/home-I/srv/cifile:"]
  expect paths_in("/opt/srv/a,b/c.c,d", ["/srv/a,b"]) == ["/opt/srv/a,b/c.c"]
}

test "of several that start at one place in a path, the longest says where the path goes on" {
  known: List<Text> = ["/srv/a,b", "/srv/a,b/c.d"]
  expect paths_in("/opt/srv/a,b/c.d/tmp/e", known) == ["/opt/srv/a,b/c.d/tmp/e"]
  expect paths_in("/opt/srv/a,b/c.d/tmp/e", known[..1]) == ["/opt/srv/a,b/c.d", "/tmp/e"]
}

test "a URL or a relative path leaks from its first known prefix of two folders, and only there" {
  lead = each(".", "..", "../..", "https://example.org", "webpack://app", "file://host", "ftp:/")
  known: List<Text> = ["/srv/ci", "/src", "//src"]
  for folders in short_paths(["/srv", "/ci", "/city", "/src", "/tmp", "/.."], 4) {
    path = folders + "/a.c"
    leaks: List<Text> = if path.cut_text("/srv/ci").1 is some(rest) {
      ["/srv/ci{rest}"]
    } else {
      []
    }

    expect paths_in("\"{lead}{path}\"", known) == leaks
  }
}

test "such a prefix can end the path, hold a space, or follow a URL that's joined to it" {
  expect paths_in("../srv/ci ./a/srv/ci/", ["/srv/ci"]) == ["/srv/ci", "/srv/ci"]
  expect paths_in("../srv/my ci/a.c", ["/srv/my ci"]) == ["/srv/my ci/a.c"]
  expect paths_in("https://example.org/issues/srv/ci/a.rs/srv/ci/b.rs", ["/srv/ci"])
    == ["/srv/ci/a.rs", "/srv/ci/b.rs"]
}

test "a known prefix in the middle of an absolute path doesn't divide it" {
  for folders in short_paths(["/srv", "/ci", "/src", "/.."], 4) {
    path = "/mnt{folders}/a.c"
    expect paths_in(path, ["/srv/ci", "/src"]) == [path]
  }
}

test "a path is found whatever bytes are around it" (before: List<u8>, after: List<u8>) {
  expect paths_in(concat([before, "\0/opt/app/main.c\0", after])).has("/opt/app/main.c")
}

table Piece | text: Str {
  slash     | "/"
  home      | "/home"
  name      | "opt"
  file      | "a.c"
  accent    | "é"
  dot       | "."
  option    | "-I"
  scheme    | "file:"
  space     | " "
  nul       | "\0"
  url       | "https:/"
  build     | "/srv/ci"
  comma     | ","
}

fn text_of(pieces: [Piece]) -> Text { pieces.map(piece => piece.text).join("") }

// Returns each text of up to two pieces.
fn short_texts() -> List<Text> {
  texts = Piece.all.map(piece => "{piece.text}") + [""]
  Set.of(texts.flat_map(first => texts.map(second => first + second))).keys()
}

test "what's found is absolute, and is in the input in that order" (pieces: List<Piece>) {
  text = text_of(pieces)
  var rest = text[..]
  for path in paths_in(text) {
    expect prefixes.parse(path) == path
    rest = rest.cut_text(path).1 else panic("{path} isn't in the rest of the input")
  }
}

// Returns how many times the bytes spell the prefix, even if those overlap.
fn spellings(bytes: [u8], prefix: Str) -> Int {
  List.filled_by(bytes.size, at => at).count(at => bytes[at..].starts_with(prefix))
}

// The paths don't overlap, so the counts agree only if each spelling is wholly in one of them.
fn Finder.expect_each_spelling_found(self, bytes: [u8], prefix: Str) {
  expect @paths_in(bytes).sum(path => spellings(path, prefix)) == spellings(bytes, prefix)
}

// Returns the prefix that's a slash and this text, if a user could give it.
fn prefix_of(text: Str) -> Text? { "{try prefixes.parse("/{text}")}" }

// README.md gives a limit for a prefix with a space.
fn is_always_found(prefix: Str) -> Bool {
  prefix.split('/').filter(name => not name.is_empty()).size >= 2 and not prefix.has(' ')
}

test "each spelling of a known prefix of two folders is in a path that's found" (
  pieces: List<Piece>,
  spans: List<(u8, u8)>,
) {
  // The prefixes are taken from the text, so that they're in it, and may overlap.
  known = spans.filter_map(((skipped, size)) => {
    rest = pieces.last_items(Int(skipped) % (pieces.size + 1))
    prefix_of(try text_of(rest.first_items(Int(size) % 8)).cut('/').1)
  })

  finder = Finder.new(known)
  for prefix in known {
    if is_always_found(prefix) { finder.expect_each_spelling_found(text_of(pieces), prefix) }
  }
}

test "that holds between any two short texts, and before any byte" {
  prefix = "/srv/ci"
  (finder, texts) = (Finder.new([prefix]), short_texts())
  for before in texts {
    for after in texts {
      finder.expect_each_spelling_found(before + prefix + after, prefix)
    }
  }

  for before in Piece.all {
    for byte in 0..=255 {
      finder.expect_each_spelling_found(concat([before.text, prefix, [u8(byte)]]), prefix)
    }
  }
}

test "that holds for a prefix with any short text in it, even if a longer one has a space" {
  for text in short_texts() {
    for prefix in ["opt/{text}", "{text}/opt"].filter_map(names => prefix_of(names)) {
      if not is_always_found(prefix) { continue }
      finder = Finder.new([prefix, "{prefix} opt"])
      for before in Piece.all {
        for after in ["", " opt", "/opt", prefix] {
          finder.expect_each_spelling_found("{before.text}{prefix}{after}", prefix)
        }
      }
    }
  }
}

test "that holds if the prefix starts at a byte that could be a path's length" {
  prefix = "//home/ann"
  for size in 12..=60 {
    path = "{prefix}/".pad_end(size, 'c')
    for before in [".", "file:"] {
      Finder.new([prefix]).expect_each_spelling_found(before + path, prefix)
    }
  }
}

// Each way to end a path with up to three slashes and full stops.
const trailers: List<Text> = [
  ".", "/", "..", "./", "/.", "//", "...", "../", "./.", ".//", "/..", "/./", "//.", "///",
]

const some_known: List<Text> = ["/build", "/my build", "/srv/ci", "/srv/my ci"]

fn Finder.expect_trailers_change_nothing(self, text: Str) {
  for after in ["", "\0", "\n", " opt"] {
    paths = @paths_in("{text}{after}")
    for trailer in trailers { expect @paths_in("{text}{trailer}{after}") == paths }
  }
}

// These are too short for a full stop or a slash to be taken for a path's length.
type FewPieces = List<Piece> where it.size <= 6

test "slashes and full stops at a path's end don't change what's found" (pieces: FewPieces) {
  Finder.new(some_known).expect_trailers_change_nothing(text_of(pieces))
}

test "that holds for each kind of path, after any short text" {
  finder = Finder.new(some_known)
  for path in some_known + ["/tmp", "/opt", "/opt/a.c", "/opt/a.c/tmp"] {
    for before in short_texts() { finder.expect_trailers_change_nothing(before + path) }
  }
}

test "nor do they hide a path that follows its length, whether or not that counts them" {
  finder = Finder.new([])
  for size in 40..=50 {
    path = "/home/ann/a.c".pad_end(size, 'c')
    for trailer in trailers {
      for length in size..=size + trailer.size {
        expect finder.paths_in(concat([[u8(0), u8(length)], path, trailer, "\0"])) == [path]
      }
    }
  }
}

fn Finder.expect_as_with_a_space(self, before: Str, rest: Str) {
  for option in ["-I", "-L", "-isystem", "-"] {
    for lead in ["/", "./", "../"] {
      expect @paths_in("{before}{option}{lead}{rest}") == @paths_in("{before}{option} {lead}{rest}")
    }
  }
}

test "a path that's joined to an option is judged as it is after a space" (pieces: List<Piece>) {
  Finder.new(some_known).expect_as_with_a_space("cc ", text_of(pieces))
}

test "that holds for each short path, and for one of any length" {
  (finder, before) = (Finder.new(some_known), each("", "\0", "-Wl,", "CFLAGS=\""))
  for path in short_paths(["/srv", "/ci", "/build", "/a.c", "/.."], 4) {
    finder.expect_as_with_a_space(before, path[1..])
  }

  for size in 10..=60 {
    finder.expect_as_with_a_space(before, "home/ann/".pad_end(size, 'c'))
  }
}
