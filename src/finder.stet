// Finds absolute paths in bytes of any kind.
//
// Nothing marks a path in a binary, so there are two ways to recognize one. It can start a word and
// have a path's shape. Or it can start with a known prefix, which also finds a path that's joined
// to the text before it, as strings are in Rust and Go programs and after a length byte.
import extra/multi_search
import ./prefixes

const usual_prefixes: List<Text> = ["/home", "/Users", "/root", "/tmp"]

// Shorter paths are mostly machine code or compressed data that happens to spell one.
const min_path_bytes = 6
const min_lone_folder_bytes = 3

const ascii_name_bytes = ascii_set_where(
  byte => byte is 'a'..='z' | 'A'..='Z' | '0'..='9' | '.' | '_' | '-' | '+' | '@' | '~' | '%'
)

// These are dropped from a path's end.
const path_trailers = ascii_set("./")

// No path stops inside a run of just these.
const plain_path_bytes =
  ascii_set_where(byte => byte is 'a'..='z' | 'A'..='Z' | '0'..='9' | '_' | '-' | '/')

pub type Finder { known: multi_search.Searcher }

pub fn Finder.new(extra_prefixes: [Text]) -> Finder {
  all = usual_prefixes + extra_prefixes
  known = multi_search.compile(all.map(prefix => prefix.bytes), :overlapping, ignore_case: false)
  Finder { known: known else panic("prefixes aren't empty, and fit on a command line") }
}

// Returns the size of the character at this offset, or none if it can't be part of a name.
fn name_char_size(bytes: [u8], at: Int) -> Size? {
  byte = try bytes.get(at)
  if byte < 0x80 {
    return if ascii_name_bytes.has(byte) { 1 } else { none }
  }

  (char, size) = try bytes.decode_char(at)
  if char.is_unsafe_to_print() or char.is_space() { none } else { size }
}

fn name_end(bytes: [u8], from: Int) -> Int {
  var end = from
  while name_char_size(bytes, end) is some(size) { end += size }
  end
}

// Returns the name that ends at this offset, which may be empty.
fn name_before(bytes: [u8], end: Int) -> [u8] {
  var start = end
  while [1, 2, 3, 4].first_where(size => name_char_size(bytes, start - size) == size)
      is some(size) {
    start -= size
  }

  bytes[start..end]
}

// Whether a name ends at this offset, apart from any full stops that end the whole path.
fn is_name_end(bytes: [u8], at: Int) -> Bool {
  [at, bytes.skip(at, path_trailers)].any(next => name_char_size(bytes, next) is none)
}

// Each of these maps an offset at which a known prefix starts to the end of the longest one there.
data Spans {
  ends: Map<Int, Int> = Map(),
  // Just those that a path could stop inside, but mustn't. They have two or more folders, some
  // punctuation and no space.
  punctuated_ends: Map<Int, Int> = Map(),
}

// Only a prefix of one folder has to end a name, since strings are joined at their ends too.
fn Finder.known_spans(self, bytes: [u8]) -> Spans {
  var spans = Spans {}
  @known.each_end(bytes, (end, index) => {
    start = end - @known.needle_size(index)
    prefix = bytes[start..end]
    has_two_folders = prefixes.has_two_folders(prefix)

    // Matches come in order of their ends, so a longer one replaces a shorter one.
    if has_two_folders or is_name_end(bytes, end) { spans.ends[start] = end }
    if has_two_folders and prefix.skip(0, plain_path_bytes) < prefix.size and not prefix.has(' ') {
      spans.punctuated_ends[start] = end
    }
  })

  spans
}

fn starts_two_known_folders(bytes: [u8], at: Int, known_spans: Spans) -> Bool {
  known_spans.ends.get(at) is some(end) and prefixes.has_two_folders(bytes[at..end])
}

// Returns where the path that continues at `from` ends. A known prefix that follows a file's name
// is the start of the next path.
fn path_end(bytes: [u8], from: Int, known_spans: Spans) -> Int {
  var end = name_end(bytes, from)
  while bytes.get(end) == '/' {
    if end > from and prefixes.looks_like_file(bytes[..end]) and known_spans.ends.has(end) { break }
    end = name_end(bytes, end + 1)
  }

  end
}

// Whether a known prefix starts at this offset, and the byte before it is that path's length, as in
// a .pyc or a Java class. The lengths 46 and 47 spell a full stop and a slash.
fn follows_its_length(bytes: [u8], start: Int, known_spans: Spans) -> Bool {
  known_end = known_spans.ends.get(start) else return false
  length = Int(bytes.get(start - 1) else return false)
  beyond = bytes.slice(start + length, path_end(bytes, known_end, known_spans)) else return false

  // The bytes after a path can look like more of it. Unless they're just slashes and full stops,
  // only a tag that isn't text then shows a length.
  beyond.all(byte => path_trailers.has(byte)) or bytes.get(start - 2) is some(0x80..=0xff)
}

// What a slash is, judging by the text around it.
type Slash =
  | root      // It starts a word, or follows an option such as -I.
  | relative  // It follows . or .., as in a path that has been mapped already, or -I../inc.
  | url_host  // It's the first of the two in https://.
  | unclear   // It's inside a word, or follows a variable, a glob or the start of a tag.

fn classify(bytes: [u8], at: Int) -> Slash {
  before = bytes[..at]
  if before.ends_with("file://") { return :root }
  if before.ends_with(":") and bytes[at..].starts_with("//") {
    return if bytes[at..].starts_with("///") { :unclear } else { :url_host }
  }

  name = name_before(bytes, at)
  rest = without_option(name)
  if rest.trim_start_chars(".").is_empty() and 1 <= rest.size <= 2 { return :relative }
  if bytes.get(at - name.size - 1) is some('/' | ')' | '}' | '*' | '<') { return :unclear }
  if rest.is_empty() { :root } else { :unclear }
}

// Drops the option, such as -I or -isystem, that a name begins with, if it has one.
fn without_option(name: [u8]) -> [u8] {
  rest = name.strip_prefix("-") else return name
  rest[rest.find_where(byte => not byte.is_letter()) else rest.size..]
}

// Whether the text from `start` to `end` has enough of a path's shape to count as one.
fn has_path_shape(bytes: [u8], start: Int, end: Int) -> Bool {
  if end - start < 2 or not (bytes[start + 1].is_letter() or bytes[start + 1] == '_') {
    return false
  }

  if bytes[start + 1..end].has('/') { return end - start >= min_path_bytes }

  // A lone folder such as /src counts only as a whole C string, which is how a compiler records
  // the folder that it ran in. The start and the end of the data bound a string too.
  end - start >= min_lone_folder_bytes
    and [start - 1, bytes.skip(end, path_trailers)].all(at => bytes.get(at) is none | some(0))
}

// Returns where the path that starts at this slash ends, without the slashes and full stops at its
// end. It takes in the whole of a known prefix, which may have punctuation or end with a full stop.
fn trimmed_end(bytes: [u8], start: Int, known_spans: Spans) -> Int {
  var known_end = known_spans.ends.get(start) else start
  var end = path_end(bytes, known_end, known_spans), at = start
  while at < end and not known_spans.punctuated_ends.is_empty() {
    if bytes[at] == '/' and known_spans.punctuated_ends.get(at) is some(inner_end) {
      known_end = max(known_end, inner_end)
      if known_end > end { end = path_end(bytes, known_end, known_spans) }
    }

    at += 1
  }

  known_end + bytes[known_end..end].trim_end_chars(path_trailers).size
}

// Calls `found` if a path starts at this slash. Returns where the search goes on.
fn read_path(bytes: [u8], start: Int, known_spans: Spans, found: fn(Str)) -> Int {
  end = trimmed_end(bytes, start, known_spans)
  if not known_spans.ends.has(start) and not has_path_shape(bytes, start, end) { return start + 1 }
  found(bytes[start..end].utf8() else panic("prefixes and names are whole characters"))
  end
}

// In a URL or a relative path, only a known prefix of two or more folders starts a leak. A lone
// folder doesn't, so that a mapped ./src/a.c isn't a leak of /src. Returns where the search goes
// on.
fn read_known_within(bytes: [u8], start: Int, end: Int, known_spans: Spans, found: fn(Str)) -> Int {
  for at in start..end {
    if bytes[at] == '/' and starts_two_known_folders(bytes, at, known_spans) {
      return read_path(bytes, at, known_spans, found)
    }
  }

  end
}

// Calls `found` with each path in order, without any slashes or full stops at its end.
pub fn Finder.each_path(self, bytes: [u8], found: fn(Str)) {
  known_spans = @known_spans(bytes)
  var at = 0
  while bytes[at..].find('/') is some(offset) {
    start = at + offset
    at = match classify(bytes, start) {
      :relative | :url_host
        if follows_its_length(bytes, start + 1, known_spans)
          and not starts_two_known_folders(bytes, start, known_spans) => start + 1
      :relative if not follows_its_length(bytes, start, known_spans) => {
        read_known_within(bytes, start, path_end(bytes, start, known_spans), known_spans, found)
      }
      :url_host => {
        end = path_end(bytes, name_end(bytes, start + 2), known_spans)
        read_known_within(bytes, start, end, known_spans, found)
      }
      :unclear if not known_spans.ends.has(start) => start + 1
      :root | :unclear | :relative => read_path(bytes, start, known_spans, found)
    }
  }
}
