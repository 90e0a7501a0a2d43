// Finds absolute paths in bytes of any kind.
//
// Nothing marks a path in a binary, so there are two ways to recognize one. It can start a word and
// have a path's shape. Or it can start with a known prefix, which also finds a path that's joined
// to the text before it, as strings are in Rust and Go programs and after a length byte.
import extra/multi_search
import ./prefixes

const usual_prefixes: List<Text> = ["/home", "/Users", "/root", "/tmp"]

// Shorter paths are mostly machine code or compressed data that happens to spell one.
const min_path_bytes = 6
const min_lone_name_bytes = 2

const ascii_name_bytes = ascii_set_where(
  byte => byte is 'a'..='z' | 'A'..='Z' | '0'..='9' | '.' | '_' | '-' | '+' | '@' | '~' | '%'
)

// These are dropped from a path's end.
const path_trailers = ascii_set("./")

pub type Finder { known: multi_search.Searcher }

pub fn Finder.new(extra_prefixes: [Text]) -> Finder {
  all = usual_prefixes + extra_prefixes
  known = multi_search.compile(all.map(prefix => prefix.bytes), :overlapping, ignore_case: false)
  Finder { known: known else panic("prefixes aren't empty, and fit on a command line") }
}

// Calls `found` with each path in order, without any slashes or full stops at its end.
pub fn Finder.each_path(self, bytes: [u8], found: fn(Str)) {
  scan = Scan { bytes, known: @known_spans(bytes) }
  var at = 0
  while bytes[at..].find('/') is some(offset) {
    slash = at + offset
    at = match scan.classify(slash) {
      :root => scan.read_path(slash, found)
      :relative => scan.read_known_within(slash, scan.names_end(slash), found)
      :url_host => scan.read_known_within(slash, scan.names_end(name_end(bytes, slash + 2)), found)
      :unclear if scan.starts_known(slash) => scan.read_path(slash, found)
      :unclear | :length => slash + 1
    }
  }
}

// A place where the bytes spell a known prefix.
data Span { start: Int, end: Int }

// `known` is in order of the spans' starts, with the longest first if several share one.
type Scan { bytes: [u8], known: List<Span> }

// Only a prefix of one folder has to end a name, since strings are joined at their ends too.
fn Finder.known_spans(self, bytes: [u8]) -> List<Span> {
  var spans = List<Span>()
  @known.each_end(bytes, (end, index) => {
    start = end - @known.needle_size(index)
    if prefixes.has_two_folders(bytes[start..end]) or is_name_end(bytes, end) {
      // Matches come in order of their ends, so a span's place is among the last few.
      place = (spans.find_last_where(span => span.start < start) else -1) + 1
      spans.insert(place, Span { start, end })
    }
  })

  spans
}

// Returns the spans that start at this offset or later.
fn Scan.known_from(self, at: Int) -> [Span] {
  @known[@known.partition_point(span => span.start < at)..]
}

// Returns the end of the longest known prefix that starts at this offset.
fn Scan.known_end(self, at: Int) -> Int? {
  span = try @known_from(at).first()
  if span.start == at { span.end } else { none }
}

fn Scan.starts_known(self, at: Int) -> Bool { @known_end(at) is not none }

// What a slash is, judging by the text around it.
type Slash =
  | root      // It starts a word, or follows an option such as -I or its path's length.
  | relative  // It follows . or .., as in a path that has been mapped already, or -I../inc.
  | url_host  // It's the first of the two in https://.
  | length    // It's the byte 47, which gives the length of the path that follows.
  | unclear   // It's inside a word, or follows a variable, a glob or the start of a tag.

// In a .pyc or a Java class, a string follows its length, and the lengths 46 and 47 spell a full
// stop and a slash. So what looks like ./home, .//home or ://home can be an absolute path.
fn Scan.classify(self, at: Int) -> Slash {
  before = @bytes[..at]
  if before.ends_with("file://") { return :root }
  if before.ends_with(":") and @bytes[at..].starts_with("//") {
    if @bytes[at..].starts_with("///") { return :unclear }
    return if @is_length(at) { :length } else { :url_host }
  }

  name = name_before(@bytes, at)
  rest = without_option(name)
  if rest.trim_start_chars(".").is_empty() and 1 <= rest.size <= 2 {
    if @is_length(at) { return :length }
    return if @follows_its_length(at) { :root } else { :relative }
  }

  if @bytes.get(at - name.size - 1) is some('/' | ')' | '}' | '*' | '<') { return :unclear }
  if rest.is_empty() { :root } else { :unclear }
}

// A slash that starts a known prefix of two or more folders isn't taken for a length, since that
// would cut the prefix.
fn Scan.is_length(self, slash: Int) -> Bool {
  @follows_its_length(slash + 1)
    and not (@known_end(slash) is some(end) and prefixes.has_two_folders(@bytes[slash..end]))
}

// Whether a known prefix starts at this offset, and the byte before it is that path's length.
fn Scan.follows_its_length(self, start: Int) -> Bool {
  known_end = @known_end(start) else return false
  length = Int(@bytes.get(start - 1) else return false)
  beyond = @bytes.slice(start + length, @names_end(known_end)) else return false

  // The bytes after a path can look like more of it. Unless they're just slashes and full stops,
  // only a tag that isn't text then shows a length.
  beyond.all(byte => path_trailers.has(byte)) or @bytes.get(start - 2) is some(0x80..=0xff)
}

// Calls `found` if a path starts at this slash. Returns where the search goes on.
fn Scan.read_path(self, start: Int, found: fn(Str)) -> Int {
  (known_end, untrimmed_end) = @reach(start)
  end = known_end + @bytes[known_end..untrimmed_end].trim_end_chars(path_trailers).size
  if not has_path_shape(@bytes, start, end) and not @starts_known(start) { return start + 1 }
  found(@bytes[start..end].utf8() else panic("prefixes and names are whole characters"))
  end
}

// In a URL or a relative path, only a known prefix of two or more folders starts a leak. A lone
// folder doesn't, so that a mapped ./src/a.c isn't a leak of /src. Returns where the search goes
// on.
fn Scan.read_known_within(self, start: Int, end: Int, found: fn(Str)) -> Int {
  for span in @known_from(start) {
    if span.start >= end { break }
    if prefixes.has_two_folders(@bytes[span.start..span.end]) {
      return @read_path(span.start, found)
    }
  }

  end
}

// Returns how far known prefixes reach in the path that starts at this slash, and where the path
// ends. Punctuation doesn't end it inside the known prefix that starts it, or inside a later one
// that has two or more folders and no space.
fn Scan.reach(self, start: Int) -> (Int, Int) {
  var known_end = @known_end(start) else start
  var end = @names_end(known_end)
  for span in @known_from(start) {
    if span.start >= end { break }
    prefix = @bytes[span.start..span.end]
    if span.end > known_end and prefixes.has_two_folders(prefix) and not prefix.has(' ') {
      known_end = span.end
      if known_end > end { end = @names_end(known_end) }
    }
  }

  (known_end, end)
}

// Returns where the names and slashes that continue at `from` end. A known prefix that follows a
// file's name is the start of the next path.
fn Scan.names_end(self, from: Int) -> Int {
  var end = name_end(@bytes, from)
  while @bytes.get(end) == '/' {
    if end > from and prefixes.looks_like_file(@bytes[..end]) and @starts_known(end) { break }
    end = name_end(@bytes, end + 1)
  }

  end
}

// Whether the text from `start` to `end` has enough of a path's shape to count as one.
fn has_path_shape(bytes: [u8], start: Int, end: Int) -> Bool {
  if end - start < 2 or not (bytes[start + 1].is_letter() or bytes[start + 1] == '_') {
    return false
  }

  if bytes[start + 1..end].has('/') { return end - start >= min_path_bytes }

  // A lone folder such as /src counts only as a whole C string, which is how a compiler records
  // the folder that it ran in. The start and the end of the data bound a string too.
  end - (start + 1) >= min_lone_name_bytes
    and [start - 1, bytes.skip(end, path_trailers)].all(at => bytes.get(at) is none | some(0))
}

// Drops the option, such as -I or -isystem, that a name begins with, if it has one.
fn without_option(name: [u8]) -> [u8] {
  rest = name.strip_prefix("-") else return name
  rest[rest.find_where(byte => not byte.is_letter()) else rest.size..]
}

// Returns the size of the character at this offset, or none if it can't be part of a name.
fn name_char_size(bytes: [u8], at: Int) -> Size? {
  byte = try bytes.get(at)
  if byte < 0x80 {
    return if ascii_name_bytes.has(byte) { 1 } else { none }
  }

  (char, size) = try bytes.decode_char(at)
  if char.is_unsafe_to_print() or char.is_space() { none } else { size }
}

fn name_end(bytes: [u8], from: Int) -> Int {
  var end = from
  while name_char_size(bytes, end) is some(size) { end += size }
  end
}

// Returns the name that ends at this offset, which may be empty.
fn name_before(bytes: [u8], end: Int) -> [u8] {
  var start = end
  while [1, 2, 3, 4].first_where(size => name_char_size(bytes, start - size) == size)
      is some(size) {
    start -= size
  }

  bytes[start..end]
}

// Whether a name ends at this offset, apart from any full stops that end the whole path.
fn is_name_end(bytes: [u8], at: Int) -> Bool {
  [at, bytes.skip(at, path_trailers)].any(next => name_char_size(bytes, next) is none)
}
