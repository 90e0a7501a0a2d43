// Lists the members of a zip archive, such as a jar or a wheel.
import cursor
import ../packing { Damaged, Packing, Part }

const local_magic = "PK\u{3}\u{4}"
const entry_magic = "PK\u{1}\u{2}"
const end_magic = "PK\u{5}\u{6}"
const end64_magic = "PK\u{6}\u{6}"
const local_bytes = 30
const end_bytes = 22
const end64_bytes = 56 + 20  // The Zip64 record, and the locator that follows it.
const see_zip64 = 0xffff_ffff

// A member that was streamed is followed by its checksum and sizes, in one of four forms.
const descriptor_sizes: List<Int> = [0, 12, 16, 20, 24]

// These begin a jmod, a split zip, and a zip that was to be split but fitted in one piece.
const lead_marks: List<Text> = ["JM\u{1}\0", "PK\u{7}\u{8}", "PK00"]

data Member { header_at: Int, contents: Part }

pub data Archive {
  // What comes before this is other data, such as a launcher. It's 0 if a member is unlisted,
  // since it's then unclear where the zip begins.
  start: Size,
  parts: List<Part>,
  // A reason for each kind of member that's missing from `parts`.
  unsearchable: List<Text> = [],
}

pub fn begins_with_member(bytes: [u8]) -> Bool { bytes.starts_with(local_magic) }

// Returns where the first member starts, if it follows the mark of a jmod or a split zip.
pub fn member_after_mark(bytes: [u8]) -> Size? {
  mark = try lead_marks.first_where(mark => bytes.starts_with(mark))
  if begins_with_member(bytes[mark.size..]) { mark.size } else { none }
}

// Returns where the first member starts, if it follows whole lines of text in any 8-bit encoding.
// Text has no zero byte, and a member's header always has one, so the first is in that header.
pub fn member_after_lines(bytes: [u8]) -> Size? {
  zero = try bytes.find(0)
  from = max(zero - local_bytes, 0)
  from + (try bytes[from..zero].find_bytes("\n{local_magic}")) + 1
}

// A zip can follow other data, such as a launcher script, so its end is what marks it.
pub fn is_zip(bytes: [u8]) -> Bool { begins_with_member(bytes) or find_end(bytes) is not none }

// Returns the offset of the record that ends a zip. Only a comment of up to 65,535 bytes follows
// it.
fn find_end(bytes: [u8]) -> Int? {
  tail = bytes.last_items(end_bytes + 0xffff)
  tail.find_all_bytes(end_magic)
    .map(offset => bytes.size - tail.size + offset)
    .last_where(
      at => bytes.le16(at + 20) is some(comment) and at + end_bytes + comment == bytes.size
    )
}

pub fn read(bytes: [u8]) -> Archive fails Damaged {
  read_directory(bytes) catch _ { fail damaged() }
}

fn damaged() -> Damaged { Damaged { format: "zip" } }

fn read_directory(bytes: [u8]) -> Archive {
  end = find_end(bytes) else fail damaged()
  is_zip64 = end >= end64_bytes and bytes[end - end64_bytes..].starts_with(end64_magic)
  directory_end = if is_zip64 { end - end64_bytes } else { end }
  (size, offset) = if is_zip64 {
    (bytes.load_le64(directory_end + 40), bytes.load_le64(directory_end + 48))
  } else {
    (u64(bytes.load_le32(end + 12)), u64(bytes.load_le32(end + 16)))
  }

  // Offsets count from the start of the zip, which isn't that of the file if it follows other data.
  directory_start = directory_end - at_most(size, directory_end)
  origin = directory_start - at_most(offset, directory_start)

  var directory = cursor.new(bytes[directory_start..directory_end]), listed = List<Member>()
  while not directory.is_at_end() { listed.push(read_member(edit directory, bytes, origin)) }

  parts = listed.map(member => member.contents)
  if has_unlisted_member(bytes[..directory_start], origin, listed) {
    reason = "a member that isn't in the zip's directory can't be unpacked"
    return Archive { start: 0, parts, unsearchable: [reason] }
  }

  start = listed.map(member => member.header_at).min() else directory_start
  Archive { start, parts }
}

// Whether the bytes before the directory hold another zip, or a member that it leaves out. This
// only looks where a member could start, since a launcher's code may spell the magic anywhere.
fn has_unlisted_member(bytes: [u8], origin: Int, listed: [Member]) -> Bool {
  if is_zip(bytes[..origin]) { return true }
  headers = Set.of(listed.map(member => member.header_at))
  ends = listed.map(member => member.contents.start + member.contents.size)
  ([origin] + ends).any(end => {
    next = descriptor_sizes
      .map(size => end + size)
      .first_where(at => bytes.slice(at, at + local_magic.size) == local_magic.bytes)
    next is some(at) and not headers.has(at)
  })
}

fn read_member(edit directory: cursor.Cursor, bytes: [u8], origin: Int) -> Member {
  entry = directory.bytes(46)
  if not entry.starts_with(entry_magic) { fail damaged() }
  name = directory.bytes(entry.load_le16(28)).utf8_lossy()
  var zip64 = cursor.new(zip64_field(directory.bytes(entry.load_le16(30))))
  _comment = directory.bytes(entry.load_le16(32))

  // The Zip64 field holds these in this order, but only those that didn't fit.
  _unpacked_size = widened(entry.load_le32(24), edit zip64)
  size = widened(entry.load_le32(20), edit zip64)
  local_at = origin + at_most(widened(entry.load_le32(42), edit zip64), bytes.size - origin)

  local = bytes.slice(local_at, local_at + local_bytes) else fail damaged()
  if not local.starts_with(local_magic) { fail damaged() }
  start = local_at + local.size + Int(local.load_le16(26)) + Int(local.load_le16(28))
  contents = Part {
    name,
    start,
    size: at_most(size, bytes.size - start),
    packing: packing_of(entry),
  }

  Member { header_at: local_at, contents }
}

fn packing_of(entry: [u8]) -> Packing {
  if (entry.load_le16(8) & 1) != 0 { return :unsupported("an encrypted member") }
  match entry.load_le16(10) {
    0 => :stored
    8 => :deflate
    method => :unsupported("zip's method {method}")
  }
}

// Returns the Zip64 field among an entry's extra fields, or nothing if it has none.
fn zip64_field(extra: [u8]) -> [u8] {
  var rest = extra
  while rest.le16(2) is some(size) and rest.slice(4, 4 + Int(size)) is some(field) {
    if rest.le16(0) == 1 { return field }
    rest = rest[4 + field.size..]
  }

  []
}

fn widened(narrow: u32, edit zip64: cursor.Cursor) -> u64 {
  if narrow == see_zip64 { zip64.le64() } else { u64(narrow) }
}

fn at_most(number: u64, limit: Int) -> Size {
  if Size.of(number) is some(size) and size <= limit { size } else { fail damaged() }
}
