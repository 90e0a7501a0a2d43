// Builds files in the formats that the program looks inside.
import crc
import cursor { ByteOrder }
import gzip

pub fn tar_member(name: Str, kind: Str, contents: [u8], link: Str = "") -> List<u8> {
  size = contents.size.to_radix(8, 11)
  header =
    name.pad_end(124, '\0') + size.pad_end(32, '\0') + kind + link.pad_end(100, '\0') + "ustar"
  padding = "\0".repeat(contents.size.round_up(512) - contents.size)
  concat([header.pad_end(512, '\0'), contents, padding])
}

// In V7's form, a header has no magic, and only its checksum marks it.
pub fn v7_tar_member(name: Str, contents: [u8]) -> List<u8> {
  member = tar_member(name, "0", contents)
  (before, after) = (member[..148], concat([member[156..257], [u8(0); 255]]))
  checksum = concat([before, " ".repeat(8), after]).sum(byte => Int(byte))
  concat([before, checksum.to_radix(8, 6), "\0 ", after, member[512..]])
}

pub const tar_end = [u8(0); 1024]

pub fn ar_member(label: Str, contents: [u8]) -> List<u8> {
  size = "{contents.size}"
  concat([label.pad_end(48), size.pad_end(10), "`\n", contents, "\n".repeat(contents.size % 2)])
}

// The header has each of these fields that isn't empty.
pub fn gzip_of(contents: [u8], extra: [u8] = [], name: [u8] = [], comment: [u8] = []) -> List<u8> {
  packed = gzip.compress(contents)
  var header = copy packed[..10]
  if not extra.is_empty() {
    header[3] |= 4
    header.put_le16(u16(extra.size))
    header.extend(extra)
  }

  for (flag, text) in [(u8(8), name), (u8(16), comment)] {
    if text.is_empty() { continue }
    header[3] |= flag
    header += concat([text, "\0"])
  }

  concat([header, packed[10..]])
}

// The contents aren't compressed, so they appear in the file as they are.
pub fn stored_gzip_of(contents: [u8]) -> List<u8> {
  size = u16(contents.size)
  block = concat([[u8(1)], size.le_bytes(), (~size).le_bytes(), contents])
  concat([gzip_of("")[..10], block, crc.crc32(0, contents).le_bytes(), u32(size).le_bytes()])
}

// Returns a zip of one member, a.o. `method` is 0 for stored and 8 for deflate. The directory
// doesn't cover the bytes `before` and `after` the member.
pub fn zip_of(
  packed: [u8],
  method: u16,
  flags: u16 = 0,
  before: [u8] = [],
  after: [u8] = [],
) -> List<u8> {
  members = concat([before, zip_member(packed), after])

  var entry = concat(["PK\u{1}\u{2}", [u8(0); 42], "a.o"])
  entry.store_le16(8, flags)
  entry.store_le16(10, method)
  entry.store_le32(20, u32(packed.size))
  entry.store_le16(28, 3)
  entry.store_le32(42, u32(before.size))

  var end = concat(["PK\u{5}\u{6}", [u8(0); 18]])
  end.store_le32(12, u32(entry.size))
  end.store_le32(16, u32(members.size))
  members + entry + end
}

pub fn zip_member(packed: [u8]) -> List<u8> {
  var member = concat(["PK\u{3}\u{4}", [u8(0); 26], "a.o", packed])
  member.store_le16(26, 3)
  member
}

pub data Section { name: Text, contents: List<u8> = [], kind: Int = 1, flags: Int = 0 }

pub fn section(name: Str, contents: [u8]) -> Section { Section { name, contents } }

pub data ElfForm {
  is_64_bit: Bool = false,
  order: ByteOrder = :little,
  // The first section has the count and the index of the names, as it does if they're too large.
  is_extended: Bool = false,
}

// Returns these numbers in a row. Each comes with its size in bytes.
fn ElfForm.fields(self, numbers: [(Int, Int)]) -> List<u8> {
  numbers.flat_map(((number, size)) => {
    low_first = copy u64(number).le_bytes()[..size]
    if @order is :little { low_first } else { low_first.reversed() }
  })
}

// `method` is 1 for zlib and 2 for zstd.
pub fn ElfForm.compressed_section(self, method: Int, packed: [u8]) -> Section {
  var contents = @fields([(method, 4)])
  contents.grow_to(if @is_64_bit { 24 } else { 12 }, 0)
  Section { name: ".debug_str", contents: contents + packed, flags: 0x800 }
}

// Returns an object with these sections, between the empty first one and the one of names.
pub fn elf_of(sections: [Section], form: ElfForm = ElfForm {}) -> List<u8> {
  (word, header_size, entry_size) = if form.is_64_bit { (8, 64, 64) } else { (4, 52, 40) }
  count = sections.size + 2
  var names = "\0", body = List<u8>(), entries = List.filled(entry_size, u8(0))
  if form.is_extended {
    entries = form.fields([(0, 8), (0, word), (0, word), (0, word), (count, word), (count - 1, 4)])
    entries.grow_to(entry_size, 0)
  }

  for index, Section { name, contents, kind, flags } in sections
      + [Section { name: ".shstrtab", kind: 3 }] {
    name_at = names.size
    names.add("{name}\0")
    bytes = if index == sections.size { names.bytes } else { contents[..] }
    entries += form.fields([(name_at, 4), (kind, 4), (flags, word), (0, word)])
    entries += form.fields([(header_size + body.size, word), (bytes.size, word)])
    entries.grow_to((index + 2) * entry_size, 0)
    body.extend(bytes)
  }

  var header = concat(["\u{7f}ELF", [u8(word / 4), if form.order is :little { 1 } else { 2 }]])
  header.grow_to(24 + 2 * word, 0)
  header += form.fields([(header_size + body.size, word), (0, 8), (0, 2), (entry_size, 2)])
  header += form.fields(
    if form.is_extended { [(0, 2), (0xffff, 2)] } else { [(count, 2), (count - 1, 2)] }
  )
  header + body + entries
}

// Adds a segment that no section covers, and the table that lists it, to the end of a binary.
pub fn ElfForm.with_segment(self, binary: [u8], contents: [u8], is_table_last: Bool) -> List<u8> {
  (word, entry_size) = if @is_64_bit { (8, 56) } else { (4, 32) }
  (table_at, contents_at) = if is_table_last {
    (binary.size + contents.size, binary.size)
  } else {
    (binary.size, binary.size + entry_size)
  }

  var entry = @fields([(1, 4), (0, word - 4), (contents_at, word), (0, word), (0, word)])
  entry += @fields([(contents.size, word), (contents.size + 4096, word)])
  entry.grow_to(entry_size, 0xff)
  concat([
    binary[..24 + word],
    @fields([(table_at, word)]),
    binary[24 + 2 * word..30 + 3 * word],
    @fields([(entry_size, 2), (1, 2)]),
    binary[34 + 3 * word..],
    if is_table_last { concat([contents, entry]) } else { concat([entry, contents]) },
  ])
}
