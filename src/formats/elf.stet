// Divides an ELF binary into its sections, and lists the compressed ones. That's where Go, and GCC
// with -gz, keep debug information, which is the commonest place for a leak. It also recognizes the
// sections that can't be searched at all, and finds where the binary ends.
import cursor
import ../packing { Damaged, Packing, Part, boundary }

const takes_no_space = 8     // SHT_NOBITS
const is_loaded = 2          // SHF_ALLOC
const is_compressed = 0x800  // SHF_COMPRESSED
const see_first = 0xffff     // SHN_XINDEX and PN_XNUM
const unused_segment = 0     // PT_NULL

const lto_reason =
  "it holds link-time optimization data, so search the linked result or build without -flto"

// Sections that hide what's in them, and that only their names mark.
table Opaque | name_start: Str     | reason: Str {
  gcc_lto    | ".gnu.lto_"         | lto_reason
  offload    | ".gnu.offload_lto_" | "code for an offload device can't be unpacked"
  clang_lto  | ".llvm.lto"         | lto_reason
  bitcode    | ".llvmbc"           | "LLVM bitcode can't be unpacked"
  mini_debug | ".gnu_debugdata"    | "xz can't be unpacked"
}

type Layout { order: cursor.ByteOrder, is_64_bit: Bool }
data Section { name_at: u32, kind: u32, flags: u64, offset: u64, size: u64, link: u32, info: u32 }
data Segment { kind: u32, offset: u64, size: u64 }

// Sections are numbered from 1. `names_number` is that of the one with their names, or 0 for none.
type SectionTable {
  layout: Layout,
  sections: List<Section> = [],
  names_number: Int = 0,
  // The table's first entry, which has the numbers that are too large for the header.
  first: Section? = none,
  end: Size = 0,
}

pub fn is_elf(bytes: [u8]) -> Bool { bytes.starts_with("\u{7f}ELF") }

pub fn parts(bytes: [u8]) -> List<Part> fails Damaged {
  section_parts(bytes) catch _ { fail damaged() }
}

// Returns a reason for each kind of section in the binary that can't be searched.
pub fn unsearchable(bytes: [u8]) -> List<Text> {
  table = section_table(bytes) catch _ { return [] }  // `parts` fails too, which is reported.
  names = table.sections.map(section => table.name(bytes, section))
  named =
    Opaque.all.filter(opaque => names.any(name => name?.starts_with(opaque.name_start) == true))
  if not named.is_empty() { return Set.of(named.map(opaque => "{opaque.reason}")).keys() }

  // If a name is damaged, only the absence of the text rules out such a section.
  is_suspect =
    names.any(name => name is none) and Opaque.all.any(opaque => bytes.contains(opaque.name_start))
  if is_suspect { ["its sections' names can't be read"] } else { [] }
}

// Returns where the binary's headers, sections and segments have all ended, or none if they don't
// end within these bytes.
pub fn end(bytes: [u8]) -> Size? {
  table = section_table(bytes) catch _ { return none }
  ends = (table.ends(bytes) + segment_ends(bytes, table)) catch _ { return none }
  ends.max()
}

fn damaged() -> Damaged { Damaged { format: "ELF" } }

fn section_parts(bytes: [u8]) -> List<Part> {
  table = section_table(bytes)
  var found = List<Part>()
  for section in table.sections {
    if section.kind == takes_no_space { continue }
    contents = section.contents(bytes) else fail damaged()
    if contents.is_empty() { continue }
    start = to_size(section.offset)
    found.extend([boundary(start), boundary(start + contents.size)])
    if table.layout.compressed_part(section, contents) is some(part) { found.push(part) }
  }

  found
}

fn section_table(bytes: [u8]) -> SectionTable {
  var header = cursor.new(bytes)
  identity = header.bytes(24)
  layout = Layout {
    order: if identity[5] == 2 { :big } else { :little },
    is_64_bit: identity[4] == 2,
  }

  _entry_point = layout.word(edit header)
  _segments_at = layout.word(edit header)
  sections_at = layout.word(edit header)
  if sections_at == 0 { return SectionTable { layout } }
  _ = header.bytes(10)
  entry_size = header.u16(layout.order)
  short_count = header.u16(layout.order)
  short_names_number = header.u16(layout.order)

  var table = cursor.new(bytes), sections = List<Section>()
  _ = table.bytes(to_size(sections_at))

  // The first section is never a real one.
  first = layout.section(table.bytes(entry_size))
  count = if short_count == 0 { to_size(first.size) } else { Int(short_count) }
  names_number = if short_names_number == see_first {
    Int(first.link)
  } else {
    Int(short_names_number)
  }

  for _ in 1..count { sections.push(layout.section(table.bytes(entry_size))) }
  SectionTable { layout, sections, names_number, first, end: table.position() }
}

// Returns where the table of sections ends, and where each of them does.
fn SectionTable.ends(self, bytes: [u8]) -> List<Size> {
  [@end] + @sections
    .filter(section => section.kind != takes_no_space and section.size > 0)
    .map(section => end_within(bytes, section.offset, section.size))
}

// Returns where the binary's header ends, and where the table of segments and each of them do.
fn segment_ends(bytes: [u8], sections: SectionTable) -> List<Size> {
  layout = sections.layout
  var header = cursor.new(bytes)
  _ = header.bytes(24)
  _entry_point = layout.word(edit header)
  segments_at = layout.word(edit header)
  _sections_at = layout.word(edit header)
  _ = header.bytes(6)
  entry_size = header.u16(layout.order)
  var count = Int(header.u16(layout.order))
  if count == see_first and sections.first is some(first) { count = Int(first.info) }
  _ = header.bytes(6)

  var ends: List<Size> = [header.position()]
  if segments_at == 0 or count == 0 { return ends }
  var table = cursor.new(bytes)
  _ = table.bytes(to_size(segments_at))
  for _ in 0..count {
    Segment { kind, offset, size } = layout.segment(table.bytes(entry_size))
    if kind != unused_segment and size > 0 { ends.push(end_within(bytes, offset, size)) }
  }

  ends + [table.position()]
}

fn end_within(bytes: [u8], offset: u64, size: u64) -> Size {
  if to_size(size) > bytes.size - to_size(offset) { fail damaged() }
  to_size(offset + size)
}

// Returns the bytes from the start of a section's name on, or none if they can't be found.
fn SectionTable.name(self, bytes: [u8], section: Section) -> [u8]? {
  if @names_number == 0 { return bytes[..0] }
  names = try @sections.get(@names_number - 1)?.contents(bytes)
  names.slice(section.name_at, names.size)
}

fn Section.contents(self, bytes: [u8]) -> [u8]? {
  offset = try Size.of(@offset)
  bytes.slice(offset, offset + (try Size.of(@size)))
}

fn Layout.word(self, edit from: cursor.Cursor) -> u64 {
  if @is_64_bit { from.u64(@order) } else { u64(from.u32(@order)) }
}

fn Layout.section(self, entry: [u8]) -> Section {
  var fields = cursor.new(entry)
  name_at = fields.u32(@order)
  kind = fields.u32(@order)
  flags = @word(edit fields)
  _address = @word(edit fields)
  offset = @word(edit fields)
  size = @word(edit fields)
  link = fields.u32(@order)
  Section { name_at, kind, flags, offset, size, link, info: fields.u32(@order) }
}

fn Layout.segment(self, entry: [u8]) -> Segment {
  var fields = cursor.new(entry)
  kind = fields.u32(@order)
  if @is_64_bit { _flags = fields.u32(@order) }
  offset = @word(edit fields)
  _address = @word(edit fields)
  _physical_address = @word(edit fields)
  Segment { kind, offset, size: @word(edit fields) }
}

fn Layout.compressed_part(self, section: Section, section_bytes: [u8]) -> Part? {
  var contents = cursor.new(section_bytes)
  var packing = Packing.zlib
  if (section.flags & is_compressed) != 0 {
    packing = match contents.u32(@order) {
      1 => :zlib
      2 => :unsupported("zstd")
      method => :unsupported("ELF's compression {method}")
    }

    _ = contents.bytes(if @is_64_bit { 20 } else { 8 })
  } else if (section.flags & is_loaded) == 0 and contents.rest.starts_with("ZLIB\0\0") {
    // This is the older form, in .zdebug sections. What a program loads could begin with any text.
    _ = contents.bytes(12)
  } else {
    return none
  }

  start = to_size(section.offset) + contents.position()
  Part { name: none, start, size: contents.remaining(), packing }
}

fn to_size(number: u64) -> Size { Size.of(number) else fail damaged() }
