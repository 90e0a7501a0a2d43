// Divides an ELF binary into its sections, and lists the compressed ones. That's where Go, and GCC
// with -gz, keep debug information, which is the commonest place for a leak. It also recognizes the
// sections that can't be searched at all, and finds where the binary ends.
import cursor
import ../packing { Damaged, Packing, Part, boundary }

const identity_bytes = 16    // EI_NIDENT
const takes_no_space = 8     // SHT_NOBITS
const is_loaded = 2          // SHF_ALLOC
const is_compressed = 0x800  // SHF_COMPRESSED
const see_first = 0xffff     // SHN_XINDEX and PN_XNUM
const unused_segment = 0     // PT_NULL

const lto_reason =
  "it holds link-time optimization data, so search the linked result or build without -flto"

// Sections that hide what's in them, and that only their names mark.
table Opaque | name_start: Str     | reason: Str {
  gcc_lto    | ".gnu.lto_"         | lto_reason
  offload    | ".gnu.offload_lto_" | "code for an offload device can't be unpacked"
  clang_lto  | ".llvm.lto"         | lto_reason
  bitcode    | ".llvmbc"           | "LLVM bitcode can't be unpacked"
  mini_debug | ".gnu_debugdata"    | "xz can't be unpacked"
}

type Layout { order: cursor.ByteOrder, is_64_bit: Bool }

// Where the table of sections or of segments is, as the binary's header gives it.
data TablePlace { offset: u64 = 0, entry_size: u16 = 0, count: u16 = 0 }

type Header {
  layout: Layout,
  segments: TablePlace = TablePlace {},
  sections: TablePlace = TablePlace {},
  names_number: u16 = 0,
}

data Section { name_at: u32, kind: u32, flags: u64, offset: u64, size: u64, link: u32, info: u32 }
data Segment { kind: u32, offset: u64, size: u64 }

// Sections are numbered from 1. `names_number` is that of the one with their names, or 0 for none.
type SectionTable {
  header: Header,
  sections: List<Section> = [],
  names_number: Int = 0,
  // The table's first entry, which has the numbers that are too large for the header.
  first: Section? = none,
  end: Size = 0,
}

pub fn is_elf(bytes: [u8]) -> Bool { bytes.starts_with("\u{7f}ELF") }

pub fn parts(bytes: [u8]) -> List<Part> fails Damaged {
  section_parts(bytes) catch _ { fail damaged() }
}

// Returns a reason for each kind of section in the binary that can't be searched.
pub fn unsearchable(bytes: [u8]) -> List<Text> {
  table = section_table(bytes) catch _ { return [] }  // `parts` fails too, which is reported.
  names = table.sections.map(section => table.name(bytes, section))
  named =
    Opaque.all.filter(opaque => names.any(name => name?.starts_with(opaque.name_start) == true))
  if not named.is_empty() { return Set.of(named.map(opaque => "{opaque.reason}")).keys() }

  // If a name is damaged, only the absence of the text rules out such a section.
  is_suspect =
    names.any(name => name is none) and Opaque.all.any(opaque => bytes.contains(opaque.name_start))
  if is_suspect { ["its sections' names can't be read"] } else { [] }
}

// Returns where the binary's headers, sections and segments have all ended, or none if they don't
// end within these bytes.
pub fn end(bytes: [u8]) -> Size? {
  table = section_table(bytes) catch _ { return none }
  ends = (table.ends(bytes) + segment_ends(bytes, table)) catch _ { return none }
  ends.max()
}

fn damaged() -> Damaged { Damaged { format: "ELF" } }

fn section_parts(bytes: [u8]) -> List<Part> {
  table = section_table(bytes)
  var found = List<Part>()
  for section in table.sections {
    if section.kind == takes_no_space { continue }
    contents = section.contents(bytes) else fail damaged()
    if contents.is_empty() { continue }
    start = to_size(section.offset)
    found.extend([boundary(start), boundary(start + contents.size)])
    if table.header.layout.compressed_part(section, contents) is some(part) { found.push(part) }
  }

  found
}

fn read_header(bytes: [u8]) -> Header {
  var fields = cursor.new(bytes)
  identity = fields.bytes(identity_bytes)
  layout = Layout {
    order: if identity[5] == 2 { :big } else { :little },
    is_64_bit: identity[4] == 2,
  }

  order = layout.order
  _kind = fields.u16(order)
  _machine = fields.u16(order)
  _version = fields.u32(order)
  _entry_point = layout.word(edit fields)
  segments_at = layout.word(edit fields)
  sections_at = layout.word(edit fields)

  // With no sections there's nothing to miss, so it isn't damage if the header stops here.
  if sections_at == 0 and bytes.size < layout.header_size() { return Header { layout } }
  _flags = fields.u32(order)
  _header_size = fields.u16(order)
  segments = layout.table_place(segments_at, edit fields)
  sections = layout.table_place(sections_at, edit fields)
  Header { layout, segments, sections, names_number: fields.u16(order) }
}

fn section_table(bytes: [u8]) -> SectionTable {
  header = read_header(bytes)
  (layout, place) = (header.layout, header.sections)
  if place.offset == 0 { return SectionTable { header } }
  var table = place.entries(bytes), sections = List<Section>()

  // The first section is never a real one.
  first = layout.section(table.bytes(place.entry_size))
  count = if place.count == 0 { to_size(first.size) } else { Int(place.count) }
  names_number = if header.names_number == see_first {
    Int(first.link)
  } else {
    Int(header.names_number)
  }

  for _ in 1..count { sections.push(layout.section(table.bytes(place.entry_size))) }
  SectionTable { header, sections, names_number, first, end: table.position() }
}

// Returns a cursor that's at the table's first entry.
fn TablePlace.entries(self, bytes: [u8]) -> cursor.Cursor {
  var table = cursor.new(bytes)
  _before = table.bytes(to_size(@offset))
  table
}

// Returns where the table of sections ends, and where each of them does.
fn SectionTable.ends(self, bytes: [u8]) -> List<Size> {
  [@end] + @sections
    .filter(section => section.kind != takes_no_space and section.size > 0)
    .map(section => end_within(bytes, section.offset, section.size))
}

// Returns where the binary's header ends, and where the table of segments and each of them do.
fn segment_ends(bytes: [u8], sections: SectionTable) -> List<Size> {
  (layout, place) = (sections.header.layout, sections.header.segments)
  var count = Int(place.count)
  if count == see_first and sections.first is some(first) { count = Int(first.info) }

  var ends: List<Size> = [end_within(bytes, 0, u64(layout.header_size()))]
  if place.offset == 0 or count == 0 { return ends }
  var table = place.entries(bytes)
  for _ in 0..count {
    Segment { kind, offset, size } = layout.segment(table.bytes(place.entry_size))
    if kind != unused_segment and size > 0 { ends.push(end_within(bytes, offset, size)) }
  }

  ends + [table.position()]
}

fn end_within(bytes: [u8], offset: u64, size: u64) -> Size {
  if to_size(size) > bytes.size - to_size(offset) { fail damaged() }
  to_size(offset + size)
}

// Returns the bytes from the start of a section's name on, or none if they can't be found.
fn SectionTable.name(self, bytes: [u8], section: Section) -> [u8]? {
  if @names_number == 0 { return bytes[..0] }
  names = try @sections.get(@names_number - 1)?.contents(bytes)
  names.slice(section.name_at, names.size)
}

fn Section.contents(self, bytes: [u8]) -> [u8]? {
  offset = try Size.of(@offset)
  bytes.slice(offset, offset + (try Size.of(@size)))
}

fn Layout.header_size(self) -> Size {
  if @is_64_bit { 64 } else { 52 }
}

fn Layout.word(self, edit from: cursor.Cursor) -> u64 {
  if @is_64_bit { from.u64(@order) } else { u64(from.u32(@order)) }
}

fn Layout.table_place(self, offset: u64, edit from: cursor.Cursor) -> TablePlace {
  entry_size = from.u16(@order)
  TablePlace { offset, entry_size, count: from.u16(@order) }
}

fn Layout.section(self, entry: [u8]) -> Section {
  var fields = cursor.new(entry)
  name_at = fields.u32(@order)
  kind = fields.u32(@order)
  flags = @word(edit fields)
  _address = @word(edit fields)
  offset = @word(edit fields)
  size = @word(edit fields)
  link = fields.u32(@order)
  Section { name_at, kind, flags, offset, size, link, info: fields.u32(@order) }
}

fn Layout.segment(self, entry: [u8]) -> Segment {
  var fields = cursor.new(entry)
  kind = fields.u32(@order)
  if @is_64_bit { _flags = fields.u32(@order) }
  offset = @word(edit fields)
  _address = @word(edit fields)
  _physical_address = @word(edit fields)
  Segment { kind, offset, size: @word(edit fields) }
}

fn Layout.compressed_part(self, section: Section, section_bytes: [u8]) -> Part? {
  var contents = cursor.new(section_bytes)
  var packing = Packing.zlib
  if (section.flags & is_compressed) != 0 {
    packing = match contents.u32(@order) {
      1 => :zlib
      2 => :unsupported("zstd")
      method => :unsupported("ELF's compression {method}")
    }

    if @is_64_bit { _reserved = contents.u32(@order) }
    _unpacked_size = @word(edit contents)
    _alignment = @word(edit contents)
  } else if (section.flags & is_loaded) == 0 and contents.rest.starts_with("ZLIB\0\0") {
    // This is the older form, in .zdebug sections. What a program loads could begin with any text.
    _magic = contents.be32()
    _unpacked_size = contents.be64()
  } else {
    return none
  }

  start = to_size(section.offset) + contents.position()
  Part { name: none, start, size: contents.remaining(), packing }
}

fn to_size(number: u64) -> Size { Size.of(number) else fail damaged() }
