// Lists the compressed sections of an ELF binary. That's where Go, and GCC with -gz, keep debug
// information, which is the commonest place for a leak.
import cursor
import ../packing { Damaged, Packing, Part }

const takes_no_space = 8     // SHT_NOBITS
const is_compressed = 0x800  // SHF_COMPRESSED

type Layout { order: cursor.ByteOrder, is_64_bit: Bool }
data Section { kind: u32, flags: u64, offset: u64, size: u64 }

pub fn is_elf(bytes: [u8]) -> Bool { bytes.starts_with("\u{7f}ELF") }

pub fn parts(bytes: [u8]) -> List<Part> fails Damaged {
  compressed_sections(bytes) catch _ { fail damaged() }
}

fn damaged() -> Damaged { Damaged { format: "ELF" } }

fn compressed_sections(bytes: [u8]) -> List<Part> {
  var header = cursor.new(bytes)
  identity = header.bytes(24)
  layout = Layout {
    order: if identity[5] == 2 { :big } else { :little },
    is_64_bit: identity[4] == 2,
  }

  _entry_point = layout.word(edit header)
  _segments_at = layout.word(edit header)
  sections_at = layout.word(edit header)
  if sections_at == 0 { return [] }
  _ = header.bytes(10)
  entry_size = header.u16(layout.order)
  short_count = header.u16(layout.order)

  var table = cursor.new(bytes), found = List<Part>()
  _ = table.bytes(to_size(sections_at))

  // The first section is never a real one. If there are too many to count above, it has the count.
  first = layout.section(table.bytes(entry_size))
  count = if short_count == 0 { to_size(first.size) } else { Int(short_count) }
  for _ in 1..count {
    section = layout.section(table.bytes(entry_size))
    if layout.compressed_part(bytes, section) is some(part) { found.push(part) }
  }

  found
}

fn Layout.word(self, edit from: cursor.Cursor) -> u64 {
  if @is_64_bit { from.u64(@order) } else { u64(from.u32(@order)) }
}

fn Layout.section(self, entry: [u8]) -> Section {
  var fields = cursor.new(entry)
  _name = fields.u32(@order)
  kind = fields.u32(@order)
  flags = @word(edit fields)
  _address = @word(edit fields)
  offset = @word(edit fields)
  Section { kind, flags, offset, size: @word(edit fields) }
}

fn Layout.compressed_part(self, bytes: [u8], section: Section) -> Part? {
  if section.kind == takes_no_space { return none }
  offset = to_size(section.offset)
  var contents = cursor.new(bytes.slice(offset, offset + to_size(section.size)) else fail damaged())
  var packing = Packing.zlib
  if (section.flags & is_compressed) != 0 {
    packing = match contents.u32(@order) {
      1 => :zlib
      2 => :unsupported("zstd")
      method => :unsupported("ELF's compression {method}")
    }

    _ = contents.bytes(if @is_64_bit { 20 } else { 8 })
  } else if contents.rest.starts_with("ZLIB\0\0") {  // This is the older form, in .zdebug sections.
    _ = contents.bytes(12)
  } else {
    return none
  }

  Part { name: none, start: offset + contents.position(), size: contents.remaining(), packing }
}

fn to_size(number: u64) -> Size { Size.of(number) else fail damaged() }
