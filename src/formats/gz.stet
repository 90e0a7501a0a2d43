// Reads a gzip file, or several that are joined into one. The decompressor passes over the text in
// their headers, so that's searched as parts of its own.
import ../packing { Damaged, Decompressed, Decompressor, Part, whole }

const magic: [u8] = [0x1f, 0x8b, 8]

pub fn is_gzip(bytes: [u8]) -> Bool { bytes.starts_with(magic) }

// Later headers can only be found by decompressing, so this has just the first one's fields.
pub fn parts(bytes: [u8]) -> List<Part> fails Damaged {
  [whole(bytes, :gzip)] + header_fields(bytes, 0)
}

// The result's `plain_parts` are the fields of each header but the first.
pub fn decompress(packed: [u8]) -> Decompressed {
  var decompressor = Decompressor.new(:gzip), fields = List<Part>()

  // Compressed data can spell the magic too. It's a header only where the file could have ended.
  for end in packed.find_all_bytes(magic) + [packed.size] {
    if decompressor.is_complete() {
      // A header that's cut short also stops the decompressor, which is reported.
      fields.append(header_fields(packed, decompressor.at) catch _ { [] })
    }

    decompressor.read(packed[..end])
    if decompressor.is_damaged { break }
  }

  decompressor.finish(fields)
}

// Returns the extra field, the original file's name and the comment, if the header at this offset
// has them.
fn header_fields(bytes: [u8], at: Size) -> List<Part> {
  damaged = Damaged { format: "gzip" }
  flags = bytes.get(at + 3) else fail damaged
  var fields = List<Part>(), texts_at = at + 10
  if (flags & 4) != 0 {
    size = Int(bytes.le16(at + 10) else fail damaged)
    fields.push(Part { name: none, start: at + 12, size })
    texts_at = at + 12 + size
  }

  var rest = bytes.slice(texts_at, bytes.size) else fail damaged
  for flag in [u8(8), 16] {
    if (flags & flag) == 0 { continue }
    (text, after) = rest.cut(0)
    fields.push(Part { name: none, start: bytes.size - rest.size, size: text.size })
    rest = after else break
  }

  fields
}
