// Lists the members of an ar archive, such as a static library or a .deb, in its GNU or BSD form.
import ../packing { Damaged, Part }

const magic = "!<arch>\n"
const header_bytes = 60

pub fn is_ar(bytes: [u8]) -> Bool { bytes.starts_with(magic) }

pub fn is_whole(bytes: [u8]) -> Bool {
  if not is_ar(bytes) { return false }
  _ = parts(bytes) catch _ { return false }
  true
}

pub fn parts(bytes: [u8]) -> List<Part> fails Damaged {
  var found = List<Part>(), long_names = bytes[..0], at: Int = magic.size
  while at < bytes.size {
    header = bytes.slice(at, at + header_bytes) else fail damaged()
    if not header.ends_with("`\n") { fail damaged() }
    start = at + header_bytes
    size = header[48..58].trim().parse_digits_max(10, bytes.size - start) else fail damaged()
    label = header[..16].trim()
    if label == "//".bytes {
      long_names = bytes[start..start + size]
    } else if label.strip_prefix("#1/") is some(digits) {
      // BSD puts a long name before the contents.
      name_size = digits.parse_digits_max(10, size) else fail damaged()
      name = bytes[start..start + name_size].cut(0).0.utf8_lossy()
      found.push(Part { name, start: start + name_size, size: size - name_size })
    } else if label != "/".bytes and label != "/SYM64/".bytes {  // Those two index the symbols.
      found.push(Part { name: member_name(label, long_names), start, size })
    }

    at = start + size.round_up(2)
  }

  found
}

fn damaged() -> Damaged { Damaged { format: "ar" } }

// GNU ends a name with a slash, and writes a long one as a slash and its offset in `long_names`.
fn member_name(label: [u8], long_names: [u8]) -> Text {
  digits = label.strip_prefix("/") else return label.trim_end_chars("/").utf8_lossy()
  offset = digits.parse_digits_max(10, long_names.size) else fail damaged()
  long_names[offset..].cut('\n').0.trim_end_chars("/").utf8_lossy()
}
