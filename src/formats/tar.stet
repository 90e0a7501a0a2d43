// Lists the members of a tar archive, in its V7, POSIX, GNU or pax form.
import ../packing { Damaged, Packing, Part }

const block_bytes = 512
const link_at = 157
const link_bytes = 100

// Each magic includes its zero byte, so that a script which mentions ustar isn't taken for a tar.
pub fn is_tar(bytes: [u8]) -> Bool {
  ["ustar\0", "ustar  \0"].any(magic => bytes.slice(257, 257 + magic.size) == magic.bytes)
    or has_checksum(bytes)
}

// V7's form has no magic. The sum is of the header's bytes, with spaces in place of its own eight.
fn has_checksum(bytes: [u8]) -> Bool {
  header = bytes.slice(0, block_bytes) else return false
  stated = field(header[148..156]).trim().parse_digits(8) else return false
  stated == concat([header[..148], " ".repeat(8), header[156..]]).sum(byte => Int(byte))
}

pub fn parts(bytes: [u8]) -> List<Part> fails Damaged {
  var found = List<Part>(), at = 0, has_ended = false, is_sparse = false
  var long_name: Text? = none
  while at < bytes.size {
    header = bytes.slice(at, at + block_bytes) else fail damaged()
    start = at + block_bytes
    has_ended = header.all(byte => byte == 0)
    if has_ended {
      at = start
      continue
    }

    if not is_tar(header) { fail damaged() }
    size =
      field(header[124..136]).trim().parse_digits_max(8, bytes.size - start) else fail damaged()
    contents = bytes[start..start + size]
    match header[156] {
      'L' => long_name = field(contents).utf8_lossy()
      'x' => {
        long_name = pax_value(contents, "GNU.sparse.name") else pax_value(contents, "path")
        is_sparse = contents.contains(" GNU.sparse.")
      }
      'K' | 'g' => {}
      else => {
        name = long_name.take() else short_name(header)

        // A link's target needs a part of its own, as it's joined to the digit that gives its kind.
        found.push(Part { name, start: at + link_at, size: link_bytes })

        // A sparse member is stored without its holes, so the format of its bytes can't be read.
        packing: Packing = if is_sparse or header[156] == 'S' {
          :unsupported("a sparse member")
        } else {
          :stored
        }

        found.push(Part { name, start, size, packing })
        is_sparse = false
      }
    }

    at = start + size.round_up(block_bytes)
  }

  // Without the empty block at the end, it may have been cut between two members.
  if not has_ended { fail damaged() }
  found
}

fn damaged() -> Damaged { Damaged { format: "tar" } }

fn field(padded: [u8]) -> [u8] { padded.cut(0).0 }

fn short_name(header: [u8]) -> Text {
  name = field(header[..100]).utf8_lossy()
  is_posix = header[262] == 0  // GNU uses the folder's field for other things.
  folder = field(header[345..500]).utf8_lossy()
  if is_posix and not folder.is_empty() { "{folder}/{name}" } else { name }
}

// Each of a pax header's lines is like "30 path=lib/a.o".
fn pax_value(records: [u8], key: Str) -> Text? {
  for line in records.lines() {
    if line.cut(' ').1?.strip_prefix("{key}=") is some(value) { return value.utf8_lossy() }
  }

  none
}
