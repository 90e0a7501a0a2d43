// Recognizes the files that hold other data, by their contents and not their names.
import ./formats/ar
import ./formats/elf
import ./formats/gz
import ./formats/tar
import ./formats/zip
import ./packing { Damaged, Decompressed, Packing, Part, whole }

// Formats that hide what's in them, and that this program has no decoder for.
table Opaque | title: Str     | magic: [u8] {
  xz         | "xz"           | [0xfd, '7', 'z', 'X', 'Z', 0]
  zstd       | "zstd"         | [0x28, 0xb5, 0x2f, 0xfd]
  lz4        | "LZ4"          | [0x04, 0x22, 0x4d, 0x18]
  old_lz4    | "LZ4"          | [0x02, 0x21, 0x4c, 0x18]
  lzip       | "lzip"         | ['L', 'Z', 'I', 'P', 1]
  seven      | "7z"           | ['7', 'z', 0xbc, 0xaf, 0x27, 0x1c]
  rpm        | "RPM"          | [0xed, 0xab, 0xee, 0xdb]
  squashfs   | "SquashFS"     | ['h', 's', 'q', 's']
  bitcode    | "LLVM bitcode" | ['B', 'C', 0xc0, 0xde]
  wrapped    | "LLVM bitcode" | [0xde, 0xc0, 0x17, 0x0b]
}

// Returns the parts of a file that have to be searched on their own. Most files have none.
pub fn parts(bytes: [u8]) -> List<Part> fails Damaged {
  if tar.is_tar(bytes) { return tar.parts(bytes) }
  if ar.is_ar(bytes) { return ar.parts(bytes) }
  if gz.is_gzip(bytes) { return gz.parts(bytes) }
  if opaque_format(bytes) is some(title) { return [whole(bytes, :unsupported(title))] }

  // This follows the other archives because any of them can end with a zip that it holds.
  appended = appended_parts(bytes)
  if elf.is_elf(bytes) { elf.parts(bytes) + appended } else { appended }
}

// Returns the payload, and the members of a zip at the end. Such a zip is read as part of the whole
// file, since its offsets may count from the file's start.
fn appended_parts(bytes: [u8]) -> List<Part> fails Damaged {
  start = payload_start(bytes)

  // A zip at the end of a whole ar archive is just its last member.
  if not zip.is_zip(bytes) or (start is some(at) and ar.is_whole(bytes[at..])) {
    return payload(start, bytes.size)
  }

  archive = zip.read(bytes)
  payload(payload_start(bytes[..archive.start]), archive.start) + archive.parts
}

fn payload(start: Size?, end: Size) -> List<Part> {
  if start is some(at) { [Part { name: none, start: at, size: end - at }] } else { [] }
}

// A payload is data in a known format that follows a script or a program, as in an installer. So
// is a zip that follows a mark or any launcher, which is how one with a damaged end is noticed.
fn payload_start(bytes: [u8]) -> Size? {
  if elf.is_elf(bytes) {
    end = try elf.end(bytes)
    start = end + (try bytes[end..].find_where(byte => byte != 0))
    return if begins_payload(bytes[start..]) { start } else { none }
  }

  if not bytes.starts_with("#!") {
    return zip.member_after_mark(bytes) else zip.member_after_lines(bytes)
  }

  if is_text(bytes) { return none }
  var start: Size = 0
  while bytes[start..].find('\n') is some(line_size) {
    start += line_size + 1
    if begins_payload(bytes[start..]) { return start }
  }

  none
}

fn is_text(bytes: [u8]) -> Bool { not bytes.has(0) and bytes.utf8() is not none }

// This has to know each format that `parts` does.
fn begins_payload(bytes: [u8]) -> Bool {
  tar.is_tar(bytes)
    or ar.is_ar(bytes)
    or gz.is_gzip(bytes)
    or opaque_format(bytes) is not none
    or zip.begins_with_member(bytes)
    or zip.member_after_mark(bytes) is not none
    or elf.is_elf(bytes)
}

// Returns a reason for each kind of data in a file that can't be searched, apart from its parts.
pub fn unsearchable(bytes: [u8]) -> List<Text> {
  if elf.is_elf(bytes) { elf.unsearchable(bytes) } else { [] }
}

fn opaque_format(bytes: [u8]) -> Str? {
  if bytes.starts_with("BZh") and bytes.slice(4, 10) == "1AY&SY".bytes { return "bzip2" }

  // Either can begin with a frame that decoders skip, as what pzstd writes does.
  if bytes.le32(0) is some(0x184d_2a50..=0x184d_2a5f) { return "zstd or LZ4" }
  Opaque.all.first_where(format => bytes.starts_with(format.magic))?.title
}

pub type Unpacked =
  | as_is  // It wasn't compressed, so there's no need for a copy.
  | decompressed(Decompressed)
  | unsupported(Text)

pub fn unpack(packed: [u8], method: Packing) -> Unpacked {
  match method {
    :stored => :as_is
    :deflate => :decompressed(packing.decompress(:raw, packed))
    :zlib => :decompressed(packing.decompress(:zlib, packed))
    :gzip => :decompressed(gz.decompress(packed))
    :unsupported(format) => :unsupported(format)
  }
}
