// Recognizes the files that hold other data, by their contents and not their names, and unpacks it.
import ./formats/ar
import ./formats/elf
import ./formats/gz
import ./formats/tar
import ./formats/zip
import ./packing { Damaged, Decompressed, Packing, Part, whole }

// Formats that hide what's in them, and that this program has no decoder for.
table Opaque | title: Str     | magic: [u8] {
  xz         | "xz"           | [0xfd, '7', 'z', 'X', 'Z', 0]
  zstd       | "zstd"         | [0x28, 0xb5, 0x2f, 0xfd]
  lz4        | "LZ4"          | [0x04, 0x22, 0x4d, 0x18]
  old_lz4    | "LZ4"          | [0x02, 0x21, 0x4c, 0x18]
  lzip       | "lzip"         | ['L', 'Z', 'I', 'P', 1]
  seven      | "7z"           | ['7', 'z', 0xbc, 0xaf, 0x27, 0x1c]
  rpm        | "RPM"          | [0xed, 0xab, 0xee, 0xdb]
  squashfs   | "SquashFS"     | ['h', 's', 'q', 's']
  bitcode    | "LLVM bitcode" | ['B', 'C', 0xc0, 0xde]
  wrapped    | "LLVM bitcode" | [0xde, 0xc0, 0x17, 0x0b]
}

type Format = tar | ar | gzip | opaque(title: Str) | elf | zip

// Returns the format that the bytes begin with. Data in any of these can be a payload.
fn format_of(bytes: [u8]) -> Format? {
  if tar.is_tar(bytes) { return :tar }
  if ar.is_ar(bytes) { return :ar }
  if gz.is_gzip(bytes) { return :gzip }
  if opaque_format(bytes) is some(title) { return :opaque(title) }
  if elf.is_elf(bytes) { return :elf }
  if zip.begins_with_member(bytes) or zip.member_after_mark(bytes) is not none { return :zip }
  none
}

fn opaque_format(bytes: [u8]) -> Str? {
  if bytes.starts_with("BZh") and bytes.slice(4, 10) == "1AY&SY".bytes { return "bzip2" }

  // Either can begin with a frame that decoders skip, as what pzstd writes does.
  if bytes.le32(0) is some(0x184d_2a50..=0x184d_2a5f) { return "zstd or LZ4" }
  Opaque.all.first_where(format => bytes.starts_with(format.magic))?.title
}

// What a file holds besides plain bytes. For most files, it's all empty.
pub data Contents {
  // These have to be searched on their own.
  parts: List<Part> = [],
  // A reason for each kind of the file's own data that can't be searched.
  unsearchable: List<Text> = [],
  // A reason for each kind of member that's missing from `parts`.
  unsearchable_members: List<Text> = [],
}

pub fn contents(bytes: [u8]) -> Contents {
  var found = read_contents(bytes) catch damaged {
    Contents { unsearchable: ["it can't be read as {damaged.format}"] }
  }

  // A binary's sections can hide data whether or not the rest of it is damaged.
  if elf.is_elf(bytes) { found.unsearchable.append(elf.unsearchable(bytes)) }
  found
}

fn read_contents(bytes: [u8]) -> Contents fails Damaged {
  // Only the last two arms look for a zip at the end, since an archive can end with one it holds.
  match format_of(bytes) {
    some(:tar) => Contents { parts: tar.parts(bytes) }
    some(:ar) => Contents { parts: ar.parts(bytes) }
    some(:gzip) => Contents { parts: gz.parts(bytes) }
    some(:opaque(title)) => Contents { parts: [whole(bytes, :unsupported(title))] }
    some(:elf) => {
      var found = appended(bytes)
      found.parts = elf.parts(bytes) + found.parts
      found
    }
    some(:zip) | none => appended(bytes)
  }
}

// Returns the payload, and the members of a zip at the end. Such a zip is read as part of the whole
// file, since its offsets may count from the file's start.
fn appended(bytes: [u8]) -> Contents fails Damaged {
  // A zip at the end of a payload that's a whole ar archive is just its last member.
  to_end = payload(bytes)
  if not zip.is_zip(bytes) or to_end.any(part => ar.is_whole(bytes[part.start..])) {
    return Contents { parts: to_end }
  }

  // What was taken for a payload may be the zip itself, and only the zip may have kept a script
  // from being all text. So what comes before the zip is judged again, by itself.
  archive = zip.read(bytes)
  Contents {
    parts: payload(bytes[..archive.start]) + archive.parts,
    unsearchable_members: archive.unsearchable,
  }
}

// Returns the payload, if there is one. That's data in a known format that follows a program or a
// script, as in an installer, and runs to the end of the bytes.
fn payload(bytes: [u8]) -> List<Part> {
  found = if elf.is_elf(bytes) {
    start_after_program(bytes)
  } else if bytes.starts_with("#!") {
    start_after_script(bytes)
  } else {
    // A zip after a mark or any launcher counts too, which is how a damaged one is noticed.
    zip.member_after_mark(bytes) else zip.member_after_lines(bytes)
  }

  if found is some(start) { [Part { name: none, start, size: bytes.size - start }] } else { [] }
}

fn start_after_program(bytes: [u8]) -> Size? {
  end = try elf.end(bytes)
  start = end + (try bytes[end..].find_where(byte => byte != 0))
  if format_of(bytes[start..]) is none { none } else { start }
}

fn start_after_script(bytes: [u8]) -> Size? {
  if is_text(bytes) { return none }
  var start: Size = 0
  while bytes[start..].find('\n') is some(line_size) {
    start += line_size + 1
    if format_of(bytes[start..]) is not none { return start }
  }

  none
}

fn is_text(bytes: [u8]) -> Bool { not bytes.has(0) and bytes.utf8() is not none }

pub type Unpacked =
  | as_is  // It wasn't compressed, so there's no need for a copy.
  | decompressed(Decompressed)
  | unsupported(Text)

pub fn unpack(packed: [u8], method: Packing) -> Unpacked {
  match method {
    :stored => :as_is
    :deflate => :decompressed(packing.decompress(:raw, packed))
    :zlib => :decompressed(packing.decompress(:zlib, packed))
    :gzip => :decompressed(gz.decompress(packed))
    :unsupported(format) => :unsupported(format)
  }
}
