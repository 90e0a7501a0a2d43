// Builds files in the formats that the program looks inside.

pub fn tar_member(name: Str, kind: Str, contents: [u8], link: Str = "") -> List<u8> {
  size = contents.size.to_radix(8, 11)
  header =
    name.pad_end(124, '\0') + size.pad_end(32, '\0') + kind + link.pad_end(100, '\0') + "ustar"
  padding = "\0".repeat(contents.size.round_up(512) - contents.size)
  concat([header.pad_end(512, '\0'), contents, padding])
}

pub const tar_end = [u8(0); 1024]

pub fn ar_member(label: Str, contents: [u8]) -> List<u8> {
  size = "{contents.size}"
  concat([label.pad_end(48), size.pad_end(10), "`\n", contents, "\n".repeat(contents.size % 2)])
}

// Returns a zip of one member, a.o. `method` is 0 for stored and 8 for deflate.
pub fn zip_of(packed: [u8], method: u16, flags: u16 = 0) -> List<u8> {
  var local = concat(["PK\u{3}\u{4}", [u8(0); 26], "a.o", packed])
  local.store_le16(26, 3)

  var entry = concat(["PK\u{1}\u{2}", [u8(0); 42], "a.o"])
  entry.store_le16(8, flags)
  entry.store_le16(10, method)
  entry.store_le32(20, u32(packed.size))
  entry.store_le16(28, 3)

  var end = concat(["PK\u{5}\u{6}", [u8(0); 18]])
  end.store_le32(12, u32(entry.size))
  end.store_le32(16, u32(local.size))
  local + entry + end
}
