// How an archive or a compressed file holds other data, and how to get that data out.
import gzip
import streams

pub type Packing = stored | deflate | zlib | gzip | unsupported(Text)

// A stretch of a file that holds other data. `name` is none if it isn't a member of an archive.
pub data Part { name: Text?, start: Size, size: Size, packing: Packing = :stored }

// Returns an empty part. No path runs across it, since the bytes on each side are searched apart.
pub fn boundary(at: Size) -> Part { Part { name: none, start: at, size: 0 } }

// The bytes begin like the format, but don't keep to it.
pub data Damaged { format: Text }

pub const gzip_magic: [u8] = [0x1f, 0x8b, 8]

pub data Decompressed {
  bytes: List<u8> = [],
  // If this is false, the data is damaged, and `bytes` is what came before the damage.
  is_whole: Bool = false,
  // Gzip files can be joined into one. This has the offset of each header but the first.
  later_headers: List<Size> = [],
}

pub type Unpacked =
  | as_is  // It wasn't compressed, so there's no need for a copy.
  | decompressed(Decompressed)
  | unsupported(Text)

pub fn unpack(packed: [u8], packing: Packing) -> Unpacked {
  match packing {
    :stored => :as_is
    :deflate => :decompressed(decompress(:raw, packed))
    :zlib => :decompressed(decompress(:zlib, packed))
    :gzip => :decompressed(decompress(:gzip, packed))
    :unsupported(format) => :unsupported(format)
  }
}

fn decompress(format: gzip.Format, packed: [u8]) -> Decompressed {
  var decompressor = gzip.Decompressor.new(format), found = Decompressed {}, at: Size = 0

  // Compressed data can spell the magic too. It's a header only where the file could have ended.
  possible_headers = if format is :gzip { packed.find_all_bytes(gzip_magic) } else { [] }
  for end in possible_headers + [packed.size] {
    if is_complete(decompressor) { found.later_headers.push(at) }
    while streams.next_from(packed[..end], edit at) is some(chunk) {
      feed(edit decompressor, chunk, edit found.bytes) catch _ { return found }
    }
  }

  found.is_whole = is_complete(decompressor)
  found
}

fn feed(edit decompressor: gzip.Decompressor, chunk: [u8], edit bytes: List<u8>) {
  decompressor.push(chunk)
  loop {
    piece = decompressor.read(1 << 16)
    if piece.is_empty() { return }
    bytes.extend(piece)
  }
}

fn is_complete(decompressor: gzip.Decompressor) -> Bool {
  decompressor.finish() catch _ { return false }
  true
}
