// How an archive or a compressed file holds other data, and how to get that data out.
import gzip
import streams

pub type Packing = stored | deflate | zlib | gzip | unsupported(Text)

// A stretch of a file that holds other data. `name` is none if it isn't a member of an archive.
pub data Part { name: Text?, start: Size, size: Size, packing: Packing = :stored }

pub fn whole(bytes: [u8], packing: Packing) -> Part {
  Part { name: none, start: 0, size: bytes.size, packing }
}

// Returns an empty part. No path runs across it, since the bytes on each side are searched apart.
pub fn boundary(at: Size) -> Part { Part { name: none, start: at, size: 0 } }

// The bytes begin like the format, but don't keep to it.
pub data Damaged { format: Text }

pub data Decompressed {
  bytes: List<u8>,
  // If this is false, the data is damaged, and `bytes` is what came before the damage.
  is_whole: Bool,
  // Stretches of the packed data that weren't compressed, and so aren't in `bytes`.
  plain_parts: List<Part>,
}

// Decompresses data a stretch at a time, and keeps what came before any damage.
pub type Decompressor {
  stream: gzip.Decompressor,
  bytes: List<u8> = [],
  // How much of the packed data has been read.
  pub readonly at: Size = 0,
  pub readonly is_damaged: Bool = false,
}

pub fn Decompressor.new(format: gzip.Format) -> Decompressor {
  Decompressor { stream: gzip.Decompressor.new(format) }
}

// Reads on from `at`, to the end of these bytes or to damage.
pub fn Decompressor.read(edit self, packed: [u8]) {
  while not @is_damaged and streams.next_from(packed, edit @at) is some(chunk) {
    @feed(chunk) catch _ { @is_damaged = true }
  }
}

fn Decompressor.feed(edit self, chunk: [u8]) {
  @stream.push(chunk)
  loop {
    piece = @stream.read(1 << 16)
    if piece.is_empty() { return }
    @bytes.extend(piece)
  }
}

// Whether the data could end with what has been read.
pub fn Decompressor.is_complete(self) -> Bool {
  @stream.finish() catch _ { return false }
  not @is_damaged
}

pub fn Decompressor.finish(take self, take plain_parts: List<Part> = []) -> Decompressed {
  is_whole = @is_complete()
  Decompressed { bytes: take @bytes, is_whole, plain_parts }
}

pub fn decompress(format: gzip.Format, packed: [u8]) -> Decompressed {
  var decompressor = Decompressor.new(format)
  decompressor.read(packed)
  decompressor.finish()
}
