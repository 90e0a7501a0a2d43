// How an archive or a compressed file holds other data, and how to get that data out.
import gzip
import streams

pub type Packing = stored | deflate | zlib | gzip | unsupported(Text)

// A stretch of a file that holds other data. `name` is none if it isn't a member of an archive.
pub data Part { name: Text?, start: Size, size: Size, packing: Packing = :stored }

// The bytes begin like the format, but don't keep to it.
pub data Damaged { format: Text }

pub type Unpacked =
  | as_is  // It wasn't compressed, so there's no need for a copy.
  | whole(List<u8>)
  | cut_short(List<u8>)  // It's damaged, and this is what came before the damage.
  | unsupported(Text)

pub fn unpack(packed: [u8], packing: Packing) -> Unpacked {
  match packing {
    :stored => :as_is
    :deflate => decompress(:raw, packed)
    :zlib => decompress(:zlib, packed)
    :gzip => decompress(:gzip, packed)
    :unsupported(format) => :unsupported(format)
  }
}

fn decompress(format: gzip.Format, packed: [u8]) -> Unpacked {
  var decompressor = gzip.Decompressor.new(format), bytes = List<u8>(), at: Size = 0
  {
    while decompressor.next(() => streams.next_from(packed, edit at)) is some(chunk) {
      bytes.extend(chunk)
    }
  } catch _ {
    return :cut_short(bytes)
  }

  :whole(bytes)
}
