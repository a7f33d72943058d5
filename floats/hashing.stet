// Hashes the bits of many floats, without making a list of them.
import codec
import sha256 { Sha256 }

// The hash is given this many items at a time, since it's slow with a few bytes.
const batch_size = 128

pub type Fingerprint { hash: Sha256 }

pub fn Fingerprint.new() -> Fingerprint { Fingerprint { hash: Sha256() } }

// Adds each item's figures, as eight bytes each with the lowest first.
pub fn Fingerprint.add<T, n>(edit self, items: [T], figures_of: fn(T) -> [F64; n]) {
  var bytes = List.filled(8 * n * min(items.size, batch_size), u8(0))
  for batch in items.chunks(batch_size) {
    for index, item in batch {
      edit slot = bytes.chunk(index, 8 * n)
      for at, figure in figures_of(item) { slot.store_le64(8 * at, figure.bits()) }
    }

    @hash.add(bytes[..8 * n * batch.size])
  }
}

pub fn Fingerprint.text(self) -> Text { codec.hex(@hash.digest()) }
