// Lets two people compare their figures by reading out one line.
import codec
import sha256 { Sha256 }

// The SHA-256 of the values' bits, eight bytes each with the lowest first, in hexadecimal.
pub fn of(values: [F64]) -> Text {
  var hash = Sha256()
  for value in values { hash.add(value.bits().le_bytes()) }
  codec.hex(hash.digest())
}
