// A file's SHA-256 digest, and how a record writes it.
import codec

pub data Digest { bytes: [u8; 32] }

pub Digest is Shown {
  fn text(self) -> Text { codec.hex(@bytes) }
}

pub Digest is FromText {
  misfit = "must be 64 lowercase hex digits"

  fn read(text: Str) -> Digest? {
    decoded = try codec.from_hex(text)
    if decoded.size != 32 or codec.hex(decoded) != text { return none }
    var bytes: [u8; 32] = [0; 32]
    bytes.copy_from(decoded)
    Digest { bytes }
  }
}
