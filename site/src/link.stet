// A record as the text that follows the # of an address, which is never sent to a server and so has
// no limit on its length.
import bytes
import codec
import crc
import ./record { Record }

pub fn write(record: Record) -> Text { sealed(bytes.encode(record)) }

// A checksum goes first, so that a link that's been cut or mistyped isn't taken for another.
fn sealed(body: [u8]) -> Text {
  var whole = List<u8>()
  whole.put_le32(crc.crc32(0, body))
  whole.extend(body)
  codec.base64_url(whole)
}

// It's none if the text is damaged, or has a threading that's outside the limits.
pub fn read(text: Str) -> Record? {
  whole = try codec.from_base64_exact(text, codec.base64_url_safe)
  if try whole.le32(0) != crc.crc32(0, whole[4..]) { return none }
  bytes.try_decode<Record>(whole[4..])
}

pub proof fn reads_back(record: Record) { claim identical(read(write(record)), some(record)) }
