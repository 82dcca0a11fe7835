// Keeps the workshop in a folder from one sitting to the next.
import bytes
import crc
import io
import ./workshop { Workshop }

pub data Unreadable {}

// Returns none if nothing has been saved.
pub fn load(folder: Path) -> Workshop? {
  claim if succeeds and result is some(shop) { shop.is_reviewed() }

  // A save that's there is never taken for a missing one, whatever stops it from being read.
  claim if succeeds and result is none { io.read failed io.Error { reason: :missing, .. } }

  saved = io.read("{folder}/workshop") catch io.Error { reason: :missing, .. } { return none }
  var shop = decode(saved) else fail Unreadable {}

  // The version that saved it may have had another way of searching.
  shop.review_bench()
  shop
}

pub fn save(folder: Path, shop: Workshop) { io.save("{folder}/workshop", encode(shop)) }

// The file is a checksum, and then the workshop.
fn encode(shop: Workshop) -> List<u8> {
  body = bytes.encode(shop)
  concat([crc.crc32(0, body).be_bytes(), body])
}

pub proof fn a_save_reads_back(shop: Workshop) { claim decode(encode(shop)) == shop }

fn decode(saved: [u8]) -> Workshop? {
  checksum = try saved.be32(0)
  if checksum != crc.crc32(0, saved[4..]) { return none }
  bytes.try_decode<Workshop>(saved[4..])
}
