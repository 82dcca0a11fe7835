// Keeps the workshop in a folder from one sitting to the next.
import bytes
import crc
import io
import ./workshop { Workshop }

pub data AlreadyOpen {}
pub data Unreadable {}

// A folder whose save has been read. Only `open` makes one, and it stays the same folder if it's
// moved. The lock keeps a second copy of the program from saving over this one's work.
pub type SaveFolder { folder: io.Folder, lock: io.Lock }

// Returns the folder, and the workshop that was saved in it, if any.
pub fn open(path: Path) -> (SaveFolder, Workshop?) {
  // The folder to save in is the one that was locked and read.
  claim if succeeds {
    io.Folder.lock(self: result.0.folder) returned _ and load(result.0.folder) returned _
  }

  folder = io.Folder.open_or_create(path)
  lock = folder.lock(0s) catch io.Error { reason: :busy, .. } { fail AlreadyOpen {} }
  saved = load(folder)
  (SaveFolder { folder, lock }, saved)
}

// Returns none if nothing has been saved.
pub fn load(folder: io.Folder) -> Workshop? {
  claim if succeeds and result is some(shop) { shop.is_reviewed() }

  // A save that's there is never taken for a missing one, whatever stops it from being read.
  claim if succeeds and result is none { io.Folder.read failed io.Error { reason: :missing, .. } }

  saved = folder.read("workshop") catch io.Error { reason: :missing, .. } { return none }
  var shop = decode(saved) else fail Unreadable {}

  // The version that saved it may have had another way of searching.
  shop.review_orders()
  shop
}

pub fn SaveFolder.save(self, shop: Workshop) { @folder.save("workshop", encode(shop)) }

// The file is a checksum, and then the workshop.
fn encode(shop: Workshop) -> List<u8> {
  body = bytes.encode(shop)
  concat([crc.crc32(0, body).be_bytes(), body])
}

pub proof fn a_save_reads_back(shop: Workshop) { claim decode(encode(shop)) == shop }

fn decode(saved: [u8]) -> Workshop? {
  checksum = try saved.be32(0)
  if checksum != crc.crc32(0, saved[4..]) { return none }
  bytes.try_decode<Workshop>(saved[4..])
}
