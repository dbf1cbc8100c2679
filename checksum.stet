// Saved bytes end with a checksum of all that comes before it.

import crc

pub fn append(edit saved: List<u8>) { saved.put_le32(crc.crc32c(0, saved)) }

// Returns the bytes before the checksum, or none if they don't match it.
pub fn checked(saved: [u8]) -> [u8]? {
  end = saved.size - 4
  expected = try saved.le32(end)
  if crc.crc32c(0, saved[..end]) == expected { saved[..end] } else { none }
}
