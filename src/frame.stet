// Everything on the disk is in frames: the payload's size, its checksum, and then the payload.
import xxh

pub const header_size = 16

pub data Frame { payload: [u8], checksum: u64, size: Size }

pub fn checksum(payload: [u8]) -> u64 { xxh.xxh64(payload) }

pub fn wrap(payload: [u8]) -> List<u8> {
  concat([u64(payload.size).le_bytes(), checksum(payload).le_bytes(), payload])
}

// The size of the frame that the bytes begin with, if its header is to be believed.
pub fn stated_size(bytes: [u8]) -> Int? { header_size + (try Size.of(try bytes.le64(0))) }

// Returns the frame that the bytes begin with, or none if it's cut short or fails its checksum.
pub fn first(bytes: [u8]) -> Frame? {
  stated = try bytes.le64(8)
  payload = try bytes.slice(header_size, try stated_size(bytes))
  if checksum(payload) != stated { return none }
  Frame { payload, checksum: stated, size: header_size + payload.size }
}

// Returns the payload of a file that is exactly one frame.
pub fn unwrap(bytes: [u8]) -> [u8]? {
  frame = try first(bytes)
  if frame.size == bytes.size { frame.payload } else { none }
}
