// Everything on disk is in frames, so that damage is noticed before anything is decoded.
//
// A frame is the payload's size (8 bytes), the payload's checksum (4), the checksum of those (4),
// and the payload. The header's checksum also covers the frame's address, so a frame that's found
// in the wrong file or at the wrong offset, as stale bytes can be after a power cut, is refused.
import crc

pub const header_size = 16

// Where a frame belongs. `generation` tells a board's files from their predecessors.
pub data Address { generation: Int, offset: Int }

// A file doesn't hold what was written to it.
pub data Damaged { file: Text, problem: Text }

pub Damaged is Shown {
  fn text(self) -> Text { "{@file} is damaged: {@problem}" }
}

pub fn seal(payload: [u8], address: Address) -> List<u8> {
  claim result.size == header_size + payload.size

  var frame = List<u8>()
  frame.put_le64(u64(payload.size))
  frame.put_le32(crc.crc32c(0, payload))
  frame.put_le32(header_checksum(frame, address))
  frame.extend(payload)
  frame
}

// Returns the payload of the frame that `input` starts with, or none unless it's whole and intact.
pub fn unseal(input: [u8], address: Address) -> [u8]? {
  claim never panics
  claim if result is some(payload) { header_size + payload.size <= input.size }

  // Nothing is returned unless it matches both checksums.
  claim if result is some(payload) {
    payload == input[header_size..header_size + payload.size]
      and input.le32(8) == crc.crc32c(0, payload)
      and input.le32(12) == header_checksum(input[..12], address)
  }

  header = try input.slice(0, header_size)
  if header.le32(12) != header_checksum(header[..12], address) { return none }
  size = try Size.of(try header.le64(0))
  payload = try input.slice(header_size, header_size + size)
  if header.le32(8) != crc.crc32c(0, payload) { return none }
  payload
}

// Returns the checksum that a frame's header gives for its payload.
pub fn payload_checksum(frame: [u8]) -> u32? { frame.le32(8) }

fn header_checksum(fields: [u8], address: Address) -> u32 {
  of_generation = crc.crc32c(0, u64.wrap(address.generation).le_bytes())
  of_address = crc.crc32c(of_generation, u64.wrap(address.offset).le_bytes())
  crc.crc32c(of_address, fields)
}
