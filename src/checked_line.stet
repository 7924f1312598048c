// A line that begins with its checksum, so that damage to a file of them can't make anything up.
import crc

pub fn encode(body: Str) -> Text { "{checksum(body)} {body}\n" }

// `line` is without its end. Returns none if it's damaged.
pub fn decode(line: [u8]) -> [u8]? {
  (sum, some(body)) = line.cut(' ') else return none
  if sum == checksum(body).bytes { body } else { none }
}

fn checksum(body: [u8]) -> Text { Int(crc.crc32(0, body)).hex(8) }
