// The bytes that come before each message's text. A message is stored as:
//
//   4 bytes   the size of its text
//   8 bytes   twice its arrival number, plus 1 if it follows a refusal
//   8 bytes   its time, in microseconds
//   the rest  its text
part of chains

pub const header_size = 20
pub const max_text_size = (1 << 32) - 1

pub data Header { text_size: Size, arrival: Size, time: Moment, follows_refusal: Bool }

inline fn store_header(edit bytes: [u8], header: Header) {
  require bytes.size == header_size
  proved require header.text_size <= max_text_size
  claim bytes == bytes_of(header)

  // An arrival number has bits to spare, so the mark takes no space from anyone's history.
  mark = if header.follows_refusal { 1 } else { 0 }
  bytes.store_le32(0, u32(header.text_size))
  bytes.store_le64(4, u64(2 * header.arrival + mark))
  bytes.store_le64(12, u64.wrap(header.time.micros()))
}

inline fn load_header(header: [u8]) -> Header {
  require header.size == header_size
  proved require header_in(header) is not none
  claim header_in(header) == result

  time = Moment.checked_from_micros(Int.wrap(header.load_le64(12))) else never
  word = header.load_le64(4)
  Header {
    text_size: header.load_le32(0),
    arrival: Size(word / 2),
    time,
    follows_refusal: word % 2 == 1,
  }
}
