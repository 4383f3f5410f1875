// Puts a seal in front of a set's code, as in "set.CHECK.BODY". The check has the body's size,
// which shows up any cut, and its CRC, which shows up any wrong character.
import codec
import crc

const seal_size = 13

fn check_of(body: [u8]) -> List<u8> {
  claim result.size == 6
  claim result.be32(0) == crc.crc32_of(0, body) and result.be16(4) == body.size % 65_536
  claim never panics

  var check = List<u8>()
  check.put_be32(crc.crc32(0, body))
  check.put_be16(u16.wrap(body.size))
  check
}

fn seal_of(body: [u8]) -> Text {
  claim result.size == seal_size and result[3] == '.' and result[12] == '.'
  claim codec.from_base64(result.bytes[4..12]) == check_of(body)

  "set.{codec.base64_url(check_of(body))}."
}

pub fn sealed(body: Str) -> Text {
  claim unsealed(result) == some(body)

  seal_of(body) + body
}

// Returns the body, or none if the seal is broken.
pub fn unsealed(code: Str) -> Str? {
  if code.size < seal_size { return none }
  body = code.bytes[seal_size..]
  if code.bytes[..seal_size] != seal_of(body).bytes { return none }
  body.utf8()
}

pub spec fn is_cut(code: Str, whole: Str) -> Bool {
  code.size < whole.size and code.bytes == whole.bytes[..code.size]
}

pub spec fn is_changed_at(code: Str, whole: Str, at: Size) -> Bool {
  code.size == whole.size
    and at < whole.size
    and code[at] != whole[at]
    and code.bytes == whole.bytes.with_item_at(at, code[at])
}

// A single tune's code has no dots. A seal has two, so a damaged one still can't pass for that.
pub proof fn shows_a_cut(body: Str, code: Str) {
  require body.size < 65_536 and is_cut(code, sealed(body))
  claim unsealed(code) is none
  claim code.size < 4 or code.has('.')
}

pub proof fn shows_a_change(body: Str, code: Str, at: Size) {
  require is_changed_at(code, sealed(body), at)
  claim unsealed(code) is none
  claim code.has('.')

  if at >= seal_size {
    prove code.bytes[seal_size..] == body.bytes.with_item_at(at - seal_size, code[at])

    // A CRC catches any one wrong byte for certain, and not just by luck.
    crc.crc32_shows_change(0, body, at - seal_size, code[at])
  }
}
