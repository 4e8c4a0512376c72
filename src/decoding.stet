// Reads text in the forms that old backups hold: UTF-8, UTF-16 with a byte order mark, and
// Windows-1252, with the line endings of any system.

// The characters for the bytes 0x80 to 0x9f, where Windows-1252 differs from Latin-1.
const windows_1252: List<Char> =
  "€\u{81}‚ƒ„…†‡ˆ‰Š‹Œ\u{8d}Ž\u{8f}\u{90}‘’“”•–—˜™š›œ\u{9d}žŸ".char_list()

// What prose may have right after an accented letter, of the bytes that continue a UTF-8 character.
const after_accent: List<Char> = "‘’‚“”„‹›«»–—…•·™®\u{a0}\u{ad}ŠŒŽšœžŸ".char_list()

// Returns the text with LF for each line ending, or none if the bytes aren't text.
pub fn decode(bytes: [u8]) -> Text? {
  text = match bytes {
    [0xff, 0xfe, ..] => from_utf16(bytes[2..], unit => unit.le16(0))
    [0xfe, 0xff, ..] => from_utf16(bytes[2..], unit => unit.be16(0))
    else => {
      if bytes.has(0) { return none }
      from_utf8_or_windows_1252(bytes.strip_prefix("\u{feff}") else bytes)
    }
  }

  if text.has(0) { return none }
  text.replace("\r\n", "\n").replace("\r", "\n")
}

// The size of the largest file that could hold the text. In UTF-16, a CR LF takes four bytes.
pub fn max_bytes_for(text: Str) -> Int { "\u{feff}".size + 4 * text.size }

// A last unit that's cut short becomes the replacement character.
fn from_utf16(bytes: [u8], read_unit: fn([u8]) -> u16?) -> Text {
  Text.from_utf16(bytes.chunks(2).map(unit => read_unit(unit) else 0xfffd))
}

// A file that several editors have saved can mix the two, and then this decides for each character.
fn from_utf8_or_windows_1252(bytes: [u8]) -> Text {
  if bytes.utf8() is some(valid) { return valid }

  is_mixed = has_sure_utf8(bytes)
  var text = "", at = 0
  while at < bytes.size {
    as_utf8 = if is_mixed { bytes.decode_char(at) } else { none }
    (char, size) = as_utf8 else (windows_1252_char(bytes[at]), 1)
    text.push_char(char)
    at += size
  }

  text
}

// Whether some character is valid UTF-8, and not just by chance, as the É’ of JOSÉ’S would be.
fn has_sure_utf8(bytes: [u8]) -> Bool {
  for at in 0..bytes.size {
    (_, size) = bytes.decode_char(at) else continue
    rest = bytes[at + 1..at + size]
    if rest.any(byte => not after_accent.has(windows_1252_char(byte))) { return true }
  }

  false
}

fn windows_1252_char(byte: u8) -> Char {
  if byte is 0x80..=0x9f { windows_1252[byte - 0x80] } else { Char(byte) }
}
