// Helps the tests to save a text as an old backup might hold it.

pub type Encoding = utf8 | utf8_with_mark | utf16_le | utf16_be | windows_1252

pub fn encoded(text: Str, encoding: Encoding) -> List<u8> {
  marked = "\u{feff}{text}"
  var bytes = List<u8>()
  match encoding {
    :utf8 => bytes.extend(text)
    :utf8_with_mark => bytes.extend(marked)
    :utf16_le => for unit in marked.to_utf16() { bytes.put_le16(unit) }
    :utf16_be => for unit in marked.to_utf16() { bytes.put_be16(unit) }
    :windows_1252 => for char in text.chars { bytes.push(u8.of(Int(char)) else '?') }
  }

  bytes
}

pub fn with_crlf(text: Str) -> Text { text.replace("\n", "\r\n") }
