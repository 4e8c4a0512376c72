import ./encodings { encoded }

test "every system's line endings become LF" { expect decode("a\r\nb\rc\n\r\nd") == "a\nb\nc\n\nd" }

test "a text reads the same in each Unicode encoding" (generated: Text) {
  text = "é😀" + generated.replace("\r", "").replace("\u{0}", "")
  expect decode(text) == text and decode("\u{feff}{text}") == text
  expect decode(encoded(text, :utf16_le)) == text and decode(encoded(text, :utf16_be)) == text
}

test "bytes that aren't UTF-8 are Windows-1252" {
  expect decode([0x95, ' ', 'r', 0xe9, 's', 0x80, 0x9f]) == "• rés€Ÿ"
  expect decode([0xc3, 0xa9, 0x96]) == "é–"
}

test "a stray byte doesn't spoil a text in UTF-8" {
  text = each("Ann’s", "à Liège", "Пекарь", "面包师")
  expect decode(concat([text, [0x95]])) == "{text}•"
}

test "a file with a zero in it isn't text" {
  expect decode([0x89, 'P', 'N', 'G', 0]) is none
  expect decode([0xff, 0xfe, 'a', 0, 0, 0]) is none
}

test "any bytes can be tried" (bytes: List<u8>) {
  if decode(bytes) is some(text) { expect not text.has('\r') }
}

const letters: List<Char> = "aZÀÂÃÄÅÆÇÉËÐÑÓÖØÚÜßàáâãäåçèéíïñòóôöüŠŒŽšœžŸ".char_list()
const marks: List<Char> = " ,\n‘’‚“”„‹›«»–—…•·™®\u{a0}\u{ad}".char_list()

fn in_windows_1252(text: Str) -> List<u8> {
  text.char_list().map(char => u8(windows_1252.find(char).map(at => 0x80 + at) else Int(char)))
}

test "any letters and punctuation read the same in Windows-1252" (picks: List<(u8, List<u8>)>) {
  var text = "• "  // This can't be UTF-8, so the encoding is never in doubt.
  for (letter, following) in picks {
    text.push_char(letters[letter % letters.size])
    for mark in following { text.push_char(marks[mark % marks.size]) }
  }

  expect decode(in_windows_1252(text)) == text
}
