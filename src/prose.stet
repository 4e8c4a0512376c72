// Finds a line's phrase in some text, however that's laid out.
import ./wording { Words }

// One line of text. Its bullet is such as " 2 " for "2.", or else " ".
pub data Row { bullet: Words, words: Words }

// What looks like a bullet may be a word, as when "40." ends a wrapped sentence. So a match can
// either take a bullet in or pass over it.
pub type Prose {
  pub readonly words: Words,  // the rows' bullets and words in a row
  bullets: Map<Size, Size>,   // from the space before each to the space after it
  is_filler: [Bool; 256],     // the bytes that a match may pass over: a space, or any in a bullet
  core: List<u8>,             // the words without those
}
  claim @core == without(@is_filler, @words)

// Whether a phrase's words have to be divided as the text's are, or "Ph.D." may be "PhD".
pub type Division = same | loose

pub fn Prose.of(rows: [Row]) -> Prose {
  claim result.words.bytes == in_a_row(rows)
  claim every row in rows { result.words.contains(row.words) }

  var words = " ", bullets = Map<Size, Size>(), is_filler = [false; 256]
  is_filler[' '] = true
  for row in rows {
    if row.bullet != " " {
      bullets[words.size - 1] = words.size + row.bullet.size - 2
      for byte in row.bullet.bytes { is_filler[byte] = true }
    }

    words.add(row.bullet[1..])

    // The row shares its first space with the one before.
    prove appears_at(words.bytes + row.words.bytes[1..], row.words, words.size - 1)
    words.add(row.words[1..])
  }

  Prose { words, bullets, is_filler, core: without(is_filler, words) }
}

pub spec fn in_a_row(rows: [Row]) -> [u8] {
  [' '] + rows.flat_map(row => row.bullet.bytes[1..] + row.words.bytes[1..])
}

fn without(is_filler: [Bool; 256], words: [u8]) -> List<u8> {
  words.filter(byte => not is_filler[byte])
}

// Whether the phrase's words appear here in a row, even if a line break or a bullet falls among
// them.
pub fn Prose.has(self, phrase: [u8], division: Division) -> Bool {
  claim if @words.bytes.contains(phrase) { result }
  claim if result { @words.bytes.contains(phrase) or @has_letters_of(phrase) }

  if @words.bytes.contains(phrase) { return true }
  if not @has_letters_of(phrase) { return false }
  letters = phrase.trim()
  for first, byte in @words.bytes {
    if byte != letters[0] or (phrase[0] == ' ' and not @ends_word(first - 1)) { continue }
    ends = @ends_of_match(letters, first, division)
    if ends.any(last => not phrase.ends_with(" ") or @ends_word(last + 1)) { return true }
  }

  false
}

// Whether it has the phrase's letters in a row, apart from any that its bullets are written with.
fn Prose.has_letters_of(self, phrase: [u8]) -> Bool { @core.contains(without(@is_filler, phrase)) }

fn Prose.ends_word(self, at: Int) -> Bool { @words[at] == ' ' }

// The offset of the last letter of each match that starts at `first`.
fn Prose.ends_of_match(self, letters: [u8], first: Size, division: Division) -> List<Size> {
  var ends: List<Size> = [first], matched = 0
  while matched < letters.size - 1 and not ends.is_empty() {
    has_gap = letters[matched + 1] == ' '
    wanted = matched + 1 + Int(has_gap)

    // Digits stay apart, as 1.5 isn't 15.
    is_strict = division == :same or (letters[matched].is_digit() and letters[wanted].is_digit())
    var next_ends = List<Size>()
    for end in ends {
      if is_strict and has_gap != @ends_word(end + 1) { continue }
      for next in @letters_after(end) {
        if @words.get(next) == letters[wanted] { next_ends.push_unique(next) }
      }
    }

    ends = next_ends
    matched = wanted
  }

  ends
}

// The offset of the next letter, and of the one after the bullet if that starts one.
fn Prose.letters_after(self, at: Size) -> [Size; 2] {
  if not @ends_word(at + 1) { return [at + 1, at + 1] }
  [at + 2, (@bullets.get(at + 1) else at + 1) + 1]
}
