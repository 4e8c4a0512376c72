// Matches a phrase whose words may be divided differently, since punctuation splits "Ph.D." and
// "e-mail" but not "PhD" and "email". Here every word is followed by one space.

pub fn without_spaces(words: [u8]) -> List<u8> { words.filter(byte => byte != ' ') }

// If the words begin with the phrase, how many of their bytes it takes up.
pub fn size_at_start(words: [u8], phrase: [u8]) -> Size? {
  var at = 0, matched = 0
  while matched < phrase.size {
    if words.get(at) == phrase[matched] {
      at += 1
      matched += 1
    } else if can_close_up(words, at) {
      at += 1
    } else if can_close_up(phrase, matched) {
      matched += 1
    } else {
      return none
    }
  }

  at
}

// Whether this is a space between two words that could be one. Digits stay apart, as 1.5 isn't 15.
fn can_close_up(words: [u8], at: Size) -> Bool {
  0 < at < words.size - 1
    and words[at] == ' '
    and not (words[at - 1].is_digit() and words[at + 1].is_digit())
}
