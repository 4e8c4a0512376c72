// Finds the bullets that are written with letters or digits, and so could pass for words.
import unicode

// If the line begins with such a bullet and then a space, returns the bullet and the rest.
pub fn cut(line: Str) -> (Str, Str)? {
  text = unicode.trim(line)
  size = try text.bytes.find_where(byte => byte is not '!'..='~')
  (first, rest) = (text[..size], text[size..])
  if is_bullet(first) and unicode.trim(rest) != rest { (first, rest) } else { none }
}

fn is_bullet(word: [u8]) -> Bool {
  match word {
    ['o'] => true  // Word saves a hollow bullet as this.
    ['(', .., ')'] | ['[', .., ']'] => is_counter(word[1..word.size - 1].lower_ascii())
    [.., ')'] => is_counter(word[..word.size - 1].lower_ascii())
    [.., '.'] => is_counter(word[..word.size - 1])  // A capital here is more likely an initial.
    else => false
  }
}

fn is_counter(label: [u8]) -> Bool {
  label is ['0'..='9'] | ['0'..='9', '0'..='9'] | ['a'..='z']
    or (2 <= label.size <= 4 and label.all(byte => byte is 'i' | 'v' | 'x'))
}
