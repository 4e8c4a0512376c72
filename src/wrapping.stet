// Finds the line breaks that fall inside a word or a figure, going by the marks beside them.
import unicode
import ./splitting { words_of }

// Whether the line at this index carries on a word that the one before broke with a hyphen.
pub fn breaks_word(lines: [Str], index: Int) -> Bool {
  (some(before), some(after)) = (lines.get(index - 1), lines.get(index)) else return false
  [.., last, '-' | '\u{ad}' | '\u{2010}'] = unicode.trim(before).char_list() else return false
  first = unicode.trim(after).char_list().first() else return false
  unicode.is_letter(last) and unicode.is_lower(first)
}

// The index of each line that carries on a figure, which was broken at a point or a comma.
pub fn figure_breaks(lines: [Str]) -> List<Size> {
  var breaks = List<Size>(), tail = ""
  for index, line in lines {
    text = unicode.trim(line)
    head = text.first_bytes(seam_bytes)
    if has_digit(tail)
        and has_digit(head)
        and point_count(tail + head) > point_count(tail) + point_count(head) {
      breaks.push(index)
    }

    tail = (tail + text.last_bytes(seam_bytes)).last_bytes(seam_bytes)
  }

  breaks
}

// Enough for a digit and a point, in any script.
const seam_bytes = 8

fn has_digit(text: Str) -> Bool { text.chars.any(char => unicode.is_digit(char)) }

fn point_count(text: Str) -> Int { words_of(text).count(".") }
