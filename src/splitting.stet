// Splits a line into words. Case, punctuation and spacing are left out, so that reformatting a
// draft doesn't look like rewriting it.
import unicode
import ./bullets

// Words with a space on each side of each, as in " led a team ", so that only whole ones can match.
// A figure is one word, with a point for each point or comma, as in " raised 250.000 ".
pub type Words = Text where it.starts_with(" ") and it.ends_with(" ")

pub data SplitLine {
  bullet: Words,  // such as " 2 " for "2.", or else " "
  words: Words,   // apart from the bullet
}

pub fn SplitLine.of(line: Str) -> SplitLine {
  claim (result.words == " ") == (words_of(line) == " ")
  claim if result.words == " " { result.bullet == " " }

  whole = words_of(line)
  if whole != " " and bullets.cut(line) is some((bullet, rest)) {
    words = words_of(rest)
    if words != " " { return SplitLine { bullet: words_of(bullet), words } }
  }

  SplitLine { bullet: " ", words: whole }
}

// The words with each figure in its parts, as when "03.2017" is read as a date.
pub fn split_figures(words: Str) -> Text { words.replace(".", " ") }

pub fn words_of(line: Str) -> Words {
  folded = if line.is_ascii() { line.lower_ascii() } else { unicode.fold_full(unicode.nfkc(line)) }
  var words = " ", before_last = ' ', last = ' '
  for char in folded.chars {
    if last is '.' | ',' and unicode.is_digit(before_last) and unicode.is_digit(char) {
      _ = words.pop()
      words.push('.')
    }

    before_last = last
    last = char
    match role_of(char) {
      :letter => words.push_char(char)
      :suffix => if not words.ends_with(" ") { words.push_char(char) }
      :separator => end_word(edit words)
      :whole_word => {
        end_word(edit words)
        words.push_char(char)
        end_word(edit words)
      }
    }
  }

  end_word(edit words)
  words
}

fn end_word(edit words: Text) {
  if not words.ends_with(" ") { words.push(' ') }
}

type Role =
  | letter      // or a digit
  | suffix      // counts only after a letter, as in C++ and C#, or as an accent does
  | whole_word  // from a script that's written without spaces
  | separator

fn role_of(char: Char) -> Role {
  if char is 'a'..='z' | '0'..='9' { return :letter }
  if char is '+' | '#' { return :suffix }
  if Int(char) < 128 { return :separator }
  if unicode.category(char) is :nonspacing_mark | :spacing_mark { return :suffix }
  if unicode.is_digit(char) { return :letter }
  if not unicode.is_letter(char) { return :separator }
  match unicode.script(char) {
    :han | :hiragana | :katakana | :thai | :lao | :khmer | :myanmar => :whole_word
    else => :letter
  }
}
