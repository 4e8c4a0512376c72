// What a text says, line by line, apart from how it's laid out.
import unicode
import ./prose { Excerpt, Phrase, Prose }
import ./resemblance { WordPairs }
import ./splitting { SplitLine, split_figures, words_of }
import ./wrapping

// A line that has at least one word.
pub type Line {
  pub readonly number: Size,  // its position in the text, from 1
  pub readonly text: Text,    // as it was written
  pub readonly split: SplitLine,
  pub readonly excerpt: Excerpt,  // what to look for in other texts
}
  claim @excerpt.phrase.words == @split.words

pub fn Line.phrase(self) -> read Phrase { @excerpt.phrase }

pub type Wording {
  pub readonly lines: List<Line>,
  pub readonly prose: Frozen<Prose>,
  pub readonly pairs: WordPairs,
}
  claim every line in @lines { @prose.words.contains(line.split.words) }

pub fn Wording.of(text: Str) -> Wording {
  // Its lines are just those of the text that have words.
  claim every line in result.lines {
    text.lines().get(line.number - 1) is some(written)
      and line.text == unicode.trim(written)
      and line.split == SplitLine.of(written)
      and line.split.words != " "
  }

  claim every index, written in text.lines() {
    words_of(written) == " " or any line in result.lines { line.number == index + 1 }
  }

  claim result.prose.words.bytes == in_a_row(result.lines)
  claim every written in text.lines() { result.prose.words.contains(SplitLine.of(written).words) }

  all = text.lines()
  splits = all.map(written => SplitLine.of(written))
  whole = Frozen.of(Prose.of(splits, wrapping.figure_breaks(all)))
  var lines = List<Line>(), last_space = 0
  for index, split in splits {
    invariant in_a_row(lines) == prose.in_a_row(splits[..index])

    if split.words == " " { continue }
    first = last_space + split.bullet.size
    last_space = first + split.words.size - 2
    phrase = Phrase {
      words: split.words,
      starts_after_hyphen: wrapping.breaks_word(all, index),
      ends_in_hyphen: wrapping.breaks_word(all, index + 1),
    }

    excerpt = Excerpt { phrase, source: whole, first, last: last_space - 1 }
    lines.push(Line { number: index + 1, text: unicode.trim(all[index]), split, excerpt })
  }

  Wording { lines, prose: whole, pairs: WordPairs.of(whole.words) }
}

// However words are told apart, a text has any line that it repeats letter for letter.
pub proof fn has_repeated_line(source: Str, line: Line, other: Str) {
  claim if Wording.of(source) returns own {
    if Wording.of(other) returns repeating {
      if own.lines.has(line) and is_repeated(line, source, other) { repeating.has(line) }
    }
  }
}

pub spec fn is_repeated(line: Line, source: Str, other: Str) -> Bool {
  source.lines().get(line.number - 1) is some(written) and other.lines().has(written)
}

// The lines' bullets and words in a row.
spec fn in_a_row(lines: [Line]) -> [u8] {
  [' '] + lines.flat_map(line => line.split.bullet.bytes[1..] + line.split.words.bytes[1..])
}

pub fn prose_of(lines: [Line]) -> Prose { Prose.of(lines.map(line => line.split)) }

pub fn Wording.word_count(self) -> Size { @pairs.count() }

pub fn Wording.has(self, line: Line) -> Bool {
  claim if @prose.words.contains(line.split.words) { result }

  @prose.has(line.excerpt, :line)
}

// Whether the two have each letter equally often, either with their bullets or without. A figure's
// point counts as a letter only in the second case.
pub fn has_same_letters(a: Wording, b: Wording) -> Bool {
  sorted_letters(split_figures(a.prose.words)) == sorted_letters(split_figures(b.prose.words))
    or sorted_letters(a.without_bullets()) == sorted_letters(b.without_bullets())
}

fn sorted_letters(words: [u8]) -> List<u8> { words.filter(byte => byte != ' ').sorted() }

fn Wording.without_bullets(self) -> Text { @lines.map(line => line.split.words[..]).join("") }
