// An open range is a year followed by "present" or "to present", as in "Baker, 2017-present".
import ./prose { Phrase, Prose }
import ./splitting
import ./wording { Line, Wording }
import ./years { Year, year_of }

// A line that has at least one open range.
pub type OpenLine {
  pub readonly phrase: Phrase,
  starts: List<Year>,
  head: Phrase,  // the words before the first range's "present", as in " baker 2017 "
  // The words after each range's "present", as far as the next. Only the last can have none.
  tails: List<Phrase?>,
}

pub fn lines_in(draft: Wording) -> List<OpenLine> {
  draft.lines.filter_map(line => OpenLine.of(line.phrase()))
}

// The latest year in which any of the draft's open ranges starts.
pub fn latest_start(draft: Wording) -> Year? { lines_in(draft).flat_map(open => open.starts).max() }

fn OpenLine.of(phrase: Phrase) -> OpenLine? {
  parts = splitting.split_figures(phrase.words)
  words = parts.words().list()
  var starts = List<Year>(), between: List<Text> = [" "]
  for at, word in words {
    if start_of_range(words[..at + 1]) is some(year) {
      starts.push(year)
      between.push(" ")
    } else {
      between[starts.size].add("{word} ")
    }
  }

  if starts.is_empty() { return none }
  head = Phrase { words: between[0], starts_after_hyphen: phrase.starts_after_hyphen }
  var tails = List<Phrase?>()
  for at in 1..between.size {
    ends_in_hyphen = phrase.ends_in_hyphen and at == between.size - 1
    tails.push(
      if between[at] == " " { none } else { Phrase { words: between[at], ends_in_hyphen } }
    )
  }

  OpenLine { phrase, starts, head, tails }
}

// If the words end with an open range, the year in which it starts.
fn start_of_range(words: [Str]) -> Year? {
  match words {
    [.., start, "to", "present"] | [.., start, "present"] => year_of(start)
    else => none
  }
}

// The words in the draft that would close this line, which are its own with an end date in place of
// "present". If the line has several open ranges, the others may still be open. There are none if
// the draft still has the line.
pub fn OpenLine.closings_in(self, draft: Wording) -> List<Phrase> {
  var closings = List<Phrase>()
  for found in draft.prose.find_all(@head, :range) {
    last = @end_of_rest(draft.prose, found.last) else continue
    closings.push(Phrase {
      words: " {draft.prose.words[found.first..last + 1]} ",
      starts_after_hyphen: @head.starts_after_hyphen,
      ends_in_hyphen: @tails[@tails.size - 1]?.ends_in_hyphen else false,
    })
  }

  if closings.is_empty() or has_words(draft, @phrase) { [] } else { closings }
}

// Whether the draft has these words of a range. Either way of matching will do, since finding them
// can only stop a range from being closed.
pub fn has_words(draft: Wording, words: Phrase) -> Bool {
  draft.prose.has_without_neighbors(words, :line)
    or draft.prose.has_without_neighbors(words, :range)
}

// Takes the offset of the last letter of a match for the head. If the rest of the line follows,
// returns that of the shortest match. So a year that happens to follow "2017-2021" doesn't make
// that another end date.
fn OpenLine.end_of_rest(self, text: Prose, end_of_head: Size) -> Size? {
  // The offsets at which a match of the line so far can end.
  var ends: List<Size> = [end_of_head]
  for tail in @tails {
    var next = Set<Size>()
    for end in ends.flat_map(at => ends_of_date(text, at)) {
      match tail {
        some(words) => if text.find_at(end + 2, words, :range) is some(found) {
          next.add(found.last)
        }
        none => { next.add(end) }
      }
    }

    ends = next.keys()
  }

  ends.min()
}

// Where each way of reading the next words as the end of a range would stop. That's "present", a
// year, or a year after one word.
fn ends_of_date(text: Prose, after: Size) -> List<Size> {
  var ends = List<Size>()
  (first, first_end) = text.word_after(after) else return ends
  if first == "present" or year_of(first) is not none { ends.push(first_end) }
  (second, second_end) = text.word_after(first_end) else return ends
  if year_of(second) is not none { ends.push(second_end) }
  ends
}
