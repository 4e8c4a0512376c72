// An open range is a year followed by "present" or "to present", as in "Baker, 2017-present".
import ./prose { Phrase, Prose }
import ./splitting
import ./wording { Line, Wording }
import ./years { Year, year_of }

// A line that has at least one open range.
pub type OpenLine {
  pub readonly phrase: Phrase,
  starts: List<Year>,
  // The phrase, cut at each range's "present", as in [" baker 2017 ", " in leeds "]. The last piece
  // may have no words.
  pieces: List<Phrase>,
}

pub fn lines_in(draft: Wording) -> List<OpenLine> {
  draft.lines.filter_map(line => OpenLine.of(line.phrase()))
}

// The latest year in which any of the draft's open ranges starts.
pub fn latest_start(draft: Wording) -> Year? { lines_in(draft).flat_map(open => open.starts).max() }

fn OpenLine.of(phrase: Phrase) -> OpenLine? {
  parts = splitting.split_figures(phrase.words)
  words = parts.words().list()
  var starts = List<Year>(), between: List<Text> = [" "]
  for at, word in words {
    if start_of_range(words[..at + 1]) is some(year) {
      starts.push(year)
      between.push(" ")
    } else {
      between[starts.size].add("{word} ")
    }
  }

  if starts.is_empty() { return none }
  pieces = List.filled_by(between.size, at => Phrase {
    words: between[at],
    starts_after_hyphen: phrase.starts_after_hyphen and at == 0,
    ends_in_hyphen: phrase.ends_in_hyphen and at == starts.size and between[at] != " ",
  })

  OpenLine { phrase, starts, pieces }
}

// If the words end with an open range, the year in which it starts.
fn start_of_range(words: [Str]) -> Year? {
  match words {
    [.., start, "to", "present"] | [.., start, "present"] => year_of(start)
    else => none
  }
}

// The words in the draft that would close this line, which are its own with an end date in place of
// "present". If the line has several open ranges, the others may still be open. There are none if
// the draft still has the line.
pub fn OpenLine.closings_in(self, draft: Wording) -> List<Phrase> {
  var closings = List<Phrase>()
  for head in draft.prose.find_all(@pieces[0], :range) {
    last = @end_of_rest(draft.prose, head.last) else continue
    closings.push(Phrase {
      words: " {draft.prose.words[head.first..last + 1]} ",
      starts_after_hyphen: @pieces[0].starts_after_hyphen,
      ends_in_hyphen: @pieces[@pieces.size - 1].ends_in_hyphen,
    })
  }

  if closings.is_empty() or has_words(draft, @phrase) { [] } else { closings }
}

// Whether the draft has these words of a range. Either way of matching will do, since finding them
// can only stop a range from being closed.
pub fn has_words(draft: Wording, words: Phrase) -> Bool {
  draft.prose.has_without_neighbors(words, :line)
    or draft.prose.has_without_neighbors(words, :range)
}

// Takes the offset of the last letter of a match for the first piece. If the rest of the line
// follows, returns that of the shortest match. So a year that happens to follow "2017-2021" doesn't
// make that another end date.
fn OpenLine.end_of_rest(self, text: Prose, end_of_first: Size) -> Size? {
  // The offsets at which a match of the pieces so far can end.
  var ends: List<Size> = [end_of_first]
  for piece in @pieces[1..] {
    var next = Set<Size>()
    for end in ends.flat_map(at => ends_of_date(text, at)) {
      if piece.words == " " {
        next.add(end)
      } else if text.find_at(end + 2, piece, :range) is some(found) {
        next.add(found.last)
      }
    }

    ends = next.keys()
  }

  ends.min()
}

// Where each way of reading the next words as the end of a range would stop. That's "present", a
// year, or a year after one word.
fn ends_of_date(text: Prose, after: Size) -> List<Size> {
  var ends = List<Size>()
  (first, first_end) = text.word_after(after) else return ends
  if first == "present" or year_of(first) is not none { ends.push(first_end) }
  (second, second_end) = text.word_after(first_end) else return ends
  if year_of(second) is not none { ends.push(second_end) }
  ends
}
