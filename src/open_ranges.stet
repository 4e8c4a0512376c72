// An open range is a year followed by "present" or "to present", as in "Baker, 2017-present".
import ./prose { Prose }
import ./splitting
import ./wording { Line, Wording }
import ./years { Year, year_of }

// A line that has at least one open range.
pub type OpenLine {
  pub readonly line: Line,
  starts: List<Year>,
  // The line's phrase, cut at each range's "present", as in [" baker 2017 ", "in leeds "].
  pieces: List<Text>,
}

pub fn lines_in(draft: Wording) -> List<OpenLine> {
  draft.lines.filter_map(line => OpenLine.of(line))
}

// The latest year in which any of the draft's open ranges starts.
pub fn latest_start(draft: Wording) -> Year? { lines_in(draft).flat_map(open => open.starts).max() }

fn OpenLine.of(line: Line) -> OpenLine? {
  phrase = splitting.split_figures(line.phrase)
  words = phrase.words().list()
  var starts = List<Year>(), pieces: List<Text> = [""]
  if line.phrase.starts_with(" ") { pieces[0].push(' ') }
  for at, word in words {
    if start_of_range(words[..at + 1]) is some(year) {
      starts.push(year)
      pieces.push("")
    } else {
      pieces[pieces.size - 1].add("{word} ")
    }
  }

  if not line.phrase.ends_with(" ") { _ = pieces[pieces.size - 1].pop() }
  if starts.is_empty() { none } else { OpenLine { line, starts, pieces } }
}

// If the words end with an open range, the year in which it starts.
fn start_of_range(words: [Str]) -> Year? {
  match words {
    [.., start, "to", "present"] | [.., start, "present"] => year_of(start)
    else => none
  }
}

// The words in the draft that would close this line, which are its own with an end date in place of
// "present". If the line has several open ranges, the others may still be open. There are none if
// the draft still has the line.
pub fn OpenLine.closings_in(self, draft: Wording) -> List<Text> {
  var closings = List<Text>()
  for head in draft.prose.find_all(@pieces[0], :range) {
    last = @end_of_rest(draft.prose, head.last) else continue
    before = if @pieces[0].starts_with(" ") { " " } else { "" }
    after = if @pieces.last() is some(piece) and (piece.is_empty() or piece.ends_with(" ")) {
      " "
    } else {
      ""
    }

    closings.push("{before}{draft.prose.words[head.first..last + 1]}{after}")
  }

  if closings.is_empty() or has_words(draft, @line.phrase) { [] } else { closings }
}

// Whether the draft has these words of a range. Either way of matching will do, since finding them
// can only stop a range from being closed.
pub fn has_words(draft: Wording, words: Str) -> Bool {
  draft.prose.has_alone(words, :line) or draft.prose.has_alone(words, :range)
}

// Takes the offset of the last letter of a match for the first piece. If the rest of the line
// follows, returns that of the shortest match. So a year that happens to follow "2017-2021" doesn't
// make that another end date.
fn OpenLine.end_of_rest(self, text: Prose, end_of_first: Size) -> Size? {
  // The offsets at which a match of the pieces so far can end.
  var ends: List<Size> = [end_of_first]
  for piece in @pieces[1..] {
    var next = Set<Size>()
    for end in ends.flat_map(at => ends_of_date(text, at)) {
      if piece.is_empty() {
        next.add(end)
      } else if text.find_at(end + 2, piece, :range) is some(found) {
        next.add(found.last)
      }
    }

    ends = next.keys()
  }

  ends.min()
}

// Where each way of reading the next words as the end of a range would stop. That's "present", a
// year, or a year after one word.
fn ends_of_date(text: Prose, after: Size) -> List<Size> {
  var ends = List<Size>()
  (first, first_end) = text.word_after(after) else return ends
  if first == "present" or year_of(first) is not none { ends.push(first_end) }
  (second, second_end) = text.word_after(first_end) else return ends
  if year_of(second) is not none { ends.push(second_end) }
  ends
}
