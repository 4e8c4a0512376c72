// An open range is a year followed by "present" or "to present", as in "Baker, 2017-present".
import ./phrases
import ./splitting
import ./wording { Line, Wording }
import ./years { Year, year_of }

// A line that has at least one open range.
pub type OpenLine {
  pub readonly line: Line,
  starts: List<Year>,
  // The line's phrase, cut at each range's "present", as in [" baker 2017 ", "in leeds "].
  pieces: List<Text>,
}

pub fn lines_in(draft: Wording) -> List<OpenLine> {
  draft.lines.filter_map(line => OpenLine.of(line))
}

// The latest year in which any of the draft's open ranges starts.
pub fn latest_start(draft: Wording) -> Year? { lines_in(draft).flat_map(open => open.starts).max() }

fn OpenLine.of(line: Line) -> OpenLine? {
  phrase = splitting.split_figures(line.phrase)
  words = phrase.words().list()
  var starts = List<Year>(), pieces: List<Text> = [""]
  if line.phrase.starts_with(" ") { pieces[0].push(' ') }
  for at, word in words {
    if start_of_range(words[..at + 1]) is some(year) {
      starts.push(year)
      pieces.push("")
    } else {
      pieces[pieces.size - 1].add("{word} ")
    }
  }

  if not line.phrase.ends_with(" ") { _ = pieces[pieces.size - 1].pop() }
  if starts.is_empty() { none } else { OpenLine { line, starts, pieces } }
}

// If the words end with an open range, the year in which it starts.
fn start_of_range(words: [Str]) -> Year? {
  match words {
    [.., start, "to", "present"] | [.., start, "present"] => year_of(start)
    else => none
  }
}

// The words in the draft that would close this line, which are its own with an end date in place of
// "present". If the line has several open ranges, the others may still be open. There are none if
// the draft still has the line.
pub fn OpenLine.closings_in(self, draft: Wording) -> List<Text> {
  var closings = List<Text>()
  if draft.has_words(splitting.split_figures(@line.phrase)) { return closings }
  for (start, end) in draft.spans_of(@pieces[0]) {
    size = @size_of_rest(draft.words[end..]) else continue
    closings.push(draft.words[start..end + size])
  }

  closings
}

// If the words begin with a match of what follows the first piece, the size of the shortest. So a
// year that happens to follow "2017-2021" doesn't make that another end date.
fn OpenLine.size_of_rest(self, words: Str) -> Size? {
  // The offsets in the words at which a match of the pieces so far can end.
  var ends: List<Size> = [0]
  for piece in @pieces[1..] {
    var next = Set<Size>()
    for end in ends {
      for size in ending_sizes(words[end..]) {
        matched = phrases.size_at_start(words[end + size..], piece) else continue
        next.add(end + size + matched)
      }
    }

    ends = next.keys()
  }

  ends.min()
}

// The size of each way to read the first words as the end of a range: "present", a year, or a year
// after one word.
fn ending_sizes(words: Str) -> List<Size> {
  var sizes = List<Size>()
  (first, some(rest)) = words.cut(' ') else return sizes
  second = rest.cut(' ').0
  if first == "present" or year_of(first) is not none { sizes.push(first.size + 1) }
  if year_of(second) is not none { sizes.push(first.size + second.size + 2) }
  sizes
}
