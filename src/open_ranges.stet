// An open range is a year followed by "present" or "to present", as in "Baker, 2017-present".
import ./wording { Wording, Year }

// The latest year in which any of the draft's open ranges starts.
pub fn latest_start(draft: Wording) -> Year? {
  draft.lines.flat_map(line => starts(line.words.words().list())).max()
}

fn starts(words: [Str]) -> List<Year> {
  List.filled_by(words.size, at => start_of_range(words[..at + 1])).filter_map(year => year)
}

// If the words end with an open range, the year in which it starts.
fn start_of_range(words: [Str]) -> Year? {
  match words {
    [.., start, "to", "present"] | [.., start, "present"] => wording.year_of(start)
    else => none
  }
}
