// Reads files as text.
import file_details
import io
import ./decoding
import ./wording { Wording }

// A file that the command line names, once it has been read.
pub data NamedFile {
  name: Text,       // for messages
  path: Text,       // for the report
  real_path: Text,  // to tell if the search found the same file
  modified: Moment,
  text: Text,
}

// A file is usable if it's plain text, with some words in it.
pub type Reading = usable(NamedFile) | unusable(path: Text)

pub fn read_named(name: Str, path: Path) -> Reading {
  file = file_details.open_regular_file(path)
  text = read_text(file, (_, _) => true) else return :unusable(file.name)
  if Wording.of(text).word_count() == 0 { return :unusable(file.name) }

  real_path = io.real_path(path)
  modified = file.stat().modified.moment()
  :usable(NamedFile { name, path: file.name, real_path, modified, text })
}

// Returns none as soon as the file turns out not to be text, or `is_promising` rejects its start.
// That's given the text so far, and how many bytes it came from.
pub fn read_text(file: io.File, is_promising: fn(Str, Size) -> Bool) -> Text? {
  var bytes = List<u8>(), next_look = 1 << 16
  while file.read_more(bytes.size, edit bytes) {
    if bytes.size < next_look { continue }
    if not is_promising(try decoding.decode(bytes), bytes.size) { return none }
    next_look = 2 * bytes.size
  }

  decoding.decode(bytes)
}
