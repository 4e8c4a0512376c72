// What the user knows better than the survey. A file stands for its text.
import system

// A file's name, as the command line gave it, and its text.
pub data Named { name: Text, text: Text }

pub data Corrections { tips: List<Named> = [] }

// Why a correction can't be followed.
pub data Refusal { message: Text }

Refusal is Shown {
  fn text(self) -> LogLine { system.unquoted_line(@message) }
}

// The corrections to the tree, with an index into the drafts in place of each file.
pub data Stated { in_use: Set<Size> = Set() }

// Takes the text of each draft.
pub fn Corrections.among(self, texts: [Text]) -> Stated {
  var stated = Stated {}
  for tip in @tips { stated.in_use.add(tip.index_in(texts)) }
  stated
}

fn Named.index_in(self, texts: [Text]) -> Size {
  texts.find(@text) else panic("the search takes in every draft that's named")
}
