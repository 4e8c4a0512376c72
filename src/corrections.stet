// What the user knows better than the survey. A file stands for its text.
import system

// A file's name, as the command line gave it, and its text.
pub data Named { name: Text, text: Text }

pub data Corrections { tips: List<Named> = [], left_out: List<Named> = [] }

// Why a correction can't be followed.
pub data Refusal { message: Text }

Refusal is Shown {
  fn text(self) -> LogLine { system.unquoted_line(@message) }
}

// Fails unless all the corrections can hold together.
pub fn Corrections.check(self, example: Named) {
  for out in @left_out {
    if out.text == example.text {
      fail Refusal {
        message: "can't leave out {out.name}: it has the text of the example, {example.name}",
      }
    }

    if @tips.first_where(draft => draft.text == out.text) is some(draft) {
      fail Refusal {
        message: "can't leave out {out.name}: a correction makes {draft.name} a draft",
      }
    }
  }
}

pub fn Corrections.leaves_out(self, text: Str) -> Bool { @left_out.any(out => out.text == text) }

// The corrections to the tree, with an index into the drafts in place of each file.
pub data Stated {
  parents: Map<Size, Size> = Map(),  // by child
  in_use: Set<Size> = Set(),
}

// Takes the text of each draft.
pub fn Corrections.among(self, texts: [Text]) -> Stated {
  var stated = Stated {}
  for tip in @tips { stated.in_use.add(tip.index_in(texts)) }
  stated
}

fn Named.index_in(self, texts: [Text]) -> Size {
  texts.find(@text) else panic("the search takes in every draft that's named")
}
