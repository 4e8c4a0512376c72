// What the user knows better than the survey. A file stands for its text.
import bitset { BitSet }
import system
import ./chains { Chains }

// A file's name, as the command line gave it, and its text.
pub data Named { name: Text, text: Text }

pub data Link { child: Named, parent: Named }

pub type Corrections {
  pub readonly links: List<Link> = [],
  pub readonly tips: List<Named> = [],
  left_out: List<Named> = [],
}
  // No draft has two parents.
  claim every a in @links, b in @links {
    if a.child.text == b.child.text { a.parent.text == b.parent.text }
  }

pub fn Corrections.empty() -> Corrections { Corrections {} }

// Why a correction can't be followed.
pub data Refusal { message: Text }

Refusal is Shown {
  fn text(self) -> LogLine { system.unquoted_line(@message) }
}

// Puts the first child with the first parent, and so on.
pub fn pair(children: [Named], parents: [Named]) -> List<Link> {
  if children.size > parents.size {
    fail Refusal { message: "there's no --parent for {names(children[parents.size..])}" }
  }

  if parents.size > children.size {
    fail Refusal { message: "there's no --child for {names(parents[children.size..])}" }
  }

  List.filled_by(children.size, at => Link { child: children[at], parent: parents[at] })
}

fn names(files: [Named]) -> Text { files.map(file => file.name).join(", ") }

// Fails unless all the corrections can hold together.
pub fn Corrections.of(
  example: Named,
  links: [Link],
  tips: [Named],
  left_out: [Named],
) -> Corrections {
  for link in links {
    first = links.first_where(other => other.child.text == link.child.text)
    if first?.parent.text != link.parent.text {
      rivals = links.filter(other => other.child.text == link.child.text)
      fail Refusal { message: "a draft can't have two parents: {describe(rivals)}" }
    }
  }

  circular = on_circles(links)
  if not circular.is_empty() {
    fail Refusal { message: "a draft can't be its own ancestor: {describe(circular)}" }
  }

  drafts = links.flat_map(link => [link.child, link.parent]) + tips
  for out in left_out {
    if out.text == example.text {
      fail Refusal {
        message: "can't leave out {out.name}: it has the text of the example, {example.name}",
      }
    }

    if drafts.first_where(draft => draft.text == out.text) is some(draft) {
      fail Refusal {
        message: "can't leave out {out.name}: a correction makes {draft.name} a draft",
      }
    }
  }

  Corrections { links, tips, left_out }
}

// The links whose child is also an ancestor of their parent.
fn on_circles(links: [Link]) -> List<Link> {
  texts = Set.of(links.flat_map(link => [link.child.text, link.parent.text])).keys()
  var children = List.filled(texts.size, BitSet.new())
  for link in links {
    children[link.parent.index_in(texts)].add(link.child.index_in(texts))
  }

  descent = Chains.of(children)
  links.filter(link => descent.lead(link.child.index_in(texts), link.parent.index_in(texts)))
}

fn describe(links: [Link]) -> Text {
  links.map(link => "{link.child.name} from {link.parent.name}").join(", ")
}

pub fn Corrections.leaves_out(self, text: Str) -> Bool { @left_out.any(out => out.text == text) }

// The corrections to the tree, with an index into the drafts in place of each file.
pub data Stated {
  parents: Map<Size, Size> = Map(),  // by child
  in_use: Set<Size> = Set(),
}

// Takes the text of each draft.
pub fn Corrections.among(self, texts: [Text]) -> Stated {
  claim every link in @links {
    texts.find(link.child.text) is some(child)
      and texts.find(link.parent.text) is some(parent)
      and result.parents.get(child) == parent
  }

  claim every tip in @tips { texts.find(tip.text) is some(at) and result.in_use.has(at) }

  // Nothing else is stated.
  claim every at, text in texts {
    if result.parents.has(at) {
      any link in @links { link.child.text == text }
    }
  }

  claim every at, text in texts {
    if result.in_use.has(at) {
      any tip in @tips { tip.text == text }
    }
  }

  var stated = Stated {}
  for link in @links {
    stated.parents[link.child.index_in(texts)] = link.parent.index_in(texts)
  }

  for tip in @tips { stated.in_use.add(tip.index_in(texts)) }
  stated
}

fn Named.index_in(self, texts: [Text]) -> Size {
  texts.find(@text) else panic("every named draft is among the texts")
}
