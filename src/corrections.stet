// What the user knows better than the survey. A file stands for its text.
import ./text_files { NamedFile }

pub data Link { child: NamedFile, parent: NamedFile }

pub type Corrections {
  pub readonly links: List<Link> = [],
  pub readonly tips: List<NamedFile> = [],
  pub readonly left_out: List<NamedFile> = [],
}
  // No draft has two parents.
  claim every a in @links, b in @links {
    if a.child.text == b.child.text { a.parent.text == b.parent.text }
  }

pub fn Corrections.empty() -> Corrections { Corrections {} }

// Only request.stet may call this, once it has refused any that can't hold together.
pub fn Corrections.of(links: [Link], tips: [NamedFile], left_out: [NamedFile]) -> Corrections {
  proved require every a in links, b in links {
    if a.child.text == b.child.text { a.parent.text == b.parent.text }
  }

  Corrections { links, tips, left_out }
}

// The files that are drafts, however little they resemble the example.
pub fn Corrections.drafts(self) -> List<NamedFile> {
  @links.map(link => link.child) + @links.map(link => link.parent) + @tips
}

pub fn Corrections.leaves_out(self, text: Str) -> Bool { @left_out.any(out => out.text == text) }

// The corrections to the tree, with an index into the drafts in place of each file.
pub data Stated {
  parents: Map<Size, Size> = Map(),  // by child
  in_use: Set<Size> = Set(),
}

// Takes the text of each draft.
pub fn Corrections.among(self, texts: [Text]) -> Stated {
  claim every link in @links {
    texts.find(link.child.text) is some(child)
      and texts.find(link.parent.text) is some(parent)
      and result.parents.get(child) == parent
  }

  claim every tip in @tips { texts.find(tip.text) is some(at) and result.in_use.has(at) }

  // Nothing else is stated.
  claim every at, text in texts {
    if result.parents.has(at) {
      any link in @links { link.child.text == text }
    }
  }

  claim every at, text in texts {
    if result.in_use.has(at) {
      any tip in @tips { tip.text == text }
    }
  }

  var stated = Stated {}
  for link in @links {
    stated.parents[index_in(texts, link.child)] = index_in(texts, link.parent)
  }

  for tip in @tips { stated.in_use.add(index_in(texts, tip)) }
  stated
}

pub fn index_in(texts: [Text], file: NamedFile) -> Size {
  texts.find(file.text) else panic("every named draft is among the texts")
}
