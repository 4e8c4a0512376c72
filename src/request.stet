// Reads the files that the command line names. Every refusal of one, or of a correction, is here.
import bitset { BitSet }
import cli
import system
import ./chains { Chains }
import ./corrections { Corrections, Link, index_in }
import ./saved_reports
import ./text_files { NamedFile, read_named }

pub type Request { pub readonly example: NamedFile, pub readonly corrections: Corrections }

pub data Refusal { message: LogLine }

Refusal is Shown {
  fn text(self) -> LogLine { @message }
}

fn refusal(message: Str) -> Refusal { Refusal { message: system.unquoted_line(message) } }

// Fails with an io.Error if the example can't be read, and with a Refusal for any other fault.
pub fn Request.read(
  example: Path,
  children: [cli.File] = [],
  parents: [cli.File] = [],
  tips: [cli.File] = [],
  left_out: [cli.File] = [],
) -> Request {
  file = read_example(example)
  Request.of(file, read_all(children), read_all(parents), read_all(tips), read_all(left_out))
}

fn read_example(path: Path) -> NamedFile {
  match read_named(path.display(), path) {
    :usable(file) => file
    :unusable(shown) => fail Refusal {
      message: "{shown}: the example has to be plain text, with some words in it",
    }
  }
}

// Reads the files that one kind of correction names.
fn read_all(arguments: [cli.File]) -> List<NamedFile> {
  arguments.map(argument => {
    name = argument.text()
    reading = read_named(name, argument.path()) catch e { fail refusal("{name}: {e.reason}") }
    match reading {
      :usable(file) => file
      :unusable(_) => fail refusal("{name}: it has to be plain text, with some words in it")
    }
  })
}

// Fails unless all the corrections can hold together.
pub fn Request.of(
  example: NamedFile,
  children: [NamedFile] = [],
  parents: [NamedFile] = [],
  tips: [NamedFile] = [],
  left_out: [NamedFile] = [],
) -> Request {
  for file in [example] + children + parents + tips {
    if saved_reports.is_saved(file.text) {
      fail refusal("{file.name}: it's a saved report, and not a draft")
    }
  }

  links = pair(children, parents)
  check_links(links)
  drafts = links.flat_map(link => [link.child, link.parent]) + tips
  for file in left_out { check_left_out(file, example, drafts) }

  Request { example, corrections: Corrections.of(links, tips, left_out) }
}

// Puts the first child with the first parent, and so on.
fn pair(children: [NamedFile], parents: [NamedFile]) -> List<Link> {
  if children.size > parents.size {
    fail refusal("there's no --parent for {names(children[parents.size..])}")
  }

  if parents.size > children.size {
    fail refusal("there's no --child for {names(parents[children.size..])}")
  }

  List.filled_by(children.size, at => Link { child: children[at], parent: parents[at] })
}

fn names(files: [NamedFile]) -> Text { files.map(file => file.name).join(", ") }

fn check_links(links: [Link]) {
  for link in links {
    first = links.first_where(other => other.child.text == link.child.text)
    if first?.parent.text != link.parent.text {
      rivals = links.filter(other => other.child.text == link.child.text)
      fail refusal("a draft can't have two parents: {describe(rivals)}")
    }
  }

  circular = on_circles(links)
  if not circular.is_empty() {
    fail refusal("a draft can't be its own ancestor: {describe(circular)}")
  }
}

// The links whose child is also an ancestor of their parent.
fn on_circles(links: [Link]) -> List<Link> {
  texts = Set.of(links.flat_map(link => [link.child.text, link.parent.text])).keys()
  var children = List.filled(texts.size, BitSet.new())
  for link in links {
    children[index_in(texts, link.parent)].add(index_in(texts, link.child))
  }

  descent = Chains.of(children)
  links.filter(link => descent.lead(index_in(texts, link.child), index_in(texts, link.parent)))
}

fn describe(links: [Link]) -> Text {
  links.map(link => "{link.child.name} from {link.parent.name}").join(", ")
}

fn check_left_out(file: NamedFile, example: NamedFile, drafts: [NamedFile]) {
  if file.text == example.text {
    fail refusal("can't leave out {file.name}: it has the text of the example, {example.name}")
  }

  if drafts.first_where(draft => draft.text == file.text) is some(draft) {
    fail refusal("can't leave out {file.name}: a correction makes {draft.name} a draft")
  }
}
