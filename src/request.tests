type Draft = a | b | c | d | e | f

// Each is a child and its parent.
type Links = List<(Draft, Draft)> where it.size <= 5

// A file that's named for its text.
pub fn holding(text: Str) -> NamedFile {
  NamedFile { name: text, path: text, real_path: text, modified: Moment.epoch(), text }
}

fn Draft.named(self) -> NamedFile { holding(@name) }

fn is_own_ancestor(draft: Draft, links: Links) -> Bool {
  var ancestors = List<Draft>()
  for _ in links {
    for (child, parent) in links {
      if child == draft or ancestors.has(child) { ancestors.push_unique(parent) }
    }
  }

  ancestors.has(draft)
}

test "corrections are refused just if they can't all hold" (
  links: Links,
  tip: Draft?,
  left_out: Draft?,
) {
  stated = links.map(link => Link { child: link.0.named(), parent: link.1.named() })
  (children, parents) = (stated.map(link => link.child), stated.map(link => link.parent))
  tips = [tip].filter_map(draft => draft?.named())
  outs = [left_out].filter_map(draft => draft?.named())

  has_two_parents = links.any(link => links.any(other => other.0 == link.0 and other != link))
  has_circle = Draft.all.any(draft => is_own_ancestor(draft, links))
  is_draft_left_out = left_out is some(out)
    and (out == :a or tip == out or links.any(link => link.0 == out or link.1 == out))
  example = Draft.a.named()
  if has_two_parents or has_circle or is_draft_left_out {
    expect Request.of(example, children, parents, tips, outs) fails Refusal { .. }
  } else {
    told = Request.of(example, children, parents, tips, outs).corrections
    expect told.links == stated and told.tips == tips and told.left_out == outs
  }
}

test "a link that only joins two circles isn't blamed for them" {
  links = ["ab", "bc", "ca", "da", "de", "ed", "fe"].map(pair => Link {
    child: holding(pair[..1]),
    parent: holding(pair[1..]),
  })

  expect describe(on_circles(links)) == "a from b, b from c, c from a, d from e, e from d"
}
