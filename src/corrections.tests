type Draft = a | b | c | d | e | f

// Each is a child and its parent.
type Links = List<(Draft, Draft)> where it.size <= 5

fn Draft.named(self, role: Str) -> Named { Named { name: "{role}_{@name}", text: @name } }

fn is_own_ancestor(draft: Draft, links: Links) -> Bool {
  var ancestors = List<Draft>()
  for _ in links {
    for (child, parent) in links {
      if child == draft or ancestors.has(child) { ancestors.push_unique(parent) }
    }
  }

  ancestors.has(draft)
}

test "corrections are refused just if they can't all hold" (
  links: Links,
  tip: Draft?,
  left_out: Draft?,
) {
  told = Corrections {
    links: links.map(((child, parent)) => {
      Link { child: child.named("child"), parent: parent.named("parent") }
    }),
    tips: [tip].filter_map(draft => draft?.named("tip")),
    left_out: [left_out].filter_map(draft => draft?.named("out")),
  }

  has_two_parents = links.any(link => links.any(other => other.0 == link.0 and other != link))
  has_circle = Draft.all.any(draft => is_own_ancestor(draft, links))
  is_draft_left_out = left_out is some(out)
    and (out == :a or tip == out or links.any(link => link.0 == out or link.1 == out))
  example = Draft.a.named("example")
  if has_two_parents or has_circle or is_draft_left_out {
    expect told.check(example) fails Refusal { .. }
  } else {
    told.check(example)
  }
}

test "a link that only joins two circles isn't blamed for them" {
  links = ["ab", "bc", "ca", "da", "de", "ed", "fe"].map(pair => Link {
    child: Named { name: pair[..1], text: pair[..1] },
    parent: Named { name: pair[1..], text: pair[1..] },
  })

  expect describe(on_circles(links)) == "a from b, b from c, c from a, d from e, e from d"
}
