// Merges the files that hold the same text.
import ./search { Found, Location }

pub data Draft { text: Text, locations: List<Location> }

// The drafts are in the order of their texts, so that no later tie is settled by a file's name.
pub fn merge_copies(files: [Found]) -> List<Draft> {
  // No text appears twice.
  claim every draft in result { result.count(other => other.text == draft.text) == 1 }

  // Every file is listed under its own text, and nothing else is listed.
  claim every file in files {
    any draft in result { is_listed(file, draft) }
  }

  claim every draft in result, location in draft.locations {
    any file in files { file.text == draft.text and file.location == location }
  }

  claim result.sum(draft => draft.locations.size) == files.size
  claim every draft in result { draft.locations.size > 0 }

  var drafts = List<Draft>()
  for file in files {
    match drafts.find_where(draft => draft.text == file.text) {
      some(at) => drafts[at].locations.push(file.location)
      none => drafts.push(Draft { text: file.text, locations: [file.location] })
    }
  }

  drafts.sort_by(draft => draft.text[..])
  drafts
}

pub spec fn is_listed(file: Found, draft: Draft) -> Bool {
  draft.text == file.text and draft.locations.has(file.location)
}
