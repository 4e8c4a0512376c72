// The two lines by which a report is known, so that one that was saved isn't taken for a draft.

pub const tree_title = "FAMILY TREE"

pub fn first_line(draft_count: Size, file_count: Size, files_seen: Size) -> Text {
  drafts = draft_count.with_noun("draft", "drafts")
  files = file_count.with_noun("file", "files")
  seen = files_seen.with_noun("file", "files")
  "Found {drafts} in {files}, after searching {seen}.\n"
}

// Whether the text is a report that someone saved. It has to have both lines.
pub fn is_saved(text: Str) -> Bool {
  if not text.starts_with("Found ") { return false }
  words = text.cut('\n').0.words().map(word => if is_count(word) { "1" } else { word })
  singular = words.join(" ").replace("drafts", "draft").replace("files", "file")
  singular == "Found 1 draft in 1 file, after searching 1 file."
    and text.lines().any(line => line.trim() == tree_title)
}

fn is_count(word: Str) -> Bool { word.replace(",", "").parse_digits(10) is not none }
