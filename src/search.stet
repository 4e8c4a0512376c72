// Walks the folders, and finds the files that resemble the example or that a correction is about.
import error
import file_trees
import io
import system
import ./corrections { Corrections }
import ./decoding
import ./request { Request }
import ./resemblance { Percent, WordPairs }
import ./saved_reports
import ./text_files { NamedFile, read_text }
import ./wording { Wording }

// A FAT disk keeps times only to this precision.
const same_instant = 2s

// A long file with fewer words than this allows is data, such as a genome, and not prose.
const max_bytes_per_word = 1000

pub data Location {
  path: Text,
  modified: Moment,
  // How many files in its folder were modified at the same instant, apart from its own draft's.
  stamped_with: Size = 0,
}

pub data Found { text: Text, location: Location }

// A file that came at least halfway to being taken for a draft.
pub data NearMiss { path: Text, resemblance: Percent }

pub data Findings {
  files: List<Found> = [],
  near_misses: List<NearMiss> = [],
  left_out: List<Text> = [],    // paths
  unreadable: List<Text> = [],  // a message for each file or folder
  files_seen: Size = 0,
  corrections: Corrections = Corrections.empty(),
}

type Search {
  example: WordPairs,
  min_resemblance: Percent,
  findings: Findings,
  named_texts: Set<Text>,  // those that the corrections are about
  // The real paths of the folders entered and the drafts found, since the operands may overlap.
  visited: Set<Text> = Set(),
  times_by_folder: Map<Text, List<Moment>> = Map(),  // of every file, whether it's a draft or not
}

// Fails if one of the folders can't be used. What can't be read further down is listed in the
// findings.
pub fn find_drafts(request: Request, folders: [Path], min_resemblance: Percent) -> Findings {
  told = request.corrections
  drafts = told.drafts()
  var search = Search {
    example: Wording.of(request.example.text).pairs,
    min_resemblance,
    findings: Findings { corrections: told },
    named_texts: Set.of((drafts + told.left_out).map(file => file.text)),
  }

  for folder in folders { search.walk(folder) }
  search.count_shared_stamps()
  for draft in [request.example] + drafts { search.take_in(draft) }

  search.findings
}

// A draft that the command line names counts even if the walk didn't find it. It may be outside
// the folders, or have been changed since it was read.
fn Search.take_in(edit self, draft: NamedFile) {
  text = draft.text
  if @visited.add(draft.real_path) or not @findings.files.any(file => file.text == text) {
    location = Location { path: draft.path, modified: draft.modified }
    @findings.files.push(Found { text, location })
  }
}

fn Search.walk(edit self, path: Path) {
  folder = io.Folder.open_to_read(path)
  real_top = io.real_path(path)
  if not @visited.add(real_top) { return }

  file_trees.walk_in(folder, entry => {
    below = system.decode_file_name(entry.relative_path)
    shown = join(folder.name, below)
    match entry.event {
      :found(:folder) => if not @visited.add(join(real_top, below)) { return :skip }
      :found(:file) => @examine(entry, shown, join(real_top, below)) catch e {
        @note_unreadable(shown, e.reason)
      }
      :failed(reason) => @note_unreadable(shown, reason)
      else => {}  // Links, pipes and devices are never opened.
    }

    :enter
  })
}

fn Search.examine(edit self, entry: file_trees.WalkEntry, path: Str, real_path: Str) {
  file = file_trees.open_entry(entry) else return  // It was removed during the walk.
  stat = file.stat()
  modified = stat.modified.moment()
  @findings.files_seen += 1
  @times_by_folder.get_or_insert(folder_of(path), []).push(modified)

  // The files in /proc also have a size of 0, and reading some of those would never end.
  if stat.size == 0 { return }

  text = @read_if_promising(file) else @read_if_named(file, stat.size) else return
  if @findings.corrections.leaves_out(text) {
    @findings.left_out.push(path)
    return
  }

  if saved_reports.is_saved(text) { return }
  resemblance = @example.resemblance(Wording.of(text).pairs)
  if resemblance >= @min_resemblance or @named_texts.has(text) {
    @findings.files.push(Found { text, location: Location { path, modified } })
    _ = @visited.add(real_path)
  } else if @is_near(resemblance) {
    @findings.near_misses.push(NearMiss { path, resemblance })
  }
}

fn Search.is_near(self, resemblance: Percent) -> Bool { 2 * resemblance >= @min_resemblance }

// Returns none as soon as the file turns out not to be prose, or to have too many words to come
// near the example. So a video or a huge log costs only its first pieces.
fn Search.read_if_promising(self, file: io.File) -> Text? {
  read_text(file, (text, byte_count) => {
    start = Wording.of(text).pairs
    words = max(start.count(), @example.count())
    @is_near(@example.best_resemblance(start)) and byte_count <= max_bytes_per_word * words
  })
}

// A copy of a named text is never passed over, however unpromising its start.
fn Search.read_if_named(self, file: io.File, byte_count: Int) -> Text? {
  if not @named_texts.any(named => byte_count <= decoding.max_bytes_for(named)) { return none }
  text = try read_text(file, (_, _) => true)
  if @named_texts.has(text) { text } else { none }
}

fn Search.count_shared_stamps(edit self) {
  var times_of_copies = Map<(Text, Text), List<Moment>>()
  for file in @findings.files {
    times_of_copies.get_or_insert(file.folder_and_text(), []).push(file.location.modified)
  }

  for edit file in @findings.files {
    times =
      @times_by_folder.get(folder_of(file.location.path)) else panic("examine notes each time")
    copies = times_of_copies.get(file.folder_and_text()) else panic("each file was noted above")
    own = file.location.modified
    file.location.stamped_with = count_at_instant(times, own) - count_at_instant(copies, own)
  }
}

fn Found.folder_and_text(self) -> (Text, Text) { (folder_of(@location.path), @text) }

fn count_at_instant(times: [Moment], instant: Moment) -> Size {
  times.count(time => instant - same_instant <= time <= instant + same_instant)
}

fn Search.note_unreadable(edit self, path: Str, reason: system.FsError) {
  @findings.unreadable.push("{error.printable(path, system.no_limit)}: {reason}")
}

fn join(folder: Str, below: Str) -> Text { "{folder.trim_suffix("/")}/{below}" }

fn folder_of(path: Str) -> Str { path.cut_last('/').0 }
