import file_details
import system { FakeDisk }
import zone { Zone }
import ./dating { Dating }
import ./encodings { Encoding, encoded, with_crlf }
import ./report
import ./request { Refusal }
import ./survey { Survey }

with Fs, Disk, FileInfo, FileControl = FakeDisk.new()

const resume = "Ann Lee\nBaker at Crumb and Co\nRan the night shift\n"

fn put(path: Str, contents: [u8]) { Fs.write_file(path, contents) }

fn searched(
  example: Path,
  folders: [Path],
  min_resemblance: Percent,
  tips: [Str] = [],
  left_out: [Str] = [],
) -> Findings {
  file = Request.read(example).example
  find_drafts(
    Request.of(file, tips: named(tips), left_out: named(left_out)),
    folders,
    min_resemblance,
  )
}

fn named(names: [Str]) -> List<NamedFile> {
  names.map(name => Request.read(system.any_path(name)).example)
}

fn Findings.paths(self) -> List<Text> { @files.map(file => file.location.path) }

test "drafts are found by their wording, whatever they're called" {
  put("cv.txt", resume)
  put("old/.hidden/untitled", resume + "Trained four apprentices\n")
  put("old/resume.txt", "Bo Chan\nWelder at Arc Works\n")
  put("old/photo.png", concat([resume, [0]]))
  put("old/empty", "")
  findings = searched("cv.txt", ["old/"], 30)
  expect findings.paths() == ["old/.hidden/untitled", "./cv.txt"]
  expect findings.files_seen == 4 and findings.near_misses.is_empty()
}

test "a file that comes halfway is a near miss" {
  put("all/cv.txt", resume)
  put("all/letter", "Ann Lee\nDear Sir or Madam, please give me the job\n")
  expect searched("all/cv.txt", ["all"], 30).near_misses
    == [NearMiss { path: "all/letter", resemblance: 18 }]
  expect searched("all/cv.txt", ["all"], 18).paths() == ["all/cv.txt", "all/letter"]
}

test "a file is found once, however many operands lead to it" {
  put("all/sub/cv.txt", resume)
  file_details.make_symlink("all", "alias")
  expect searched("alias/sub/cv.txt", ["all/sub", "all", "./all", "alias"], 30).paths()
    == ["all/sub/cv.txt"]
  expect searched("all/sub/cv.txt", ["alias", "all/sub"], 30).paths() == ["alias/sub/cv.txt"]
}

test "a hard link is a location, and a symbolic link isn't followed" {
  put("all/cv.txt", resume)
  file_details.make_hard_link("all/cv.txt", "all/hard")
  file_details.make_symlink("cv.txt", "all/soft")
  file_details.make_symlink(".", "all/loop")
  expect searched("all/cv.txt", ["all"], 30).paths() == ["all/cv.txt", "all/hard"]
}

test "the search goes on past what it can't read, and says so" {
  for path in ["all/a/cv", "all/b", "all/c"] { put(path, resume) }
  file_details.chmod("all/a", 0)
  file_details.chmod("all/b", 0)
  findings = searched("all/c", ["all"], 30)
  expect findings.paths() == ["all/c"]
  expect findings.unreadable == ["all/a: access is denied", "all/b: access is denied"]
}

test "a long draft is read to its end" {
  long = resume.repeat(3000)
  put("cv.txt", long)
  put("all/long", long + "The end")
  expect searched("cv.txt", ["all"], 30).files[0].text == long + "The end"
}

test "a location knows how many files beside it were stamped at the same instant" {
  for (path, seconds) in [("cv", 100), ("a", 98), ("b", 102), ("c", 103), ("sub/d", 100)] {
    put("all/{path}", if path == "cv" { resume } else { "" })
    time = system.FileTime.from_seconds(seconds)
    file_details.set_times(system.any_path("all/{path}"), time, time)
  }

  expect searched("all/cv", ["all"], 30).files[0].location
    == Location { path: "all/cv", modified: Moment.from_seconds(100), stamped_with: 2 }
}

table Contents | text: Str {
  draft        | resume
  revised      | "Ann Lee\nBaker at Crumb and Co\nRan the day shift\n"
  unrelated    | "Paid in full\n"
}

type Form = plain | crlf | utf16 | hard_linked
type Second = Int where 0 <= it <= 5

data Stamped { contents: Contents, form: Form, is_in_subfolder: Bool, second: Second }

type StampedFiles = List<Stamped> where it.size <= 12

const saved_at = Moment.from_seconds(1_700_000_000)

fn Stamped.path(self, name: Int) -> Text {
  if @is_in_subfolder { "all/sub/{name}" } else { "all/{name}" }
}

fn Stamped.save(self, name: Int) {
  (path, text) = (@path(name), @contents.text)
  match @form {
    :plain => put(path, text)
    :crlf => put(path, with_crlf(text))
    :utf16 => put(path, encoded(text, :utf16_le))
    :hard_linked => {
      put(path, text)
      file_details.make_hard_link(system.any_path(path), system.any_path("{path}.link"))
    }
  }

  time = system.FileTime.of(saved_at + @second * 1s)
  file_details.set_times(system.any_path(path), time, time)
}

// Saves each file under its position in the list, with an example that's a draft of its own.
fn put_stamped(files: [Stamped]) {
  put("all/example/cv", resume + "Kept bees\n")
  for at, file in files { file.save(at) }
}

test "a draft is stamped with just the files that aren't copies of it" (files: StampedFiles) {
  put_stamped(files)
  findings = searched("all/example/cv", ["all"], 30)
  for at, own in files {
    if own.contents == :unrelated { continue }
    others = files
      .filter(file => file.contents != own.contents and file.is_in_subfolder == own.is_in_subfolder)
      .filter(file => (file.second - own.second).abs() <= 2)
      .sum(file => if file.form == :hard_linked { 2 } else { 1 })
    found = findings.files.first_where(file => file.location.path == own.path(at))
    expect found?.location.stamped_with == others
  }
}

fn datings_on_disk() -> List<Dating> {
  findings = searched("all/example/cv", ["all"], 30)
  Survey.of(findings.files, saved_at + 24h, Zone.new_utc()).lineage.datings
}

test "another copy beside a draft, with its time, never changes what's believed" (
  files: StampedFiles,
  original: Stamped,
  forms: [Form; 3],
) {
  draft = Stamped { ..original, contents: :draft }
  put_stamped([draft] + files)
  before = datings_on_disk()
  for at, form in forms {
    Stamped { ..draft, form }.save(files.size + 1 + at)
    expect datings_on_disk() == before
  }
}

test "only the start of a large file is read, if that rules it out" {
  put("cv.txt", resume)
  put("all/large", each("\u{0}", "a ", "a", " ").repeat(8_000_000))
  expect searched("cv.txt", ["all"], 30).paths() == ["./cv.txt"]
  expect 0 < Disk.read_at_yielding.calls.size < 15
}

test "a disk image that's given as the example is refused without being read in full" {
  put("all/disk.iso", "\u{0}".repeat(8_000_000))
  expect searched("all/disk.iso", ["all"], 30) fails Refusal { .. }
  expect 0 < Disk.read_at_yielding.calls.size < 15
}

test "no file is read far past the point where it stops being text, whatever its role" {
  put("all/cv.txt", resume)
  put("all/large", resume.repeat(each(0, 1, 4000)) + "\u{0}".repeat(8_000_000))
  _ = searched("all/{each("cv.txt", "large")}", ["all"], 30) catch Refusal(_) {}
  expect 0 < Disk.read_at_yielding.calls.size < 15
}

test "whatever fails, each draft is found in full or is said to be unreadable" {
  put("cv.txt", resume)
  paths = ["all/a", "all/sub/b", "all/z"]
  for path in paths { put(path, resume + path) }

  // It may refuse to start, if the fault is in opening the example or the folder.
  findings = simulate(() => searched("cv.txt", ["all"], 30)) catch _ { return }
  for path in paths {
    is_found = findings.files.any(file => file.location.path == path and file.text == resume + path)
    is_named = findings.unreadable.any(message => {
      place = message.cut(':').0.trim_suffix("/")
      path == place or path.starts_with("{place}/")
    })

    expect is_found != is_named
  }
}

const barista = "Ann Lee\nMade coffee on weekends at the station café\n"

test "a named text is a draft with all its copies, and what only resembles it isn't" {
  put("all/cv", resume)
  put("all/copy", with_crlf(barista))
  put("all/other", barista.replace("Ann", "Bo"))
  put("outside", barista)
  findings = searched("all/cv", ["all"], 30, tips: ["outside", "all/../outside", "./all/copy"])
  expect findings.paths() == ["all/copy", "all/cv", "./outside"]
  expect findings.files_seen == 3 and findings.near_misses.is_empty()
  expect findings.files.map(file => file.location.stamped_with) == [2, 2, 0]
}

test "an example outside the folders is listed once, even if it's named again" {
  put("cv", resume)
  put("all/copy", resume)
  expect searched("cv", ["all"], 30, tips: ["all/../cv"]).paths() == ["all/copy", "./cv"]
}

test "a long copy of a named text is found, and other long files are still passed over" {
  long = "a" + each("\n", " a").repeat(200_000)
  put("cv", resume)
  put("long", long)
  put("all/copy", encoded(with_crlf(long), :utf16_le))
  put("all/padded", resume + " ".repeat(200_000))
  expect searched("cv", ["all"], 30, tips: ["long"]).paths() == ["all/copy", "./cv", "./long"]
}

test "a correction doesn't make the search read all of a large file" {
  put("cv", resume)
  put("all/large", each("\u{0}", "a ").repeat(8_000_000))
  _ = searched("cv", ["all"], 30, tips: ["cv"])
  expect 0 < Disk.read_at_yielding.calls.size < 15
}

test "a text that's left out counts as if its files held something unrelated" (
  files: StampedFiles,
) {
  put("revised", Contents.revised.text)
  put_stamped(files)

  // The text would be a draft, and then a near miss.
  min_resemblance = each(30, 80)
  findings = searched("all/example/cv", ["all"], min_resemblance, left_out: ["revised"])

  var paths = List<Text>()
  for at, file in files {
    if file.contents != :revised { continue }
    paths.push(file.path(at))
    if file.form == :hard_linked { paths.push("{file.path(at)}.link") }
  }

  expect findings.left_out.sorted() == paths.sorted()

  for path in paths { io.remove(system.any_path(path)) }
  for at, file in files {
    if file.contents == :revised { Stamped { ..file, contents: :unrelated }.save(at) }
  }

  expect Findings { ..findings, left_out: [], corrections: Corrections.empty() }
    == searched("all/example/cv", ["all"], min_resemblance)
}

test "any report that's saved counts as if its file held something unrelated" (
  files: StampedFiles,
  files_seen: Size,
  unreadable: List<Text>,
  encoding: Encoding,
  has_crlf: Bool,
) {
  put_stamped(files)
  (found, utc) = (searched("all/example/cv", ["all"], 30), Zone.new_utc())
  surveyed = Survey.of(found.files, saved_at, utc)
  text = report.write(surveyed, Findings { ..found, files_seen, unreadable }, utc)

  // It quotes the example, so the text would be a draft, and then a near miss.
  quoting = (text + resume.repeat(2)).replace("\n", if has_crlf { "\r\n" } else { "\n" })
  resemblance = Wording.of(resume + "Kept bees\n").pairs.resemblance(Wording.of(quoting).pairs)
  min_resemblance = each(resemblance, resemblance + 1)

  Stamped { contents: :unrelated, form: :plain, is_in_subfolder: false, second: 0 }.save(99)
  expected = searched("all/example/cv", ["all"], min_resemblance)

  put("all/99", encoded(quoting, encoding))
  file_details.set_times("all/99", system.FileTime.of(saved_at), system.FileTime.of(saved_at))
  expect searched("all/example/cv", ["all"], min_resemblance) == expected
}
