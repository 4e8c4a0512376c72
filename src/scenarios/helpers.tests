// Puts files on the simulated machine, and picks out parts of the report.
import file_details
import system
import time
import server/scenarios { CommandResult, main_host, run_command, write_file }
import ../encodings { with_crlf }
import ./texts { for_banks, for_hospitals, master, summary }

pub fn put(path: Str, contents: [u8], day: Str, hour: Str = "12") {
  write_file(path, contents)
  modified = system.FileTime.of(time.parse("{day}T{hour}:00:00Z") else panic("not a date"))
  main_host().run_function(() => {
    file_details.set_times(system.any_path(path), modified, modified) catch e { panic("{e}") }
  })
}

// Saves the texts as cv/a, cv/b and so on, a month apart from January 2022.
pub fn put_monthly(texts: [Text]) {
  for at, text in texts { put("cv/{"abcde"[at..at + 1]}", text, "2022-0{at + 1}-10") }
}

pub fn put_tailored() {
  put("cv/master.txt", master, "2022-01-10")
  put("cv/backup.txt", with_crlf(master), "2022-01-10")
  put("cv/bank.txt", for_banks, "2022-02-10")
  put("cv/hospital.txt", for_hospitals, "2022-03-10")
}

// Saves two drafts, the later of which cut three lines, and returns the report on them.
pub fn put_cut_down() -> Text {
  put_monthly([master, "Maya Okafor\n{summary}\nBSc Economics, University of Leeds\n"])
  run_command("cv/a cv").stdout
}

pub fn refusal(message: Str) -> CommandResult {
  CommandResult { exit_code: 2, stderr: "draft-tree: {message}\n" }
}

// The family tree of the folder cv, with a line for each draft. Each has to have just one file.
pub fn family_tree(example: Str = "c", options: Str = "") -> List<Text> {
  run = run_command("cv/{example} cv {options}")
  rows = run.stdout.split_text("\n\n").get(1) else panic("no tree: {run.stderr}")
  rows.lines()[1..].chunks(2).map(pair => "{pair[1].last_bytes(1)} {pair[0]}")
}

// The report on the folder cv, from its lost passages on.
pub fn passage_sections(example: Str) -> Text {
  run = run_command("cv/{example} cv")
  run.stdout.cut_text("(in none of the tips)\n").1 else panic("no report: {run.stderr}")
}

// How cv/b differs from cv/a, and the report from its lost passages on. Each of the two is `master`
// with some more lines.
pub fn edit_of(before: Str, after: Str) -> (Text, Text) {
  put_monthly([master + before, master + after])
  heading = family_tree("a")[1]
  (heading.trim_prefix("b ● #2  from #1, ").trim_suffix("  (2022-02-10)"), passage_sections("a"))
}
