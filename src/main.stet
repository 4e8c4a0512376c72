// draft-tree EXAMPLE FOLDER...
import cli
import io
import system
import zone { Zone }
import ./report
import ./search
import ./survey { Survey }

// Finds the drafts that resemble EXAMPLE in the folders, and works out which came from which.
data Options {
  example: cli.File,            // any one of the drafts
  folders: Folders,             // where to look, at any depth
  resemblance: Threshold = 30,  // how much wording a draft has to share with EXAMPLE
}

type Folders = List<cli.File> where it.size > 0
type Threshold = Int where 1 <= it <= 100

Options is cli.Cli {
  example as "EXAMPLE", folders as "FOLDER", resemblance as "-r --resemblance PERCENT"
}

fn main() -> u8 {
  options = cli.read<Options>("draft-tree") catch e { return cli.report(e) }
  folders = options.folders.map(folder => folder.path())
  findings = search.find_drafts(options.example.path(), folders, options.resemblance) catch e {
    return io.report(2, "draft-tree: {e}")
  }

  for problem in findings.unreadable { io.print_error("draft-tree: couldn't read {problem}") }
  local = local_zone()
  survey = Survey.of(findings.files, Clock.now(), local)
  io.with_stdout(add => add(report.write(survey, findings, local))) catch e {
    return io.report(3, "draft-tree: the report is incomplete: {e}")
  }

  if findings.unreadable.is_empty() { 0 } else { 1 }
}

fn local_zone() -> Zone {
  zone.local(system.time_zone()) catch e {
    Log.line("draft-tree: dates are shown in UTC: {e}")
    Zone.new_utc()
  }
}
