// draft-tree EXAMPLE FOLDER...
import cli
import io
import system
import time { Date }
import zone { Zone }
import ./report
import ./request { Request }
import ./search
import ./survey { Survey }

// Finds the drafts that resemble EXAMPLE in the folders, and works out which came from which.
data Options {
  example: cli.File,            // any one of the drafts
  folders: Folders,             // where to look, at any depth
  resemblance: Threshold = 30,  // how much wording a draft has to share with EXAMPLE
  child: List<cli.File>,        // a draft that came directly from the matching --parent
  parent: List<cli.File>,       // the first goes with the first --child, and so on
  tip: List<cli.File>,          // a draft that you still use, so it's a branch tip
  leave_out: List<cli.File>,    // a text that isn't a draft, wherever it's found
  since: cli.AnyText?,          // a day, as YYYY-MM-DD: older tips are counted and not listed
}

type Folders = List<cli.File> where it.size > 0
type Threshold = Int where 1 <= it <= 100

Options is cli.Cli {
  example as "EXAMPLE",
  folders as "FOLDER",
  resemblance as "-r --resemblance PERCENT",
  child as "--child FILE",
  parent as "--parent FILE",
  tip as "--tip FILE",
  leave_out as "--leave-out FILE",
  since as "--since DATE"
}

fn main() -> u8 {
  options = cli.read<Options>("draft-tree") catch e { return cli.report(e) }
  since = first_day(options.since) catch e { return cli.report(e) }
  folders = options.folders.map(folder => folder.path())
  example = options.example.path()
  findings = search.find_drafts(
    Request.read(example, options.child, options.parent, options.tip, options.leave_out),
    folders,
    options.resemblance,
  ) catch e {
    return io.report(2, "draft-tree: {e}")
  }

  for problem in findings.unreadable { io.print_error("draft-tree: couldn't read {problem}") }
  local = local_zone()
  survey = Survey.of(findings.files, Clock.now(), local, findings.corrections)
  io.with_stdout(add => add(report.write(survey, findings, local, since))) catch e {
    return io.report(3, "draft-tree: the report is incomplete: {e}")
  }

  if findings.unreadable.is_empty() { 0 } else { 1 }
}

// The option isn't declared as a Date, since cli's own message wouldn't quote a bad one.
fn first_day(since: cli.AnyText?) -> Date? {
  given = (try since).text()
  problem = "--since takes a real date, as YYYY-MM-DD, and not \"{given}\""
  Date.parse(given) else fail cli.invalid("draft-tree", system.unquoted_line(problem))
}

fn local_zone() -> Zone {
  zone.local(system.time_zone()) catch e {
    Log.line("draft-tree: dates are shown in UTC: {e}")
    Zone.new_utc()
  }
}
