// Words the survey for the person who ran it.
import error
import system
import time { Date }
import zone { Zone }
import ./layout { Row }
import ./passages { Passage }
import ./saved_reports
import ./search { Findings }
import ./shortlist { Shortlist }
import ./survey { Survey }
import ./wording { Line, Wording }

// Drafts are numbered from 1 in the order in which they're drawn. `numbers` has one for each
// position in the tree.
type Report {
  survey: read Survey,
  local: read Zone,
  since: Date?,
  rows: List<Row>,
  numbers: List<Int>,
}

pub fn write(survey: Survey, findings: Findings, local: Zone, since: Date? = none) -> Text {
  rows = layout.rows(survey.lineage.tree)
  var numbers = List.filled(rows.size, 0)
  for index, row in rows { numbers[row.member] = index + 1 }

  report = Report { survey, local, since, rows, numbers }
  [
    summary(survey, findings),
    section(saved_reports.tree_title, report.family_tree()),
    section("BRANCH TIPS", report.tips()),
    section("LOST PASSAGES (in none of the tips)", report.lost()),
    section("DROPPED, BUT STILL IN A TIP", report.survivors()),
    section("EARLIER WORDINGS (a tip says nearly the same)", report.reworded()),
    section("NEAR MISSES (lower --resemblance to take them in)", near_misses(findings)),
    section("LEFT OUT", findings.left_out.sorted().map(path => printable(path))),
  ].join("")
}

fn section(title: Str, lines: [Text]) -> Text {
  if lines.is_empty() { "" } else { "\n{title}\n{lines.join("\n")}\n" }
}

fn summary(survey: Survey, findings: Findings) -> Text {
  var text = saved_reports.first_line(survey.drafts.size, findings.files.size, findings.files_seen)
  if not findings.unreadable.is_empty() {
    places = findings.unreadable.size.with_noun("file or folder", "files or folders")
    text.add("{places} couldn't be read, so drafts may be missing.\n")
  }

  text
}

fn Report.family_tree(self) -> List<Text> {
  var lines = List<Text>()
  for row in @rows {
    lines.push("{row.heading} {@name(row.member)}  {@origin(row.member)}  {@date(row.member)}")
    for path in @paths(row.member) { lines.push("{row.margin}   {path}") }
  }

  lines
}

fn Report.tips(self) -> List<Text> {
  tips = @shortlist(@rows.map(row => row.member).filter(at => @survey.lineage.tree.is_tip(at)))
  var lines = tips.named.map(at => @tip(at))
  if tips.old_count > 0 { lines.push("{older_tips(tips.old_count)} not shown.") }
  lines
}

fn Report.shortlist(self, tips: [Size]) -> Shortlist { Shortlist.of(tips, @survey, @since, @local) }

fn older_tips(count: Size) -> Text { count.with_noun("older tip", "older tips") }

fn Report.tip(self, at: Size) -> Text {
  note = if @survey.lineage.tree.members[at].is_in_use { "  still in use" } else { "" }
  "{@name(at)}  {@paths(at)[0]}  {@date(at)}{note}"
}

fn Report.lost(self) -> List<Text> {
  if @survey.lost.is_empty() {
    return [if @survey.reworded.is_empty() { "None." } else { "Only the earlier wordings below." }]
  }

  @survey.lost.flat_map(passage => ["Last in {@source(passage)}"] + quote(passage))
}

fn Report.survivors(self) -> List<Text> {
  @survey.survivors.flat_map(survivor => {
    heading = "Dropped by {@names(survivor.dropped_by)}; still in {@keepers(survivor.kept_by)}"
    [heading] + quote(survivor.passage)
  })
}

fn Report.keepers(self, kept_by: [Size]) -> Text {
  tips = @shortlist(kept_by)
  if tips.old_count == 0 { return @names(tips.named) }
  if tips.named.is_empty() { return older_tips(tips.old_count) }
  "{@names(tips.named)} and {older_tips(tips.old_count)}"
}

fn Report.reworded(self) -> List<Text> {
  var lines = List<Text>()
  for reworded in @survey.reworded {
    lines.push("Last in {@source(reworded.passage)}")
    for at, line in reworded.passage.lines {
      lines.push("    was: {shown(line)}")
      lines.push("    now: {shown(reworded.successors[at])}")
    }
  }

  lines
}

fn Report.source(self, passage: Passage) -> Text {
  "{@name(passage.member)}, {@paths(passage.member)[0]}, line {passage.lines[0].number}"
}

fn quote(passage: Passage) -> List<Text> { passage.lines.map(line => "    {shown(line)}") }

fn shown(line: Line) -> Text { printable(line.text.replace("\t", " ")) }

fn near_misses(findings: Findings) -> List<Text> {
  findings.near_misses
    .sorted_by(miss => (-miss.resemblance, miss.path[..]))
    .map(miss => "{miss.resemblance}%  {printable(miss.path)}")
}

fn Report.name(self, at: Size) -> Text { "#{@numbers[at]}" }

fn Report.names(self, members: [Size]) -> Text {
  members.sorted_by(at => @numbers[at]).map(at => @name(at)).join(", ")
}

fn Report.draft(self, at: Size) -> Size { @survey.lineage.tree.members[at].draft }

fn Report.wording(self, at: Size) -> Wording { Wording.of(@survey.drafts[@draft(at)].text) }

// From the oldest file to the newest.
fn Report.paths(self, at: Size) -> List<Text> {
  @survey.drafts[@draft(at)].locations
    .sorted_by(location => (location.modified, location.path[..]))
    .map(location => printable(location.path))
}

fn Report.origin(self, at: Size) -> Text {
  member = @survey.lineage.tree.members[at]
  parent = member.parent else return "earliest"
  note = if member.is_parent_stated { " as stated" } else { "" }
  "from {@name(parent)}{note}, {@difference(parent, at)}"
}

fn Report.difference(self, parent: Size, at: Size) -> Text {
  change = @survey.lineage.changes.between(@draft(parent), @draft(at))
  if change.lines() == 0 {
    is_same = wording.has_same_letters(@wording(parent), @wording(at))
    return if is_same {
      "only rearranged or reformatted"
    } else {
      "differs only in what it repeats"
    }
  }

  "+{change.added_lines} -{change.dropped_lines} lines"
}

fn Report.date(self, at: Size) -> Text {
  dating = @survey.lineage.datings[@draft(at)]
  day = @local.format("%Y-%m-%d", dating.time)
  if dating.doubt is some(doubt) { "({day} not believed: {doubt.explanation})" } else { "({day})" }
}

// Names and drafts can hold control characters, which mustn't reach the terminal.
fn printable(text: Str) -> Text { error.printable(text, system.no_limit) }
