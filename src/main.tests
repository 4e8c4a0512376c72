// These tests run the real main on a simulated machine.
import file_details
import server/scenarios { CommandResult, main_host, run_command, start_command, write_file }
import ./encodings { encoded, with_crlf }
import ./scenarios/helpers {
  edit_of, family_tree, passage_sections, put, put_cut_down, put_tailored, refusal,
}
import ./scenarios/texts {
  for_banks, for_hospitals, master, second, senior, start, summary, team_of, trimmed,
}

const for_cafes = start + "Won the county rye prize\nMakes fine coffee\nWorks weekends\n"
const third = start + "Won the county rye prize\nTrained four apprentices\n"

pub fn on_machine(scene: fn()) { scenarios.run(main, autostart: false, scene) }

fn put_family() {
  put("old/final.txt", start, "2019-03-02")
  put("new/final (1).txt", with_crlf(start), "2024-01-01")
  put("old/cv.txt", second, "2020-04-05")
  put("new/cafe.txt", for_cafes, "2021-05-06")
  put("new/rough.txt", third, "2022-07-08")
  put("new/letter.txt", "Ann Lee, baker\nDear Sir or Madam, please give me the job\n", "2022-07-09")
}

test "the report on a small family" with scenarios {
  on_machine(() => {
    put_family()
    expect run_command("old/cv.txt old new") == CommandResult {
      stdout: """
        Found 4 drafts in 5 files, after searching 6 files.

        FAMILY TREE
        ○ #1  earliest  (2019-03-02)
        │   old/final.txt
        │   new/final (1).txt
        ○ #2  from #1, +2 -0 lines  (2020-04-05)
        │   old/cv.txt
        ├─● #3  from #2, +2 -1 lines  (2021-05-06)
        │     new/cafe.txt
        ● #4  from #2, +1 -1 lines  (2022-07-08)
            new/rough.txt

        BRANCH TIPS
        #3  new/cafe.txt  (2021-05-06)
        #4  new/rough.txt  (2022-07-08)

        LOST PASSAGES (in none of the tips)
        Last in #2, old/cv.txt, line 5
            Judged it the next year

        NEAR MISSES (lower --resemblance to take them in)
        17%  new/letter.txt

        """,
    }
  })
}

test "a line that was only reworded is shown beside its successor" with scenarios {
  on_machine(() => {
    put("old/a", start, "2019-01-01")
    put("old/b", start.replace("Ran", "Led"), "2020-01-01")
    expect run_command("old/a old").stdout.ends_with("""
      LOST PASSAGES (in none of the tips)
      Only the earlier wordings below.

      EARLIER WORDINGS (a tip says nearly the same)
      Last in #1, old/a, line 3
          was: Ran the night shift
          now: Led the night shift

      """)
  })
}

test "a passage that one branch dropped and another kept isn't called lost" with scenarios {
  on_machine(() => {
    put("old/a", second, "2019-01-01")
    put("old/b", start, "2020-01-01")
    put("old/c", second + "Kept the books\n", "2021-01-01")
    expect run_command("old/a old").stdout.ends_with("""
      LOST PASSAGES (in none of the tips)
      None.

      DROPPED, BUT STILL IN A TIP
      Dropped by #2; still in #3
          Won the county rye prize
          Judged it the next year

      """)
  })
}

test "what can't be read is named, and the exit code is 1" with scenarios {
  on_machine(() => {
    put_family()
    main_host().run_function(() => file_details.chmod("new/rough.txt", 0) catch e { panic("{e}") })
    run = run_command("old/cv.txt old new")
    expect run.exit_code == 1
    expect run.stderr == "draft-tree: couldn't read new/rough.txt: access is denied\n"
    expect run.stdout.contains("1 file or folder couldn't be read, so drafts may be missing.")
  })
}

test "a name can't move the cursor or forge a line" with scenarios {
  on_machine(() => {
    put("old/cv.txt", start, "2019-03-02")
    put("old/a\n\u{1b}[2J", start, "2019-03-03")
    expect run_command("old/cv.txt old").stdout.contains(`old/a\u{a}\u{1b}[2J`)
  })
}

test "a reader that goes away ends the tool with 141" with scenarios {
  on_machine(() => {
    put_family()
    process = start_command("old/cv.txt old")
    process.close_output()
    expect process.wait_for_exit(1m) == 141
  })
}

// One draft, and two files that couldn't be one.
fn put_unusable() {
  write_file("all/cv", "Ann Lee")
  write_file("blank", "---\n")
  write_file("photo", "PNG\u{0}")
}

test "an example or a folder that can't be used is refused" with scenarios {
  on_machine(() => {
    put_unusable()
    expect run_command("nothing all") == refusal("\"./nothing\": no such file or folder")
    expect run_command("all/cv all nowhere") == refusal("\"nowhere\": no such file or folder")
    expect run_command("all/cv blank") == refusal("\"blank\": it isn't a folder")
    for name in ["blank", "photo"] {
      expect run_command("{name} all")
        == refusal("\"./{name}\": the example has to be plain text, with some words in it")
    }

    expect run_command("all/cv").exit_code == 2
    expect run_command("all/cv all -r 0").exit_code == 2
  })
}

test "a draft that was only rewrapped has lost nothing" with scenarios {
  on_machine(() => {
    rewrapped = each(senior.replace(", ", "\n"), senior.replace("\n", " "))
    (before, after) = each((senior, rewrapped[..]), (rewrapped[..], senior))
    put("cv/b", before, "2022-01-10")
    put("cv/c", after, "2023-01-10")
    expect family_tree() == [
      "b ○ #1  earliest  (2022-01-10)",
      "c ● #2  from #1, only rearranged or reformatted  (2023-01-10)",
    ]
    expect run_command("cv/c cv").stdout.ends_with("(in none of the tips)\nNone.\n")
  })
}

test "a line isn't lost if a tip only punctuates its words differently" with scenarios {
  on_machine(() => {
    (before, after) = each(
      ("Ph.D., York", "PhD, York"),
      ("Email marketing", "E-mail marketing"),
      ("Project manage\u{ad}ment", "Project management"),
      ("Project management", "Project manage-\nment"),
    )
    expect edit_of(before, after) == no_change
  })
}

test "a list isn't lost if a tip renumbers it or has other bullets" with scenarios {
  on_machine(() => {
    before = each("1. Python\n2. Tableau\n", "o\tPython\no\tTableau\n")
    expect edit_of(before, "1. Rust\n2. Python\n3. Tableau\n") == ("+1 -0 lines", "None.\n")
  })
}

test "a dropped line is lost, even if it's like one that was beside it" with scenarios {
  on_machine(() => {
    expect edit_of("Fluent in French\nFluent in German\n", "Fluent in German\n")
      == ("+0 -1 lines", "Last in #1, cv/a, line 7\n    Fluent in French\n")
  })
}

test "lines that split a word with a hyphen aren't lost if a tip has it whole" with scenarios {
  on_machine(() => {
    expect edit_of("Ran manage-\nment courses\n", "Ran management courses\n") == no_change
  })
}

test "no passage, near miss or complaint can move the cursor" with scenarios {
  on_machine(() => {
    put("cv/b", second + "Kept \u{1b}[2J bees\n", "2022-01-10")
    put("cv/c", second, "2023-01-10")
    put(
      "cv/near\u{1b}",
      "Ann Lee, baker\nDear Sir or Madam, please give me the job\n",
      "2020-01-01",
    )
    put("cv/shut\u{1b}", second, "2021-01-01")
    main_host().run_function(() => file_details.chmod("cv/shut\u{1b}", 0) catch e { panic("{e}") })
    run = run_command("cv/c cv")
    expect run.stdout.contains(`Kept \u{1b}[2J bees`) and run.stdout.contains(`cv/near\u{1b}`)
    expect run.stderr.contains(`cv/shut\u{1b}`)
    expect not (run.stdout + run.stderr).has('\u{1b}')
  })
}

const promoted =
  master.replace(team_of(5), team_of(9)) + "Clean driving licence\nFirst aider\nSchool governor\n"

// A side branch keeps the team of 5. The other has 9, and then `last_wording` in its place.
fn put_branches(last_wording: Str) {
  put("cv/a", master, "2022-01-10")
  put("cv/s", master + "Fluent in French\n", "2022-02-10")
  put("cv/n", promoted, "2022-03-10")
  put("cv/k", promoted.replace("{team_of(9)}\n", last_wording), "2022-04-10")
}

fn team_reworded(last_in: Str, now: Int) -> Text {
  """
    Only the earlier wordings below.

    EARLIER WORDINGS (a tip says nearly the same)
    Last in {last_in}, cv/n, line 4
        was: {team_of(9)}
        now: {team_of(now)}

    """
}

test "a line that was changed and then cut is lost, though a side branch has its old wording"
    with scenarios {
  on_machine(() => {
    put_branches("")
    expect family_tree("a") == [
      "a ○ #1  earliest  (2022-01-10)",
      "s ├─● #2  from #1, +1 -0 lines  (2022-02-10)",
      "n ○ #3  from #1, +4 -1 lines  (2022-03-10)",
      "k ● #4  from #3, +0 -1 lines  (2022-04-10)",
    ]
    expect passage_sections("a") == "Last in #3, cv/n, line 4\n    {team_of(9)}\n"
  })
}

test "a line that really was changed back is an earlier wording" with scenarios {
  on_machine(() => {
    put_branches("{team_of(5)}\n")
    expect passage_sections("a") == team_reworded("#3", now: 5)
  })
}

test "a side branch's own wording can still be what a cut line became" with scenarios {
  on_machine(() => {
    put_branches("")
    put("cv/r", master.replace(team_of(5), team_of(7)) + "Fluent in German\n", "2022-02-20")
    expect family_tree("a")[2] == "r ├─● #3  from #1, +2 -1 lines  (2022-02-20)"
    expect passage_sections("a") == team_reworded("#4", now: 7)
  })
}

test "a draft that's still in use is a tip, so what its child dropped isn't lost" with scenarios {
  on_machine(() => {
    put("cv/m", master, "2022-01-10")
    put("cv/b", for_banks, "2022-02-10")
    expect run_command("--tip cv/m --tip cv/b --tip ./cv/m cv/m cv") == CommandResult {
      stdout: """
        Found 2 drafts in 2 files, after searching 2 files.

        FAMILY TREE
        ● #1  earliest  (2022-01-10)
        │   cv/m
        ● #2  from #1, +1 -1 lines  (2022-02-10)
            cv/b

        BRANCH TIPS
        #1  cv/m  (2022-01-10)  still in use
        #2  cv/b  (2022-02-10)  still in use

        LOST PASSAGES (in none of the tips)
        None.

        DROPPED, BUT STILL IN A TIP
        Dropped by #2; still in #1
            {summary}

        """,
    }
  })
}

test "a correction's file is refused if it couldn't be the example" with scenarios {
  on_machine(() => {
    put_unusable()
    option = each("--tip", "--leave-out", "--parent all/cv --child", "--child all/cv --parent")
    for (name, problem) in [
      ("all/./résumé", "no such file or folder"),
      ("all", "it's a folder"),
      ("blank", "it has to be plain text, with some words in it"),
      ("photo", "it has to be plain text, with some words in it"),
    ] {
      expect run_command("all/cv all {option} {name}") == refusal("{name}: {problem}")
    }
  })
}

const letter = "Dear hiring manager\n{team_of(5)}\nDesigned a route cost model\n"

test "the files that were left out are listed last, by path, if they're in the folders"
    with scenarios {
  on_machine(() => {
    put("cv/m", master, "2022-01-10")
    put("cv/near", "Maya Okafor\n{summary}\n", "2022-02-10")
    for path in ["sent/a", "cv/z\u{1b}", "outside"] { put(path, letter, "2023-01-10") }
    put("cv/receipt", "Paid in full", "2023-02-10")
    run = run_command(
      "-r 50 --leave-out outside --leave-out cv/receipt --leave-out sent/a cv/m sent cv"
    )
    expect run.stdout.starts_with("Found 1 draft in 1 file, after searching 5 files.")
    expect run.stdout.ends_with("""
      NEAR MISSES (lower --resemblance to take them in)
      35%  cv/near

      LEFT OUT
      cv/receipt
      cv/z\\u\{1b}
      sent/a

      """)
  })
}

test "the example's text can't be left out, and nor can one that's named as a draft"
    with scenarios {
  on_machine(() => {
    put_tailored()
    expect run_command("--leave-out cv/backup.txt cv/master.txt cv")
      == refusal("can't leave out cv/backup.txt: it has the text of the example, cv/master.txt")
    option = each("--tip", "--parent cv/master.txt --child", "--child cv/master.txt --parent")
    expect run_command("--leave-out ./cv/bank.txt {option} cv/bank.txt cv/master.txt cv")
      == refusal("can't leave out ./cv/bank.txt: a correction makes cv/bank.txt a draft")
  })
}

test "links that can't all hold are refused, with the files at fault" with scenarios {
  on_machine(() => {
    put_tailored()
    (original, backup) = ("cv/master.txt", "cv/backup.txt")
    (bank, hospital) = ("cv/bank.txt", "cv/hospital.txt")
    for (options, message) in [
      (
        "--child {bank} --parent {original} --child {backup} --parent {bank}",
        "a draft can't be its own ancestor: {bank} from {original}, {backup} from {bank}",
      ),
      (
        "--child {bank} --parent {original} --child {backup} --parent {original}",
        "a draft can't be its own ancestor: {backup} from {original}",
      ),
      (
        "--child {hospital} --parent {original} --child {hospital} --parent {bank}",
        "a draft can't have two parents: {hospital} from {original}, {hospital} from {bank}",
      ),
      (
        "--child {bank} --parent {original} --child {hospital}",
        "there's no --parent for {hospital}",
      ),
      ("--parent {bank} --parent {hospital}", "there's no --child for {bank}, {hospital}"),
    ] {
      expect run_command("{options} {original} cv") == refusal(message)
    }
  })
}

test "stating a link again, even through a copy, changes nothing" with scenarios {
  on_machine(() => {
    put_tailored()
    once = "cv/master.txt cv --child cv/hospital.txt --parent cv/master.txt"
    run = run_command("{once} --child cv/hospital.txt --parent cv/{each("master", "backup")}.txt")
    expect run.exit_code == 0 and run == run_command(once)
  })
}

test "copies that were tailored from one master can be made its children" with scenarios {
  on_machine(() => {
    put("cv/m", master, "2022-01-10")
    put("cv/b", for_banks, "2022-02-10")
    put("cv/h", for_hospitals, "2022-03-10")
    expect family_tree("m")[2] == "h ● #3  from #2, +1 -1 lines  (2022-03-10)"

    link = "--child cv/h --parent cv/m"
    expect family_tree("m", link) == [
      "m ○ #1  earliest  (2022-01-10)",
      "b ├─● #2  from #1, +1 -1 lines  (2022-02-10)",
      "h ● #3  from #1 as stated, +1 -1 lines  (2022-03-10)",
    ]
    expect run_command("cv/m cv {link}").stdout.ends_with("""
      BRANCH TIPS
      #2  cv/b  (2022-02-10)
      #3  cv/h  (2022-03-10)

      LOST PASSAGES (in none of the tips)
      Last in #1, cv/m, line 2
          {summary}

      """)
    expect run_command("cv/m cv {link} --tip cv/m").stdout.ends_with("""
      BRANCH TIPS
      #1  cv/m  (2022-01-10)  still in use
      #2  cv/b  (2022-02-10)
      #3  cv/h  (2022-03-10)

      LOST PASSAGES (in none of the tips)
      None.

      DROPPED, BUT STILL IN A TIP
      Dropped by #2, #3; still in #1
          {summary}

      """)
  })
}

test "a chain of stated links gives up the times that are too late" with scenarios {
  on_machine(() => {
    put("cv/m", master, "2022-01-10")
    put("cv/x", trimmed, "2024-05-05")
    put("cv/w", trimmed.replace("BSc Economics, University of Leeds\n", ""), "2023-01-10")
    links = each(
      "--child cv/m --parent cv/x --child cv/x --parent cv/w",
      "--parent cv/w --parent cv/x --child cv/x --child cv/m",
    )
    expect family_tree("m", links) == [
      "w ○ #1  earliest  (2023-01-10 not believed: at odds with a correction)",
      "x ○ #2  from #1 as stated, +1 -0 lines  (2024-05-05 not believed: at odds with a correction)",
      "m ● #3  from #2 as stated, +1 -0 lines  (2022-01-10)",
    ]
    expect run_command("cv/m cv {links}").stdout.ends_with("(in none of the tips)\nNone.\n")
  })
}

test "a stated link outweighs an open range" with scenarios {
  on_machine(() => {
    put("cv/m", master, "2022-01-10")
    put("cv/o", master.replace("2017-2021", "2017-present"), "2024-05-05")
    expect family_tree("m") == [
      "o ○ #1  earliest  (2024-05-05 not believed: at odds with the wording)",
      "m ● #2  from #1, +1 -1 lines  (2022-01-10)",
    ]
    expect family_tree("m", "--child cv/o --parent cv/m")
      == ["m ○ #1  earliest  (2022-01-10)", "o ● #2  from #1 as stated, +1 -1 lines  (2024-05-05)"]
  })
}

test "a stated link is marked even if no line changed" with scenarios {
  on_machine(() => {
    put("cv/m", master, "2022-01-10")
    put("cv/u", master.upper_ascii(), "2023-01-10")
    expect family_tree("m", "--child cv/u --parent cv/m")[1]
      == "u ● #2  from #1 as stated, only rearranged or reformatted  (2023-01-10)"
  })
}

test "a letter can be left out, and a draft that's unlike the example taken in" with scenarios {
  on_machine(() => {
    first = "Maya Okafor\nBarista at Cafe Uno on weekends\n"
    put("cv/m", master, "2022-01-10")
    put("cv/l", letter, "2023-01-10")
    put("cv/l2", encoded(letter, :utf16_le), "2023-01-10")
    put("cv/s", first, "2014-05-01")
    put("cv/s2", encoded(first, :utf16_le), "2014-05-01")
    uncorrected = run_command("cv/m cv").stdout
    tree = uncorrected.cut_text("BRANCH TIPS").0
    expect tree.contains("cv/l") and not tree.contains("cv/s")

    expect run_command("--leave-out cv/l2 --child cv/m --parent cv/s cv/m cv") == CommandResult {
      stdout: """
        Found 2 drafts in 3 files, after searching 5 files.

        FAMILY TREE
        ○ #1  earliest  (2014-05-01)
        │   cv/s
        │   cv/s2
        ● #2  from #1 as stated, +5 -1 lines  (2022-01-10)
            cv/m

        BRANCH TIPS
        #2  cv/m  (2022-01-10)

        LOST PASSAGES (in none of the tips)
        Last in #1, cv/s, line 2
            Barista at Cafe Uno on weekends

        LEFT OUT
        cv/l
        cv/l2

        """,
    }
  })
}

// The master is #1, and its three children are the tips #2, #3 and #4.
fn put_three_tips(bank_day: Str = "2022-02-10", hospital_hour: Str = "12") {
  put("cv/m", master, "2022-01-10")
  put("cv/b", master + "Fluent in French\n", bank_day)
  put("cv/h", master + "First aider\n", "2023-03-10", hospital_hour)
  put("cv/t", trimmed, "2023-04-10")
}

const hospital_tip = "#3  cv/h  (2023-03-10)"
const trimmed_tip = "#4  cv/t  (2023-04-10)"

// The lines under BRANCH TIPS.
fn branch_tips(options: Str) -> List<Text> {
  run = run_command("{options} cv/m cv")
  expect run.exit_code == 0 and run.stderr == ""
  section = run.stdout.split_text("\n\n").get(2) else panic("no tips")
  section.lines()[1..].map(line => Text(line))
}

// The heading of the line that #4 dropped from the master.
fn dropped_heading(options: Str) -> Text {
  lines = run_command("{options} cv/m cv").stdout.lines().map(line => Text(line))
  expect lines.last() == "    Designed a route cost model"
  lines[lines.size - 2]
}

test "tips from before --since are counted, and one from that day is listed" with scenarios {
  on_machine(() => {
    put_three_tips()
    expect run_command("--since 2022-02-10 cv/m cv") == run_command("cv/m cv")
    expect branch_tips("--since 2023-03-10")
      == [hospital_tip, trimmed_tip, "1 older tip not shown."]
    expect branch_tips("--since 2023-03-11") == [trimmed_tip, "2 older tips not shown."]
    expect branch_tips("--since 2099-01-01") == ["3 older tips not shown."]
  })
}

test "the old tips that have a dropped passage are counted, and not named" with scenarios {
  on_machine(() => {
    put_three_tips()
    expect dropped_heading("") == "Dropped by #4; still in #2, #3"
    expect dropped_heading("--since 2023-03-10") == "Dropped by #4; still in #3 and 1 older tip"
    expect dropped_heading("--since 2023-03-11") == "Dropped by #4; still in 2 older tips"
    expect dropped_heading("--since 2099-01-01") == "Dropped by #4; still in 2 older tips"
    expect dropped_heading("--since 2023-03-10 --tip cv/m")
      == "Dropped by #4; still in #1, #3 and 1 older tip"
  })
}

test "a time that isn't believed is never old, and a later copy doesn't renew a tip"
    with scenarios {
  on_machine(() => {
    put_three_tips(bank_day: "1980-01-01")
    put("cv/h2", master + "First aider\n", "2025-06-01")
    expect branch_tips("--since 2024-01-01")
      == ["#2  cv/b  (1980-01-01 not believed: too long ago)", "2 older tips not shown."]
    expect dropped_heading("--since 2024-01-01") == "Dropped by #4; still in #2 and 1 older tip"
  })
}

test "a tip is old by the date that's shown for it, in local time" with scenarios {
  on_machine(() => {
    put_three_tips(hospital_hour: "02")
    expect branch_tips("TZ=UTC0 --since 2023-03-10")
      == [hospital_tip, trimmed_tip, "1 older tip not shown."]

    new_york = "TZ=EST5EDT,M3.2.0,M11.1.0"
    expect branch_tips(new_york)[1] == "#3  cv/h  (2023-03-09)"
    expect branch_tips("{new_york} --since 2023-03-10") == [trimmed_tip, "2 older tips not shown."]
  })
}

test "a draft that's still in use is never old" with scenarios {
  on_machine(() => {
    put_three_tips()
    expect branch_tips("--since 2023-03-11 --tip cv/m --tip cv/b") == [
      "#1  cv/m  (2022-01-10)  still in use",
      "#2  cv/b  (2022-02-10)  still in use",
      trimmed_tip,
      "1 older tip not shown.",
    ]
  })
}

test "the last --since counts" with scenarios {
  on_machine(() => {
    put_three_tips()
    earlier = each("2020-01-01", "2099-01-01", "soon")
    expect branch_tips("--since {earlier} --since 2023-03-11")
      == [trimmed_tip, "2 older tips not shown."]
  })
}

test "a date in another form, or not on the calendar, is refused" with scenarios {
  on_machine(() => {
    put_three_tips()
    for date in [
      "2023-02-29",
      "10/03/2023",
      "2023-3-10",
      "2023-03-10T12:00:00Z",
      "2023-13-01",
      "20230310",
      "+023-03-10",
      "-yesterday",
    ] {
      expect run_command("--since 2024-02-29 --since {date} cv/m cv")
        == refusal("--since takes a real date, as YYYY-MM-DD, and not \"{date}\" (see --help)")
    }

    expect run_command("--since \u{1b}c cv/m cv").stderr.contains(`"\x1bc"`)
    expect branch_tips("--since 2024-02-29") == ["3 older tips not shown."]
  })
}

test "a saved report can't be named as a draft" with scenarios {
  on_machine(() => {
    put("cv/survey.txt", put_cut_down().replace("\n", each("\n", "\r\n")), "2023-01-10")
    role = each("", "cv/a --tip", "cv/a --parent cv/a --child", "cv/a --child cv/a --parent")
    expect run_command("{role} cv/survey.txt cv")
      == refusal("cv/survey.txt: it's a saved report, and not a draft")
  })
}

const no_change: (Text, Text) = ("only rearranged or reformatted", "None.\n")

test "a line isn't lost if a tip has it as a list, whatever its bullets" with scenarios {
  on_machine(() => {
    line = "Python, SQL, Excel, Tableau"
    list = each(
      "- Python\n- SQL\n- Excel\n- Tableau",
      "1. Python\n2. SQL\n3. Excel\n4. Tableau",
      "o Python\no SQL\no Excel\no Tableau",
    )
    expect edit_of(line, list) == no_change
    expect edit_of(list, line) == no_change
    expect edit_of(line, "1. Python\n2. SQL\n3. Tableau")
      == ("+0 -1 lines", "Last in #1, cv/a, line 7\n    {line}\n")
  })
}

test "a line that was wrapped inside a word isn't lost if a tip has it whole" with scenarios {
  on_machine(() => {
    (wrapped, whole) = each(
      ("Ran the stock recon-\n\nciliation project", "Ran the stock reconciliation project"),
      ("RAN THE STOCK RECON-\nCILIATION PROJECT", "Ran the stock reconciliation project"),
      ("See linkedin.com/in/mayaoka\nfor", "See linkedin.com/in/mayaokafor"),
      ("물류 창고 이전 프로젝\n트를 이끌었습니다", "물류 창고 이전 프로젝트를 이끌었습니다"),
    )
    expect edit_of(wrapped, whole) == no_change
    expect edit_of(whole, wrapped) == no_change
  })
}

test "part of a word is lost if the next line doesn't supply the rest" with scenarios {
  on_machine(() => {
    expect edit_of("Java\nFirst aider", "JavaScript\nFirst aider")
      == ("+1 -1 lines", "Last in #1, cv/a, line 7\n    Java\n")
  })
}

test "a figure that grew is an earlier wording, and one that's only followed isn't" with scenarios {
  on_machine(() => {
    (was, now) =
      each(("Raised £250", "Raised £250,000"), ("5 years of Python", "2.5 years of Python"))
    (difference, passages) = edit_of(was, now)
    expect difference == "+1 -1 lines"
    expect passages == """
      Only the earlier wordings below.

      EARLIER WORDINGS (a tip says nearly the same)
      Last in #1, cv/a, line 7
          was: {was}
          now: {now}

      """
    expect edit_of("Raised £250", "Raised £250, then £900") == ("+1 -0 lines", "None.\n")
  })
}

test "a figure that either draft wrapped hasn't changed" with scenarios {
  on_machine(() => {
    wrapped = each("Raised £250,\n000 in all", "Raised £250\n\n,000 in all")
    expect edit_of(wrapped, "Raised £250,000 in all") == no_change
    expect edit_of("Raised £250,000 in all", wrapped) == no_change
  })
}
