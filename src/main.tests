// These tests run the real main on a simulated machine.
import file_details
import server/scenarios { CommandResult, main_host, run_command, start_command, write_file }
import ./encodings { encoded, with_crlf }
import ./scenarios/helpers { family_tree, put, put_cut_down, put_tailored, refusal }
import ./scenarios/texts {
  for_banks, for_hospitals, master, second, start, summary, team_of, trimmed,
}

const for_cafes = start + "Won the county rye prize\nMakes fine coffee\nWorks weekends\n"
const third = start + "Won the county rye prize\nTrained four apprentices\n"

pub fn on_machine(scene: fn()) { scenarios.run(main, autostart: false, scene) }

fn put_family() {
  put("old/final.txt", start, "2019-03-02")
  put("new/final (1).txt", with_crlf(start), "2024-01-01")
  put("old/cv.txt", second, "2020-04-05")
  put("new/cafe.txt", for_cafes, "2021-05-06")
  put("new/rough.txt", third, "2022-07-08")
  put("new/letter.txt", "Ann Lee, baker\nDear Sir or Madam, please give me the job\n", "2022-07-09")
}

test "the report on a small family" with scenarios {
  on_machine(() => {
    put_family()
    expect run_command("old/cv.txt old new") == CommandResult {
      stdout: """
        Found 4 drafts in 5 files, after searching 6 files.

        FAMILY TREE
        ○ #1  earliest  (2019-03-02)
        │   old/final.txt
        │   new/final (1).txt
        ○ #2  from #1, +2 -0 lines  (2020-04-05)
        │   old/cv.txt
        ├─● #3  from #2, +2 -1 lines  (2021-05-06)
        │     new/cafe.txt
        ● #4  from #2, +1 -1 lines  (2022-07-08)
            new/rough.txt

        BRANCH TIPS
        #3  new/cafe.txt  (2021-05-06)
        #4  new/rough.txt  (2022-07-08)

        LOST PASSAGES (in none of the tips)
        Last in #2, old/cv.txt, line 5
            Judged it the next year

        NEAR MISSES (lower --resemblance to take them in)
        17%  new/letter.txt

        """,
    }
  })
}

test "what can't be read is named, and the exit code is 1" with scenarios {
  on_machine(() => {
    put_family()
    main_host().run_function(() => file_details.chmod("new/rough.txt", 0) catch e { panic("{e}") })
    run = run_command("old/cv.txt old new")
    expect run.exit_code == 1
    expect run.stderr == "draft-tree: couldn't read new/rough.txt: access is denied\n"
    expect run.stdout.contains("1 file or folder couldn't be read, so drafts may be missing.")
  })
}

test "a name can't move the cursor or forge a line" with scenarios {
  on_machine(() => {
    put("old/cv.txt", start, "2019-03-02")
    put("old/a\n\u{1b}[2J", start, "2019-03-03")
    expect run_command("old/cv.txt old").stdout.contains(`old/a\u{a}\u{1b}[2J`)
  })
}

test "a reader that goes away ends the tool with 141" with scenarios {
  on_machine(() => {
    put_family()
    process = start_command("old/cv.txt old")
    process.close_output()
    expect process.wait_for_exit(1m) == 141
  })
}

// One draft, and two files that couldn't be one.
fn put_unusable() {
  write_file("all/cv", "Ann Lee")
  write_file("blank", "---\n")
  write_file("photo", "PNG\u{0}")
}

test "an example or a folder that can't be used is refused" with scenarios {
  on_machine(() => {
    put_unusable()
    expect run_command("nothing all") == refusal("\"./nothing\": no such file or folder")
    expect run_command("all/cv all nowhere") == refusal("\"nowhere\": no such file or folder")
    expect run_command("all/cv blank") == refusal("\"blank\": it isn't a folder")
    for name in ["blank", "photo"] {
      expect run_command("{name} all")
        == refusal("\"./{name}\": the example has to be plain text, with some words in it")
    }

    expect run_command("all/cv").exit_code == 2
    expect run_command("all/cv all -r 0").exit_code == 2
  })
}

test "no passage, near miss or complaint can move the cursor" with scenarios {
  on_machine(() => {
    put("cv/b", second + "Kept \u{1b}[2J bees\n", "2022-01-10")
    put("cv/c", second, "2023-01-10")
    put(
      "cv/near\u{1b}",
      "Ann Lee, baker\nDear Sir or Madam, please give me the job\n",
      "2020-01-01",
    )
    put("cv/shut\u{1b}", second, "2021-01-01")
    main_host().run_function(() => file_details.chmod("cv/shut\u{1b}", 0) catch e { panic("{e}") })
    run = run_command("cv/c cv")
    expect run.stdout.contains(`Kept \u{1b}[2J bees`) and run.stdout.contains(`cv/near\u{1b}`)
    expect run.stderr.contains(`cv/shut\u{1b}`)
    expect not (run.stdout + run.stderr).has('\u{1b}')
  })
}

test "a draft that's still in use is a tip, so what its child dropped isn't lost" with scenarios {
  on_machine(() => {
    put("cv/m", master, "2022-01-10")
    put("cv/b", for_banks, "2022-02-10")
    expect run_command("--tip cv/m --tip cv/b --tip ./cv/m cv/m cv") == CommandResult {
      stdout: """
        Found 2 drafts in 2 files, after searching 2 files.

        FAMILY TREE
        ● #1  earliest  (2022-01-10)
        │   cv/m
        ● #2  from #1, +1 -1 lines  (2022-02-10)
            cv/b

        BRANCH TIPS
        #1  cv/m  (2022-01-10)  still in use
        #2  cv/b  (2022-02-10)  still in use

        LOST PASSAGES (in none of the tips)
        None.

        DROPPED, BUT STILL IN A TIP
        Dropped by #2; still in #1
            {summary}

        """,
    }
  })
}

test "a correction's file is refused if it couldn't be the example" with scenarios {
  on_machine(() => {
    put_unusable()
    option = each("--tip", "--leave-out", "--parent all/cv --child", "--child all/cv --parent")
    for (name, problem) in [
      ("all/./résumé", "no such file or folder"),
      ("all", "it's a folder"),
      ("blank", "it has to be plain text, with some words in it"),
      ("photo", "it has to be plain text, with some words in it"),
    ] {
      expect run_command("all/cv all {option} {name}") == refusal("{name}: {problem}")
    }
  })
}

const letter = "Dear hiring manager\n{team_of(5)}\nDesigned a route cost model\n"

test "the files that were left out are listed last, by path, if they're in the folders"
    with scenarios {
  on_machine(() => {
    put("cv/m", master, "2022-01-10")
    put("cv/near", "Maya Okafor\n{summary}\n", "2022-02-10")
    for path in ["sent/a", "cv/z\u{1b}", "outside"] { put(path, letter, "2023-01-10") }
    put("cv/receipt", "Paid in full", "2023-02-10")
    run = run_command(
      "-r 50 --leave-out outside --leave-out cv/receipt --leave-out sent/a cv/m sent cv"
    )
    expect run.stdout.starts_with("Found 1 draft in 1 file, after searching 5 files.")
    expect run.stdout.ends_with("""
      NEAR MISSES (lower --resemblance to take them in)
      35%  cv/near

      LEFT OUT
      cv/receipt
      cv/z\\u\{1b}
      sent/a

      """)
  })
}

test "the example's text can't be left out, and nor can one that's named as a draft"
    with scenarios {
  on_machine(() => {
    put_tailored()
    expect run_command("--leave-out cv/backup.txt cv/master.txt cv")
      == refusal("can't leave out cv/backup.txt: it has the text of the example, cv/master.txt")
    option = each("--tip", "--parent cv/master.txt --child", "--child cv/master.txt --parent")
    expect run_command("--leave-out ./cv/bank.txt {option} cv/bank.txt cv/master.txt cv")
      == refusal("can't leave out ./cv/bank.txt: a correction makes cv/bank.txt a draft")
  })
}

test "links that can't all hold are refused, with the files at fault" with scenarios {
  on_machine(() => {
    put_tailored()
    (original, backup) = ("cv/master.txt", "cv/backup.txt")
    (bank, hospital) = ("cv/bank.txt", "cv/hospital.txt")
    for (options, message) in [
      (
        "--child {bank} --parent {original} --child {backup} --parent {bank}",
        "a draft can't be its own ancestor: {bank} from {original}, {backup} from {bank}",
      ),
      (
        "--child {bank} --parent {original} --child {backup} --parent {original}",
        "a draft can't be its own ancestor: {backup} from {original}",
      ),
      (
        "--child {hospital} --parent {original} --child {hospital} --parent {bank}",
        "a draft can't have two parents: {hospital} from {original}, {hospital} from {bank}",
      ),
      (
        "--child {bank} --parent {original} --child {hospital}",
        "there's no --parent for {hospital}",
      ),
      ("--parent {bank} --parent {hospital}", "there's no --child for {bank}, {hospital}"),
    ] {
      expect run_command("{options} {original} cv") == refusal(message)
    }
  })
}

test "stating a link again, even through a copy, changes nothing" with scenarios {
  on_machine(() => {
    put_tailored()
    once = "cv/master.txt cv --child cv/hospital.txt --parent cv/master.txt"
    run = run_command("{once} --child cv/hospital.txt --parent cv/{each("master", "backup")}.txt")
    expect run.exit_code == 0 and run == run_command(once)
  })
}

test "copies that were tailored from one master can be made its children" with scenarios {
  on_machine(() => {
    put("cv/m", master, "2022-01-10")
    put("cv/b", for_banks, "2022-02-10")
    put("cv/h", for_hospitals, "2022-03-10")
    expect family_tree("m")[2] == "h ● #3  from #2, +1 -1 lines  (2022-03-10)"

    link = "--child cv/h --parent cv/m"
    expect family_tree("m", link) == [
      "m ○ #1  earliest  (2022-01-10)",
      "b ├─● #2  from #1, +1 -1 lines  (2022-02-10)",
      "h ● #3  from #1 as stated, +1 -1 lines  (2022-03-10)",
    ]
    expect run_command("cv/m cv {link}").stdout.ends_with("""
      BRANCH TIPS
      #2  cv/b  (2022-02-10)
      #3  cv/h  (2022-03-10)

      LOST PASSAGES (in none of the tips)
      Last in #1, cv/m, line 2
          {summary}

      """)
    expect run_command("cv/m cv {link} --tip cv/m").stdout.ends_with("""
      BRANCH TIPS
      #1  cv/m  (2022-01-10)  still in use
      #2  cv/b  (2022-02-10)
      #3  cv/h  (2022-03-10)

      LOST PASSAGES (in none of the tips)
      None.

      DROPPED, BUT STILL IN A TIP
      Dropped by #2, #3; still in #1
          {summary}

      """)
  })
}

test "a chain of stated links gives up the times that are too late" with scenarios {
  on_machine(() => {
    put("cv/m", master, "2022-01-10")
    put("cv/x", trimmed, "2024-05-05")
    put("cv/w", trimmed.replace("BSc Economics, University of Leeds\n", ""), "2023-01-10")
    links = each(
      "--child cv/m --parent cv/x --child cv/x --parent cv/w",
      "--parent cv/w --parent cv/x --child cv/x --child cv/m",
    )
    expect family_tree("m", links) == [
      "w ○ #1  earliest  (2023-01-10 not believed: at odds with a correction)",
      "x ○ #2  from #1 as stated, +1 -0 lines  (2024-05-05 not believed: at odds with a correction)",
      "m ● #3  from #2 as stated, +1 -0 lines  (2022-01-10)",
    ]
    expect run_command("cv/m cv {links}").stdout.ends_with("(in none of the tips)\nNone.\n")
  })
}

test "a stated link outweighs an open range" with scenarios {
  on_machine(() => {
    put("cv/m", master, "2022-01-10")
    put("cv/o", master.replace("2017-2021", "2017-present"), "2024-05-05")
    expect family_tree("m") == [
      "o ○ #1  earliest  (2024-05-05 not believed: at odds with the wording)",
      "m ● #2  from #1, +1 -1 lines  (2022-01-10)",
    ]
    expect family_tree("m", "--child cv/o --parent cv/m")
      == ["m ○ #1  earliest  (2022-01-10)", "o ● #2  from #1 as stated, +1 -1 lines  (2024-05-05)"]
  })
}

test "a stated link is marked even if no line changed" with scenarios {
  on_machine(() => {
    put("cv/m", master, "2022-01-10")
    put("cv/u", master.upper_ascii(), "2023-01-10")
    expect family_tree("m", "--child cv/u --parent cv/m")[1]
      == "u ● #2  from #1 as stated, only rearranged or reformatted  (2023-01-10)"
  })
}

test "a letter can be left out, and a draft that's unlike the example taken in" with scenarios {
  on_machine(() => {
    first = "Maya Okafor\nBarista at Cafe Uno on weekends\n"
    put("cv/m", master, "2022-01-10")
    put("cv/l", letter, "2023-01-10")
    put("cv/l2", encoded(letter, :utf16_le), "2023-01-10")
    put("cv/s", first, "2014-05-01")
    put("cv/s2", encoded(first, :utf16_le), "2014-05-01")
    uncorrected = run_command("cv/m cv").stdout
    tree = uncorrected.cut_text("BRANCH TIPS").0
    expect tree.contains("cv/l") and not tree.contains("cv/s")

    expect run_command("--leave-out cv/l2 --child cv/m --parent cv/s cv/m cv") == CommandResult {
      stdout: """
        Found 2 drafts in 3 files, after searching 5 files.

        FAMILY TREE
        ○ #1  earliest  (2014-05-01)
        │   cv/s
        │   cv/s2
        ● #2  from #1 as stated, +5 -1 lines  (2022-01-10)
            cv/m

        BRANCH TIPS
        #2  cv/m  (2022-01-10)

        LOST PASSAGES (in none of the tips)
        Last in #1, cv/s, line 2
            Barista at Cafe Uno on weekends

        LEFT OUT
        cv/l
        cv/l2

        """,
    }
  })
}

test "a saved report can't be named as a draft" with scenarios {
  on_machine(() => {
    put("cv/survey.txt", put_cut_down().replace("\n", each("\n", "\r\n")), "2023-01-10")
    role = each("", "cv/a --tip", "cv/a --parent cv/a --child", "cv/a --child cv/a --parent")
    expect run_command("{role} cv/survey.txt cv")
      == refusal("cv/survey.txt: it's a saved report, and not a draft")
  })
}
