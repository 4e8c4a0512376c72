// These tests run the real main on a simulated machine, and check what it prints and how it exits.
// Those in scenarios/ do the same, with a file for each group of rules.
import file_details
import server/scenarios { CommandResult, main_host, run_command, start_command }
import ./encodings { with_crlf }
import ./scenarios/helpers { put }
import ./scenarios/texts { second, start }

const for_cafes = start + "Won the county rye prize\nMakes fine coffee\nWorks weekends\n"
const third = start + "Won the county rye prize\nTrained four apprentices\n"

pub fn on_machine(scene: fn()) { scenarios.run(main, autostart: false, scene) }

fn put_family() {
  put("old/final.txt", start, "2019-03-02")
  put("new/final (1).txt", with_crlf(start), "2024-01-01")
  put("old/cv.txt", second, "2020-04-05")
  put("new/cafe.txt", for_cafes, "2021-05-06")
  put("new/rough.txt", third, "2022-07-08")
  put("new/letter.txt", "Ann Lee, baker\nDear Sir or Madam, please give me the job\n", "2022-07-09")
}

test "the report on a small family" with scenarios {
  on_machine(() => {
    put_family()
    expect run_command("old/cv.txt old new") == CommandResult {
      stdout: """
        Found 4 drafts in 5 files, after searching 6 files.

        FAMILY TREE
        ○ #1  earliest  (2019-03-02)
        │   old/final.txt
        │   new/final (1).txt
        ○ #2  from #1, +2 -0 lines  (2020-04-05)
        │   old/cv.txt
        ├─● #3  from #2, +2 -1 lines  (2021-05-06)
        │     new/cafe.txt
        ● #4  from #2, +1 -1 lines  (2022-07-08)
            new/rough.txt

        BRANCH TIPS
        #3  new/cafe.txt  (2021-05-06)
        #4  new/rough.txt  (2022-07-08)

        LOST PASSAGES (in none of the tips)
        Last in #2, old/cv.txt, line 5
            Judged it the next year

        NEAR MISSES (lower --resemblance to take them in)
        17%  new/letter.txt

        """,
    }
  })
}

test "what can't be read is named, and the exit code is 1" with scenarios {
  on_machine(() => {
    put_family()
    main_host().run_function(() => file_details.chmod("new/rough.txt", 0) catch e { panic("{e}") })
    run = run_command("old/cv.txt old new")
    expect run.exit_code == 1
    expect run.stderr == "draft-tree: couldn't read new/rough.txt: access is denied\n"
    expect run.stdout.contains("1 file or folder couldn't be read, so drafts may be missing.")
  })
}

test "a reader that goes away ends the tool with 141" with scenarios {
  on_machine(() => {
    put_family()
    process = start_command("old/cv.txt old")
    process.close_output()
    expect process.wait_for_exit(1m) == 141
  })
}

test "a name can't move the cursor or forge a line" with scenarios {
  on_machine(() => {
    put("old/cv.txt", start, "2019-03-02")
    put("old/a\n\u{1b}[2J", start, "2019-03-03")
    expect run_command("old/cv.txt old").stdout.contains(`old/a\u{a}\u{1b}[2J`)
  })
}

test "no passage, near miss or complaint can move the cursor" with scenarios {
  on_machine(() => {
    put("cv/b", second + "Kept \u{1b}[2J bees\n", "2022-01-10")
    put("cv/c", second, "2023-01-10")
    put(
      "cv/near\u{1b}",
      "Ann Lee, baker\nDear Sir or Madam, please give me the job\n",
      "2020-01-01",
    )
    put("cv/shut\u{1b}", second, "2021-01-01")
    main_host().run_function(() => file_details.chmod("cv/shut\u{1b}", 0) catch e { panic("{e}") })
    run = run_command("cv/c cv")
    expect run.stdout.contains(`Kept \u{1b}[2J bees`) and run.stdout.contains(`cv/near\u{1b}`)
    expect run.stderr.contains(`cv/shut\u{1b}`)
    expect not (run.stdout + run.stderr).has('\u{1b}')
  })
}
