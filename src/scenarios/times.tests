// Which file times are believed.
import file_details
import system
import server/scenarios { CommandResult, main_host, run_command, write_file }
import ../encodings { encoded }
import ../main { on_machine }
import ./helpers { family_tree, passage_sections, put, put_monthly }
import ./texts {
  for_banks, for_hospitals, master, second, senior, start, summary, team_of, trimmed,
}

// Four copies of the trimmed draft and some unrelated files, all with the same time.
fn put_copies(unrelated: Size) {
  put("cv/a", master, "2022-01-10")
  for name in ["t1", "t2", "t3"] { put("cv/{name}", trimmed, "2023-01-10") }
  put("cv/t4", encoded(trimmed, :utf16_le), "2023-01-10")
  for at in 0..unrelated { put("cv/receipt{at}", "Paid {at} pounds", "2023-01-10") }
}

test "a time that isn't believed is shown with the reason" with scenarios {
  on_machine(() => {
    put("old/a", second, "1980-01-01")
    put("old/b", start, "2099-01-01")
    run = run_command("old/a old")
    lines = run.stdout.lines()
    expect lines[3] == "○ #1  earliest  (2099-01-01 not believed: in the future)"
    expect lines[5] == "● #2  from #1, +2 -0 lines  (1980-01-01 not believed: too long ago)"
  })
}

test "any time that a disk can store is reported" with scenarios {
  on_machine(() => {
    write_file("old/a", start)
    modified = system.FileTime.from_seconds(each(-(1 << 62), -1, 1 << 38, 1 << 62))
    main_host().run_function(() => {
      file_details.set_times("old/a", modified, modified) catch e { panic("{e}") }
    })

    run = run_command("old/a old")
    expect run.exit_code == 0 and run.stdout.contains("not believed")
  })
}

test "a time is judged in the zone that it's shown in" with scenarios {
  on_machine(() => {
    put("cv/c", senior, "2020-12-31")
    expect run_command("TZ=NZDT-13 cv/c cv").stdout.contains("(2021-01-01)")
    expect run_command("TZ=UTC0 cv/c cv").stdout.contains("(2020-12-31 not believed")
  })
}

test "a draft's own copies don't make it a bulk copy" with scenarios {
  on_machine(() => {
    put_copies(unrelated: 2)
    expect run_command("cv/a cv") == CommandResult {
      stdout: """
        Found 2 drafts in 5 files, after searching 7 files.

        FAMILY TREE
        ○ #1  earliest  (2022-01-10)
        │   cv/a
        ● #2  from #1, +0 -1 lines  (2023-01-10)
            cv/t1
            cv/t2
            cv/t3
            cv/t4

        BRANCH TIPS
        #2  cv/t1  (2023-01-10)

        LOST PASSAGES (in none of the tips)
        Last in #1, cv/a, line 5
            Designed a route cost model

        """,
    }
  })
}

test "three unrelated files beside a draft's copies still mark a bulk copy" with scenarios {
  on_machine(() => {
    put_copies(unrelated: 3)
    run = run_command("cv/a cv")
    expect run.stdout.contains("(2023-01-10 not believed: stamped along with other files)")
  })
}

test "saved reports count toward a bulk copy" with scenarios {
  on_machine(() => {
    put_monthly([master, master + "First aider\n"])
    report = run_command("cv/a cv").stdout
    for name in ["r1", "r2"] { put("cv/{name}", report, "2022-02-10") }
    expect family_tree("a")[1] == "b ● #2  from #1, +1 -0 lines  (2022-02-10)"

    put("cv/r3", report, "2022-02-10")
    next = run_command("cv/a cv").stdout
    expect next.starts_with("Found 2 drafts in 2 files, after searching 5 files.")
    expect next.contains("cv/b  (2022-02-10 not believed: stamped along with other files)")
  })
}

test "a time that whole lines contradict is outvoted" with scenarios {
  on_machine(() => {
    put_monthly(["", "Chess\n", "Chess\nGolf\n", "Chess\nGolf\nJudo\n"].map(more => master + more))
    put("cv/b", master + "Chess\n", "2024-05-05")
    expect family_tree("a") == [
      "a ○ #1  earliest  (2022-01-10)",
      "b ○ #2  from #1, +1 -0 lines  (2024-05-05 not believed: at odds with the wording)",
      "c ○ #3  from #2, +1 -0 lines  (2022-03-10)",
      "d ● #4  from #3, +1 -0 lines  (2022-04-10)",
    ]
  })
}

test "a draft that's as close to a newer one as to an older casts no doubt on a time"
    with scenarios {
  on_machine(() => {
    aider = for_banks + "First aider\n"
    put_monthly([master, aider, aider + "Fluent in French\n", for_hospitals])
    put("cv/a", master, "2021-01-10")
    expect family_tree("a") == [
      "a ○ #1  earliest  (2021-01-10)",
      "d ├─● #2  from #1, +1 -1 lines  (2022-04-10)",
      "b ○ #3  from #1, +2 -1 lines  (2022-02-10)",
      "c ● #4  from #3, +1 -0 lines  (2022-03-10)",
    ]
    expect passage_sections("a") == "Last in #1, cv/a, line 2\n    {summary}\n"
  })
}

test "a newer draft that only adds a blank line doesn't take its parent's place" with scenarios {
  on_machine(() => {
    aider = master + "First aider\n"
    put_monthly([master, aider, aider + "Fluent in French\n", master + "\n"])
    put("cv/a", master, "2021-01-10")
    expect family_tree("a") == [
      "a ○ #1  earliest  (2021-01-10)",
      "d ├─● #2  from #1, only rearranged or reformatted  (2022-04-10)",
      "b ○ #3  from #1, +1 -0 lines  (2022-02-10)",
      "c ● #4  from #3, +1 -0 lines  (2022-03-10)",
    ]
    expect passage_sections("a") == "None.\n"
  })
}

test "a tie between two branches doesn't turn the family upside down" with scenarios {
  on_machine(() => {
    driver = master.replace(team_of(5), team_of(9)) + "Clean driving licence\nFirst aider\n"
    put_monthly([
      master,
      master + "Fluent in French\n",
      driver,
      driver.replace("{team_of(9)}\n", ""),
      master.replace(team_of(5), team_of(7)),
    ])
    expect family_tree("a") == [
      "a ○ #1  earliest  (2022-01-10)",
      "b ├─● #2  from #1, +1 -0 lines  (2022-02-10)",
      "e ├─● #3  from #1, +1 -1 lines  (2022-05-10)",
      "c ○ #4  from #1, +3 -1 lines  (2022-03-10)",
      "d ● #5  from #4, +0 -1 lines  (2022-04-10)",
    ]
  })
}
