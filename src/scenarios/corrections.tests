// What --tip, --child, --parent and --leave-out do to the report.
import server/scenarios { CommandResult, run_command }
import ../encodings { encoded }
import ../main { on_machine }
import ./helpers { family_tree, put, put_tailored }
import ./texts { for_banks, for_hospitals, master, summary, team_of, trimmed }

const letter = "Dear hiring manager\n{team_of(5)}\nDesigned a route cost model\n"

test "a draft that's still in use is a tip, so what its child dropped isn't lost" with scenarios {
  on_machine(() => {
    put("cv/m", master, "2022-01-10")
    put("cv/b", for_banks, "2022-02-10")
    expect run_command("--tip cv/m --tip cv/b --tip ./cv/m cv/m cv") == CommandResult {
      stdout: """
        Found 2 drafts in 2 files, after searching 2 files.

        FAMILY TREE
        ● #1  earliest  (2022-01-10)
        │   cv/m
        ● #2  from #1, +1 -1 lines  (2022-02-10)
            cv/b

        BRANCH TIPS
        #1  cv/m  (2022-01-10)  still in use
        #2  cv/b  (2022-02-10)  still in use

        LOST PASSAGES (in none of the tips)
        None.

        DROPPED, BUT STILL IN A TIP
        Dropped by #2; still in #1
            {summary}

        """,
    }
  })
}

test "copies that were tailored from one master can be made its children" with scenarios {
  on_machine(() => {
    put("cv/m", master, "2022-01-10")
    put("cv/b", for_banks, "2022-02-10")
    put("cv/h", for_hospitals, "2022-03-10")
    expect family_tree("m")[2] == "h ● #3  from #2, +1 -1 lines  (2022-03-10)"

    link = "--child cv/h --parent cv/m"
    expect family_tree("m", link) == [
      "m ○ #1  earliest  (2022-01-10)",
      "b ├─● #2  from #1, +1 -1 lines  (2022-02-10)",
      "h ● #3  from #1 as stated, +1 -1 lines  (2022-03-10)",
    ]
    expect run_command("cv/m cv {link}").stdout.ends_with("""
      BRANCH TIPS
      #2  cv/b  (2022-02-10)
      #3  cv/h  (2022-03-10)

      LOST PASSAGES (in none of the tips)
      Last in #1, cv/m, line 2
          {summary}

      """)
    expect run_command("cv/m cv {link} --tip cv/m").stdout.ends_with("""
      BRANCH TIPS
      #1  cv/m  (2022-01-10)  still in use
      #2  cv/b  (2022-02-10)
      #3  cv/h  (2022-03-10)

      LOST PASSAGES (in none of the tips)
      None.

      DROPPED, BUT STILL IN A TIP
      Dropped by #2, #3; still in #1
          {summary}

      """)
  })
}

test "a chain of stated links gives up the times that are too late" with scenarios {
  on_machine(() => {
    put("cv/m", master, "2022-01-10")
    put("cv/x", trimmed, "2024-05-05")
    put("cv/w", trimmed.replace("BSc Economics, University of Leeds\n", ""), "2023-01-10")
    links = each(
      "--child cv/m --parent cv/x --child cv/x --parent cv/w",
      "--parent cv/w --parent cv/x --child cv/x --child cv/m",
    )
    expect family_tree("m", links) == [
      "w ○ #1  earliest  (2023-01-10 not believed: at odds with a correction)",
      "x ○ #2  from #1 as stated, +1 -0 lines  (2024-05-05 not believed: at odds with a correction)",
      "m ● #3  from #2 as stated, +1 -0 lines  (2022-01-10)",
    ]
    expect run_command("cv/m cv {links}").stdout.ends_with("(in none of the tips)\nNone.\n")
  })
}

test "a stated link outweighs an open range" with scenarios {
  on_machine(() => {
    put("cv/m", master, "2022-01-10")
    put("cv/o", master.replace("2017-2021", "2017-present"), "2024-05-05")
    expect family_tree("m") == [
      "o ○ #1  earliest  (2024-05-05 not believed: at odds with the wording)",
      "m ● #2  from #1, +1 -1 lines  (2022-01-10)",
    ]
    expect family_tree("m", "--child cv/o --parent cv/m")
      == ["m ○ #1  earliest  (2022-01-10)", "o ● #2  from #1 as stated, +1 -1 lines  (2024-05-05)"]
  })
}

test "a stated link is marked even if no line changed" with scenarios {
  on_machine(() => {
    put("cv/m", master, "2022-01-10")
    put("cv/u", master.upper_ascii(), "2023-01-10")
    expect family_tree("m", "--child cv/u --parent cv/m")[1]
      == "u ● #2  from #1 as stated, only rearranged or reformatted  (2023-01-10)"
  })
}

test "stating a link again, even through a copy, changes nothing" with scenarios {
  on_machine(() => {
    put_tailored()
    once = "cv/master.txt cv --child cv/hospital.txt --parent cv/master.txt"
    run = run_command("{once} --child cv/hospital.txt --parent cv/{each("master", "backup")}.txt")
    expect run.exit_code == 0 and run == run_command(once)
  })
}

test "the files that were left out are listed last, by path, if they're in the folders"
    with scenarios {
  on_machine(() => {
    put("cv/m", master, "2022-01-10")
    put("cv/near", "Maya Okafor\n{summary}\n", "2022-02-10")
    for path in ["sent/a", "cv/z\u{1b}", "outside"] { put(path, letter, "2023-01-10") }
    put("cv/receipt", "Paid in full", "2023-02-10")
    run = run_command(
      "-r 50 --leave-out outside --leave-out cv/receipt --leave-out sent/a cv/m sent cv"
    )
    expect run.stdout.starts_with("Found 1 draft in 1 file, after searching 5 files.")
    expect run.stdout.ends_with("""
      NEAR MISSES (lower --resemblance to take them in)
      35%  cv/near

      LEFT OUT
      cv/receipt
      cv/z\\u\{1b}
      sent/a

      """)
  })
}

test "a letter can be left out, and a draft that's unlike the example taken in" with scenarios {
  on_machine(() => {
    first = "Maya Okafor\nBarista at Cafe Uno on weekends\n"
    put("cv/m", master, "2022-01-10")
    put("cv/l", letter, "2023-01-10")
    put("cv/l2", encoded(letter, :utf16_le), "2023-01-10")
    put("cv/s", first, "2014-05-01")
    put("cv/s2", encoded(first, :utf16_le), "2014-05-01")
    uncorrected = run_command("cv/m cv").stdout
    tree = uncorrected.cut_text("BRANCH TIPS").0
    expect tree.contains("cv/l") and not tree.contains("cv/s")

    expect run_command("--leave-out cv/l2 --child cv/m --parent cv/s cv/m cv") == CommandResult {
      stdout: """
        Found 2 drafts in 3 files, after searching 5 files.

        FAMILY TREE
        ○ #1  earliest  (2014-05-01)
        │   cv/s
        │   cv/s2
        ● #2  from #1 as stated, +5 -1 lines  (2022-01-10)
            cv/m

        BRANCH TIPS
        #2  cv/m  (2022-01-10)

        LOST PASSAGES (in none of the tips)
        Last in #1, cv/s, line 2
            Barista at Cafe Uno on weekends

        LEFT OUT
        cv/l
        cv/l2

        """,
    }
  })
}
