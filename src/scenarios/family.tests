// Which draft came from which, and how it's said to differ.
import server/scenarios { run_command }
import ../main { on_machine }
import ./helpers { family_tree, put }
import ./texts { second, senior, start }

test "a draft that really was trimmed later is still a tip" with scenarios {
  on_machine(() => {
    put("cv/d", senior + "Cloud certificate, 2022\n", "2023-01-10")
    put("cv/c", senior, "2023-02-10")
    expect family_tree()
      == ["d ○ #1  earliest  (2023-01-10)", "c ● #2  from #1, +0 -1 lines  (2023-02-10)"]
    expect run_command("cv/c cv").stdout.ends_with("""
      LOST PASSAGES (in none of the tips)
      Last in #1, cv/d, line 9
          Cloud certificate, 2022

      """)
  })
}

test "a draft that was trimmed to one page is a tip, and what it cut is lost" with scenarios {
  on_machine(() => {
    put("cv/b", senior, "2022-01-10")
    put("cv/c", senior.lines()[..4].join("\n"), "2023-01-10")
    expect family_tree()
      == ["b ○ #1  earliest  (2022-01-10)", "c ● #2  from #1, +0 -4 lines  (2023-01-10)"]
    expect run_command("cv/c cv").stdout.ends_with("""
      LOST PASSAGES (in none of the tips)
      Last in #1, cv/b, line 5
          Designed a route cost model
          Junior Analyst, Northgate Retail, 2014-2017
          Built weekly sales reports for 40 stores
          BSc Economics, University of Leeds

      """)
  })
}

test "a copy that was only tailored is a side branch" with scenarios {
  on_machine(() => {
    put("cv/a", senior + "Open to any role\n", "2022-01-10")
    put("cv/b", senior + "Keen to join Acme\n", "2022-06-10")
    put("cv/c", senior + "Open to any role\nCloud certificate\n", "2023-01-10")
    expect family_tree() == [
      "a ○ #1  earliest  (2022-01-10)",
      "b ├─● #2  from #1, +1 -1 lines  (2022-06-10)",
      "c ● #3  from #1, +1 -0 lines  (2023-01-10)",
    ]
    expect run_command("cv/c cv").stdout.ends_with("""
      LOST PASSAGES (in none of the tips)
      None.

      DROPPED, BUT STILL IN A TIP
      Dropped by #2; still in #3
          Open to any role

      """)
  })
}

test "without times, the years that have come set the direction" with scenarios {
  on_machine(() => {
    put("cv/b", second + "Licensed until 2099\n", "1980-01-01")
    put("cv/c", start + "Prize, 2020\n", "1980-01-01")
    expect family_tree()[0].starts_with("b ○ #1  earliest")
  })
}

test "a draft that lists another skill wasn't only rearranged" with scenarios {
  on_machine(() => {
    put("cv/b", senior + "Skills\nExcel\n", "2022-01-10")
    put("cv/c", senior + "Skills\nExcel\nLogistics\n", "2023-01-10")
    expect family_tree()[1] == "c ● #2  from #1, differs only in what it repeats  (2023-01-10)"
  })
}
