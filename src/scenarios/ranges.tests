// What an open range says about a draft's time and its place in the tree.
import server/scenarios { CommandResult, run_command }
import ../main { on_machine }
import ./helpers { family_tree, passage_sections, put }
import ./texts { analyst, junior, master, senior, with_dates_apart }

const coaching = with_dates_apart(master) + "Netball coach\n2017-present\n"

test "a time from before an open range began isn't believed" with scenarios {
  on_machine(() => {
    put("cv/b", analyst, "2018-06-01")
    put("cv/c", senior, "2001-01-01")
    expect family_tree() == [
      "b ○ #1  earliest  (2018-06-01)",
      "c ● #2  from #1, +3 -1 lines  (2001-01-01 not believed: at odds with the wording)",
    ]
  })
}

test "a time from before an open range began casts no doubt on the others" with scenarios {
  on_machine(() => {
    put("cv/a", junior, "2015-03-01")
    put("cv/b", analyst, "2018-06-01")
    put("cv/c", senior, "2016-01-01")
    expect family_tree() == [
      "a ○ #1  earliest  (2015-03-01)",
      "b ○ #2  from #1, +3 -1 lines  (2018-06-01)",
      "c ● #3  from #2, +3 -1 lines  (2016-01-01 not believed: at odds with the wording)",
    ]
  })
}

test "a time from the year in which an open range began is believed" with scenarios {
  on_machine(() => {
    put("cv/b", analyst, "2018-06-01")
    put("cv/c", senior, "2021-01-02")
    expect family_tree()
      == ["b ○ #1  earliest  (2018-06-01)", "c ● #2  from #1, +3 -1 lines  (2021-01-02)"]
  })
}

test "an old draft that was downloaded again isn't taken for the latest" with scenarios {
  on_machine(() => {
    put("cv/a", junior, "2015-03-01")
    put("cv/b", analyst, "2024-05-05")
    put("cv/c", senior, "2023-01-10")
    expect run_command("cv/c cv") == CommandResult {
      stdout: """
        Found 3 drafts in 3 files, after searching 3 files.

        FAMILY TREE
        ○ #1  earliest  (2015-03-01)
        │   cv/a
        ○ #2  from #1, +3 -1 lines  (2024-05-05 not believed: at odds with the wording)
        │   cv/b
        ● #3  from #2, +3 -1 lines  (2023-01-10)
            cv/c

        BRANCH TIPS
        #3  cv/c  (2023-01-10)

        LOST PASSAGES (in none of the tips)
        Only the earlier wordings below.

        EARLIER WORDINGS (a tip says nearly the same)
        Last in #2, cv/b, line 2
            was: Data Analyst, Harbour Logistics, 2017-present
            now: Data Analyst, Harbour Logistics, 2017-2021
        Last in #1, cv/a, line 2
            was: Junior Analyst, Northgate Retail, 2014-present
            now: Junior Analyst, Northgate Retail, 2014-2017

        """,
    }
  })
}

test "a draft that closes a range comes after the one that left it open" with scenarios {
  on_machine(() => {
    (open, closed) =
      each(("2017-present", "2017-2021"), ("Jun 2017 to Present", "Jun 2017 to Mar 2021"))
    put("cv/b", analyst.replace("2017-present", open), "2024-05-05")
    put("cv/c", senior.replace("2017-2021", closed), "2023-01-10")
    expect family_tree() == [
      "b ○ #1  earliest  (2024-05-05 not believed: at odds with the wording)",
      "c ● #2  from #1, +3 -1 lines  (2023-01-10)",
    ]
  })
}

test "two drafts that close each other's ranges are left to their times" with scenarios {
  on_machine(() => {
    put("cv/b", analyst + "Netball coach, 2016-2018\n", "2024-05-05")
    put("cv/c", senior + "Netball coach, 2016-present\n", "2023-01-10")
    expect family_tree()
      == ["c ○ #1  earliest  (2023-01-10)", "b ● #2  from #1, +2 -4 lines  (2024-05-05)"]
  })
}

test "a range is closed even if its dates are written with points" with scenarios {
  on_machine(() => {
    put("cv/a", master.replace("2017-2021", "03.2017-present"), "2024-05-05")
    put("cv/b", master.replace("2017-2021", "03.2017-04.2021"), "2022-02-10")
    expect family_tree("a") == [
      "a ○ #1  earliest  (2024-05-05 not believed: at odds with the wording)",
      "b ● #2  from #1, +1 -1 lines  (2022-02-10)",
    ]
    expect passage_sections("a").ends_with("""
      Last in #1, cv/a, line 3
          was: Data Analyst, Harbour Logistics, 03.2017-present
          now: Data Analyst, Harbour Logistics, 03.2017-04.2021

      """)
  })
}

test "a range is closed across a dash, but not across a numbered bullet" with scenarios {
  on_machine(() => {
    job = "Data Analyst, Harbour Logistics"
    put("cv/a", master.replace("2017-2021", "2017-present"), "2024-05-05")
    put("cv/b", master.replace("{job}, ", "- {job}\n- "), "2022-02-10")
    expect family_tree("a") == [
      "a ○ #1  earliest  (2024-05-05 not believed: at odds with the wording)",
      "b ● #2  from #1, +1 -1 lines  (2022-02-10)",
    ]

    put("cv/b", master.replace("{job}, ", "1. {job}\n2. "), "2022-02-10")
    expect family_tree("a")
      == ["b ○ #1  earliest  (2022-02-10)", "a ● #2  from #1, +1 -1 lines  (2024-05-05)"]
    expect passage_sections("a") == "Last in #1, cv/b, line 4\n    2. 2017-2021\n"
  })
}

test "a range is closed whether or not the dates are on lines of their own" with scenarios {
  on_machine(() => {
    put("cv/b", each(Text(analyst), with_dates_apart(analyst)), "2024-05-05")
    put("cv/c", each(Text(senior), with_dates_apart(senior)), "2023-01-10")
    tree = family_tree()
    expect tree[0] == "b ○ #1  earliest  (2024-05-05 not believed: at odds with the wording)"
    expect tree[1].starts_with("c ● #2  from #1") and tree[1].ends_with("(2023-01-10)")
  })
}

test "a range on its own line isn't closed by another that its draft has" with scenarios {
  on_machine(() => {
    put("cv/b", with_dates_apart(senior), "2022-01-10")
    put("cv/c", with_dates_apart(senior + "Netball coach, 2014-present\n"), "2023-01-10")
    expect family_tree()
      == ["b ○ #1  earliest  (2022-01-10)", "c ● #2  from #1, +2 -0 lines  (2023-01-10)"]
  })
}

test "a new role isn't ended by the dates of a job that both drafts have" with scenarios {
  on_machine(() => {
    put("cv/a", with_dates_apart(master), "2022-01-10")
    put("cv/b", coaching, "2023-01-10")
    expect family_tree("a")
      == ["a ○ #1  earliest  (2022-01-10)", "b ● #2  from #1, +2 -0 lines  (2023-01-10)"]
    expect passage_sections("a") == "None.\n"
  })
}

test "a role is still ended by an end date that its draft doesn't have" with scenarios {
  on_machine(() => {
    put("cv/a", with_dates_apart(master), "2022-01-10")
    put("cv/b", coaching, "2025-05-05")
    put("cv/c", coaching.replace("2017-present", "2017-2024"), "2024-06-01")
    expect family_tree("a") == [
      "a ○ #1  earliest  (2022-01-10)",
      "b ○ #2  from #1, +2 -0 lines  (2025-05-05 not believed: at odds with the wording)",
      "c ● #3  from #2, +1 -1 lines  (2024-06-01)",
    ]
  })
}

test "a range on its own line is still closed in a draft with no other job" with scenarios {
  on_machine(() => {
    put("cv/a", with_dates_apart(master), "2022-01-10")
    put("cv/o", with_dates_apart(master.replace("2017-2021", "2017-present")), "2024-05-05")
    expect family_tree("a") == [
      "o ○ #1  earliest  (2024-05-05 not believed: at odds with the wording)",
      "a ● #2  from #1, +1 -1 lines  (2022-01-10)",
    ]
  })
}
