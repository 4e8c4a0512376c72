// Which passages are lost, reworded or still in a tip.
import server/scenarios { run_command }
import ../main { on_machine }
import ./helpers { edit_of, family_tree, passage_sections, put }
import ./texts { master, second, start, team_of }

const promoted =
  master.replace(team_of(5), team_of(9)) + "Clean driving licence\nFirst aider\nSchool governor\n"

// A side branch keeps the team of 5. The other has 9, and then `last_wording` in its place.
fn put_branches(last_wording: Str) {
  put("cv/a", master, "2022-01-10")
  put("cv/s", master + "Fluent in French\n", "2022-02-10")
  put("cv/n", promoted, "2022-03-10")
  put("cv/k", promoted.replace("{team_of(9)}\n", last_wording), "2022-04-10")
}

fn team_reworded(last_in: Str, now: Int) -> Text {
  """
    Only the earlier wordings below.

    EARLIER WORDINGS (a tip says nearly the same)
    Last in {last_in}, cv/n, line 4
        was: {team_of(9)}
        now: {team_of(now)}

    """
}

test "a passage that one branch dropped and another kept isn't called lost" with scenarios {
  on_machine(() => {
    put("old/a", second, "2019-01-01")
    put("old/b", start, "2020-01-01")
    put("old/c", second + "Kept the books\n", "2021-01-01")
    expect run_command("old/a old").stdout.ends_with("""
      LOST PASSAGES (in none of the tips)
      None.

      DROPPED, BUT STILL IN A TIP
      Dropped by #2; still in #3
          Won the county rye prize
          Judged it the next year

      """)
  })
}

test "a line that was only reworded is shown beside its successor" with scenarios {
  on_machine(() => {
    put("old/a", start, "2019-01-01")
    put("old/b", start.replace("Ran", "Led"), "2020-01-01")
    expect run_command("old/a old").stdout.ends_with("""
      LOST PASSAGES (in none of the tips)
      Only the earlier wordings below.

      EARLIER WORDINGS (a tip says nearly the same)
      Last in #1, old/a, line 3
          was: Ran the night shift
          now: Led the night shift

      """)
  })
}

test "a dropped line is lost, even if it's like one that was beside it" with scenarios {
  on_machine(() => {
    expect edit_of("Fluent in French\nFluent in German\n", "Fluent in German\n")
      == ("+0 -1 lines", "Last in #1, cv/a, line 7\n    Fluent in French\n")
  })
}

test "a line that was changed and then cut is lost, though a side branch has its old wording"
    with scenarios {
  on_machine(() => {
    put_branches("")
    expect family_tree("a") == [
      "a ○ #1  earliest  (2022-01-10)",
      "s ├─● #2  from #1, +1 -0 lines  (2022-02-10)",
      "n ○ #3  from #1, +4 -1 lines  (2022-03-10)",
      "k ● #4  from #3, +0 -1 lines  (2022-04-10)",
    ]
    expect passage_sections("a") == "Last in #3, cv/n, line 4\n    {team_of(9)}\n"
  })
}

test "a line that really was changed back is an earlier wording" with scenarios {
  on_machine(() => {
    put_branches("{team_of(5)}\n")
    expect passage_sections("a") == team_reworded("#3", now: 5)
  })
}

test "a side branch's own wording can still be what a cut line became" with scenarios {
  on_machine(() => {
    put_branches("")
    put("cv/r", master.replace(team_of(5), team_of(7)) + "Fluent in German\n", "2022-02-20")
    expect family_tree("a")[2] == "r ├─● #3  from #1, +2 -1 lines  (2022-02-20)"
    expect passage_sections("a") == team_reworded("#4", now: 7)
  })
}
