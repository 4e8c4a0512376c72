// Which files are taken for drafts.
import server/scenarios { CommandResult, run_command }
import ../encodings { encoded, with_crlf }
import ../main { on_machine }
import ./helpers { put, put_cut_down }
import ./texts { senior, team_of }

test "a draft shares 30% of the example's wording, unless the option says otherwise"
    with scenarios {
  on_machine(() => {
    for shared in [100, 30, 29] {
      words = List.filled_by(100, at => if at < shared { "w{at}" } else { "x{shared}y{at}" })
      put("cv/{shared}", words.join(" "), "2022-01-10")
    }

    for (option, count) in [
      ("", "2 drafts"),
      ("-r 29", "3 drafts"),
      ("--resemblance 31", "1 draft"),
    ] {
      expect run_command("cv/100 cv {option}").stdout.starts_with("Found {count} ")
    }
  })
}

test "a copy in Windows-1252 is merged, even with punctuation after an accent" with scenarios {
  on_machine(() => {
    put("cv/b", concat([senior, "JOS", [0xc9, 0x92], "S CAF", [0xc9]]), "2022-01-10")
    put("cv/c", senior + "JOSÉ’S CAFÉ", "2023-01-10")
    expect run_command("cv/c cv").stdout.starts_with("Found 1 draft in 2 files")
  })
}

test "a report that's saved among the drafts isn't one" with scenarios {
  on_machine(() => {
    first = put_cut_down()
    expect first.ends_with("""
      Last in #1, cv/a, line 3
          Data Analyst, Harbour Logistics, 2017-2021
          {team_of(5)}
          Designed a route cost model

      """)

    put("cv/survey", each(copy first.bytes, encoded(with_crlf(first), :utf16_le)), "2023-01-10")
    next = first.replace("after searching 2 files", "after searching 3 files")
    expect run_command("cv/a cv") == CommandResult { stdout: next }
    expect run_command("cv/a cv --resemblance 70").stdout.ends_with("take them in)\n48%  cv/b\n")
    expect run_command("cv/a cv --leave-out cv/survey")
      == CommandResult { stdout: "{next}\nLEFT OUT\ncv/survey\n" }
  })
}
