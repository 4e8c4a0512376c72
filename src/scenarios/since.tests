// Which tips --since names, and which it only counts.
import server/scenarios { run_command }
import ../main { on_machine }
import ./helpers { put, refusal }
import ./texts { master, trimmed }

const hospital_tip = "#3  cv/h  (2023-03-10)"
const trimmed_tip = "#4  cv/t  (2023-04-10)"

// The master is #1, and its three children are the tips #2, #3 and #4.
fn put_three_tips(bank_day: Str = "2022-02-10", hospital_hour: Str = "12") {
  put("cv/m", master, "2022-01-10")
  put("cv/b", master + "Fluent in French\n", bank_day)
  put("cv/h", master + "First aider\n", "2023-03-10", hospital_hour)
  put("cv/t", trimmed, "2023-04-10")
}

// The lines under BRANCH TIPS.
fn branch_tips(options: Str) -> List<Text> {
  run = run_command("{options} cv/m cv")
  expect run.exit_code == 0 and run.stderr == ""
  section = run.stdout.split_text("\n\n").get(2) else panic("no tips")
  section.lines()[1..].map(line => Text(line))
}

// The heading of the line that #4 dropped from the master.
fn dropped_heading(options: Str) -> Text {
  lines = run_command("{options} cv/m cv").stdout.lines().map(line => Text(line))
  expect lines.last() == "    Designed a route cost model"
  lines[lines.size - 2]
}

test "tips from before --since are counted, and one from that day is listed" with scenarios {
  on_machine(() => {
    put_three_tips()
    expect run_command("--since 2022-02-10 cv/m cv") == run_command("cv/m cv")
    expect branch_tips("--since 2023-03-10")
      == [hospital_tip, trimmed_tip, "1 older tip not shown."]
    expect branch_tips("--since 2023-03-11") == [trimmed_tip, "2 older tips not shown."]
    expect branch_tips("--since 2099-01-01") == ["3 older tips not shown."]
  })
}

test "the old tips that have a dropped passage are counted, and not named" with scenarios {
  on_machine(() => {
    put_three_tips()
    expect dropped_heading("") == "Dropped by #4; still in #2, #3"
    expect dropped_heading("--since 2023-03-10") == "Dropped by #4; still in #3 and 1 older tip"
    expect dropped_heading("--since 2023-03-11") == "Dropped by #4; still in 2 older tips"
    expect dropped_heading("--since 2099-01-01") == "Dropped by #4; still in 2 older tips"
    expect dropped_heading("--since 2023-03-10 --tip cv/m")
      == "Dropped by #4; still in #1, #3 and 1 older tip"
  })
}

test "a time that isn't believed is never old, and a later copy doesn't renew a tip"
    with scenarios {
  on_machine(() => {
    put_three_tips(bank_day: "1980-01-01")
    put("cv/h2", master + "First aider\n", "2025-06-01")
    expect branch_tips("--since 2024-01-01")
      == ["#2  cv/b  (1980-01-01 not believed: too long ago)", "2 older tips not shown."]
    expect dropped_heading("--since 2024-01-01") == "Dropped by #4; still in #2 and 1 older tip"
  })
}

test "a tip is old by the date that's shown for it, in local time" with scenarios {
  on_machine(() => {
    put_three_tips(hospital_hour: "02")
    expect branch_tips("TZ=UTC0 --since 2023-03-10")
      == [hospital_tip, trimmed_tip, "1 older tip not shown."]

    new_york = "TZ=EST5EDT,M3.2.0,M11.1.0"
    expect branch_tips(new_york)[1] == "#3  cv/h  (2023-03-09)"
    expect branch_tips("{new_york} --since 2023-03-10") == [trimmed_tip, "2 older tips not shown."]
  })
}

test "a draft that's still in use is never old" with scenarios {
  on_machine(() => {
    put_three_tips()
    expect branch_tips("--since 2023-03-11 --tip cv/m --tip cv/b") == [
      "#1  cv/m  (2022-01-10)  still in use",
      "#2  cv/b  (2022-02-10)  still in use",
      trimmed_tip,
      "1 older tip not shown.",
    ]
  })
}

test "the last --since counts" with scenarios {
  on_machine(() => {
    put_three_tips()
    earlier = each("2020-01-01", "2099-01-01", "soon")
    expect branch_tips("--since {earlier} --since 2023-03-11")
      == [trimmed_tip, "2 older tips not shown."]
  })
}

test "a date in another form, or not on the calendar, is refused" with scenarios {
  on_machine(() => {
    put_three_tips()
    for date in [
      "2023-02-29",
      "10/03/2023",
      "2023-3-10",
      "2023-03-10T12:00:00Z",
      "2023-13-01",
      "20230310",
      "+023-03-10",
      "-yesterday",
    ] {
      expect run_command("--since 2024-02-29 --since {date} cv/m cv")
        == refusal("--since takes a real date, as YYYY-MM-DD, and not \"{date}\" (see --help)")
    }

    expect run_command("--since \u{1b}c cv/m cv").stderr.contains(`"\x1bc"`)
    expect branch_tips("--since 2024-02-29") == ["3 older tips not shown."]
  })
}
