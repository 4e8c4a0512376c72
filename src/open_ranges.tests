fn start_in(text: Str) -> Int? { latest_start(Wording.of(text)) }

test "an open range is a year followed by present or to present" {
  expect start_in(each("2017-present", "• Baker (Jun 2017 to PRESENT), Leeds", "03/2017 – Present"))
    == 2017
}

test "the latest open range counts, wherever it is" {
  expect start_in("Cook, 2014-present\nCoach 2016-present, chair 2021-present\nBA 2025") == 2021
  expect start_in("Starting soon, 2031-present\nCook, 2014-present") == 2031
}

test "other uses of present aren't open ranges" {
  expect start_in(each("", "present", "to present", "2017 presented", "In 2017 asked to present"))
    is none
  expect start_in(each("1200 present", "5000 present", "BA 2017\nPresent address")) is none
}

fn closings(line: Str, text: Str) -> List<Text> {
  lines_in(Wording.of(line))[0].closings_in(Wording.of(text)).map(closing => closing.words)
}

fn closes(line: Str, text: Str) -> Bool { not closings(line, text).is_empty() }

test "the closing words are those of the whole line, and no more" {
  expect closings("Baker, 2017-present, Leeds", "Head baker\n2017-Mar 2021\nLeeds, UK")
    == [" baker 2017 mar 2021 leeds "]
  expect closings("2017-present", "2017-2021\n2019 rye prize\n2017-2024")
    == [" 2017 2021 ", " 2017 2024 "]
}

test "an end date is a year, perhaps after one word" {
  (from, rest) = (each("Baker, 2017-", "Baker, Jun 2017 to "), each("", ", Leeds"))
  for end in ["2021", "Mar 2021", "03/2021", "août 2031"] {
    expect closes("{from}present{rest}", "{from}{end}{rest}")
  }

  for end in ["present", "", "now", "21", "Mar", "3 Mar 2021", "20210"] {
    expect not closes("{from}present{rest}", "{from}{end}{rest}")
  }
}

test "the line's other words have to be there, however they're laid out" {
  line = "Baker, 2017-present, Leeds"
  expect closes(line, "Ann Lee\n• BAKER\n(2017 – 2021) Leeds.")
  expect closes(line, "Baker, 2017-2018, York\nBaker, 2017-2021, Leeds")
  expect not closes(line, each("Cook, 2017-2021, Leeds", "Baker, 2018-2021, Leeds"))
  expect not closes(line, each("", "Baker, 2017-2021", "Baker, 2017-2021, Leedsville"))
}

test "a range has to be written with the same words in both drafts" {
  expect closes("2018 to present", "2018 to 2021")
  expect not closes("2018 to present", "2018-2021")
}

test "a closed range may be wrapped over several lines" {
  expect closes("2014-present", each("2014-\n2017", "BA 2014\nMA 2016"))
}

test "a line may begin or end with part of a word" {
  line = "Head of manage-\nment, 2017-present, Man-\nchester"
  expect closes(line, "Head of management, 2017-2021, Manchester")
}

test "a draft that still has the line doesn't close it" {
  expect not closes("Baker, 2017-present", "Baker, 2017-2021\nBaker,\n2017-present")
  expect not closes("Baker, 2017-present", "Baker, 2017-2021\n1. Baker\n2. 2017-present")
  expect not closes("Baker, 2017-present", "Baker, 2017-present\n2021 rye prize")
}

test "a line with several open ranges is closed when any of them is" {
  line = "Coach 2016-present, chair 2018-present, at present in York"
  (first, second) = (each("present", "2019"), each("present", "May 2020"))
  expect closes(line, "Coach 2016-{first}, chair 2018-{second}, at present in York")
    == (first != "present" or second != "present")
  expect not closes(line, "Coach 2016-2019, chair 2018-2020, at 2020 in York")
}

test "a line that can be matched in very many ways is still quick" {
  expect not closes("2017-present ".repeat(60) + "end", "2017 ".repeat(200))
}

test "a date that's written with a point still has its year" {
  expect start_in("Baker, 03.2017-present") == 2017
  expect closes(each("Baker, 03.2017-present", "2017-present"), "Baker, 03.2017-04.2021")
  expect not closes("2017-present", "03.2017-2021\n05.2017-present")
}

test "a range's words keep only the digits 0 to 9 apart" {
  expect not closes("Shop 2 5, 2017-present", "Shop 25, 2017-2021")
  expect closes("Shop ٢ ٥, 2017-present", "Shop ٢٥, 2017-2021")
}
