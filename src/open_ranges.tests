fn start_in(text: Str) -> Int? { latest_start(Wording.of(text)) }

test "an open range is a year followed by present or to present" {
  expect start_in(each("2017-present", "• Baker (Jun 2017 to PRESENT), Leeds", "03/2017 – Present"))
    == 2017
}

test "the latest open range counts, wherever it is" {
  expect start_in("Cook, 2014-present\nCoach 2016-present, chair 2021-present\nBA 2025") == 2021
  expect start_in("Starting soon, 2031-present\nCook, 2014-present") == 2031
}

test "other uses of present aren't open ranges" {
  expect start_in(each("", "present", "to present", "2017 presented", "In 2017 asked to present"))
    is none
  expect start_in(each("1200 present", "5000 present", "BA 2017\nPresent address")) is none
}
