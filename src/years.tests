import ./splitting { words_of }

test "the latest year is one that has come" {
  expect latest_year(words_of("2015-2019, BA expected 2031"), 2027) == 2019
  expect latest_year(words_of("03.2015-04.2019"), 2027) == 2019
  expect latest_year(words_of("1200 loaves, $2020k, 02021"), 2027) is none
}
