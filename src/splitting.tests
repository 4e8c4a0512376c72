test "case, bullets, punctuation and spacing aren't part of the wording" {
  expect words_of("  * Led a TEAM,\tof five.") == " led a team of five "
  expect words_of("• RE\u{301}SUME\u{301} — o\u{fb03}ce") == " résumé office "
  expect words_of("## C, C++ and C#") == " c c++ and c# "
  expect words_of("在Acme工作") == " 在 acme 工 作 "
}
