// Finds the years in a text.
import ./splitting { Words, split_figures }

// Any other number is more likely a quantity or part of an address.
pub type Year = Int where 1950 <= it <= 2099

pub fn year_of(word: Str) -> Year? {
  if word.size == 4 { Year.of(try word.to_int()) } else { none }
}

// The latest year that the words mention, leaving out any that hasn't come yet.
pub fn latest_year(words: Words, this_year: Int) -> Int? {
  parts = split_figures(words)
  parts.words().filter_map(word => year_of(word)).filter(year => year <= this_year).max()
}
