// Finds a phrase in some text, however either is laid out.
import unicode
import ./splitting { SplitLine, Words }

// What looks like a bullet may be a word, as when "40." ends a wrapped sentence, so the words
// include the bullets.
//
// Most searches fail, and matching letter by letter is slow. So `sure_letters` leaves out every
// byte that a match might pass over, in any place. A phrase can only be here if what's left of it
// is a plain substring of those, which is quick to test.
pub type Prose {
  pub readonly words: Words,    // the lines' bullets and words in a row
  bullets: List<(Size, Size)>,  // the offsets of the spaces around each, in order
  figure_breaks: List<Size>,    // the offset of each space where a figure was wrapped
  is_skippable: [Bool; 256],    // the gaps between words, and each byte that a bullet has
  sure_letters: List<u8>,
}
  claim @sure_letters == without(@is_skippable, @words)

// Some words to look for. Where a hyphen broke one over two lines, each half can match part of any
// word.
pub data Phrase { words: Words, starts_after_hyphen: Bool = false, ends_in_hyphen: Bool = false }
  where words != " "

// A line's phrase with its neighbors, which may supply the rest of a word that was wrapped with no
// such hyphen. `first` and `last` are the offsets of the line's outer letters in its own text.
pub data Excerpt { phrase: Phrase, source: Frozen<Prose>, first: Size, last: Size }

// All that differs between one kind of match and another.
//
// - `rejoins_words`: the two texts may divide their words differently, so "Ph.D." is "PhD". Even
//   then, digits stay apart, since 1.5 isn't 15.
// - `knows_all_digits`: that goes for the digits of any script, and not just for 0 to 9.
// - `skips_bullets`: a match may pass over a bullet such as "2." or "o". It can always take one in.
// - `splits_figures`: a match may begin or end at a figure's point, so "03.2017" has "2017".
pub table Rules | rejoins_words: Bool | knows_all_digits: Bool | skips_bullets: Bool
    | splits_figures: Bool {
  line      | true  | true  | true  | false  // whether a draft has a line
  quotation | false | true  | true  | false  // whether a passage or a longer line spells one out
  range     | true  | false | false | true   // whether a draft has the words around a range's dates
}

// Takes the index of each line that carries on a figure from the one before, in order.
pub fn Prose.of(lines: [SplitLine], lines_in_figures: [Size] = []) -> Prose {
  claim result.words.bytes == in_a_row(lines)
  claim every line in lines { result.words.contains(line.words) }
  claim every byte: u8 {
    if result.is_skippable[byte] {
      byte is ' ' | '.' or any line in lines { line.bullet.bytes.has(byte) }
    }
  }

  var words = " ", bullets = List<(Size, Size)>(), is_skippable = [false; 256]
  is_skippable[' '] = true
  is_skippable['.'] = true
  var figure_breaks = List<Size>()
  for index, line in lines {
    if lines_in_figures.get(figure_breaks.size) == index { figure_breaks.push(words.size - 1) }
    if line.bullet != " " {
      bullets.push((words.size - 1, words.size + line.bullet.size - 2))
      for byte in line.bullet.bytes { is_skippable[byte] = true }
    }

    words.add(line.bullet[1..])

    // The line shares its first space with the one before.
    prove appears_at(words.bytes + line.words.bytes[1..], line.words, words.size - 1)
    words.add(line.words[1..])
  }

  Prose { words, bullets, figure_breaks, is_skippable, sure_letters: without(is_skippable, words) }
}

pub fn Prose.of_words(words: Words) -> Prose { Prose.of([SplitLine { bullet: " ", words }]) }

pub spec fn in_a_row(lines: [SplitLine]) -> [u8] {
  [' '] + lines.flat_map(line => line.bullet.bytes[1..] + line.words.bytes[1..])
}

fn without(is_skippable: [Bool; 256], words: [u8]) -> List<u8> {
  words.filter(byte => not is_skippable[byte])
}

// Whether the excerpt appears here in a row, even if a line break or a bullet falls among its
// words. It may begin or end inside a word or a figure, if its neighbors supply the rest.
pub fn Prose.has(self, excerpt: Excerpt, rules: Rules) -> Bool {
  claim if @words.contains(excerpt.phrase.words) { result }
  claim if result {
    @has_verbatim(excerpt.phrase) or @has_letters_of(excerpt.phrase)
  }

  @confirms(@search(excerpt.phrase, rules), excerpt)
}

pub fn Prose.has_without_neighbors(self, phrase: Phrase, rules: Rules) -> Bool {
  @search(phrase, rules) is :whole
}

// The same, but this also tells a proof that the search finishes.
pub spec fn Prose.is_seen_whole(self, phrase: Phrase, rules: Rules) -> Bool {
  @search(phrase, rules) returns _ and @search(phrase, rules) is :whole
}

// What can be said of a phrase without its neighbors, and so holds for every excerpt that has it.
pub type Sighting = whole | partial(List<Match>)

// The slow half of `has`, for a caller that has many excerpts with one phrase.
pub fn Prose.search(self, phrase: Phrase, rules: Rules) -> Sighting {
  if @has_verbatim(phrase) { return :whole }
  if not @has_letters_of(phrase) { return :partial([]) }
  matches = @scan(phrase, rules, 0, @words.size)
  if matches.any(found => found.is_whole()) { :whole } else { :partial(matches) }
}

// Whether the excerpt is here, given the sighting of its phrase.
pub fn Prose.confirms(self, sighting: Sighting, excerpt: Excerpt) -> Bool {
  :partial(matches) = sighting else return true
  matches.any(found => {
    (not found.lacks_start or @completes(found.first, excerpt.source, excerpt.first, backward))
      and (not found.lacks_end or @completes(found.last, excerpt.source, excerpt.last, forward))
  })
}

// Where a phrase's letters were found, by the offsets of the first and the last.
pub data Match {
  first: Size,
  last: Size,
  lacks_start: Bool,  // It begins inside a word, and no hyphen accounts for that.
  lacks_end: Bool,
}

fn Match.is_whole(self) -> Bool { not @lacks_start and not @lacks_end }

// A whole match for the phrase from each place where one begins, in order, even if they overlap.
pub fn Prose.find_all(self, phrase: Phrase, rules: Rules) -> List<Match> {
  var matches = List<Match>(), from = 0
  if not @has_letters_of(phrase) { return matches }
  while @find(phrase, rules, from, @words.size) is some(found) {
    matches.push(found)
    from = found.first + 1
  }

  matches
}

// A whole match for the phrase that begins at this offset, which may be past the end.
pub fn Prose.find_at(self, at: Size, phrase: Phrase, rules: Rules) -> Match? {
  if at < @words.size { @find(phrase, rules, at, at + 1) } else { none }
}

fn Prose.find(self, phrase: Phrase, rules: Rules, from: Size, to: Size) -> Match? {
  @scan(phrase, rules, from, to).first_where(found => found.is_whole())
}

// Takes the offset of a word's last letter, and returns the next word and the offset of its own.
// Each part of a figure counts as a word.
pub fn Prose.word_after(self, last: Size) -> (Str, Size)? {
  rest = @words[last + 2..]
  size = try rest.bytes.find_where(byte => byte is ' ' | '.')
  (rest[..size], last + 1 + size)
}

// The matches that begin at an offset in `from..to`, as far as the first that's whole.
fn Prose.scan(self, phrase: Phrase, rules: Rules, from: Size, to: Size) -> List<Match> {
  var matches = List<Match>()
  own = Prose.of_words(phrase.words)
  var next = from
  while @words.bytes[next..to].find(own.words[1]) is some(skipped) {
    first = next + skipped
    next = first + 1
    for last in @ends_of_match(own, first, rules) {
      found = Match {
        first,
        last,
        lacks_start: not (phrase.starts_after_hyphen or @divides_words(first - 1, rules)),
        lacks_end: not (phrase.ends_in_hyphen or @divides_words(last + 1, rules)),
      }

      matches.push(found)
      if found.is_whole() { return matches }
    }
  }

  matches
}

// Whether it has the phrase byte for byte. A hyphen's end of it needs no space beside it.
fn Prose.has_verbatim(self, phrase: Phrase) -> Bool {
  claim if @words.contains(phrase.words) { result }

  (from, to) = (Int(phrase.starts_after_hyphen), phrase.words.size - Int(phrase.ends_in_hyphen))
  prove appears_at(phrase.words, phrase.words[from..to], from)
  @words.contains(phrase.words[from..to])
}

// Whether it has the phrase's letters in a row, apart from any that its bullets are written with.
fn Prose.has_letters_of(self, phrase: Phrase) -> Bool {
  @sure_letters.contains(without(@is_skippable, phrase.words))
}

fn Prose.is_space(self, at: Int) -> Bool { @words[at] == ' ' }

// The point in a figure doesn't end a word, but it matches any other gap between digits.
fn Prose.is_gap(self, at: Int) -> Bool { @words[at] is ' ' | '.' }

fn Prose.divides_words(self, at: Int, rules: Rules) -> Bool {
  if rules.splits_figures { @is_gap(at) } else { @is_space(at) }
}

// The offset of the last letter of each match for all of `own` that starts at `first`.
fn Prose.ends_of_match(self, own: Prose, first: Size, rules: Rules) -> List<Int> {
  last = own.words.size - 2
  if last == 1 { return [first] }
  var pairs = @advance(own, [Pair { own: 1, other: first }], forward, rules)
  while pairs.first() is some(pair) and pair.own < last {
    pairs = @advance(own, pairs, forward, rules)
  }

  pairs.map(pair => pair.other)
}

// If a match stops inside a word, whether the two texts go on alike until both end one.
fn Prose.completes(self, end: Size, own: Prose, own_end: Size, step: Step) -> Bool {
  if @words[end + step] == '.' and not own.figure_breaks.has(Size(own_end + step)) { return false }

  var pairs = @advance(own, [Pair { own: own_end, other: end }], step, :line)
  while not pairs.is_empty() {
    if pairs.any(pair => own.is_space(pair.own + step) and @is_space(pair.other + step)) {
      return true
    }

    pairs = @advance(own, pairs, step, :line)
  }

  false
}

// The offsets of two letters that match, in a line's own text and in the one that's searched.
data Pair { own: Int, other: Int }

type Step = Int where it == forward or it == backward

const forward = 1
const backward = -1

// Each way to match one more letter.
fn Prose.advance(self, own: Prose, pairs: [Pair], step: Step, rules: Rules) -> List<Pair> {
  var next = List<Pair>()
  for pair in pairs {
    is_divided_alike = own.is_gap(pair.own + step) == @is_gap(pair.other + step)
    if not is_divided_alike and not rules.rejoins_words { continue }
    others = @next_letters(pair.other, step, rules)
    for own_next in own.next_letters(pair.own, step, rules) {
      letter = own.words.get(own_next) else continue
      for other_next in others {
        if @words.get(other_next) != letter { continue }
        if is_divided_alike
            or not (own.is_digit(pair.own, rules) and own.is_digit(own_next, rules)) {
          next.push_unique(Pair { own: own_next, other: other_next })
        }
      }
    }
  }

  next
}

// The offset of the next letter, and of the one beyond the bullet if that's in one. They're outside
// the words if there's no such letter.
fn Prose.next_letters(self, at: Int, step: Step, rules: Rules) -> [Int; 2] {
  next = at + step
  if not @is_gap(next) { return [next, next] }
  if not rules.skips_bullets { return [next + step, next + step] }
  beyond = match @bullets.get(@bullets.partition_point(bullet => bullet.1 < next)) {
    some((before, after)) if step == forward and next == before => after
    some((before, after)) if step == backward and next == after => before
    else => next
  }

  [next + step, beyond + step]
}

// Whether this byte is part of a digit.
fn Prose.is_digit(self, at: Int, rules: Rules) -> Bool {
  if not rules.knows_all_digits { return @words[at].is_digit() }
  var start = at
  while @words[start] is 0x80..=0xbf { start -= 1 }
  @words.bytes.decode_char(start) is some((char, _)) and unicode.is_digit(char)
}
