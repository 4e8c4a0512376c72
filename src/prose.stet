// Finds a line's phrase in some text, however that's laid out.
import unicode
import ./splitting { SplitLine, Words }

// What looks like a bullet may be a word, as when "40." ends a wrapped sentence. So a match can
// either take a bullet in or pass over it.
pub type Prose {
  pub readonly words: Words,    // the lines' bullets and words in a row
  bullets: List<(Size, Size)>,  // the offsets of the spaces around each, in order
  figure_breaks: List<Size>,    // the offset of each space where a figure was wrapped
  is_filler: [Bool; 256],       // the bytes that a match may pass over: gaps, and any in a bullet
  core: List<u8>,               // the words without those
}
  claim @core == without(@is_filler, @words)

// All that differs between one kind of match and another.
//
// - `rejoins_words`: the two texts may divide their words differently, so "Ph.D." is "PhD". Even
//   then, digits stay apart, since 1.5 isn't 15.
// - `knows_all_digits`: that goes for the digits of any script, and not just for 0 to 9.
// - `skips_bullets`: a match may pass over a bullet such as "2." or "o". It can always take one in.
// - `splits_figures`: a match may begin or end at a figure's point, so "03.2017" has "2017".
pub table Rules | rejoins_words: Bool | knows_all_digits: Bool | skips_bullets: Bool
    | splits_figures: Bool {
  line      | true  | true  | true  | false  // whether a draft has a line
  quotation | false | true  | true  | false  // whether a passage or a longer line spells one out
  range     | true  | false | false | true   // whether a draft has the words around a range's dates
}

// Takes the index of each line that carries on a figure from the one before, in order.
pub fn Prose.of(lines: [SplitLine], lines_in_figures: [Size] = []) -> Prose {
  claim result.words.bytes == in_a_row(lines)
  claim every line in lines { result.words.contains(line.words) }
  claim every byte: u8 {
    if result.is_filler[byte] {
      byte is ' ' | '.' or any line in lines { line.bullet.bytes.has(byte) }
    }
  }

  var words = " ", bullets = List<(Size, Size)>(), is_filler = [false; 256]
  is_filler[' '] = true
  is_filler['.'] = true
  var figure_breaks = List<Size>()
  for index, line in lines {
    if lines_in_figures.get(figure_breaks.size) == index { figure_breaks.push(words.size - 1) }
    if line.bullet != " " {
      bullets.push((words.size - 1, words.size + line.bullet.size - 2))
      for byte in line.bullet.bytes { is_filler[byte] = true }
    }

    words.add(line.bullet[1..])

    // The line shares its first space with the one before.
    prove appears_at(words.bytes + line.words.bytes[1..], line.words, words.size - 1)
    words.add(line.words[1..])
  }

  Prose { words, bullets, figure_breaks, is_filler, core: without(is_filler, words) }
}

pub spec fn in_a_row(lines: [SplitLine]) -> [u8] {
  [' '] + lines.flat_map(line => line.bullet.bytes[1..] + line.words.bytes[1..])
}

fn without(is_filler: [Bool; 256], words: [u8]) -> List<u8> {
  words.filter(byte => not is_filler[byte])
}

// Where a line is in its own text, by the offsets of its first and last letters.
pub data Setting { text: Frozen<Prose>, first: Size, last: Size }

// Whether the phrase appears here in a row, even if a line break or a bullet falls among its words.
// It may begin or end inside a word or a figure, if its setting supplies the rest.
pub fn Prose.has(self, phrase: Str, setting: Setting, rules: Rules) -> Bool {
  claim if @words.contains(phrase) { result }
  claim if result { @words.contains(phrase) or @has_letters_of(phrase) }

  @confirms(@search(phrase, rules), setting)
}

// The same, for a phrase that gets no help from its setting.
pub fn Prose.has_alone(self, phrase: Str, rules: Rules) -> Bool { @search(phrase, rules) is :whole }

// Unlike `has_alone`, this also tells a proof that the search finishes.
pub spec fn Prose.is_seen_whole(self, phrase: Str, rules: Rules) -> Bool {
  @search(phrase, rules) returns _ and @search(phrase, rules) is :whole
}

// What can be said of a phrase without its setting, and so holds for every line with that phrase.
pub type Sighting = whole | partial(List<Match>)

pub fn Prose.search(self, phrase: Str, rules: Rules) -> Sighting {
  if @words.contains(phrase) { return :whole }
  if not @has_letters_of(phrase) { return :partial([]) }
  matches = @scan(phrase, rules, 0, @words.size)
  if matches.any(found => found.is_whole()) { :whole } else { :partial(matches) }
}

// Whether a line with this setting is here, given the sighting of its phrase.
pub fn Prose.confirms(self, sighting: Sighting, setting: Setting) -> Bool {
  :partial(matches) = sighting else return true
  matches.any(found => {
    (not found.lacks_start or @completes(found.first, setting.text, setting.first, backward))
      and (not found.lacks_end or @completes(found.last, setting.text, setting.last, forward))
  })
}

// Where a phrase's letters were found, by the offsets of the first and the last.
pub data Match {
  first: Size,
  last: Size,
  lacks_start: Bool,  // It begins inside a word, and no hyphen accounts for that.
  lacks_end: Bool,
}

fn Match.is_whole(self) -> Bool { not @lacks_start and not @lacks_end }

// A whole match for the phrase from each place where one begins, in order, even if they overlap.
pub fn Prose.find_all(self, phrase: Str, rules: Rules) -> List<Match> {
  var matches = List<Match>(), from = 0
  if not @has_letters_of(phrase) { return matches }
  while @find(phrase, rules, from, @words.size) is some(found) {
    matches.push(found)
    from = found.first + 1
  }

  matches
}

// A whole match for the phrase that begins at this offset, which may be past the end.
pub fn Prose.find_at(self, at: Size, phrase: Str, rules: Rules) -> Match? {
  if at < @words.size { @find(phrase, rules, at, at + 1) } else { none }
}

fn Prose.find(self, phrase: Str, rules: Rules, from: Size, to: Size) -> Match? {
  @scan(phrase, rules, from, to).first_where(found => found.is_whole())
}

// Takes the offset of a word's last letter, and returns the next word and the offset of its own.
// Each part of a figure counts as a word.
pub fn Prose.word_after(self, last: Size) -> (Str, Size)? {
  rest = @words[last + 2..]
  size = try rest.bytes.find_where(byte => byte is ' ' | '.')
  (rest[..size], last + 1 + size)
}

// The matches that begin at an offset in `from..to`, as far as the first that's whole.
fn Prose.scan(self, phrase: Str, rules: Rules, from: Size, to: Size) -> List<Match> {
  var matches = List<Match>()
  own = Prose.of([SplitLine { bullet: " ", words: " {phrase.trim()} " }])
  first_letter = own.words[1]
  for skipped, byte in @words.bytes[from..to] {
    if byte != first_letter { continue }
    first = from + skipped
    for last in @ends_of_match(own, first, rules) {
      found = Match {
        first,
        last,
        lacks_start: phrase.starts_with(" ") and not @divides_words(first - 1, rules),
        lacks_end: phrase.ends_with(" ") and not @divides_words(last + 1, rules),
      }

      matches.push(found)
      if found.is_whole() { return matches }
    }
  }

  matches
}

// Whether it has the phrase's letters in a row, apart from any that its bullets are written with.
fn Prose.has_letters_of(self, phrase: [u8]) -> Bool { @core.contains(without(@is_filler, phrase)) }

fn Prose.is_space(self, at: Int) -> Bool { @words[at] == ' ' }

// The point in a figure doesn't end a word, but it matches any other gap between digits.
fn Prose.is_gap(self, at: Int) -> Bool { @words[at] is ' ' | '.' }

fn Prose.divides_words(self, at: Int, rules: Rules) -> Bool {
  if rules.splits_figures { @is_gap(at) } else { @is_space(at) }
}

// The offset of the last letter of each match for all of `own` that starts at `first`.
fn Prose.ends_of_match(self, own: Prose, first: Size, rules: Rules) -> List<Int> {
  last = own.words.size - 2
  if last == 1 { return [first] }
  var pairs = @advance(own, [Pair { own: 1, other: first }], forward, rules)
  while pairs.first() is some(pair) and pair.own < last {
    pairs = @advance(own, pairs, forward, rules)
  }

  pairs.map(pair => pair.other)
}

// If a match stops inside a word, whether the two texts go on alike until both end one.
fn Prose.completes(self, end: Size, own: Prose, own_end: Size, step: Step) -> Bool {
  if @words[end + step] == '.' and not own.figure_breaks.has(Size(own_end + step)) { return false }

  var pairs = @advance(own, [Pair { own: own_end, other: end }], step, :line)
  while not pairs.is_empty() {
    if pairs.any(pair => own.is_space(pair.own + step) and @is_space(pair.other + step)) {
      return true
    }

    pairs = @advance(own, pairs, step, :line)
  }

  false
}

// The offsets of two letters that match, in a line's own text and in the one that's searched.
data Pair { own: Int, other: Int }

type Step = Int where it == forward or it == backward

const forward = 1
const backward = -1

// Each way to match one more letter.
fn Prose.advance(self, own: Prose, pairs: [Pair], step: Step, rules: Rules) -> List<Pair> {
  var next = List<Pair>()
  for pair in pairs {
    is_divided_alike = own.is_gap(pair.own + step) == @is_gap(pair.other + step)
    if not is_divided_alike and not rules.rejoins_words { continue }
    others = @next_letters(pair.other, step, rules)
    for own_next in own.next_letters(pair.own, step, rules) {
      letter = own.words.get(own_next) else continue
      for other_next in others {
        if @words.get(other_next) != letter { continue }
        if is_divided_alike
            or not (own.is_digit(pair.own, rules) and own.is_digit(own_next, rules)) {
          next.push_unique(Pair { own: own_next, other: other_next })
        }
      }
    }
  }

  next
}

// The offset of the next letter, and of the one beyond the bullet if that's in one. They're outside
// the words if there's no such letter.
fn Prose.next_letters(self, at: Int, step: Step, rules: Rules) -> [Int; 2] {
  next = at + step
  if not @is_gap(next) { return [next, next] }
  if not rules.skips_bullets { return [next + step, next + step] }
  beyond = match @bullets.get(@bullets.partition_point(bullet => bullet.1 < next)) {
    some((before, after)) if step == forward and next == before => after
    some((before, after)) if step == backward and next == after => before
    else => next
  }

  [next + step, beyond + step]
}

// Whether this byte is part of a digit.
fn Prose.is_digit(self, at: Int, rules: Rules) -> Bool {
  if not rules.knows_all_digits { return @words[at].is_digit() }
  var start = at
  while @words[start] is 0x80..=0xbf { start -= 1 }
  @words.bytes.decode_char(start) is some((char, _)) and unicode.is_digit(char)
}
