// Finds a line's phrase in some text, however that's laid out.
import unicode
import ./splitting { SplitLine, Words }

// What looks like a bullet may be a word, as when "40." ends a wrapped sentence. So a match can
// either take a bullet in or pass over it.
pub type Prose {
  pub readonly words: Words,    // the lines' bullets and words in a row
  bullets: List<(Size, Size)>,  // the offsets of the spaces around each, in order
  figure_breaks: List<Size>,    // the offset of each space where a figure was wrapped
  is_filler: [Bool; 256],       // the bytes that a match may pass over: gaps, and any in a bullet
  core: List<u8>,               // the words without those
}
  claim @core == without(@is_filler, @words)

// Whether a phrase's words have to be divided as the text's are, or "Ph.D." may be "PhD".
pub type Division = same | loose

// Takes the index of each line that carries on a figure from the one before, in order.
pub fn Prose.of(lines: [SplitLine], lines_in_figures: [Size] = []) -> Prose {
  claim result.words.bytes == in_a_row(lines)
  claim every line in lines { result.words.contains(line.words) }
  claim every byte: u8 {
    if result.is_filler[byte] {
      byte is ' ' | '.' or any line in lines { line.bullet.bytes.has(byte) }
    }
  }

  var words = " ", bullets = List<(Size, Size)>(), is_filler = [false; 256]
  is_filler[' '] = true
  is_filler['.'] = true
  var figure_breaks = List<Size>()
  for index, line in lines {
    if lines_in_figures.get(figure_breaks.size) == index { figure_breaks.push(words.size - 1) }
    if line.bullet != " " {
      bullets.push((words.size - 1, words.size + line.bullet.size - 2))
      for byte in line.bullet.bytes { is_filler[byte] = true }
    }

    words.add(line.bullet[1..])

    // The line shares its first space with the one before.
    prove appears_at(words.bytes + line.words.bytes[1..], line.words, words.size - 1)
    words.add(line.words[1..])
  }

  Prose { words, bullets, figure_breaks, is_filler, core: without(is_filler, words) }
}

pub spec fn in_a_row(lines: [SplitLine]) -> [u8] {
  [' '] + lines.flat_map(line => line.bullet.bytes[1..] + line.words.bytes[1..])
}

fn without(is_filler: [Bool; 256], words: [u8]) -> List<u8> {
  words.filter(byte => not is_filler[byte])
}

// Where a line is in its own text, by the offsets of its first and last letters.
pub data Setting { text: Frozen<Prose>, first: Size, last: Size }

// Whether the phrase appears here in a row, even if a line break or a bullet falls among its words.
// It may begin or end inside a word or a figure, if its setting supplies the rest.
pub fn Prose.has(self, phrase: Str, setting: Setting, division: Division) -> Bool {
  claim if @words.contains(phrase) { result }
  claim if result { @words.contains(phrase) or @has_letters_of(phrase) }

  @confirms(@search(phrase, division), setting)
}

// The same, for a phrase that gets no help from its setting.
pub fn Prose.has_alone(self, phrase: Str, division: Division) -> Bool {
  @search(phrase, division) is :whole
}

// Unlike `has_alone`, this also tells a proof that the search finishes.
pub spec fn Prose.is_seen_whole(self, phrase: Str, division: Division) -> Bool {
  @search(phrase, division) returns _ and @search(phrase, division) is :whole
}

// What can be said of a phrase without its setting, and so holds for every line with that phrase.
pub type Sighting = whole | partial(List<Place>)

// A match, by the offset of each of its ends that's inside a word.
pub data Place { first: Size?, last: Size? }

pub fn Prose.search(self, phrase: Str, division: Division) -> Sighting {
  if @words.contains(phrase) { return :whole }
  if @has_letters_of(phrase) { @scan(phrase, division) } else { :partial([]) }
}

fn Prose.scan(self, phrase: Str, division: Division) -> Sighting {
  var places = List<Place>()
  own = Prose.of([SplitLine { bullet: " ", words: " {phrase.trim()} " }])
  for first, byte in @words.bytes {
    if byte != own.words[1] { continue }
    for last in @ends_of_match(own, first, division) {
      place = Place {
        first: if phrase.starts_with(" ") and not @is_space(first - 1) { first } else { none },
        last: if phrase.ends_with(" ") and not @is_space(last + 1) { last } else { none },
      }

      if place.first is none and place.last is none { return :whole }
      places.push(place)
    }
  }

  :partial(places)
}

// Whether a line with this setting is here, given the sighting of its phrase.
pub fn Prose.confirms(self, sighting: Sighting, setting: Setting) -> Bool {
  :partial(places) = sighting else return true
  places.any(place => {
    @is_completed(place.first, setting.text, setting.first, backward)
      and @is_completed(place.last, setting.text, setting.last, forward)
  })
}

// Whether it has the phrase's letters in a row, apart from any that its bullets are written with.
fn Prose.has_letters_of(self, phrase: [u8]) -> Bool { @core.contains(without(@is_filler, phrase)) }

fn Prose.is_space(self, at: Int) -> Bool { @words[at] == ' ' }

// The point in a figure doesn't end a word, but it matches any other gap between digits.
fn Prose.is_gap(self, at: Int) -> Bool { @words[at] is ' ' | '.' }

// The offset of the last letter of each match for all of `own` that starts at `first`.
fn Prose.ends_of_match(self, own: Prose, first: Size, division: Division) -> List<Int> {
  last = own.words.size - 2
  if last == 1 { return [first] }
  var pairs = @advance(own, [Pair { own: 1, other: first }], forward, division)
  while pairs.first() is some(pair) and pair.own < last {
    pairs = @advance(own, pairs, forward, division)
  }

  pairs.map(pair => pair.other)
}

// If a match stops inside a word, whether the two texts go on alike until both end one.
fn Prose.is_completed(self, end: Size?, own: Prose, own_end: Size, step: Step) -> Bool {
  other = end else return true
  if @words[other + step] == '.' and not own.figure_breaks.has(Size(own_end + step)) {
    return false
  }

  var pairs = @advance(own, [Pair { own: own_end, other }], step, :loose)
  while not pairs.is_empty() {
    if pairs.any(pair => own.is_space(pair.own + step) and @is_space(pair.other + step)) {
      return true
    }

    pairs = @advance(own, pairs, step, :loose)
  }

  false
}

// The offsets of two letters that match, in a line's own text and in the one that's searched.
data Pair { own: Int, other: Int }

type Step = Int where it == forward or it == backward

const forward = 1
const backward = -1

// Each way to match one more letter.
fn Prose.advance(self, own: Prose, pairs: [Pair], step: Step, division: Division) -> List<Pair> {
  var next = List<Pair>()
  for pair in pairs {
    is_divided_alike = own.is_gap(pair.own + step) == @is_gap(pair.other + step)
    if not is_divided_alike and division == :same { continue }
    others = @next_letters(pair.other, step)
    for own_next in own.next_letters(pair.own, step) {
      letter = own.words.get(own_next) else continue
      for other_next in others {
        if @words.get(other_next) != letter { continue }

        // Digits stay apart, as 1.5 isn't 15.
        if is_divided_alike or not (own.is_digit(pair.own) and own.is_digit(own_next)) {
          next.push_unique(Pair { own: own_next, other: other_next })
        }
      }
    }
  }

  next
}

// The offset of the next letter, and of the one beyond the bullet if that's in one. They're outside
// the words if there's no such letter.
fn Prose.next_letters(self, at: Int, step: Step) -> [Int; 2] {
  next = at + step
  if not @is_gap(next) { return [next, next] }
  beyond = match @bullets.get(@bullets.partition_point(bullet => bullet.1 < next)) {
    some((before, after)) if step == forward and next == before => after
    some((before, after)) if step == backward and next == after => before
    else => next
  }

  [next + step, beyond + step]
}

// Whether this byte is part of a digit, in any script.
fn Prose.is_digit(self, at: Int) -> Bool {
  var start = at
  while @words[start] is 0x80..=0xbf { start -= 1 }
  @words.bytes.decode_char(start) is some((char, _)) and unicode.is_digit(char)
}
