// The episode numbers that one recording occupies.

// Nine digits are more than any series needs, and keep all the arithmetic from overflowing.
const max_number = 999_999_999

pub type Number = Int where 0 <= it <= max_number

// Specials are numbered as a season of their own, which is what media players expect.
pub const specials = 0

// One episode, or a double. There's no way to write three episodes, or two that are apart.
pub data Span { season: Number, first: Number, is_double: Bool = false }
  where not is_double or first < max_number

pub fn parse_number(digits: Str) -> Number? { Number.of(try digits.parse_digits(10)) }

// Returns the span that occupies exactly these numbers, if there is one.
pub fn Span.of(season: Number, numbers: [Number]) -> Span? {
  claim (result is not none)
    == (numbers.size == 1 or (numbers.size == 2 and numbers[1] == numbers[0] + 1))
  claim if result is some(span) {
    span.season == season
      and (every number: Int { span.has(number) == numbers.any(given => given == number) })
  }

  match numbers {
    [only] => Span { season, first: only }
    [first, second] if second == first + 1 => Span { season, first, is_double: true }
    else => none
  }
}

pub fn Span.last(self) -> Int {
  if @is_double { @first + 1 } else { @first }
}

pub fn Span.has(self, number: Int) -> Bool {
  claim result == (number == @first or (@is_double and number == @first + 1))

  @first <= number <= @last()
}

pub fn Span.overlaps(self, other: Span) -> Bool {
  claim result == (@season == other.season and (other.has(@first) or other.has(@last())))

  @season == other.season and @first <= other.last() and other.first <= @last()
}

pub fn Span.contains(self, other: Span) -> Bool {
  @season == other.season and @has(other.first) and @has(other.last())
}

// S01E02, or S01E02-E03 for a double.
pub spec fn label_of(span: Span) -> [u8] {
  second = if span.is_double { "-E".bytes + zero_padded(span.first + 1, 2) } else { [] }
  "S".bytes + zero_padded(span.season, 2) + "E".bytes + zero_padded(span.first, 2) + second
}

// A label can't be mistaken for that of any other episode or double.
pub proof fn labels_differ(a: Span, b: Span) {
  claim if label_of(a) == label_of(b) { a == b }

  // A padded number is all digits, and reads back as itself.
  number_reads_back(a.season, 2)
}

pub fn Span.label(self) -> Text {
  claim result.bytes == label_of(self)

  start = "S{@season.zero_pad(2)}E{@first.zero_pad(2)}"
  if @is_double { "{start}-E{@last().zero_pad(2)}" } else { start }
}

expect Span.of(1, [2])?.label() == "S01E02"
expect Span.of(specials, [99, 100])?.label() == "S00E99-E100"
expect Span.of(1, [2, 4]) is none and Span.of(1, [3, 2]) is none and Span.of(1, [1, 2, 3]) is none
