// Puts the values of a range in order, so that a stretch of them can be kept by its ends.
import decimal
import ./numbers { Number }
import ./values { DataType, Domain, Range, Stretch }

// A number's place among all those of its type. Ranks are in the same order as their numbers, and
// are far quicker to compare.
pub type Rank = i128 where -(1 << 65) <= it <= 1 << 65

pub type Direction = up | down

// Whether it takes a move in this direction to get from one rank to the other.
pub fn Direction.leads(self, from: Rank, to: Rank) -> Bool {
  if self is :up { from < to } else { to < from }
}

pub data Span { low: Rank, high: Rank }

pub fn Span.at(rank: Rank) -> Span { Span { low: rank, high: rank } }

pub fn Span.has(self, rank: Rank) -> Bool { @low <= rank <= @high }

pub fn Span.end(self, direction: Direction) -> Rank {
  if direction is :up { @high } else { @low }
}

// The shortest span that covers both.
pub fn Span.joined(self, other: Span) -> Span {
  Span { low: min(@low, other.low), high: max(@high, other.high) }
}

// A set of ranks. Its spans are in rising order, and don't overlap.
pub type Places { pub readonly spans: List<Span> }

// A span whose ends are the wrong way round holds nothing.
pub fn Places.of(spans: [Span]) -> Places {
  var merged = List<Span>()
  for span in spans.filter(span => span.low <= span.high).sorted_by(span => span.low) {
    if edit merged.last() is some(last) and span.low <= last.high + 1 {
      last.high = max(last.high, span.high)
    } else {
      merged.push(span)
    }
  }

  Places { spans: merged }
}

pub fn Places.at(rank: Rank) -> Places { Places { spans: [Span.at(rank)] } }

pub fn Places.is_empty(self) -> Bool { @spans.is_empty() }

pub fn Places.has(self, rank: Rank) -> Bool { @from(rank).first() is some(span) and span.has(rank) }

// The spans that aren't all below the rank.
fn Places.from(self, rank: Rank) -> [Span] {
  @spans[@spans.partition_point(span => span.high < rank)..]
}

pub fn Places.extent(self) -> Span? { (try @spans.first()).joined(try @spans.last()) }

pub fn Places.intersection(self, other: Places) -> Places {
  var spans = List<Span>()
  for span in @spans {
    for met in other.from(span.low) {
      if met.low > span.high { break }
      spans.push(Span { low: max(span.low, met.low), high: min(span.high, met.high) })
    }
  }

  Places { spans }
}

// The text has to be a number of this type, in any spelling.
pub fn rank_of(data_type: DataType, text: Str) -> Rank {
  count = count_from_zero(data_type, text) else panic("only a number of its type is ranked")
  Rank.of(count) else panic("no type has more than 64 bits")
}

fn count_from_zero(data_type: DataType, text: Str) -> i128? {
  sign: i128 = if text.starts_with("-") { -1 } else { 1 }
  match data_type {
    :integer(_) => sign * i128(try text.trim_prefix("-").trim_prefix("+").to_u64())
    :single_float => sign * i128((try text.to_f32()).abs().bits())
    :double_float => sign * i128((try text.to_float()).abs().bits())
    :fixed_point => i128(try decimal.read((try Number.read(text)).text(), 4))
    :boolean | :character | :string | :opaque => none
  }
}

fn number_at(data_type: DataType, rank: Rank) -> Number? {
  sign = if rank < 0 { "-" } else { "" }
  data_type.number(match data_type {
    :integer(_) => "{rank}"
    :single_float => "{sign}{F32.from_bits(try u32.of(rank.abs()))}"
    :double_float => "{sign}{F64.from_bits(try u64.of(rank.abs()))}"
    :fixed_point => decimal.text(rank, 4)
    :boolean | :character | :string | :opaque => return none
  })
}

fn number_in(domain: Domain, rank: Rank) -> Number {
  number_at(domain.data_type, rank) else panic("each rank in a range is a number's")
}

fn range_of(domain: Domain) -> read Range {
  domain.range else panic("a variable that travels has a range")
}

// From the lowest allowed value to the highest. The steps or a list may miss the range's ends.
pub fn whole(domain: Domain) -> Span {
  bounds = range_of(domain).bounds
  ranks = allowed_near(domain, bounds.minimum) + allowed_near(domain, bounds.maximum)
  Places.of(ranks.map(rank => Span.at(rank))).extent() else panic("a range allows some value")
}

// Some allowed values, which include the nearest on each side of the number.
fn allowed_near(domain: Domain, number: Number) -> List<Rank> {
  if domain.choices is some(choices) {
    return choices.map(choice => rank_of(domain.data_type, choice))
  }

  range = range_of(domain)
  var near: List<Text> = [number.text()]
  if range.step is some(step) { near.append(number.steps_around(range.bounds.minimum, step)) }
  if range.unrounded is some(steps) { near.append(number.steps_around(steps.start, steps.size)) }
  near.filter_map(text => {
    :allowed(allowed) = domain.judge((try Number.read(text)).text()) else return none
    rank_of(domain.data_type, allowed.value)
  })
}

// The places as unbroken stretches, in rising order. The spans have to end on allowed values.
pub fn stretches(domain: Domain, places: Places) -> List<Stretch> {
  var unbroken = List<Span>()
  for span in places.spans {
    if edit unbroken.last() is some(last) and not allows_between(domain, last.high, span.low) {
      last.high = span.high
    } else {
      unbroken.push(span)
    }
  }

  unbroken.map(span => Stretch {
    first: number_in(domain, span.low).text(),
    last: number_in(domain, span.high).text(),
  })
}

fn allows_between(domain: Domain, low: Rank, high: Rank) -> Bool {
  low < high and allowed_near(domain, number_in(domain, low + 1)).any(rank => low < rank < high)
}
