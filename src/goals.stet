// Lists the goals that a travelling variable was given. Late events search the list from far back,
// so a search mustn't take as long as the list is.
import ./scale { Direction, Rank, Span }

// An unknown goal is somewhere in the whole range.
pub type Goal = within(Span) | stop

// `blocks[level][n]` covers the 2^level goals from n × 2^level on, and is none if they're all
// stops. A block is only there once it's full.
pub type Goals { blocks: List<List<Span?>> = [[]] } where blocks.size > 0

pub fn Goals.new() -> Goals { Goals {} }

pub fn Goals.count(self) -> Size { @blocks[0].size }

pub fn Goals.at(self, index: Size) -> Goal {
  span = @blocks[0].get(index) else panic("an index is one of its list's")
  if span is some(somewhere) { :within(somewhere) } else { :stop }
}

pub fn Goals.push(edit self, goal: Goal) {
  var block: Span? = if goal is :within(span) { span } else { none }
  for edit level in @blocks {
    level.push(block)
    if level.size % 2 == 1 { return }
    if level[level.size - 2] is some(other) { block = other.joined(block else other) }
  }

  @blocks.push([block])
}

// The index of the first goal, from `start` on, that may be at the rank or beyond it.
pub fn Goals.first_reaching(self, start: Size, rank: Rank, direction: Direction) -> Size? {
  var index: Int = start, level: Size = 0
  while index < @count() {
    if level > 56 { panic("no block is longer than a list") }
    is_short = @blocks.get(level)?.get(index >> level) is some(block)
      and (block is not some(span) or direction.leads(span.end(direction), rank))
    if is_short {
      index = ((index >> level) + 1) << level
      level += 1
    } else if level > 0 {
      level -= 1
    } else {
      return index
    }
  }

  none
}
