type Small = Int where 0 <= it <= 9

fn compare(targets: [Small?]) {
  var goals = Goals.new()
  for target in targets {
    goals.push(if target is some(rank) { :within(Span.at(rank)) } else { :stop })
  }

  for start in 0..=targets.size {
    for rank in 0..=9 {
      above = targets[start..].find_where(target => target is some(goal) and goal >= rank)
      below = targets[start..].find_where(target => target is some(goal) and goal <= rank)
      expect goals.first_reaching(start, rank, :up) == above.map(offset => start + offset)
      expect goals.first_reaching(start, rank, :down) == below.map(offset => start + offset)
    }
  }
}

test "a search finds the goal that a plain scan does" (targets: List<Small?>) { compare(targets) }

test "a search finds a goal that's a long way on" {
  var targets = List<Small?>.filled(70, each(none, 5))
  targets[each(31, 32, 63, 64, 69)] = each(0, 9)
  compare(targets)
}
