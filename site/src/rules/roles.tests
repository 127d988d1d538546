test "one versatile player fills only one role" {
  casting = cast([:handler, :shooter], [[:handler, :shooter], [:rebounder]])
  expect casting == [some(0), none]
}

test "a versatile player leaves a role to someone who knows nothing else" {
  casting = cast([:handler, :shooter], [[:handler, :shooter], [:handler]])
  expect casting == [some(1), some(0)]
}

test "a chain of players all move over to make room" {
  skills: List<List<Role>> = [[:handler, :shooter], [:shooter, :stopper], [:handler]]
  expect cast([:handler, :shooter, :stopper], skills) == [some(2), some(0), some(1)]
}

test "players keep to their first roles if they can" {
  expect cast([:handler, :shooter], [[:handler, :shooter], [:shooter, :handler]])
    == [some(0), some(1)]
  expect cast([:handler, :shooter], [[:shooter, :handler]]) == [none, some(0)]
}

test "a role that's needed twice takes two players" {
  expect filled(cast([:shooter, :shooter], [[:shooter], [:handler]])) == 1
  expect filled(cast([:shooter, :shooter], [[:shooter], [:shooter]])) == 2
}

test "there may be no needs, or no players" {
  expect cast([], [[:handler]]).is_empty()
  expect cast([:handler], []) == [none]
}

type Lineup = List<List<Role>> where it.size <= floor_size

// Hall's theorem gives the same number without any search: the shortfall is that of whichever set
// of roles has the most needs beyond the players who know any of them.
test "the shortfall agrees with Hall's theorem" (needs: Needs, skills: Lineup) {
  var shortfall = 0
  for bits in 0..32 {
    roles = Role.all.filter(role => (bits >> Int(role)) & 1 == 1)
    able = skills.count(known => known.any(role => roles.has(role)))
    shortfall = max(shortfall, needs.count(role => roles.has(role)) - able)
  }

  expect needs.size - filled(cast(needs, skills)) == shortfall
}
