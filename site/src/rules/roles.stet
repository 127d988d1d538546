// The roles that a lineup has to fill, and who fills them. A player may know several roles, but
// can take only one at a time, so checking a lineup is a search for the best matching.

pub const floor_size = 5

pub table Role | label: Str      | short: Str | noun: Str {
  handler      | "Ball handler"  | "BH"       | "ball handler"
  shooter      | "Shooter"       | "SH"       | "shooter"
  stopper      | "Wing defender" | "WD"       | "wing defender"
  rebounder    | "Rebounder"     | "RB"       | "rebounder"
  protector    | "Rim protector" | "RP"       | "rim protector"
}

// What the coach wants of every lineup. A role is listed once for each player that it takes.
pub type Needs = List<Role> where it.size <= floor_size

// For each need, the position in the lineup of whoever fills it, or none if nobody does.
pub type Casting = List<Size?>

pub fn filled(casting: [Size?]) -> Size { casting.count(choice => choice is not none) }

// A casting is fair if everyone knows the role that they're given, and nobody is given two.
// `skills` has the roles that each player in the lineup knows.
pub spec fn is_fair(casting: [Size?], needs: [Role], skills: [List<Role>]) -> Bool {
  casting.size == needs.size and every i in 0..casting.size {
    if casting[i] is some(player) {
      player < skills.size
        and skills[player].has(needs[i])
        and every j in 0..i { casting[j] != some(player) }
    }
  }
}

spec fn avoids(casting: [Size?], busy: [Size]) -> Bool {
  every choice in casting {
    if choice is some(player) { not busy.has(player) }
  }
}

// Fills as many of the needs as can be filled. Among the ways to do that, it picks one that has the
// most players in their first role.
pub fn cast(needs: [Role], skills: [List<Role>]) -> Casting {
  claim is_fair(result, needs, skills)
  claim terminates

  // A role is never reported missing because the players were matched up badly.
  claim every other: Casting {
    if is_fair(other, needs, skills) { filled(other) <= filled(result) }
  }

  cast_without(needs, skills, [])
}

// Tries each free player in the last need, and then nobody.
fn cast_without(needs: [Role], skills: [List<Role>], busy: [Size]) -> Casting {
  claim is_fair(result, needs, skills) and avoids(result, busy)
  claim every other: Casting {
    if is_fair(other, needs, skills) and avoids(other, busy) { filled(other) <= filled(result) }
  }

  need = needs.last() else return []
  last = needs.size - 1
  var best = cast_without(needs[..last], skills, busy)
  best.push(none)
  prove every other: Casting {
    if is_fair(other, needs, skills) and avoids(other, busy) and other[last] is none {
      filled(other) <= filled(best)
    }
  } by {
    without_last(other, needs, skills, busy)
  }

  for player, known in skills {
    // No fair casting is better, of those that give the last need to someone who's been tried.
    invariant every other: Casting {
      if is_fair(other, needs, skills) and avoids(other, busy) and (other[last] else -1) < player {
        filled(other) <= filled(best)
      }
    }

    if busy.has(player) or not known.has(need) { continue }
    var casting = cast_without(needs[..last], skills, busy + [player])
    casting.push(player)
    prove every other: Casting {
      if is_fair(other, needs, skills) and avoids(other, busy) and other[last] == some(player) {
        filled(other) <= filled(casting)
      }
    } by {
      without_last(other, needs, skills, busy)
    }

    is_more_natural = naturals(casting, needs, skills) > naturals(best, needs, skills)
    if filled(casting) > filled(best) or (filled(casting) == filled(best) and is_more_natural) {
      best = casting
    }
  }

  best
}

// How many players a casting puts in their first role.
fn naturals(casting: [Size?], needs: [Role], skills: [List<Role>]) -> Int {
  var count = 0
  for i, choice in casting {
    if choice is some(player) and skills[player].first() == needs[i] { count += 1 }
  }

  count
}

// What's left of a fair casting without its last need is fair too, and doesn't use that player.
proof fn without_last(casting: [Size?], needs: [Role], skills: [List<Role>], busy: [Size]) {
  require needs.size > 0 and is_fair(casting, needs, skills) and avoids(casting, busy)

  spec last = needs.size - 1
  claim is_fair(casting[..last], needs[..last], skills) and avoids(casting[..last], busy)
  claim if casting[last] is some(player) { avoids(casting[..last], busy + [player]) }
  claim filled(casting) == filled(casting[..last]) + filled([casting[last]])
}
