// The phrases that several parts of the page share.
import unicode
import ./rules/alerts { Shortage }
import ./rules/plan { Plan, PlayerIndex, Swap }
import ./rules/player { Lock }
import ./rules/roles { Role }

// A player's surname, with their jersey if a teammate has the same one.
pub fn short_name(plan: Plan, index: PlayerIndex) -> Text {
  player = plan.rows[index].player
  key = unicode.name_key(player.surname())
  is_shared = plan.rows.count(row => unicode.name_key(row.player.surname()) == key) > 1
  if is_shared { "#{player.jersey} {player.surname()}" } else { player.surname() }
}

// As in "a, b and c".
pub fn listed(items: [Text]) -> Text {
  last = items.last() else return ""
  if items.size == 1 { last } else { "{items[..items.size - 1].join(", ")} and {last}" }
}

// As in "a ball handler and 2 shooters".
pub fn counted_roles(roles: [Role]) -> Text {
  listed(Role.all.filter(role => roles.has(role)).map(role => {
    count = roles.count(other => other == role)
    if count == 1 { "a {role.noun}" } else { "{count} {role.noun}s" }
  }))
}

pub fn roles_verdict(missing: [Role]) -> Text {
  if missing.is_empty() { "All roles filled" } else { "Needs {counted_roles(missing)}" }
}

// Says why the players who know a missing role can't fill it.
pub fn tied_up_text(plan: Plan, shortage: Shortage) -> Text {
  listed(shortage.tied_up.filter_map(job => {
    "{short_name(plan, try job.holder)} is needed as {job.role.noun}"
  }))
}

pub fn players_short(count: Int) -> Text { "{count.with_noun("player", "players")} short" }

pub fn lock_text(plan: Plan, player: PlayerIndex, lock: Lock) -> Text {
  "{short_name(plan, player)}'s {lock.label} lock"
}

pub fn swap_text(plan: Plan, swap: Swap) -> Text {
  entering = swap.entering.map(player => short_name(plan, player))
  leaving = swap.leaving.map(player => short_name(plan, player))
  match (entering, leaving) {
    (some(name), some(other)) => "{name} for {other}"
    (some(name), none) => "{name} in"
    (none, some(name)) => "{name} off"
    (none, none) => ""
  }
}

expect roles_verdict([:shooter, :handler, :shooter]) == "Needs a ball handler and 2 shooters"
expect listed(["a", "b", "c"]) == "a, b and c"
