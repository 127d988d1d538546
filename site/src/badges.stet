// The small marks that stand for a player or a role, wherever they appear.
import ./rules/player { Player }
import ./rules/roles { Role }

// A jersey has the color of its player's first role.
pub view JerseyBadge(player: Player) {
  <span class="jersey" data-role={color_key(player)}>{player.jersey}</span>
}

pub view PlayerName(player: Player) {
  <span class="named"><JerseyBadge player={player}/>" "<span>{player.surname()}</span></span>
}

pub view RoleTags(roles: [Role]) {
  <span class="tags">
    for i, role in roles key i {
      <abbr class="tag" data-role={role.name} title={role.label}>{role.short}</abbr>
    }
  </span>
}

// The value of data-role, by which style.css colors things.
pub fn color_key(player: Player) -> Text { player.roles.first()?.name else "none" }
