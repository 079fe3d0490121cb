import icons { Icon }
import ../rules/draft { Kind }

pub view KindIcon(kind: Kind) {
  live icon = match kind {
    :mix => icons.flask_conical
    :weigh => icons.scale
    :move => icons.move
    :top_up => icons.droplet
    :temperature => icons.thermometer
    :level => icons.ruler
    :pour => icons.arrow_right_left
    :scrape => icons.pickaxe
    :redissolve => icons.recycle
    :breakage => icons.hammer
    :spill => icons.droplets
    :spill_powder => icons.wind
    :finish => icons.gem
  }

  <span class="kind-icon" data-kind={kind}><Icon name={@icon}/></span>
}
