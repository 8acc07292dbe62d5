// Carving by hand. Holding still hollows the tree out. Dragging up or down sets the size instead,
// and dragging sideways opens or narrows the door.
import shading { Vec2 }
import ../rules/hollow { Hollow, Site, least_liters, most_liters }
import ./stage

pub const first_cut = Hollow { liters: 20, exposure: 15 }

// A quick click, or a trembling hand, leaves a hollow as it is.
const click_seconds: F32 = 0.25
const tremble: F32 = 1.5

const liters_per_second = 12
const liters_per_unit = 3
const exposure_per_unit = 6

// The tree whose trunk is at this place.
pub fn site_at(at: Vec2) -> Site? {
  Site.all.first_where(site => {
    trunk = stage.trunk(site)
    (at.x - trunk.heart.x).abs() < trunk.radius + 1.5 and trunk.top_y < at.y < trunk.foot_y + 1
  })
}

pub type Chisel {
  pub readonly site: Site,
  start: Hollow,
  pressed_at: Vec2,
  drag: Vec2? = none,
  seconds_held: F32 = 0,
}

pub fn Chisel.new(site: Site, existing: Hollow?, at: Vec2) -> Chisel {
  Chisel { site, start: existing else first_cut, pressed_at: at }
}

pub fn Chisel.hold(edit self, seconds: F32) {
  until_full = click_seconds + F32(most_liters - @start.liters) / liters_per_second
  if @drag is none { @seconds_held = min(@seconds_held + seconds, until_full) }
}

pub fn Chisel.move_to(edit self, at: Vec2) {
  if @drag is not none or (at - @pressed_at).length() > tremble { @drag = at - @pressed_at }
}

pub fn Chisel.hollow(self) -> Hollow {
  drag = @drag else Vec2.zero()
  growth = max(@seconds_held - click_seconds, 0) * liters_per_second - drag.y * liters_per_unit
  Hollow {
    liters: (F32(@start.liters) + growth).round().to_int_clamped(least_liters, most_liters),
    exposure: (F32(@start.exposure) - drag.x * exposure_per_unit).round().to_int_clamped(0, 100),
  }
}
