// A hollow, cut open so that the viewer can see the scouts inside.
import math { tau }
import shading { Quad, Rgb, Rgba, Vec2, fract, sin, smoothstep, srgb, vec2, white }
import ../life/journey { Journey }
import ../life/stage { Cavity }
import ../life/world { World }
import ../rules/poll
import ./evening
import ./factions
import ./light { Light }
import ./pattern { noise }

const sapwood = srgb(0xf0cf98)
const heartwood = srgb(0x4a2c18)
const daylight = srgb(0x9fb4c0)
const ash = srgb(0x8c8c8c)
const rim_width: F32 = 0.75

// The rim takes on the site's color, clockwise, as `turnout` goes from 0 to a quorum at 1.
// A full one that `has_lost` turns gray, so that only the winner ends with a whole ring of color.
// As `comb` goes from 0 to 1, a honeycomb grows from the ceiling to the floor.
pub data Cutaway { cavity: Cavity, color: Rgb, draft: F32, turnout: F32, has_lost: Bool, comb: F32 }

pub fn all_in(world: World) -> List<Cutaway> {
  election = world.debate.election
  comb = smoothstep(8, 21, Journey.of(world).leaving)
  election.hollows.map((site, hollow) => Cutaway {
    cavity: stage.cavity(site, hollow),
    color: factions.color(site),
    draft: F32(hollow.exposure) / 100,
    turnout: min(F32(poll.tally(election.scouts, site).inside) / F32(election.quorum), 1),
    has_lost: election.has_passed_over(site),
    comb: if election.outcome == :chosen(site) { comb } else { 0 },
  })
}

pub fn Cutaway.quad(self) -> Quad { Quad.rectangle(@cavity.center - vec2(5, 0), vec2(22, 22), 0) }

pub fn Cutaway.color_at(self, at: Vec2, light: Light) -> Rgba {
  offset = at - @cavity.center
  wall = distance_to_ellipse(offset, @cavity.radii)
  passage = max(offset.y.abs() - @cavity.door_radius, offset.x)
  opening = min(wall, passage)
  carved = light.cover(min(wall - rim_width, max(passage - 0.3, @cavity.door.x - at.x)))

  wood = @rim(offset, light).mix(@interior(at, wall, light), light.cover(opening))
  wind = @wind(at, light)
  if carved == 0 { return light.on(white).with_alpha(wind) }
  wood.mix(light.on(white), wind * 0.4).with_alpha(carved)
}

fn Cutaway.rim(self, offset: Vec2, light: Light) -> Rgb {
  if @has_lost { return light.on(ash) }
  turn = fract(offset.x.atan2(0.0001 - offset.y) / tau)
  if turn < @turnout { @color * (1 - light.night * 0.6) } else { light.on(sapwood) }
}

fn Cutaway.interior(self, at: Vec2, wall: F32, light: Light) -> Rgb {
  offset = (at - @cavity.center) / @cavity.radii
  if wall < 0 and offset.y + offset.x * offset.x * 0.5 < @comb * 2.3 - 1.2 {
    return evening.comb_color(at, light.time)
  }

  rings = 0.85 + 0.15 * sin(wall * 7 + noise(at) * 3)
  back = heartwood * (rings * (0.25 + 0.75 * smoothstep(0, -2, wall)))
  light.on(back + daylight * (smoothstep(2 + @draft * 8, -1, at.x - @cavity.door.x) * @draft * 0.5))
}

// Wisps of wind blow in at the door, as strongly as it's exposed.
fn Cutaway.wind(self, at: Vec2, light: Light) -> F32 {
  offset = at - @cavity.door
  lane = offset.y + sin(offset.x * 0.6 - light.time * 2) * 0.3
  wisps = smoothstep(0.62, 0.85, noise(vec2(offset.x * 0.22 - light.time * 1.6, lane * 2.6)))
  wisps * smoothstep(0.3, -0.5, lane.abs() - @cavity.door_radius) * smoothstep(9, 2, offset.x.abs())
    * smoothstep(0.05, 0.5, @draft)
}

// This is exact at the edge, which is where it matters.
pub fn distance_to_ellipse(offset: Vec2, radii: Vec2) -> F32 {
  scaled = offset / radii + 0.0001
  (scaled.length() - 1) * scaled.length() / max((scaled / radii).length(), 0.00001)
}
