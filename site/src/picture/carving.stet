// The chalk marks that invite the viewer to carve, the chips that fly when they do, and the
// outlines of hollows that wait for the next swarm.
import shading { Quad, Rgb, Rgba, Vec2, direction, fract, random, sin, smoothstep, srgb, vec2 }
import ../life/stage { Cavity }
import ../life/world { World }
import ../rules/hollow { Site }
import ./cutaway { distance_to_ellipse }
import ./factions
import ./leaf { Leaf }
import ./light { Light }

const chip_color = srgb(0xf7dca8)

pub data Mark { at: Vec2, color: Rgb }

pub fn marks(world: World) -> List<Mark> {
  Site.all
    .filter(
      site => not world.debate.election.hollows.has(site) and world.waiting_change(site) is none
    )
    .map(site => Mark { at: stage.trunk(site).heart, color: factions.color(site) })
}

pub fn Mark.quad(self) -> Quad { Quad.square(@at, 4) }

// A plus sign in a dashed ring, which slowly turns.
pub fn Mark.color_at(self, at: Vec2, light: Light) -> Rgba {
  offset = at - @at + 0.0001
  dashes = smoothstep(-0.6, -0.3, sin(offset.y.atan2(offset.x) * 10 - light.time * 2))
  ring = light.cover((offset.length() - 3).abs() - 0.22) * dashes
  arms = max(min(offset.x.abs(), offset.y.abs()) - 0.28, offset.max_abs_component() - 1.4)
  light.on(@color).with_alpha(max(ring, light.cover(arms)))
}

pub data Outline { cavity: Cavity, color: Rgb }

pub fn outlines(world: World) -> List<Outline> {
  Site.all.filter_map(site => match try world.waiting_change(site) {
    :carving(next) | :reshaping(next) => Outline {
      cavity: stage.cavity(site, next),
      color: factions.color(site),
    }
    :filling_in => none
  })
}

pub fn Outline.quad(self) -> Quad { Quad.square(@cavity.center, 10) }

// Dashes for the wall, and a bar for the door. It ignores the light, so that it shows at night.
pub fn Outline.color_at(self, at: Vec2, light: Light) -> Rgba {
  (offset, from_door) = (at - @cavity.center + 0.0001, (at - @cavity.door).abs())
  dashes = smoothstep(-0.6, -0.3, sin(offset.y.atan2(offset.x) * 16))
  wall = light.cover(distance_to_ellipse(offset, @cavity.radii).abs() - 0.3) * dashes
  door = light.cover(max(from_door.x - 0.3, from_door.y - @cavity.door_radius))
  @color.with_alpha(max(wall, door))
}

// A chip has the shape of a leaf, so it's drawn as one.
pub fn chips(site: Site, time: F32) -> List<Leaf> {
  List.filled_by(36, k => {
    age = fract(time * 1.2 + random(k))
    throw = vec2(random(k + 100) * 28 - 14, random(k + 200) * -16)
    base = stage.trunk(site).heart + throw * age + vec2(0, 22 * age * age)
    Leaf {
      base,
      span: direction(F32(k) + age * 12) * 1.5,
      radius: 0.45 * (1 - age),
      color: chip_color,
    }
  })
}
