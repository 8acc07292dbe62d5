// Each site's color, which its backers, its ripples and its labels all wear.
import shading { Rgb, srgb }
import ../rules/hollow { Site }

table hex(site: Site) -> u32 {
  :oak    => 0xff4b3e
  :birch  => 0x33a7ff
  :pine   => 0x2fe07f
  :cherry => 0xff85d8
  :willow => 0xa276ff
}

const colors = Site.all.map(site => srgb(hex(site)))

pub fn color(site: Site) -> Rgb { colors[Int(site)] }

// The red, green and blue, as CSS takes them.
pub fn channels(site: Site) -> (u8, u8, u8) {
  (u8.wrap(hex(site) >> 16), u8.wrap(hex(site) >> 8), u8.wrap(hex(site)))
}
