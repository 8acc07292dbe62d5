// Each site's color, which its backers, its ripples and its labels all wear.
import shading { Rgb, srgb }
import ../rules/hollow { Site }

pub table hex(site: Site) -> u32 {
  :oak    => 0xff4b3e
  :birch  => 0x33a7ff
  :pine   => 0x2fe07f
  :cherry => 0xff85d8
  :willow => 0xa276ff
}

const colors = Site.all.map(site => srgb(hex(site)))

pub fn color(site: Site) -> Rgb { colors[Int(site)] }
