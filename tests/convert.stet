// Gives the package the plain version's materials. It isn't in plain.stet, which calls nothing of
// the package's.
import blocklight { Material }
import ./plain { Kind }

pub fn material_of(kind: Kind) -> Material {
  ([sky, red, green, blue], glow) = (kind.absorbed, kind.glow)
  Material.absorbing(sky, red, green, blue).glowing(glow[1], glow[2], glow[3])
}
