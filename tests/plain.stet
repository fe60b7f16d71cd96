// Lights a world from scratch, in the plainest way: one channel at a time, in ordinary numbers.
// It's written from the rules in README.md, and calls nothing of the package's.

// Sky, red, green and blue.
pub type Levels = [Int; 4]

pub data Kind { glow: Levels = [0; 4], absorbed: Levels = [0; 4] }

// A box of blocks, whose x and z start at 0. Each is a position in `kinds`, or none if its column
// isn't loaded.
pub data Scene { width: Int, height: Int, kinds: List<Kind>, blocks: List<u16?> }

pub fn Scene.unloaded(width: Int, height: Int, kinds: [Kind]) -> Scene {
  Scene { width, height, kinds, blocks: List<u16?>.filled(width * width * height, none) }
}

pub fn Scene.index(self, x: Int, y: Int, z: Int) -> Int { (x * @width + z) * @height + y }

const directions = [(0, -1, 0), (0, 1, 0), (-1, 0, 0), (1, 0, 0), (0, 0, -1), (0, 0, 1)]

// Returns one channel's level in each block.
pub fn Scene.levels(self, channel: Int) -> List<u8> {
  var levels = List.filled(@blocks.size, u8(0)), lit = List.filled(16, List<(Int, Int, Int)>())
  for x in 0..@width {
    for z in 0..@width {
      // The sun is a layer of 15 just above the world.
      if channel == 0 { lit[15].push((x, @height, z)) }
      for y in 0..@height {
        id = @blocks[@index(x, y, z)] else continue
        glow = @kinds[id].glow[channel]
        levels[@index(x, y, z)] = u8(glow)
        if glow > 0 { lit[glow].push((x, y, z)) }
      }
    }
  }

  // The brightest blocks pass their light on first.
  for level in reverse 1..16 {
    while lit[level].pop() is some((from_x, from_y, from_z)) {
      for (dx, dy, dz) in directions {
        (x, y, z) = (from_x + dx, from_y + dy, from_z + dz)
        if not (0 <= x < @width and 0 <= y < @height and 0 <= z < @width) { continue }
        index = @index(x, y, z)
        id = @blocks[index] else continue
        is_direct_sun = channel == 0 and level == 15 and dy == -1
        arriving = level - (if is_direct_sun { 0 } else { 1 }) - @kinds[id].absorbed[channel]
        if arriving > levels[index] {
          levels[index] = u8(arriving)
          lit[arriving].push((x, y, z))
        }
      }
    }
  }

  levels
}
