// The light of the loaded blocks.
//
// Most chunks are all dark or all in direct sunlight. Those share their cells, and only get their
// own when their light changes.
import ./bits { each_bit }
import ./blocks { Layer, Spot }
import ./grid { ChunkId }
import ./light { Light, dark, sunlight }
import ./space { LayerCount, chunk_area, chunk_side, chunk_volume }
import ./strip { Setting, Strip, StripNumber, ends_of }

// Where a block's light is kept. A chunk's cells are consecutive, by x, then z, then y.
pub type Cell = Size

// A slot is a chunk's worth of cells. These two are shared, and never change.
const dark_slot: u32 = 0
const sunny_slot: u32 = 1

// What's known of a chunk's layers without reading their cells, as a bit for each.
pub data Summary {
  // The layers that may have some light. The others have none.
  lit: u16 = 0,
  // Layers that have direct sunlight in every block, and no other light.
  sunny: u16 = 0,
}

pub type Lightmap {
  cells: List<Light>,
  // These two have an item for each chunk.
  slots: List<u32> = [],
  summaries: List<Summary> = [],
  // The slots that no chunk has, and what was left in each.
  vacant: List<(u32, Summary)> = [],
}

pub fn Lightmap.new() -> Lightmap {
  Lightmap { cells: List.filled(chunk_volume, dark) + List.filled(chunk_volume, sunlight) }
}

pub fn Lightmap.make_room(edit self, chunk_count: Size) {
  @slots.grow_to(chunk_count, dark_slot)
  @summaries.grow_to(chunk_count, Summary {})
}

pub inline fn Lightmap.first_cell(self, layer: Layer) -> Cell {
  Int(@slots[layer >> 4]) * chunk_volume + (layer & 15) * chunk_area
}

pub inline fn Lightmap.summary(self, chunk: ChunkId) -> Summary { @summaries[chunk] }

// A shared cell mustn't be changed. Call `unshare` on its chunk first.
pub inline fn is_shared(cell: Cell) -> Bool { cell < 2 * chunk_volume }

pub fn Lightmap.unshare(edit self, chunk: ChunkId) {
  @give_cells(chunk, if @slots[chunk] == dark_slot { chunk_side } else { 0 })
}

// Puts direct sunlight in all but the lowest layers of a dark chunk.
pub inline fn Lightmap.fill_with_sun(edit self, chunk: ChunkId, dark_layers: LayerCount) {
  layers = u16.wrap(0xffff << dark_layers)
  @summaries[chunk] = Summary { lit: layers, sunny: layers }
  if dark_layers == 0 {
    @slots[chunk] = sunny_slot
  } else if dark_layers < chunk_side {
    @give_cells(chunk, dark_layers)
  }
}

// Gives a chunk cells of its own, with direct sunlight above its dark layers.
simd fn Lightmap.give_cells(edit self, chunk: ChunkId, dark_layers: LayerCount) {
  if @vacant.pop() is some((slot, left)) {
    // The slot is seldom in the cache, so it's worth skipping the layers that are right already.
    @slots[chunk] = slot
    sunny = u16.wrap(0xffff << dark_layers)
    edit cells = @cells.chunk(slot, chunk_volume)
    each_bit((sunny & ~left.sunny) | (~sunny & left.lit), y => {
      bits = if y < dark_layers { dark.bits } else { sunlight.bits }
      for edit cell in cells.chunk(y, chunk_area) { cell = Light { bits } }
    })
  } else {
    @slots[chunk] = u32(@cells.size / chunk_volume)
    @cells.grow_by(dark_layers * chunk_area, dark)
    @cells.grow_by((chunk_side - dark_layers) * chunk_area, sunlight)
  }
}

pub fn Lightmap.darken(edit self, chunk: ChunkId) {
  slot = replace(edit @slots[chunk], dark_slot)
  summary = replace(edit @summaries[chunk], Summary {})
  if slot > sunny_slot { @vacant.push((slot, summary)) }
}

// This has to follow any `set_strip` in the layer.
pub inline fn Lightmap.layer_changed(edit self, layer: Layer) {
  (summary, bit) = (@summaries[layer >> 4], u16(1) << (layer & 15))
  @summaries[layer >> 4] = Summary { lit: summary.lit | bit, sunny: summary.sunny & ~bit }
}

pub inline fn Lightmap.at(self, layer: Layer, spot: Spot) -> Light {
  @cells[@first_cell(layer) + spot]
}

pub inline fn Lightmap.of_chunk(self, chunk: ChunkId) -> [Light] {
  first = @first_cell(grid.lowest_layer(chunk))
  @cells[first..first + chunk_volume]
}

pub inline fn Lightmap.strip(self, first: Cell) -> Strip {
  cells = @cells[first..first + 32]
  var strip = [dark; 32]
  for k in 0..32 { strip[k] = cells[k] }
  strip
}

// The first cells of a layer and its neighbors.
pub data Cells {
  own: Cell,
  above: Cell,
  below: Cell,
  north: Cell,
  south: Cell,
  west: Cell,
  east: Cell,
}

pub inline fn Lightmap.cells_around(self, layer: Layer, around: [Layer; 6]) -> Cells {
  Cells {
    own: @first_cell(layer),
    above: @first_cell(around[0]),
    below: @first_cell(around[1]),
    north: @first_cell(around[2]),
    south: @first_cell(around[3]),
    west: @first_cell(around[4]),
    east: @first_cell(around[5]),
  }
}

pub inline fn Lightmap.setting(self, cells: Cells, n: StripNumber) -> Setting {
  claim result.has_bare_ends()

  north = (if n == 0 { cells.north } else { cells.own }) + ((32 * n - 16) & 255)
  south = (if n == 7 { cells.south } else { cells.own }) + ((32 * n + 32) & 255)
  Setting {
    above: @strip(cells.above + 32 * n),
    below: @strip(cells.below + 32 * n),
    flanks: @rows(north, south),
    ends: ends_of(@strip(cells.west + 32 * n), @strip(cells.east + 32 * n)),
  }
}

// Asks the processor for a strip that's about to be visited, and the four nearest to it.
pub inline fn Lightmap.fetch(self, layer: Layer, n: StripNumber) {
  first = @first_cell(layer) + 32 * n
  for offset in [-chunk_area, -32, 0, 32, chunk_area] { @cells.prefetch(first + offset) }
}

// A change that reaches a strip usually goes on to the one above or below. This asks the processor
// for the parts of their settings that aren't in this one.
pub inline fn Lightmap.look_ahead(self, cells: Cells, n: StripNumber) {
  @cells.prefetch(cells.above + 32 * n + chunk_area)
  @cells.prefetch(cells.below + 32 * n - chunk_area)
  @cells.prefetch(cells.west + 32 * n + chunk_area)
  @cells.prefetch(cells.west + 32 * n - chunk_area)
  @cells.prefetch(cells.east + 32 * n + chunk_area)
  @cells.prefetch(cells.east + 32 * n - chunk_area)
}

// Returns any two rows as one strip.
inline fn Lightmap.rows(self, first: Cell, second: Cell) -> Strip {
  (a, b) = (@cells[first..first + 16], @cells[second..second + 16])
  var north = [u16(0); 16], south = [u16(0); 16], strip = [dark; 32]
  for k in 0..16 { north[k] = a[k].bits }
  for k in 0..16 { south[k] = b[k].bits }
  for k in 0..32 {
    strip[k] = Light { bits: if k < 16 { north[k] } else { south[k - 16] } }
  }

  strip
}

pub inline fn Lightmap.set_strip(edit self, first: Cell, strip: Strip) {
  edit cells = @cells[first..first + 32]
  for k in 0..32 { cells[k] = strip[k] }
}
