// The light of the loaded blocks.
//
// Most chunks are all dark or all in direct sunlight. Those share their cells, and only get their
// own when their light changes.
import ./bits { take_lowest_bit }
import ./blocks { Layer, Spot }
import ./grid { ChunkId, face_count }
import ./light { Light, dark, sunlight }
import ./space { LayerCount, chunk_area, chunk_side, chunk_volume }
import ./strip { Setting, Strip, StripNumber, ends_of, northmost, southmost }

// Where a block's light is kept. A chunk's cells are consecutive, by x, then z, then y.
pub type Cell = Size

// A slot is a chunk's worth of cells. These two are shared, and never change.
const dark_slot: u32 = 0
const sunny_slot: u32 = 1

// What's known of a chunk's layers without reading their cells, as a bit for each.
pub data Summary {
  // The layers that may have some light. The others have none.
  lit: u16 = 0,
  // Layers that have direct sunlight in every block, and no other light.
  sunny: u16 = 0,
}

pub type Lightmap {
  cells: List<Light>,
  // These two have an item for each chunk.
  slots: List<u32> = [],
  summaries: List<Summary> = [],
  // The slots that no chunk has, and what was left in each.
  vacant: List<(u32, Summary)> = [],
}
  claim @cells.size % 4096 == 0 and @cells.size >= 2 * 4096
  // The shared slots are never written.
  claim every y in 0..16 {
    every spot in 0..256 {
      cell(@cells, 0, y, spot) == dark and cell(@cells, 1, y, spot) == sunlight
    }
  }
  // Any other slot belongs to one chunk, or is vacant once.
  claim every chunk in 0..@slots.size { @slots[chunk] < @cells.size / 4096 }
  claim every a in 0..@slots.size {
    every b in 0..@slots.size { a == b or @slots[a] != @slots[b] or @slots[a] < 2 }
  }
  claim every i in 0..@vacant.size { 2 <= @vacant[i].0 < @cells.size / 4096 }
  claim every i in 0..@vacant.size {
    every j in 0..i { @vacant[i].0 != @vacant[j].0 }
  }
  claim every i in 0..@vacant.size {
    every chunk in 0..@slots.size { @slots[chunk] != @vacant[i].0 }
  }
  claim every i in 0..@vacant.size {
    every y in 0..16 {
      every spot in 0..256 { @vacant[i].1.allows(y, cell(@cells, @vacant[i].0, y, spot)) }
    }
  }

spec fn cell(cells: [Light], slot: Int, y: Int, spot: Int) -> Light {
  at = 4096 * slot + 256 * y + spot
  if 0 <= at < cells.size { cells[at] } else { dark }
}

pub spec fn Summary.allows(self, y: Int, light: Light) -> Bool {
  (has_bit(@lit, y) or light == dark) and (not has_bit(@sunny, y) or light == sunlight)
}

spec fn Lightmap.slot(self, chunk: Int) -> Int {
  if 0 <= chunk < @slots.size { @slots[chunk] } else { 0 }
}

pub spec fn Lightmap.shares(self, chunk: Int) -> Bool { @slot(chunk) < 2 }

// What `at` returns.
pub spec fn Lightmap.of(self, layer: Int, spot: Int) -> Light {
  opaque

  cell(@cells, @slot(layer / 16), layer % 16, spot)
}

// What `summary` returns.
pub spec fn Lightmap.known(self, chunk: Int) -> Summary {
  if 0 <= chunk < @summaries.size { @summaries[chunk] } else { Summary {} }
}

pub spec fn Lightmap.is_laid_out_as(self, other: Lightmap) -> Bool {
  @slots == other.slots and @summaries == other.summaries
}

// Whether every chunk's summary is true.
pub spec fn Lightmap.is_summarized(self) -> Bool {
  every layer: Layer {
    every spot in 0..256 { @known(layer / 16).allows(layer % 16, @of(layer, spot)) }
  }
}

pub fn Lightmap.new() -> Lightmap {
  claim every layer: Layer {
    every spot in 0..256 { result.of(layer, spot) == dark }
  }

  claim result.is_summarized()

  Lightmap { cells: List.filled(chunk_volume, dark) + List.filled(chunk_volume, sunlight) }
}

pub fn Lightmap.make_room(edit self, chunk_count: Size) {
  claim every layer: Layer {
    every spot in 0..256 { @of(layer, spot) == (old self).of(layer, spot) }
  }

  claim every other: Size { @known(other) == (old self).known(other) }

  @slots.grow_to(chunk_count, dark_slot)
  @summaries.grow_to(chunk_count, Summary {})
}

pub spec fn Lightmap.start(self, layer: Int) -> Int {
  4096 * @slot(layer / 16) + 256 * (layer % 16)
}

pub inline fn Lightmap.first_cell(self, layer: Layer) -> Cell {
  claim result == @start(layer)

  Int(@slots[layer >> 4]) * chunk_volume + (layer & 15) * chunk_area
}

pub inline fn Lightmap.summary(self, chunk: ChunkId) -> Summary {
  claim result == @known(chunk)

  @summaries[chunk]
}

// A shared cell mustn't be changed. Call `unshare` on its chunk first.
pub inline fn is_shared(cell: Cell) -> Bool { cell < 2 * chunk_volume }

pub fn Lightmap.unshare(edit self, chunk: ChunkId) {
  proved require @shares(chunk)
  claim not @shares(chunk)
  claim every layer: Layer {
    every spot in 0..256 { @of(layer, spot) == (old self).of(layer, spot) }
  }

  claim every other: Size { @known(other) == (old self).known(other) }

  @give_cells(chunk, if @slots[chunk] == dark_slot { chunk_side } else { 0 })
}

// Puts direct sunlight in all but the lowest layers of a dark chunk.
pub inline fn Lightmap.fill_with_sun(edit self, chunk: ChunkId, dark_layers: LayerCount) {
  claim every other: Size { other == chunk or @known(other) == (old self).known(other) }
  claim every layer: Layer {
    every spot in 0..256 {
      @of(layer, spot)
        == if layer / 16 != chunk {
          (old self).of(layer, spot)
        } else if layer % 16 < dark_layers {
          dark
        } else {
          sunlight
        }
    }
  }

  claim every y in 0..16 { has_bit(@known(chunk).sunny, y) == (y >= dark_layers) }
  claim if (old self).is_summarized() { @is_summarized() }

  layers = layers_from(dark_layers)
  @summaries[chunk] = Summary { lit: layers, sunny: layers }
  if dark_layers == 0 {
    @slots[chunk] = sunny_slot
  } else if dark_layers < chunk_side {
    @give_cells(chunk, dark_layers)
  } else {
    @slots[chunk] = dark_slot
  }
}

// Gives a chunk cells of its own, with direct sunlight above its dark layers.
simd fn Lightmap.give_cells(edit self, chunk: ChunkId, dark_layers: LayerCount) {
  claim not @shares(chunk) and @summaries == old @summaries

  // A slot that's reused keeps none of its old light.
  claim every layer: Layer {
    every spot in 0..256 {
      @of(layer, spot)
        == if layer / 16 != chunk {
          (old self).of(layer, spot)
        } else if layer % 16 < dark_layers {
          dark
        } else {
          sunlight
        }
    }
  }

  if @vacant.pop() is some((slot, left)) {
    @slots[chunk] = slot
    reuse_slot(edit @cells, slot, left, dark_layers)
  } else {
    @slots[chunk] = u32(@cells.size / chunk_volume)
    add_slot(edit @cells, dark_layers)
  }
}

inline fn reuse_slot(edit cells: List<Light>, slot: u32, left: Summary, dark_layers: LayerCount) {
  proved require slot < cells.size / 4096
  proved require every y in 0..16 {
    every spot in 0..256 { left.allows(y, cell(cells, slot, y, spot)) }
  }

  claim cells.size == (old cells).size and is_filled(old cells, cells, slot, dark_layers)

  // The slot is seldom in the cache, so it's worth skipping the layers that are right already.
  sunny = layers_from(dark_layers)
  stale = (sunny & ~left.sunny) | (~sunny & left.lit)

  var layers = u32(stale)
  while layers != 0 {
    invariant every other: Size {
      every y in 0..16 {
        every spot in 0..256 {
          cell(cells, other, y, spot)
            == if other != slot or has_bit(layers, y) {
              cell(old cells, other, y, spot)
            } else if y < dark_layers {
              dark
            } else {
              sunlight
            }
        }
      }
    }

    y = take_lowest_bit(edit layers)
    fill_layer(edit cells, slot, y, if y < dark_layers { dark.bits } else { sunlight.bits })
  }
}

inline fn fill_layer(edit cells: List<Light>, slot: u32, layer: Int, bits: u16) {
  proved require 0 <= layer < 16
  claim cells.size == (old cells).size
  claim every other: Size {
    every y in 0..16 {
      every spot in 0..256 {
        cell(cells, other, y, spot)
          == if other == slot and y == layer {
            Light { bits }
          } else {
            cell(old cells, other, y, spot)
          }
      }
    }
  }

  first = Int(slot) * chunk_volume + layer * chunk_area
  for edit light in cells[first..first + chunk_area] { light = Light { bits } }
}

inline fn add_slot(edit cells: List<Light>, dark_layers: LayerCount) {
  proved require cells.size % 4096 == 0
  claim cells.size == (old cells).size + 4096
  claim is_filled(old cells, cells, (old cells).size / 4096, dark_layers)

  cells.grow_by(dark_layers * chunk_area, dark)
  cells.grow_by((chunk_side - dark_layers) * chunk_area, sunlight)
}

// One slot has direct sunlight above its dark layers, and the others are as they were.
spec fn is_filled(before: [Light], after: [Light], slot: Int, dark_layers: Int) -> Bool {
  every other: Size {
    every y in 0..16 {
      every spot in 0..256 {
        cell(after, other, y, spot)
          == if other != slot {
            cell(before, other, y, spot)
          } else if y < dark_layers {
            dark
          } else {
            sunlight
          }
      }
    }
  }
}

inline fn layers_from(lowest: LayerCount) -> u16 {
  claim every y in 0..16 { has_bit(result, y) == (y >= lowest) }

  u16.wrap(0xffff << lowest)
}

pub fn Lightmap.darken(edit self, chunk: ChunkId) {
  proved require @is_summarized()
  claim @is_summarized()
  claim every layer: Layer {
    every spot in 0..256 {
      @of(layer, spot) == if layer / 16 == chunk { dark } else { (old self).of(layer, spot) }
    }
  }

  prove every y in 0..16 {
    every spot in 0..256 {
      cell(@cells, @slot(chunk), y, spot) == @of(16 * chunk + y, spot)
    }
  }

  slot = replace(edit @slots[chunk], dark_slot)
  summary = replace(edit @summaries[chunk], Summary {})
  if slot > sunny_slot { @vacant.push((slot, summary)) }
}

// This has to follow any `set_strip` in the layer.
pub inline fn Lightmap.layer_was_relit(edit self, layer: Layer) {
  claim every other: Layer {
    every spot in 0..256 { @of(other, spot) == (old self).of(other, spot) }
  }

  claim every other: Layer {
    every light: Light {
      @known(other / 16).allows(other % 16, light)
        == (other == layer or (old self).known(other / 16).allows(other % 16, light))
    }
  }

  (summary, bit) = (@summaries[layer >> 4], u16(1) << (layer & 15))
  @summaries[layer >> 4] = Summary { lit: summary.lit | bit, sunny: summary.sunny & ~bit }
}

pub inline fn Lightmap.at(self, layer: Layer, spot: Spot) -> Light {
  claim result == @of(layer, spot)

  @cells[@first_cell(layer) + spot]
}

pub inline fn Lightmap.of_chunk(self, chunk: ChunkId) -> [Light] {
  claim result.size == 4096
  claim every y in 0..16 {
    every spot in 0..256 { result[256 * y + spot] == @of(16 * chunk + y, spot) }
  }

  first = @first_cell(grid.lowest_layer(chunk))
  @cells[first..first + chunk_volume]
}

pub inline fn Lightmap.strip(self, sheet: Sheet, n: StripNumber) -> Strip {
  proved require @holds(sheet)
  claim every k in 0..32 { result[k] == @of(sheet.layer, 32 * n + k) }

  first = sheet.first + 32 * n
  cells = @cells[first..first + 32]
  var strip = [dark; 32]
  for k in 0..32 { strip[k] = cells[k] }
  strip
}

// A layer and its first cell, which moves if its chunk is unshared.
pub data Sheet { layer: Layer, first: Cell }

pub spec fn Lightmap.holds(self, sheet: Sheet) -> Bool { sheet.first == @start(sheet.layer) }

pub inline fn Lightmap.sheet(self, layer: Layer) -> Sheet {
  Sheet { layer, first: @first_cell(layer) }
}

// The cells of a layer and its neighbors.
pub data Cells {
  own: Sheet,
  above: Sheet,
  below: Sheet,
  north: Sheet,
  south: Sheet,
  west: Sheet,
  east: Sheet,
}

pub spec fn Lightmap.holds_all(self, cells: Cells) -> Bool {
  @holds(cells.own)
    and @holds(cells.above)
    and @holds(cells.below)
    and @holds(cells.north)
    and @holds(cells.south)
    and @holds(cells.west)
    and @holds(cells.east)
}

pub inline fn Lightmap.cells_around(self, layer: Layer, around: [Layer; face_count]) -> Cells {
  [above, below, north, south, west, east] = around
  Cells {
    own: @sheet(layer),
    above: @sheet(above),
    below: @sheet(below),
    north: @sheet(north),
    south: @sheet(south),
    west: @sheet(west),
    east: @sheet(east),
  }
}

pub inline fn Lightmap.setting(self, cells: Cells, n: StripNumber) -> Setting {
  proved require @holds_all(cells)
  claim result.has_bare_ends()
  claim every k in 0..32 { result.above[k] == @of(cells.above.layer, 32 * n + k) }
  claim every k in 0..32 { result.below[k] == @of(cells.below.layer, 32 * n + k) }
  claim every k in 0..16 {
    result.flanks[k]
      == if n == northmost {
        @of(cells.north.layer, 240 + k)
      } else {
        @of(cells.own.layer, 32 * n + k - 16)
      }
  }

  claim every k in 16..32 {
    result.flanks[k]
      == if n == southmost {
        @of(cells.south.layer, k - 16)
      } else {
        @of(cells.own.layer, 32 * n + k + 16)
      }
  }

  claim every k in 0..32 {
    if k % 16 == 0 { result.ends[k] == @of(cells.west.layer, 32 * n + k + 15) }
  }

  claim every k in 0..32 {
    if k % 16 == 15 { result.ends[k] == @of(cells.east.layer, 32 * n + k - 15) }
  }

  north = (if n == northmost { cells.north.first } else { cells.own.first }) + ((32 * n - 16) & 255)
  south = (if n == southmost { cells.south.first } else { cells.own.first }) + ((32 * n + 32) & 255)
  Setting {
    above: @strip(cells.above, n),
    below: @strip(cells.below, n),
    flanks: @rows(north, south),
    ends: ends_of(@strip(cells.west, n), @strip(cells.east, n)),
  }
}

// Asks the processor for a strip that's about to be visited, and the four nearest to it.
pub inline fn Lightmap.fetch(self, layer: Layer, n: StripNumber) {
  first = @first_cell(layer) + 32 * n
  for offset in [-chunk_area, -32, 0, 32, chunk_area] { @cells.prefetch(first + offset) }
}

// Light that reaches a strip usually goes on to the one above or below. This asks the processor
// for the parts of their settings that aren't in this one.
pub inline fn Lightmap.look_ahead(self, cells: Cells, n: StripNumber) {
  @cells.prefetch(cells.above.first + 32 * n + chunk_area)
  @cells.prefetch(cells.below.first + 32 * n - chunk_area)
  @cells.prefetch(cells.west.first + 32 * n + chunk_area)
  @cells.prefetch(cells.west.first + 32 * n - chunk_area)
  @cells.prefetch(cells.east.first + 32 * n + chunk_area)
  @cells.prefetch(cells.east.first + 32 * n - chunk_area)
}

// Returns any two rows as one strip.
inline fn Lightmap.rows(self, first: Cell, second: Cell) -> Strip {
  claim first + 16 <= @cells.size and second + 16 <= @cells.size
  claim every k in 0..32 {
    result[k] == if k < 16 { @cells[first + k] } else { @cells[second + k - 16] }
  }

  (a, b) = (@cells[first..first + 16], @cells[second..second + 16])
  var north = [u16(0); 16], south = [u16(0); 16], strip = [dark; 32]
  for k in 0..16 { north[k] = a[k].bits }
  for k in 0..16 { south[k] = b[k].bits }
  for k in 0..32 {
    strip[k] = Light { bits: if k < 16 { north[k] } else { south[k - 16] } }
  }

  strip
}

pub inline fn Lightmap.set_strip(edit self, sheet: Sheet, n: StripNumber, strip: Strip) {
  proved require @holds(sheet)
  proved require not @shares(sheet.layer / 16)
    or every k in 0..32 { strip[k] == @of(sheet.layer, 32 * n + k) }
  claim @is_laid_out_as(old self)
  claim every layer: Layer {
    every spot in 0..256 {
      @of(layer, spot)
        == if layer == sheet.layer and spot / 32 == n {
          strip[spot % 32]
        } else {
          (old self).of(layer, spot)
        }
    }
  }

  first = sheet.first + 32 * n
  edit cells = @cells[first..first + 32]
  for k in 0..32 { cells[k] = strip[k] }
}
