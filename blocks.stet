// What the loaded blocks are made of, kept by layers of 16 by 16.
//
// All layers of one material share their memory, so open sky and solid rock cost next to nothing.
// The others take a byte for each block, or two in a world of over 256 materials.
import masks { bitmask_x16, bitmask_x32, bitmask_x64 }
import ./bits { halves, take_lowest_bit, with_bit_as, with_bit_if }
import ./light { Light, dark }
import ./material { Material }
import ./space { LayerCount, chunk_area, chunk_side }
import ./strip { Strip, StripNumber, Tints, either, only }

// A column's layers are numbered consecutively, going up. A layer's chunk is `layer >> 4`.
pub type Layer = Size

// A block's place in its layer, which is 16 * z + x.
pub type Spot = Int where 0 <= it < chunk_area

// Most blocks are plain air or plain rock. A layer's *outline* says which, so that their materials
// needn't be looked up. It has 8 words of bits for `is_open`, and then 8 for `is_special`.
const outline_size = 16
const air_outline = List.filled(8, ~u32(0)) + List.filled(8, u32(0))

pub fn is_open(material: Material) -> Bool { material.absorbed.bits != 0xffff }

// Whether it glows, or absorbs some light but not all.
pub fn is_special(material: Material) -> Bool {
  material.glow != dark or (is_open(material) and material.absorbed != dark)
}

type Bytes256 = [u8; chunk_area]

// A set of the ids below 256, which is small enough to look up by a vector shuffle.
type ByteSet { bits: [u8; 32] }

spec fn ByteSet.has(self, id: Int) -> Bool { 0 <= id < 256 and has_bit(@bits[id % 32], id / 32) }

fn ByteSet.of(materials: [Material], is_member: fn(Material) -> Bool) -> ByteSet {
  claim every id in 0..min(materials.size, 256) { result.has(id) == is_member(materials[id]) }

  var bits = [u8(0); 32]
  for id, material in materials.first_items(256) {
    invariant every other in 0..256 {
      has_bit(bits[other % 32], other / 32) == (other < id and is_member(materials[other]))
    }

    bits[id % 32] = with_bit_if(bits[id % 32], id / 32, is_member(material))
  }

  ByteSet { bits }
}

// Returns a bit for each of the ids that's in the set.
inline fn ByteSet.members(self, ids: [u8; 64]) -> u64 {
  claim every k in 0..64 { has_bit(result, k) == @has(ids[k]) }

  var found = [u8(0); 64], wanted = [u8(0); 64]
  for k in 0..64 { found[k] = @bits[ids[k] & 31] }
  for k in 0..64 { wanted[k] = [u8(1), 2, 4, 8, 16, 32, 64, 128][ids[k] >> 5] }
  bitmask_x64(k => found[k] & wanted[k] != 0)
}

// The slot of every layer that isn't loaded. No light enters it.
const void_slot: u32 = 0

pub type Blocks {
  pub readonly materials: List<Material>,
  open_ids: ByteSet,
  special_ids: ByteSet,
  // Each layer has a slot, which is its place in each of the next four lists.
  slots: List<u32> = [],
  // These aren't records, since the compiler copies a small record to write one word of it.
  outlines: List<u32> = [],
  is_shared: List<Bool> = [],
  low_bytes: List<Bytes256> = [],
  // This is empty unless some id needs it.
  high_bytes: List<Bytes256> = [],
  // For each material, the shared slot that's full of it, or `void_slot` until that's needed.
  full_of: List<u32>,
  vacant: List<u32> = [],
}
  claim @is_shared.size == @low_bytes.size and @outlines.size == outline_size * @is_shared.size
  claim @high_bytes.size == if @materials.size > 256 { @is_shared.size } else { 0 }
  claim @is_shared.size > 0 and @is_shared[0] and @full_of.size == @materials.size
  claim every id in 0..min(@materials.size, 256) {
    @open_ids.has(id) == is_open(@materials[id])
      and @special_ids.has(id) == is_special(@materials[id])
  }
  // A slot that isn't shared belongs to one layer at most, or else is vacant once.
  claim every layer in 0..@slots.size { @slots[layer] < @is_shared.size }
  claim every a in 0..@slots.size {
    every b in 0..@slots.size { a == b or @slots[a] != @slots[b] or @is_shared[@slots[a]] }
  }
  claim every i in 0..@vacant.size { @vacant[i] < @is_shared.size and not @is_shared[@vacant[i]] }
  claim every i in 0..@vacant.size {
    every j in 0..i { @vacant[i] != @vacant[j] }
  }
  claim every i in 0..@vacant.size {
    every layer in 0..@slots.size { @slots[layer] != @vacant[i] }
  }
  // Every outline that can be read is true.
  claim every layer in 0..@slots.size {
    every spot in 0..256 { @entry(@slots[layer], spot).is_true(@materials) }
  }
  claim every slot in 0..@is_shared.size {
    every spot in 0..256 {
      not @is_shared[slot] or @entry(slot, spot).is_true(@materials)
    }
  }
  claim every id in 0..@full_of.size { @full_of[id] < @is_shared.size and @is_shared[@full_of[id]] }
  claim every id in 0..@full_of.size {
    every spot in 0..256 {
      @full_of[id] == void_slot or @entry(@full_of[id], spot).id == id
    }
  }

// All that a slot says about one block.
spec data Entry { is_void: Bool, id: Int, is_open: Bool, is_special: Bool }

spec fn Blocks.entry(self, slot: Int, spot: Int) -> Entry {
  entry_in(@outlines, @low_bytes, @high_bytes, slot, spot)
}

spec fn entry_in(
  outlines: [u32],
  low: [Bytes256],
  high: [Bytes256],
  slot: Int,
  spot: Int,
) -> Entry {
  opaque

  Entry {
    is_void: slot == void_slot,
    id: byte_in(low, slot, spot) + 256 * byte_in(high, slot, spot),
    is_open: has_bit(word_in(outlines, 16 * slot + spot / 32), spot % 32),
    is_special: has_bit(word_in(outlines, 16 * slot + 8 + spot / 32), spot % 32),
  }
}

spec fn byte_in(bytes: [Bytes256], slot: Int, spot: Int) -> Int {
  if 0 <= slot < bytes.size and 0 <= spot < 256 { bytes[slot][spot] } else { 0 }
}

spec fn word_in(words: [u32], at: Int) -> u32 {
  if 0 <= at < words.size { words[at] } else { 0 }
}

spec fn Entry.material(self, materials: [Material]) -> Material {
  if not @is_void and 0 <= @id < materials.size { materials[@id] } else { Material.opaque() }
}

spec fn Entry.is_true(self, materials: [Material]) -> Bool {
  if @is_void { return not @is_open and not @is_special }
  0 <= @id < materials.size
    and @is_open == is_open(materials[@id])
    and @is_special == is_special(materials[@id])
}

spec fn Blocks.slot(self, layer: Int) -> Int {
  if 0 <= layer < @slots.size { @slots[layer] } else { void_slot }
}

// What `id` returns.
pub spec fn Blocks.id_of(self, layer: Int, spot: Int) -> Int { @entry(@slot(layer), spot).id }

// What a block is made of, which is the material of the id that `id` returns. Outside the loaded
// layers it's opaque.
pub spec fn Blocks.of(self, layer: Int, spot: Int) -> Material {
  opaque

  @entry(@slot(layer), spot).material(@materials)
}

// Whether a slot can be written without any layer seeing it.
spec fn Blocks.is_spare(self, slot: Int) -> Bool {
  0 <= slot < @is_shared.size
    and not @is_shared[slot]
    and (every layer in 0..@slots.size { @slots[layer] != slot })
    and every i in 0..@vacant.size { @vacant[i] != slot }
}

// Whether all but one slot say what they did before.
spec fn Blocks.only_differs_in(self, slot: Int, before: Blocks) -> Bool {
  @materials == before.materials and @slots == before.slots and every other: Size {
    every spot in 0..256 {
      other == slot or @entry(other, spot) == before.entry(other, spot)
    }
  }
}

pub fn Blocks.new(materials: [Material]) -> Blocks {
  claim result.materials == materials
  claim every layer: Layer {
    every spot in 0..256 { result.of(layer, spot) == Material.opaque() }
  }

  Blocks {
    materials,
    open_ids: ByteSet.of(materials, is_open),
    special_ids: ByteSet.of(materials, is_special),
    outlines: List.filled(outline_size, u32(0)),
    is_shared: [true],
    low_bytes: [[0; chunk_area]],
    high_bytes: if materials.size > 256 { [[0; chunk_area]] } else { [] },
    full_of: List.filled(materials.size, void_slot),
  }
}

pub fn Blocks.make_room(edit self, layer_count: Size) {
  claim @materials == old @materials
  claim every other: Layer {
    every spot in 0..256 { @of(other, spot) == (old self).of(other, spot) }
  }

  @slots.grow_to(layer_count, void_slot)
}

inline fn Blocks.has_high_bytes(self) -> Bool { @materials.size > 256 }

// These two return a bit for each of a layer's blocks, in 8 words.
pub inline fn Blocks.open(self, layer: Layer) -> [u32] {
  claim result.size == 8
  claim every spot in 0..256 {
    has_bit(result[spot / 32], spot % 32) == is_open(@of(layer, spot))
  }

  @outline(@slots[layer])[..8]
}

pub inline fn Blocks.special(self, layer: Layer) -> [u32] {
  claim result.size == 8
  claim every spot in 0..256 {
    has_bit(result[spot / 32], spot % 32) == is_special(@of(layer, spot))
  }

  @outline(@slots[layer])[8..]
}

inline fn Blocks.outline(self, slot: u32) -> edit [u32] {
  start = outline_size * Int(slot)
  @outlines[start..start + outline_size]
}

// Returns how many of a chunk's layers there are below those at its top that are all plain air.
pub inline fn Blocks.height_in_chunk(self, lowest: Layer) -> LayerCount {
  claim every layer in lowest + result..lowest + 16 {
    every spot in 0..256 { @of(layer, spot) == Material.air() }
  }

  slots = @slots[lowest..][..chunk_side]
  var left: u16 = 0xffff
  while left != 0 {
    invariant every y in 0..16 { has_bit(left, y) or @is_air(slots[y]) }
    decreases left

    height = left.bit_width()
    slot = slots[height - 1]
    if not @is_air(slot) { return height }
    others = bitmask_x16(y => slots[y] != slot)
    left &= others
  }

  0
}

inline fn Blocks.is_air(self, slot: u32) -> Bool {
  claim if result {
    every spot in 0..256 {
      @entry(slot, spot).is_open and not @entry(slot, spot).is_special
    }
  }

  outline = @outline(slot)
  unlike = bitmask_x16(k => outline[k] != air_outline[k])

  unlike == 0
}

pub inline fn Blocks.id(self, layer: Layer, spot: Spot) -> u16 {
  claim result == @id_of(layer, spot)

  slot = @slots[layer]
  low = u16(@low_bytes[slot][spot])
  if @has_high_bytes() { low | (u16(@high_bytes[slot][spot]) << 8) } else { low }
}

pub spec fn Blocks.has_only(self, first: Int, end: Int, id: Int) -> Bool {
  every layer in first..end {
    every spot in 0..256 { @id_of(layer, spot) == id }
  }
}

// Whether all of a chunk's blocks have one id.
pub fn Blocks.is_chunk_full_of(self, lowest: Layer, id: u16) -> Bool {
  claim result == @has_only(lowest, lowest + 16, id)

  shared = @full_of[id]
  for slot in @slots[lowest..][..chunk_side] {
    if shared != void_slot and slot == shared { continue }

    // A layer that has been changed keeps its own slot, even if it's all alike again.
    if not @is_slot_full_of(slot, id) { return false }
  }

  true
}

inline fn Blocks.is_slot_full_of(self, slot: u32, id: u16) -> Bool {
  claim result == every spot in 0..256 { @entry(slot, spot).id == id }

  for n in 0..8 {
    invariant every spot in 0..32 * n { @entry(slot, spot).id == id }

    if without_id(~u32(0), @strip_ids(slot, n), id) != 0 { return false }
  }

  true
}

// Looks up a strip's materials. It seldom has more than one that's special, so each is looked up
// once, and given to all of its blocks together.
pub inline fn Blocks.tints(self, layer: Layer, n: StripNumber) -> Tints {
  claim every k in 0..32 {
    result.glow[k] == @of(layer, 32 * n + k).glow
      and result.absorbed[k] == @of(layer, 32 * n + k).absorbed
  }

  slot = @slots[layer]
  ids = @strip_ids(slot, n)
  open = @outline(slot)[n]
  var glow = [dark; 32], absorbed = only(~open, [Material.opaque().absorbed; 32])
  var left = @outline(slot)[8 + n], rounds = 0

  prove every k in 0..32 {
    has_bit(left, k) == is_special(@of(layer, 32 * n + k))
      and has_bit(open, k) == is_open(@of(layer, 32 * n + k))
  }

  spec special = left
  while left != 0 and rounds < 2 {
    invariant every k in 0..32 {
      material = @of(layer, 32 * n + k)
      if has_bit(left, k) {
        has_bit(special, k)
          and glow[k] == dark
          and (absorbed[k] == dark or absorbed[k] == material.absorbed)
      } else {
        glow[k] == material.glow and absorbed[k] == material.absorbed
      }
    }

    id = @id(layer, 32 * n + left.trailing_zeros())
    (its_glow, it_absorbs) = (@materials[id].glow.bits, @materials[id].absorbed.bits)
    paint(edit glow, ids, id, its_glow)
    paint(edit absorbed, ids, id, it_absorbs)
    left = without_id(left, ids, id)
    rounds += 1
  }

  if left == 0 { return Tints { glow, absorbed } }
  others = @tints_one_by_one(layer, n, left)
  Tints { glow: either(glow, others.glow), absorbed: either(absorbed, others.absorbed) }
}

inline fn Blocks.strip_ids(self, slot: u32, n: StripNumber) -> [u16; 32] {
  claim every k in 0..32 { result[k] == @entry(slot, 32 * n + k).id }

  var ids = [u16(0); 32]
  low = @low_bytes[slot][32 * n..][..32]
  for k in 0..32 { ids[k] = low[k] }
  if @has_high_bytes() {
    high = @high_bytes[slot][32 * n..][..32]
    for k in 0..32 { ids[k] |= u16(high[k]) << 8 }
  }

  ids
}

inline fn paint(edit strip: Strip, ids: [u16; 32], id: u16, bits: u16) {
  claim every k in 0..32 {
    strip[k] == if ids[k] == id { Light { bits } } else { (old strip)[k] }
  }

  for k in 0..32 {
    strip[k] = Light { bits: if ids[k] == id { bits } else { strip[k].bits } }
  }
}

inline fn without_id(blocks: u32, ids: [u16; 32], id: u16) -> u32 {
  claim every k in 0..32 { has_bit(result, k) == (has_bit(blocks, k) and ids[k] != id) }

  others = bitmask_x32(k => ids[k] != id)
  blocks & others
}

// With more than two materials, this is quicker. It leaves the other blocks as air.
inline fn Blocks.tints_one_by_one(self, layer: Layer, n: StripNumber, blocks: u32) -> Tints {
  proved require @slot(layer) != void_slot
  claim every k in 0..32 {
    material = if has_bit(blocks, k) { @of(layer, 32 * n + k) } else { Material.air() }
    result.glow[k] == material.glow and result.absorbed[k] == material.absorbed
  }

  var glow = [dark; 32], absorbed = [dark; 32], left = blocks
  while left != 0 {
    invariant every k in 0..32 { has_bit(blocks, k) or not has_bit(left, k) }
    invariant every k in 0..32 {
      so_far = if has_bit(blocks, k) and not has_bit(left, k) {
        @of(layer, 32 * n + k)
      } else {
        Material.air()
      }

      glow[k] == so_far.glow and absorbed[k] == so_far.absorbed
    }

    decreases left

    k = take_lowest_bit(edit left)
    material = @materials[@id(layer, 32 * n + k)]
    prove material == @of(layer, 32 * n + k)
    glow[k] = material.glow
    absorbed[k] = material.absorbed
  }

  Tints { glow, absorbed }
}

pub fn Blocks.set(edit self, layer: Layer, spot: Spot, id: u16) {
  claim @materials.get((old self).id_of(layer, spot)) == (old self).of(layer, spot)
  claim @materials == old @materials and id < @materials.size
  claim every other: Layer {
    every at in 0..256 {
      @of(other, at)
        == if other == layer and at == spot { @materials[id] } else { (old self).of(other, at) }
    }
  }

  if @is_shared[@slots[layer]] { @unshare(layer) }
  spec before = self
  (slot, is_wide) = (@slots[layer], @has_high_bytes())
  @low_bytes[slot][spot] = u8.wrap(id)
  if is_wide { @high_bytes[slot][spot] = u8(id >> 8) }

  (material, word, bit) = (@materials[id], outline_size * Int(slot) + (spot >> 5), spot & 31)
  @outlines[word] = with_bit_as(@outlines[word], bit, is_open(material))
  @outlines[word + 8] = with_bit_as(@outlines[word + 8], bit, is_special(material))
  prove every other: Size {
    every at in 0..256 {
      @entry(other, at)
        == if other == slot and at == spot {
          Entry { is_void: false, id, is_open: is_open(material), is_special: is_special(material) }
        } else {
          before.entry(other, at)
        }
    }
  }
}

fn Blocks.unshare(edit self, layer: Layer) {
  claim layer < @slots.size and not @is_shared[@slots[layer]]
  claim @materials == old @materials
  claim every other: Layer {
    every spot in 0..256 { @of(other, spot) == (old self).of(other, spot) }
  }

  if @slots[layer] == void_slot { panic("the layer is loaded") }
  (slot, is_wide) = (@new_slot(), @has_high_bytes())
  spec before = self
  original = replace(edit @slots[layer], slot)
  @outlines.copy_items(outline_size * original, outline_size * slot, outline_size)
  @low_bytes[slot] = @low_bytes[original]
  if is_wide { @high_bytes[slot] = @high_bytes[original] }
  prove every other: Size {
    every spot in 0..256 {
      @entry(other, spot) == before.entry(if other == slot { original } else { other }, spot)
    }
  }
}

// Fills the layers from `first` up, reading each id just once. If any isn't a material's, this
// returns false and keeps none of them.
pub fn Blocks.load(edit self, first: Layer, ids: [u16]) -> Bool {
  claim @has_loaded(old self, first, ids, result)

  if @has_high_bytes() { @load_words(first, ids) } else { @load_bytes(first, ids) }
}

// Whether a load has left the other layers alone, and if it succeeded, has filled its own.
pub spec fn Blocks.has_loaded(
  self,
  before: Blocks,
  first: Layer,
  ids: [u16],
  succeeded: Bool,
) -> Bool {
  @materials == before.materials and every layer: Layer {
    every spot in 0..256 {
      if first <= layer < first + ids.size / 256 {
        not succeeded or @materials.get(ids[256 * (layer - first) + spot]) == @of(layer, spot)
      } else {
        @of(layer, spot) == before.of(layer, spot)
      }
    }
  }
}

// These are apart because one loop that isn't vector code costs a function its AVX-512 version.
simd fn Blocks.load_words(edit self, first: Layer, ids: [u16]) -> Bool {
  proved require @has_high_bytes()
  claim @has_loaded(old self, first, ids, result)

  @fill(first, ids, true)
}

simd fn Blocks.load_bytes(edit self, first: Layer, ids: [u16]) -> Bool {
  proved require not @has_high_bytes()
  claim @has_loaded(old self, first, ids, result)

  @fill(first, ids, false)
}

inline fn Blocks.fill(edit self, first: Layer, ids: [u16], is_wide: Bool) -> Bool {
  proved require is_wide == @has_high_bytes()
  claim @has_loaded(old self, first, ids, result)

  // The sky comes first. It needs no slots, so there's time to fetch those that the ground will.
  (height, spare) = (ids.size / chunk_area, @vacant.size)
  for y in reverse 0..height {
    invariant every layer: Layer {
      every spot in 0..256 {
        if first + y <= layer < first + height {
          @materials.get(ids[256 * (layer - first) + spot]) == @of(layer, spot)
        } else {
          @of(layer, spot) == (old self).of(layer, spot)
        }
      }
    }

    if y % 2 == 1 and @vacant.get(spare - 1 - (height - y) / 2) is some(slot) {
      @low_bytes.prefetch(slot)
      @outlines.prefetch(outline_size * slot)
    }

    slot = @store(ids[chunk_area * y..][..chunk_area], is_wide) else {
      @unload(first + y, first + height)
      return false
    }

    @assign(first + y, slot)
  }

  true
}

inline fn Blocks.assign(edit self, layer: Layer, slot: u32) {
  proved require @can_assign(slot)
  claim @materials == old @materials
  claim every other: Layer {
    every spot in 0..256 {
      @of(other, spot)
        == if other == layer {
          (old self).entry(slot, spot).material(@materials)
        } else {
          (old self).of(other, spot)
        }
    }
  }

  @slots[layer] = slot
}

spec fn Blocks.can_assign(self, slot: u32) -> Bool {
  0 < slot < @is_shared.size
    and (@is_shared[slot] or @is_spare(slot))
    and every spot in 0..256 { @entry(slot, spot).is_true(@materials) }
}

spec fn Blocks.spells(self, slot: u32, ids: [u16]) -> Bool {
  ids.size == 256 and every spot in 0..256 {
    entry = @entry(slot, spot)
    not entry.is_void and entry.id == ids[spot] and entry.is_true(@materials)
  }
}

pub fn Blocks.unload(edit self, first: Layer, end: Layer) {
  claim @materials == old @materials
  claim every layer: Layer {
    every spot in 0..256 {
      first <= layer < end or @of(layer, spot) == (old self).of(layer, spot)
    }
  }

  // The next column then gets the slots in the same order, which keeps them mostly consecutive.
  for layer in first..end { @release(layer) }
}

inline fn Blocks.release(edit self, layer: Layer) {
  claim @materials == old @materials
  claim every other: Layer {
    every spot in 0..256 {
      other == layer or @of(other, spot) == (old self).of(other, spot)
    }
  }

  slot = replace(edit @slots[layer], void_slot)
  if not @is_shared[slot] { @vacant.push(slot) }
}

// Returns the slot for one layer's ids, or none if any of them isn't a material's.
inline fn Blocks.store(edit self, ids: [u16], is_wide: Bool) -> u32? {
  require ids.size == chunk_area
  proved require is_wide == @has_high_bytes()
  claim @materials == old @materials
  claim every other: Layer {
    every spot in 0..256 { @of(other, spot) == (old self).of(other, spot) }
  }

  claim if result is some(slot) { @can_assign(slot) and @spells(slot, ids) }

  is_uniform = is_all_alike(ids)
  if is_uniform {
    slot = try @full_of.get(ids[0])
    if slot != void_slot { return slot }
  }

  if not is_all_below(ids, @materials.size) { return none }
  slot = @new_slot()
  if is_wide { @write_words(slot, ids) } else { @write_bytes(slot, ids) }
  if is_uniform {
    @full_of[ids[0]] = slot
    @is_shared[slot] = true
  }

  slot
}

inline fn is_all_alike(ids: [u16]) -> Bool {
  require ids.size == chunk_area
  claim if result {
    every spot in 0..256 { ids[spot] == ids[0] }
  }

  var differences = [u16(0); 32]
  for part in 0..8 {
    invariant every spot in 0..32 * part { differences[spot % 32] != 0 or ids[spot] == ids[0] }

    for k in 0..32 { differences[k] |= ids[32 * part + k] ^ ids[0] }
  }

  bitmask_x32(k => differences[k] != 0) == 0
}

inline fn is_all_below(ids: [u16], limit: Size) -> Bool {
  require ids.size == chunk_area
  claim if result {
    every spot in 0..256 { ids[spot] < limit }
  }

  end = u16.of(limit) else return true
  var highest = [u16(0); 32]
  for part in 0..8 {
    invariant every spot in 0..32 * part { ids[spot] <= highest[spot % 32] }

    for k in 0..32 { highest[k] = max(highest[k], ids[32 * part + k]) }
  }

  bitmask_x32(k => highest[k] >= end) == 0
}

// Writes ids that are all below 256.
inline fn Blocks.write_bytes(edit self, slot: u32, ids: [u16]) {
  require ids.size == chunk_area
  proved require not @has_high_bytes()
  proved require @is_spare(slot) and every spot in 0..256 { ids[spot] < @materials.size }
  claim @is_spare(slot) and @spells(slot, ids) and @only_differs_in(slot, old self)

  edit outline = @outlines[outline_size * slot..][..outline_size]
  narrow(ids, @open_ids, @special_ids, edit @low_bytes[slot], edit outline)
  prove every other: Size {
    every spot in 0..256 {
      other == slot or @entry(other, spot) == (old self).entry(other, spot)
    }
  }
}

inline fn narrow(
  ids: [u16],
  open_ids: ByteSet,
  special_ids: ByteSet,
  edit stored: Bytes256,
  edit outline: [u32],
) {
  require ids.size == chunk_area and outline.size == outline_size
  claim every spot in 0..256 { stored[spot] == u8.wrap(ids[spot]) }
  claim every spot in 0..256 {
    has_bit(outline[spot / 32], spot % 32) == open_ids.has(u8.wrap(ids[spot]))
  }

  claim every spot in 0..256 {
    has_bit(outline[8 + spot / 32], spot % 32) == special_ids.has(u8.wrap(ids[spot]))
  }

  for part in 0..4 {
    var bytes = [u8(0); 64]
    for k in 0..64 { bytes[k] = u8.wrap(ids[64 * part + k]) }
    for k in 0..64 { stored[64 * part + k] = bytes[k] }
    (open, special) = (halves(open_ids.members(bytes)), halves(special_ids.members(bytes)))
    outline[2 * part] = open.0
    outline[2 * part + 1] = open.1
    outline[8 + 2 * part] = special.0
    outline[8 + 2 * part + 1] = special.1
  }
}

fn Blocks.write_words(edit self, slot: u32, ids: [u16]) {
  require ids.size == chunk_area
  proved require @has_high_bytes()
  proved require @is_spare(slot) and every spot in 0..256 { ids[spot] < @materials.size }
  claim @is_spare(slot) and @spells(slot, ids) and @only_differs_in(slot, old self)

  split(ids, edit @low_bytes[slot], edit @high_bytes[slot])
  trace_outline(ids, @materials, edit @outlines[outline_size * slot..][..outline_size])
  prove every other: Size {
    every spot in 0..256 {
      other == slot or @entry(other, spot) == (old self).entry(other, spot)
    }
  }
}

inline fn split(ids: [u16], edit low: Bytes256, edit high: Bytes256) {
  require ids.size == chunk_area
  claim every spot in 0..256 { low[spot] + 256 * high[spot] == ids[spot] }

  for spot in 0..chunk_area { low[spot] = u8.wrap(ids[spot]) }
  for spot in 0..chunk_area { high[spot] = u8(ids[spot] >> 8) }
}

inline fn trace_outline(ids: [u16], materials: [Material], edit outline: [u32]) {
  require ids.size == chunk_area and outline.size == outline_size
  proved require every spot in 0..256 { ids[spot] < materials.size }
  claim every spot in 0..256 {
    has_bit(outline[spot / 32], spot % 32) == is_open(materials[ids[spot]])
  }

  claim every spot in 0..256 {
    has_bit(outline[8 + spot / 32], spot % 32) == is_special(materials[ids[spot]])
  }

  for n in 0..8 {
    part = ids[32 * n..][..32]
    outline[n] = bitmask_x32(k => is_open(materials[part[k]]))
    outline[8 + n] = bitmask_x32(k => is_special(materials[part[k]]))
  }
}

inline fn Blocks.new_slot(edit self) -> u32 {
  claim @is_spare(result) and @only_differs_in(result, old self)

  @vacant.pop() else @grow()
}

fn Blocks.grow(edit self) -> u32 {
  claim @is_spare(result) and @only_differs_in(result, old self)

  @outlines.grow_by(outline_size, 0)
  @is_shared.push(false)
  @low_bytes.push([0; chunk_area])
  if @materials.size > 256 { @high_bytes.push([0; chunk_area]) }
  prove every slot: Size {
    every spot in 0..256 { @entry(slot, spot) == (old self).entry(slot, spot) }
  }

  u32(@low_bytes.size - 1)
}
