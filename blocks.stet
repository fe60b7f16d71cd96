// What the loaded blocks are made of, kept by layers of 16 by 16.
//
// All layers of one material share their memory, so open sky and solid rock cost next to nothing.
// The others take a byte for each block, or two in a world of over 256 materials.
import masks { bitmask_x16, bitmask_x32, bitmask_x64 }
import ./bits { each_bit }
import ./light { Light, dark }
import ./material { Material }
import ./space { LayerCount, chunk_area, chunk_side }
import ./strip { StripNumber, Tints, either, only }

// A column's layers are numbered consecutively, going up. A layer's chunk is `layer >> 4`.
pub type Layer = Size

// A block's place in its layer, which is 16 * z + x.
pub type Spot = Int where 0 <= it < chunk_area

// Most blocks are plain air or plain rock. A layer's *outline* says which, so that their materials
// needn't be looked up. It has 8 words of bits for `is_open`, and then 8 for `is_special`.
const outline_size = 16
const air_outline = List.filled(8, ~u32(0)) + List.filled(8, u32(0))

fn is_open(material: Material) -> Bool { material.absorbed.bits != 0xffff }

// Whether it glows, or absorbs some light but not all.
fn is_special(material: Material) -> Bool {
  material.glow != dark or (is_open(material) and material.absorbed != dark)
}

type Bytes256 = [u8; chunk_area]

// A set of the ids below 256, which is small enough to look up by a vector shuffle.
type ByteSet { bits: [u8; 32] }

fn ByteSet.of(materials: [Material], is_member: fn(Material) -> Bool) -> ByteSet {
  var bits = [u8(0); 32]
  for id, material in materials.first_items(256) {
    bits[id % 32] |= u8(is_member(material)) << (id / 32)
  }

  ByteSet { bits }
}

// Returns a bit for each of the ids that's in the set.
inline fn ByteSet.members(self, ids: [u8; 64]) -> u64 {
  var found = [u8(0); 64], wanted = [u8(0); 64]
  for k in 0..64 { found[k] = @bits[ids[k] & 31] }
  for k in 0..64 { wanted[k] = [u8(1), 2, 4, 8, 16, 32, 64, 128][ids[k] >> 5] }
  bitmask_x64(k => found[k] & wanted[k] != 0)
}

// The slot of every layer that isn't loaded. No light enters it.
const void_slot: u32 = 0

pub type Blocks {
  pub readonly materials: List<Material>,
  open_ids: ByteSet,
  special_ids: ByteSet,
  // Each layer has a slot, which is its place in each of the next four lists.
  slots: List<u32> = [],
  // These aren't records, since the compiler copies a small record to write one word of it.
  outlines: List<u32> = [],
  is_shared: List<Bool> = [],
  low_bytes: List<Bytes256> = [],
  // This is empty unless some id needs it.
  high_bytes: List<Bytes256> = [],
  // For each material, the shared slot that's full of it, or `void_slot` until that's needed.
  full_of: List<u32>,
  vacant: List<u32> = [],
}

pub fn Blocks.new(materials: [Material]) -> Blocks {
  var blocks = Blocks {
    materials,
    open_ids: ByteSet.of(materials, is_open),
    special_ids: ByteSet.of(materials, is_special),
    full_of: List.filled(materials.size, void_slot),
  }

  _ = blocks.new_slot()
  blocks.is_shared[void_slot] = true
  blocks
}

pub fn Blocks.make_room(edit self, layer_count: Size) { @slots.grow_to(layer_count, void_slot) }

inline fn Blocks.has_high_bytes(self) -> Bool { @materials.size > 256 }

// These two return a bit for each of a layer's blocks, in 8 words.
pub inline fn Blocks.open(self, layer: Layer) -> [u32] { @outline(@slots[layer])[..8] }
pub inline fn Blocks.special(self, layer: Layer) -> [u32] { @outline(@slots[layer])[8..] }

inline fn Blocks.outline(self, slot: u32) -> edit [u32] {
  start = outline_size * Int(slot)
  @outlines[start..start + outline_size]
}

// Returns how many of a chunk's layers there are below those at its top that are all plain air.
pub inline fn Blocks.height_in_chunk(self, lowest: Layer) -> LayerCount {
  slots = @slots[lowest..][..chunk_side]
  var left: u16 = 0xffff
  while left != 0 {
    height = left.bit_width()
    slot = slots[height - 1]
    outline = @outline(slot)
    if bitmask_x16(k => outline[k] != air_outline[k]) != 0 { return height }
    left &= bitmask_x16(y => slots[y] != slot)
  }

  0
}

pub inline fn Blocks.id(self, layer: Layer, spot: Spot) -> u16 {
  slot = @slots[layer]
  low = u16(@low_bytes[slot][spot])
  if @has_high_bytes() { low | (u16(@high_bytes[slot][spot]) << 8) } else { low }
}

// Looks up a strip's materials. It seldom has more than one that's special, so each is looked up
// once, and given to all of its blocks together.
pub inline fn Blocks.tints(self, layer: Layer, n: StripNumber) -> Tints {
  slot = @slots[layer]
  var ids = [u16(0); 32]
  low = @low_bytes[slot][32 * n..][..32]
  for k in 0..32 { ids[k] = low[k] }
  if @has_high_bytes() {
    high = @high_bytes[slot][32 * n..][..32]
    for k in 0..32 { ids[k] |= u16(high[k]) << 8 }
  }

  var glow = [dark; 32], absorbed = only(~@outline(slot)[n], [Material.opaque().absorbed; 32])
  var left = @outline(slot)[8 + n], rounds = 0
  while left != 0 and rounds < 2 {
    id = @id(layer, 32 * n + left.trailing_zeros())
    (its_glow, it_absorbs) = (@materials[id].glow.bits, @materials[id].absorbed.bits)
    for k in 0..32 {
      glow[k] = Light { bits: if ids[k] == id { its_glow } else { glow[k].bits } }
    }

    for k in 0..32 {
      absorbed[k] = Light { bits: if ids[k] == id { it_absorbs } else { absorbed[k].bits } }
    }

    left &= bitmask_x32(k => ids[k] != id)
    rounds += 1
  }

  if left == 0 { return Tints { glow, absorbed } }

  // With more than two, it's quicker to look up the remaining blocks one at a time.
  var other_glow = [dark; 32], other_absorbed = [dark; 32]
  each_bit(left, k => {
    material = @materials[@id(layer, 32 * n + k)]
    other_glow[k] = material.glow
    other_absorbed[k] = material.absorbed
  })

  Tints { glow: either(glow, other_glow), absorbed: either(absorbed, other_absorbed) }
}

pub fn Blocks.set(edit self, layer: Layer, spot: Spot, id: u16) {
  if @is_shared[@slots[layer]] { @unshare(layer) }
  slot = @slots[layer]
  @low_bytes[slot][spot] = u8.wrap(id)
  if @has_high_bytes() { @high_bytes[slot][spot] = u8(id >> 8) }

  (material, word, bit) = (@materials[id], spot >> 5, spot & 31)
  edit outline = @outline(slot)
  others = ~(u32(1) << bit)
  outline[word] = (outline[word] & others) | (u32(is_open(material)) << bit)
  outline[8 + word] = (outline[8 + word] & others) | (u32(is_special(material)) << bit)
}

fn Blocks.unshare(edit self, layer: Layer) {
  slot = @new_slot()
  original = replace(edit @slots[layer], slot)
  @outlines.copy_items(outline_size * original, outline_size * slot, outline_size)
  @low_bytes[slot] = @low_bytes[original]
  if @has_high_bytes() { @high_bytes[slot] = @high_bytes[original] }
}

// Fills the layers from `first` up, reading each id just once. If any isn't a material's, this
// returns false and keeps none of them.
pub fn Blocks.load(edit self, first: Layer, ids: [u16]) -> Bool {
  if @has_high_bytes() { @load_words(first, ids) } else { @load_bytes(first, ids) }
}

// These are apart because one loop that isn't vector code costs a function its AVX-512 version.
simd fn Blocks.load_words(edit self, first: Layer, ids: [u16]) -> Bool { @fill(first, ids, true) }
simd fn Blocks.load_bytes(edit self, first: Layer, ids: [u16]) -> Bool { @fill(first, ids, false) }

inline fn Blocks.fill(edit self, first: Layer, ids: [u16], is_wide: Bool) -> Bool {
  // The sky comes first. It needs no slots, so there's time to fetch those that the ground will.
  (height, spare) = (ids.size / chunk_area, @vacant.size)
  for y in reverse 0..height {
    if y % 2 == 1 and @vacant.get(spare - 1 - (height - y) / 2) is some(slot) {
      @low_bytes.prefetch(slot)
      @outlines.prefetch(outline_size * slot)
    }

    slot = @store(ids[chunk_area * y..][..chunk_area], is_wide) else {
      @unload(first + y, first + height)
      return false
    }

    @slots[first + y] = slot
  }

  true
}

pub fn Blocks.unload(edit self, first: Layer, end: Layer) {
  // The next column then gets the slots in the same order, which keeps them mostly consecutive.
  for layer in first..end {
    slot = replace(edit @slots[layer], void_slot)
    if not @is_shared[slot] { @vacant.push(slot) }
  }
}

// Returns the slot for one layer's ids, or none if any of them isn't a material's.
inline fn Blocks.store(edit self, ids: [u16], is_wide: Bool) -> u32? {
  require ids.size == chunk_area

  is_uniform = is_all_alike(ids)
  if is_uniform {
    slot = try @full_of.get(ids[0])
    if slot != void_slot { return slot }
  }

  if not is_all_below(ids, @materials.size) { return none }
  slot = @new_slot()
  if is_wide { @write_words(slot, ids) } else { @write_bytes(slot, ids) }
  if is_uniform {
    @full_of[ids[0]] = slot
    @is_shared[slot] = true
  }

  slot
}

inline fn is_all_alike(ids: [u16]) -> Bool {
  require ids.size == chunk_area

  var differences = [u16(0); 32]
  for part in 0..8 {
    for k in 0..32 { differences[k] |= ids[32 * part + k] ^ ids[0] }
  }

  bitmask_x32(k => differences[k] != 0) == 0
}

inline fn is_all_below(ids: [u16], limit: Size) -> Bool {
  require ids.size == chunk_area

  end = u16.of(limit) else return true
  var highest = [u16(0); 32]
  for part in 0..8 {
    for k in 0..32 { highest[k] = max(highest[k], ids[32 * part + k]) }
  }

  bitmask_x32(k => highest[k] >= end) == 0
}

// Writes ids that are all below 256.
inline fn Blocks.write_bytes(edit self, slot: u32, ids: [u16]) {
  require ids.size == chunk_area

  edit outline = @outlines[outline_size * slot..][..outline_size]
  edit stored = @low_bytes[slot]
  for part in 0..4 {
    var bytes = [u8(0); 64]
    for k in 0..64 { bytes[k] = u8.wrap(ids[64 * part + k]) }
    for k in 0..64 { stored[64 * part + k] = bytes[k] }
    (open, special) = (@open_ids.members(bytes), @special_ids.members(bytes))
    outline[2 * part] = u32.wrap(open)
    outline[2 * part + 1] = u32(open >> 32)
    outline[8 + 2 * part] = u32.wrap(special)
    outline[8 + 2 * part + 1] = u32(special >> 32)
  }
}

fn Blocks.write_words(edit self, slot: u32, ids: [u16]) {
  require ids.size == chunk_area

  for spot in 0..chunk_area { @low_bytes[slot][spot] = u8.wrap(ids[spot]) }
  for spot in 0..chunk_area { @high_bytes[slot][spot] = u8(ids[spot] >> 8) }
  edit outline = @outlines[outline_size * slot..][..outline_size]
  for n in 0..8 {
    part = ids[32 * n..][..32]
    outline[n] = bitmask_x32(k => is_open(@materials[part[k]]))
    outline[8 + n] = bitmask_x32(k => is_special(@materials[part[k]]))
  }
}

inline fn Blocks.new_slot(edit self) -> u32 { @vacant.pop() else @grow() }

fn Blocks.grow(edit self) -> u32 {
  @outlines.grow_by(outline_size, 0)
  @is_shared.push(false)
  @low_bytes.push([0; chunk_area])
  if @has_high_bytes() { @high_bytes.push([0; chunk_area]) }
  u32(@low_bytes.size - 1)
}
