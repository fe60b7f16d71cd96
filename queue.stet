// The strips that are waiting for a visit, as a first-in, first-out queue of their layers. No layer
// is in it twice, so it can't outgrow the world.
import ./blocks { Layer }
import ./space { chunk_side }
import ./strip { StripNumber }

// A layer, and a bit for each of its strips that's waiting. The origin is the strip nearest to the
// change that first queued it, and only decides their order.
pub data Waiting { layer: Layer, strips: u8, origin: StripNumber }

// In chunks.
pub type ColumnHeight = Int where 1 <= it <= 1 << 44

// A machine can add strips to a layer as fast as a small allowance visits them. So a layer that's
// still unfinished after this many steps goes to the back. Sending it there at once would put its
// falling sunlight behind its neighbors', which doubles the work of removing a roof.
const most_steps_in_front = 16

pub type Queue {
  // The layers are in slots[head..tail], each as 8 * layer + origin.
  slots: List<Size> = [],
  head: Size = 0,
  tail: Size = 0,
  // For each layer of the world, a bit for each strip that's waiting.
  waiting: List<u8> = [],
  chunks_high: ColumnHeight,
  // For each column that has a layer in slots[head..indexed], the slot of its last one. What's here
  // for any other column is stale. Most layers come and go within one update, and keeping this up
  // for those too would make updates a tenth slower.
  last_slots: List<Size> = [],
  indexed: Size = 0,
  // The steps that have gone to unfinished visits since a layer last left the front.
  steps_in_front: Size = 0,
}
  claim @steps_in_front < most_steps_in_front
  claim @head <= @tail <= @slots.size
  claim every at in @head..@tail { @slots[at] / 8 < @waiting.size }
  // A layer is in line once if any of its strips is waiting, and otherwise not at all.
  claim every layer in 0..@waiting.size {
    times_in_line(@slots[@head..@tail], layer) == Int(@waiting[layer] != 0)
  }
  claim @indexed <= @tail
  claim every at in @head..@indexed {
    is_indexed_at(@slots[..@indexed], @last_slots, @chunks_high, at)
  }

// The last slot that's noted for an entry's column is of that column, and no earlier.
spec fn is_indexed_at(slots: [Size], last_slots: [Size], chunks_high: Int, at: Int) -> Bool {
  if not 0 <= at < slots.size { return false }
  column = exact_column_number(slots[at] / 8, chunks_high)
  0 <= column < last_slots.size
    and at <= last_slots[column] < slots.size
    and exact_column_number(slots[last_slots[column]] / 8, chunks_high) == column
}

// Numbers the columns in the order that they're kept. The void and the sky have lower numbers.
inline fn column_number(layer: Layer, chunks_high: ColumnHeight) -> Size {
  claim result == exact_column_number(layer, chunks_high)

  (layer / chunk_side + 2 * (chunks_high - 1)) / chunks_high
}

spec fn exact_column_number(layer: Int, chunks_high: Int) -> Int {
  opaque

  (layer / 16 + 2 * (chunks_high - 1)) / max(chunks_high, 1)
}

proof fn columns_are_in_order(low: Layer, high: Layer, chunks_high: ColumnHeight) {
  claim if low <= high {
    exact_column_number(low, chunks_high) <= exact_column_number(high, chunks_high)
  }
}

pub spec fn Queue.is_indexed(self) -> Bool { @indexed == @tail }

spec fn times_in_line(line: [Size], layer: Int) -> Int { line.count(entry => entry / 8 == layer) }

pub spec fn Queue.strips(self, layer: Int) -> u8 {
  if 0 <= layer < @waiting.size { @waiting[layer] } else { 0 }
}

pub spec fn Queue.has(self, layer: Int, spot: Int) -> Bool { has_bit(@strips(layer), spot / 32) }

pub spec fn Queue.includes(self, other: Queue) -> Bool {
  every layer: Layer {
    every n in 0..8 {
      if has_bit(other.strips(layer), n) { has_bit(@strips(layer), n) }
    }
  }
}

pub fn Queue.new(chunks_high: ColumnHeight) -> Queue {
  claim result.is_indexed() and every layer: Layer { result.strips(layer) == 0 }

  Queue { chunks_high }
}

// Makes the queue know of the layers below `end`.
pub fn Queue.make_room(edit self, end: Layer) {
  claim every layer: Layer { @strips(layer) == (old self).strips(layer) }

  @waiting.grow_to(end, 0)
  @last_slots.grow_to(column_number(end, @chunks_high) + 1, 0)
}

// Removes the layers in low..high.
pub fn Queue.retire(edit self, low: Layer, high: Layer) {
  claim every layer: Layer {
    @strips(layer) == if low <= layer < high { 0 } else { (old self).strips(layer) }
  }

  var strips: u8 = 0
  for edit waiting in @waiting[low..high] { strips |= replace(edit waiting, 0) }

  if strips == 0 { return }

  end = replace(edit @tail, @head)
  @indexed = 0
  for at in @head..end {
    invariant @head <= @tail <= at and @slots.size == (old @slots).size
    invariant every layer in 0..@waiting.size {
      times_in_line(@slots[@head..@tail], layer)
        == if low <= layer < high { 0 } else { times_in_line((old @slots)[@head..at], layer) }
    }

    entry = @slots[at]
    @slots[@tail] = entry
    @tail += Int(not low <= entry >> 3 < high)
  }
}

pub inline fn Queue.is_empty(self) -> Bool {
  claim result == (@head == @tail)
  claim if result {
    every layer: Layer { @strips(layer) == 0 }
  }

  @head == @tail
}

pub inline fn Queue.has_layer(self, layer: Layer) -> Bool {
  claim result == (@strips(layer) != 0)

  @waiting[layer] != 0
}

pub inline fn Queue.index_columns(edit self) {
  claim @is_indexed()

  for at in max(@head, @indexed)..@tail {
    invariant every done in @head..at {
      is_indexed_at(@slots[..at], @last_slots, @chunks_high, done)
    }

    @last_slots[column_number(@slots[at] >> 3, @chunks_high)] = at
  }

  @indexed = @tail
}

// Whether any layer of a column is waiting, given its lowest and highest. It takes no longer for a
// high column or a long queue.
pub fn Queue.has_column(self, lowest: Layer, highest: Layer) -> Bool {
  proved require @is_indexed()
  claim if @is_empty() { not result }
  claim every layer in lowest..highest + 1 { result or @strips(layer) == 0 } by {
    // A layer between the two has a number between theirs, which are the same.
    columns_are_in_order(lowest, layer, @chunks_high)
    columns_are_in_order(layer, highest, @chunks_high)
  }

  column = column_number(lowest, @chunks_high)
  if column_number(highest, @chunks_high) != column { panic("the layers are of one column") }
  at = @last_slots[column]
  @head <= at < @tail and column_number(@slots[at] >> 3, @chunks_high) == column
}

pub inline fn Queue.first(self) -> Waiting? {
  claim (result is none) == @is_empty()
  claim if result is some(first) { first.strips == @strips(first.layer) and first.strips != 0 }

  if @is_empty() { return none }
  entry = @slots[@head]
  Waiting { layer: entry >> 3, strips: @waiting[entry >> 3], origin: entry & 7 }
}

// Says which of the first layer's strips are still waiting. With none, it leaves the queue.
pub inline fn Queue.set_first(edit self, strips: u8) {
  proved require not @is_empty()
  claim (old self).first() is some(first) and every layer: Layer {
    @strips(layer) == if layer == first.layer { strips } else { (old self).strips(layer) }
  }

  @waiting[@slots[@head] >> 3] = strips
  @head += Int(strips == 0)
  if strips == 0 { @steps_in_front = 0 }
}

// Counts the steps of a visit that didn't finish the first layer, which may then lose its place.
pub fn Queue.charge_first(edit self, steps: Size) {
  proved require not @is_empty()
  claim not @is_empty() and every layer: Layer { @strips(layer) == (old self).strips(layer) }

  if @steps_in_front + steps < most_steps_in_front {
    @steps_in_front += steps
  } else {
    Waiting { layer, strips, origin } = @first() else panic("a layer is waiting")
    @set_first(0)
    @push(layer, strips, origin)
  }
}

// Adds some of a layer's strips, or perhaps none.
pub inline fn Queue.push(edit self, layer: Layer, strips: u8, origin: StripNumber = 0) {
  claim @includes(old self) and every n in 0..8 {
    if has_bit(strips, n) { has_bit(@strips(layer), n) }
  }

  claim every other: Layer {
    @strips(other)
      == if other == layer { (old self).strips(other) | strips } else { (old self).strips(other) }
  }

  @push_all([layer], [strips], [origin])
}

// Which neighbors need a visit is hard to predict, so this doesn't branch on it: it writes every
// layer, and only moves past those that are new.
pub inline fn Queue.push_all<n>(
  edit self,
  layers: [Layer; n],
  strips: [u8; n],
  origins: [StripNumber; n],
) {
  claim every layer: Layer {
    @strips(layer) == with_pushed((old self).strips(layer), layer, layers, strips, n)
  }

  if @tail + n > @slots.size { @compact(n) }
  edit free = @slots[@tail..@tail + n]
  var added = 0
  for i in 0..n {
    invariant 0 <= added <= i and free.size == n and @waiting.size == (old @waiting).size
    invariant every at in 0..added { free[at] / 8 < @waiting.size }
    invariant every done in 0..i { layers[done] < @waiting.size }
    invariant every layer in 0..@waiting.size {
      @waiting[layer] == with_pushed((old @waiting)[layer], layer, layers, strips, i)
    }

    // A layer gets in line just when it starts to wait.
    invariant every layer in 0..@waiting.size {
      Int((old @waiting)[layer] != 0) + times_in_line(free[..added], layer)
        == Int(@waiting[layer] != 0)
    }

    before = @waiting[layers[i]]
    @waiting[layers[i]] = before | strips[i]
    free[added] = 8 * layers[i] + origins[i]
    added += Int((before == 0) & (strips[i] != 0))
  }

  @tail += added
}

// A layer's strips after the first `count` of some pushes.
pub spec fn with_pushed(before: u8, layer: Int, layers: [Layer], strips: [u8], count: Int) -> u8 {
  require 0 <= count <= min(layers.size, strips.size)
  claim every n in 0..8 {
    if has_bit(before, n) { has_bit(result, n) }
  }

  claim every i in 0..count {
    every n in 0..8 {
      if layers[i] == layer and has_bit(strips[i], n) { has_bit(result, n) }
    }
  }

  claim if every i in 0..count { layers[i] != layer or strips[i] == 0 } { result == before }

  if count == 0 { return before }
  earlier = with_pushed(before, layer, layers, strips, count - 1)
  if layers[count - 1] == layer { earlier | strips[count - 1] } else { earlier }
}

// Moves the layers to the front, and leaves more free slots than were moved, so that the cost of
// moving is constant for each push.
fn Queue.compact(edit self, spare: Size) {
  claim @waiting == old @waiting

  size = @tail - @head
  @slots.copy_items(@head, 0, size)
  (@head, @tail, @indexed) = (0, size, 0)
  @slots.grow_to(4 * size + 4 * spare, 0)
}
