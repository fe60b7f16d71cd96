// The strips that are waiting for a visit, as a first-in, first-out queue of their layers. No layer
// is in it twice, so it can't outgrow the world.
import ./blocks { Layer }
import ./strip { StripNumber }

// A layer, and a bit for each of its strips that's waiting. The origin is the strip nearest to the
// change that first queued it, and only decides their order.
pub data Waiting { layer: Layer, strips: u8, origin: StripNumber }

pub type Queue {
  // The layers are in slots[head..tail], each as 8 * layer + origin.
  slots: List<Size> = [],
  head: Size = 0,
  tail: Size = 0,
  // For each layer of the world, a bit for each strip that's waiting.
  waiting: List<u8> = [],
}

pub fn Queue.new() -> Queue { Queue {} }

// Makes the queue know of the layers below `end`.
pub fn Queue.make_room(edit self, end: Layer) { @waiting.grow_to(end, 0) }

// Removes the layers in low..high.
pub fn Queue.retire(edit self, low: Layer, high: Layer) {
  var strips: u8 = 0
  for edit waiting in @waiting[low..high] { strips |= replace(edit waiting, 0) }
  if strips == 0 { return }

  end = replace(edit @tail, @head)
  for at in @head..end {
    entry = @slots[at]
    @slots[@tail] = entry
    @tail += Int(not low <= entry >> 3 < high)
  }
}

pub inline fn Queue.is_empty(self) -> Bool { @head == @tail }

pub inline fn Queue.first(self) -> Waiting? {
  if @is_empty() { return none }
  entry = @slots[@head]
  Waiting { layer: entry >> 3, strips: @waiting[entry >> 3], origin: entry & 7 }
}

// Says which of the first layer's strips are still waiting. With none, it leaves the queue.
pub inline fn Queue.set_first(edit self, strips: u8) {
  @waiting[@slots[@head] >> 3] = strips
  @head += Int(strips == 0)
}

// Adds some of a layer's strips, or perhaps none.
pub inline fn Queue.push(edit self, layer: Layer, strips: u8, origin: StripNumber = 0) {
  @push_all([layer], [strips], [origin])
}

// Which neighbors need a visit is hard to predict, so this doesn't branch on it: it writes every
// layer, and only moves past those that are new.
pub inline fn Queue.push_all<n>(
  edit self,
  layers: [Layer; n],
  strips: [u8; n],
  origins: [StripNumber; n],
) {
  if @tail + n > @slots.size { @compact(n) }
  edit free = @slots[@tail..@tail + n]
  var added = 0
  for i in 0..n {
    before = @waiting[layers[i]]
    @waiting[layers[i]] = before | strips[i]
    free[added] = 8 * layers[i] + origins[i]
    added += Int((before == 0) & (strips[i] != 0))
  }

  @tail += added
}

// Moves the layers to the front, and leaves more free slots than were moved, so that the cost of
// moving is constant for each push.
fn Queue.compact(edit self, spare: Size) {
  size = @tail - @head
  @slots.copy_items(@head, 0, size)
  (@head, @tail) = (0, size)
  @slots.grow_to(4 * size + 4 * spare, 0)
}
