// The strips that are waiting for a visit, as a first-in, first-out queue of their layers. No layer
// is in it twice, so it can't outgrow the world.
import ./blocks { Layer }

pub type Queue {
  // The layers are in slots[head..tail].
  slots: List<Layer> = [],
  head: Size = 0,
  tail: Size = 0,
  // For each layer of the world, a bit for each strip that's waiting.
  waiting: List<u8> = [],
}

pub fn Queue.new() -> Queue { Queue {} }

// Makes the queue know of the layers below `end`.
pub fn Queue.make_room(edit self, end: Layer) { @waiting.grow_to(end, 0) }

// Removes the layers in low..high.
pub fn Queue.retire(edit self, low: Layer, high: Layer) {
  var strips: u8 = 0
  for edit waiting in @waiting[low..high] { strips |= replace(edit waiting, 0) }
  if strips == 0 { return }

  end = replace(edit @tail, @head)
  for at in @head..end {
    layer = @slots[at]
    @slots[@tail] = layer
    @tail += Int(not low <= layer < high)
  }
}

pub inline fn Queue.is_empty(self) -> Bool { @head == @tail }

// Returns the first layer, and its strips.
pub inline fn Queue.first(self) -> (Layer, u8)? {
  if @is_empty() { return none }
  layer = @slots[@head]
  (layer, @waiting[layer])
}

// Says which of the first layer's strips are still waiting. With none, it leaves the queue.
pub inline fn Queue.set_first(edit self, strips: u8) {
  @waiting[@slots[@head]] = strips
  @head += Int(strips == 0)
}

// Adds some of a layer's strips, or perhaps none. Which neighbors need a visit is hard to predict,
// so this doesn't branch on it: it always writes the layer, and only moves past it if it's new.
pub inline fn Queue.push(edit self, layer: Layer, strips: u8) {
  if @tail >= @slots.size { @compact() }
  before = @waiting[layer]
  @waiting[layer] = before | strips
  @slots[@tail] = layer
  @tail += Int((before == 0) & (strips != 0))
}

// Moves the layers to the front, and leaves more free slots than were moved, so that the cost of
// moving is constant for each push.
fn Queue.compact(edit self) {
  size = @tail - @head
  @slots.copy_items(@head, 0, size)
  (@head, @tail) = (0, size)
  @slots.grow_to(4 * size + 4, 0)
}
