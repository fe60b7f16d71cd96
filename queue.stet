// A first-in, first-out queue of cells.
//
// It's here in place of a Deque for `push_if`. Whether a neighbor needs a visit is close to random,
// so a branch on it would often be mispredicted.

import hint

// The cells are in slots[head..tail].
pub type Queue { slots: List<Int> = [], head: Size = 0, tail: Size = 0 }

pub fn Queue.new() -> Queue { Queue {} }

pub inline fn Queue.is_empty(self) -> Bool { @head == @tail }

pub inline fn Queue.pop(edit self) -> Int? {
  if @is_empty() { return none }
  @head += 1
  @slots[@head - 1]
}

pub fn Queue.push(edit self, cell: Int) {
  @make_room(1)
  @push_if(cell, true)
}

// Writes the cell either way, so each call needs a slot from `make_room`.
pub inline fn Queue.push_if(edit self, cell: Int, is_wanted: Bool) {
  @slots[@tail] = cell
  @tail += Int(is_wanted)
}

pub inline fn Queue.make_room(edit self, count: Size) {
  if @tail + count > @slots.size { @compact(count) }
}

// Moves the cells to the front, and leaves as many free slots as were moved, so that the cost of
// moving is constant for each push.
fn Queue.compact(edit self, spare: Size) {
  hint.no_inline()
  size = @tail - @head
  @slots.copy_items(@head, 0, size)
  (@head, @tail) = (0, size)
  @slots.grow_to(2 * size + spare, 0)
}

// Removes the cells in low..high, and keeps the others in order.
pub fn Queue.remove_between(edit self, low: Int, high: Int) {
  end = replace(edit @tail, @head)
  for at in @head..end {
    cell = @slots[at]
    @push_if(cell, not low <= cell < high)
  }
}
