// A first-in, first-out queue of rows, in which no row is twice. So it can't outgrow the world.

pub type Queue {
  // The rows are in slots[head..tail].
  slots: List<Int> = [],
  head: Size = 0,
  tail: Size = 0,
  // Whether a push would add each row. It wouldn't if the row is waiting, or hasn't been admitted.
  is_wanted: List<Bool> = [],
}

pub fn Queue.new() -> Queue { Queue {} }

// Makes the queue know of the rows below `end`. It ignores each until that's admitted.
pub fn Queue.make_room(edit self, end: Size) { @is_wanted.grow_to(end, false) }

// Lets a row be pushed. It mustn't be in the queue.
pub inline fn Queue.admit(edit self, id: Int) { @is_wanted[id] = true }

// Removes the rows in low..high, and ignores them until they're admitted again.
pub fn Queue.retire(edit self, low: Size, high: Size) {
  @is_wanted[low..high].fill(false)
  end = replace(edit @tail, @head)
  for at in @head..end {
    id = @slots[at]
    @slots[@tail] = id
    @tail += Int(not low <= id < high)
  }
}

pub inline fn Queue.is_empty(self) -> Bool { @head == @tail }

pub inline fn Queue.pop(edit self) -> Int? {
  if @is_empty() { return none }
  id = @slots[@head]
  @head += 1
  @is_wanted[id] = true
  id
}

pub inline fn Queue.push(edit self, id: Int) { @push_some([id], [true]) }

// Pushes the rows that are chosen. Which neighbors need a visit is hard to predict, so this doesn't
// branch: it writes every row, and only moves past those that it keeps.
pub inline fn Queue.push_some<n>(edit self, ids: [Int; n], chosen: [Bool; n]) {
  if @tail + n > @slots.size { @compact(n) }
  for i in 0..n {
    is_wanted = @is_wanted[ids[i]]
    @is_wanted[ids[i]] = is_wanted & (not chosen[i])
    @slots[@tail] = ids[i]
    @tail += Int(is_wanted & chosen[i])
  }
}

// Moves the rows to the front, and leaves as many free slots as were moved, so that the cost of
// moving is constant for each push.
fn Queue.compact(edit self, spare: Size) {
  size = @tail - @head
  @slots.copy_items(@head, 0, size)
  (@head, @tail) = (0, size)
  @slots.grow_to(2 * size + spare, 0)
}
