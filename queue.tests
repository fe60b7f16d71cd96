type Step = push(u8) | push_some(List<(u8, Bool)>) | pop | remove_between(u8, u8)

test "it behaves like a Deque" (steps: List<Step>) {
  var queue = Queue.new(), model = Deque<Int>()
  for step in steps {
    match step {
      :push(cell) => {
        queue.push(cell)
        model.push_back(cell)
      }
      :push_some(offers) => {
        queue.make_room(offers.size)
        for (cell, is_wanted) in offers {
          queue.push_if(cell, is_wanted)
          if is_wanted { model.push_back(cell) }
        }
      }
      :pop => expect queue.pop() == model.pop_front()
      :remove_between(low, high) => {
        queue.remove_between(low, high)
        model.retain(cell => cell < low or cell >= high)
      }
    }

    expect queue.is_empty() == model.is_empty()
  }

  for cell in model { expect queue.pop() == cell }
  expect queue.pop() is none
}

test "a queue that's never empty doesn't keep growing" {
  var queue = Queue.new()
  queue.push(0)
  for cell in 1..1000 {
    queue.push(cell)
    expect queue.pop() == cell - 1
  }

  expect queue.slots.size < 10
}
