type Id = Int where 0 <= it < 8
type Step = push(Id) | push_some([Id; 3], [Bool; 3]) | pop | retire_upper_half | admit_upper_half

test "it behaves like a list without repeats" (steps: List<Step>) {
  var queue = Queue.new(), model = List<Int>(), limit = 8
  queue.make_room(8)
  for id in 0..8 { queue.admit(id) }
  for step in steps {
    match step {
      :push(id) => {
        queue.push(id)
        if id < limit { model.push_unique(id) }
      }
      :push_some(ids, chosen) => {
        queue.push_some([Int(ids[0]), ids[1], ids[2]], chosen)
        for i, id in ids {
          if chosen[i] and id < limit { model.push_unique(id) }
        }
      }
      :pop => expect queue.pop() == if model.is_empty() { none } else { model.remove(0) }
      :retire_upper_half => {
        queue.retire(4, 8)
        model.retain(id => id < 4)
        limit = 4
      }
      :admit_upper_half => if limit == 4 {
        for id in 4..8 { queue.admit(id) }
        limit = 8
      }
    }

    expect queue.is_empty() == model.is_empty()
  }

  for id in model { expect queue.pop() == id }
  expect queue.pop() is none
}

test "a queue that's never empty doesn't keep growing" {
  var queue = Queue.new()
  queue.make_room(1000)
  for id in 0..1000 { queue.admit(id) }
  queue.push(0)
  for id in 1..1000 {
    queue.push(id)
    expect queue.pop() == id - 1
  }

  expect queue.slots.size < 10
}
