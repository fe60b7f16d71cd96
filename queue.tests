type Id = Int where 0 <= it < 8
type Step = push(Id, u8, StripNumber) | visit(u8) | pop | retire_upper_half

test "a queue behaves like a list without repeats" (steps: List<Step>) {
  var queue = Queue.new(1), model = List<Waiting>()
  queue.make_room(8)
  for step in steps {
    match step {
      :push(layer, strips, origin) => {
        queue.push(layer, strips, origin)
        if model.find_where(it => it.layer == layer) is some(at) {
          model[at].strips |= strips
        } else if strips != 0 {
          model.push(Waiting { layer, strips, origin })
        }
      }
      :visit(left) => if not model.is_empty() and left != 0 {
        queue.set_first(left)
        model[0].strips = left
      }
      :pop => if not model.is_empty() {
        queue.set_first(0)
        model.remove(0)
      }
      :retire_upper_half => {
        queue.retire(4, 8)
        model.retain(it => it.layer < 4)
      }
    }

    expect queue.is_empty() == model.is_empty()
    expect every layer in 0..8 { queue.has_layer(layer) == model.any(it => it.layer == layer) }
    expect queue.first() == if model.is_empty() { none } else { model[0] }
  }

  for entry in model {
    expect queue.first() == entry
    queue.set_first(0)
  }

  expect queue.first() is none
}

test "a queue that's never empty doesn't keep growing" {
  var queue = Queue.new(1)
  queue.make_room(1000)
  queue.push(0, 1)
  for layer in 1..1000 {
    queue.push(layer, 1)
    expect queue.first()?.layer == layer - 1
    queue.set_first(0)
  }

  expect queue.slots.size < 10
}

test "a layer that's never finished goes to the back after 16 steps, with its strips" {
  var queue = Queue.new(1)
  queue.make_room(8)
  line = [
    Waiting { layer: 3, strips: 0b101, origin: 2 },
    Waiting { layer: 5, strips: 1, origin: 0 },
  ]
  for waiting in line { queue.push(waiting.layer, waiting.strips, waiting.origin) }
  steps = each(1, 4, 16)
  for visit in 0..100 {
    expect queue.first() == line[visit * steps / 16 % 2]
    queue.charge_first(steps)
  }
}

// Three columns, each 2 chunks high, have the layers from 32 to 127.
type Place = Int where 0 <= it < 3
type Move = push(Place, u8) | pop | retire(Place) | ask

test "a queue knows which columns have a layer waiting" (moves: List<Move>) {
  var queue = Queue.new(2), model = List<Layer>()
  queue.make_room(128)
  for move in moves + [:ask] {
    match move {
      :push(place, y) => {
        layer = 32 + 32 * place + [0, 15, 16, 31][y % 4]
        queue.push(layer, 1)
        model.push_unique(layer)
      }
      :pop => if not model.is_empty() {
        queue.set_first(0)
        model.remove(0)
      }
      :retire(place) => {
        queue.retire(32 + 32 * place, 64 + 32 * place)
        model.retain(layer => layer / 32 != 1 + place)
      }
      :ask => {
        queue.index_columns()
        for lowest in [32, 64, 96] {
          expect queue.has_column(lowest, lowest + 31)
            == model.any(layer => lowest <= layer < lowest + 32)
        }
      }
    }
  }
}
