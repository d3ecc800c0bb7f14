type Which = Int where 0 <= it < 3
type Step = push(Which) | pop(Which) | move(Which) | move_all(Which)

fn items(pool: Pool<Int>, queue: Which) -> List<Int> {
  var found = List<Int>()
  pool.each(queue, item => found.push(item))
  found
}

test "queues that share a pool behave like separate lists" (steps: List<Step>) {
  capacity = 5
  var pool = Pool.new(capacity, 3, -1)
  var lists = List.filled(3, List<Int>())
  for number, step in steps {
    match step {
      :push(at) => if pool.free > 0 {
        pool.push(at, number)
        lists[at].push(number)
      }
      :pop(at) => if not pool.is_empty(at) { expect pool.pop(at) == lists[at].remove(0) }
      :move(at) => if not lists[at].is_empty() {
        next = (at + 1) % 3
        pool.move_first(at, next)
        moved = lists[at].remove(0)
        lists[next].push(moved)
      }
      :move_all(at) => {
        next = (at + 1) % 3
        pool.move_all(at, next)
        moved = replace(edit lists[at], [])
        lists[next].append(moved)
      }
    }

    expect pool.free == capacity - lists.sum(list => list.size)
    for at in 0..3 {
      expect items(pool, at) == lists[at] and pool.first(at) == lists[at].first()
      expect pool.size(at) == lists[at].size
    }
  }
}

test "every slot can be used, again and again" {
  var pool = Pool.new(3, 1, 0)
  for _ in 0..3 {
    for item in [1, 2, 3] { pool.push(0, item) }
    expect pool.free == 0
    for item in [1, 2, 3] { expect pool.pop(0) == item }
    expect pool.first(0) is none
  }
}
