type Which = Int where 0 <= it < 3
type Step = push(Which) | pop(Which) | move(Which)

fn items(pool: Pool<Int>, queue: Queue) -> List<Int> {
  var found = List<Int>()
  pool.each(queue, item => found.push(item))
  found
}

test "queues that share a pool behave like separate lists" (steps: List<Step>) {
  capacity = 5
  var pool = Pool.new(capacity, -1), queues = [Queue.empty(); 3]
  var lists = List.filled(3, List<Int>())
  for number, step in steps {
    match step {
      :push(at) => if pool.free > 0 {
        pool.push(edit queues[at], number)
        lists[at].push(number)
      }
      :pop(at) => {
        expect pool.pop(edit queues[at]) == lists[at].first()
        if not lists[at].is_empty() { _ = lists[at].remove(0) }
      }
      :move(at) => if not lists[at].is_empty() {
        next = (at + 1) % 3
        queues.edit_two(at, next, (from, to) => pool.move_first(edit from, edit to))
        moved = lists[at].remove(0)
        lists[next].push(moved)
      }
    }

    expect pool.free == capacity - lists.sum(list => list.size)
    for at, queue in queues {
      expect items(pool, queue) == lists[at] and pool.first(queue) == lists[at].first()
    }
  }
}

test "every slot can be used, again and again" {
  var pool = Pool.new(3, 0), queue = Queue.empty()
  for _ in 0..3 {
    for item in [1, 2, 3] { pool.push(edit queue, item) }
    expect pool.free == 0
    for item in [1, 2, 3] { expect pool.pop(edit queue) == item }
    expect pool.pop(edit queue) is none
  }
}
