const anywhere = Target { thread_slot: 0, level: :kernel }

test "queues that share a pool each keep their order, as records are reused" {
  var pool = Pool<Text>.new(3, thread_count: 1, dispatcher: 0)
  var left = Queue.new()
  var right = Queue.new()
  pool.push(edit left, try pool.reserve(anywhere), "a", 0)
  pool.push(edit right, try pool.reserve(anywhere), "b", 1)
  pool.push(edit left, try pool.reserve(anywhere), "c", 2)
  expect pool.reserve(anywhere) is none

  expect pool.pop(edit left, 5)
    == Delivery<Text> { id: 1, level: :kernel, delay: 5, procedure: "a" }
  pool.push(edit right, try pool.reserve(anywhere), "d", 5)
  expect pool.pop(edit right, 6).procedure == "b"
  expect pool.pop(edit right, 6)
    == Delivery<Text> { id: 4, level: :kernel, delay: 1, procedure: "d" }
  expect pool.pop(edit left, 6).procedure == "c"
  expect left.is_empty() and right.is_empty() and pool.free_count == 3
}

test "a released record can be reserved again, under a new id" {
  var pool = Pool<Text>.new(1, thread_count: 1, dispatcher: 0)
  pool.release(try pool.reserve(anywhere))
  expect (try pool.reserve(anywhere)).id == 2
}

test "an empty pool has nothing to reserve" {
  var pool = Pool<Text>.new(0, thread_count: 1, dispatcher: 0)
  expect pool.reserve(anywhere) is none
}
