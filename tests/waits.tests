import ./helpers { drain, new_kernel, send, start, traced_kernel }

test "a borrowed thread returns to its wait with the original deadline" {
  var kernel = new_kernel()
  thread = kernel.spawn()
  _ = kernel.wait(thread, deadline: 100, is_interruptible: each(false, true))
  for time in [10, 50, 90] {
    kernel.advance_to(time)
    send(edit kernel, thread, each(:kernel, :service), "borrower")
    borrower = start(edit kernel, thread, "borrower")
    kernel.advance_to(time + 9)
    kernel.finish(thread, borrower.id)
    expect drain(edit kernel) == [] and kernel.next_deadline() == 100
  }

  kernel.advance_to(100)
  expect drain(edit kernel) == ["1 timed_out"]
}

test "a signal that comes while the thread is borrowed is kept, even past the deadline" {
  var kernel = new_kernel()
  thread = kernel.spawn()
  wait = kernel.wait(thread, deadline: 10)
  send(edit kernel, thread, :kernel, "borrower")
  borrower = start(edit kernel, thread, "borrower")
  expect kernel.signal(wait)
  kernel.advance_to(20)
  expect drain(edit kernel) == []
  kernel.finish(thread, borrower.id)
  expect drain(edit kernel) == ["1 signaled"]
}

test "borrowing doesn't give a wait more time" {
  var kernel = new_kernel()
  thread = kernel.spawn()
  wait = kernel.wait(thread, deadline: 10, is_interruptible: true)
  send(edit kernel, thread, :kernel, "borrower")
  borrower = start(edit kernel, thread, "borrower")
  kernel.advance_to(10)
  expect not kernel.signal(wait)
  send(edit kernel, thread, :user, "too late")
  kernel.finish(thread, borrower.id)
  expect drain(edit kernel) == ["1 timed_out"]
}

test "user procedures wait for a sleep that permits them, and then all run" {
  var kernel = new_kernel()
  thread = kernel.spawn()
  send(edit kernel, thread, :user, "first")
  expect drain(edit kernel) == []

  plain = kernel.wait(thread)
  send(edit kernel, thread, :user, "second")
  expect kernel.signal(plain)
  expect drain(edit kernel) == ["1 signaled"]

  open = kernel.wait(thread, each(none, 0, 50), is_interruptible: true)
  expect not kernel.signal(open)
  expect drain(edit kernel) == ["first", "second", "1 interrupted"]
  expect kernel.next_deadline() is none
}

test "a wait inside a region lets no user procedure in" {
  var kernel = new_kernel()
  thread = kernel.spawn()
  kernel.enter(thread, each(:critical, :guarded))
  _ = kernel.wait(thread, deadline: 5, is_interruptible: true)
  send(edit kernel, thread, :user, "held")
  kernel.advance_to(5)
  expect drain(edit kernel) == ["1 timed_out"]
}

test "a user procedure's own wait doesn't let its peer in" {
  var kernel = new_kernel()
  thread = kernel.spawn()
  _ = kernel.wait(thread, is_interruptible: true)
  for name in ["first", "second"] { send(edit kernel, thread, :user, name) }
  first = start(edit kernel, thread, "first")
  _ = kernel.wait(thread, deadline: 5, is_interruptible: true)
  kernel.advance_to(5)
  expect drain(edit kernel) == ["1 timed_out"]
  kernel.finish(thread, first.id)
  expect drain(edit kernel) == ["second", "1 interrupted"]
}

test "a borrower's own wait leaves the thread's wait alone" {
  var kernel = new_kernel()
  thread = kernel.spawn()
  _ = kernel.wait(thread, deadline: 100)
  send(edit kernel, thread, :service, "borrower")
  borrower = start(edit kernel, thread, "borrower")
  inner = kernel.wait(thread, deadline: each(20, 200))
  expect kernel.signal(inner)
  expect drain(edit kernel) == ["1 signaled"]
  kernel.finish(thread, borrower.id)
  expect drain(edit kernel) == [] and kernel.next_deadline() == 100
}

test "a late signal doesn't end the thread's next wait" {
  var kernel = new_kernel()
  thread = kernel.spawn()
  earlier = kernel.wait(thread, deadline: 0)
  expect drain(edit kernel) == ["1 timed_out"]
  _ = kernel.wait(thread)
  expect not kernel.signal(earlier)
  expect drain(edit kernel) == []
}

test "waits time out by deadline, and then in the order that they began" {
  var kernel = new_kernel()
  threads = [kernel.spawn(), kernel.spawn(), kernel.spawn()]
  _ = kernel.wait(threads[0], deadline: Int.max_value())
  _ = kernel.wait(threads[2], deadline: 7)
  _ = kernel.wait(threads[1], deadline: 7)
  kernel.advance_to(Int.max_value())
  expect drain(edit kernel) == ["3 timed_out", "2 timed_out", "1 timed_out"]
  expect kernel.advance_to(7) fails :time_reversed
}

test "a thread that was served earlier doesn't wake ahead of one that timed out first" {
  var kernel = new_kernel()
  first = kernel.spawn()
  second = kernel.spawn()
  send(edit kernel, second, :kernel, "read")
  kernel.finish(second, start(edit kernel, second, "read").id)

  _ = kernel.wait(first, deadline: 10)
  _ = kernel.wait(second, deadline: each(10, 20))
  kernel.advance_to(20)
  expect drain(edit kernel) == ["1 timed_out", "2 timed_out"]
}

test "a sleeping thread can't act" {
  var kernel = new_kernel()
  thread = kernel.spawn()
  kernel.enter(thread, :critical)
  _ = kernel.wait(thread)
  expect kernel.wait(thread) fails :waiting
  expect kernel.enter(thread, :guarded) fails :waiting
  expect kernel.leave(thread, :critical) fails :waiting
  expect kernel.set_level(thread, :kernel) fails :waiting
}

test "waits at every depth time out in the order of their deadlines, and wake from the top down" {
  var kernel = traced_kernel()
  first = kernel.spawn()
  second = kernel.spawn()
  _ = kernel.wait(first, deadline: 25)
  _ = kernel.wait(second, deadline: 40)
  send(edit kernel, second, :service, "S")
  s = start(edit kernel, second, "S")
  _ = kernel.wait(second, deadline: 30)
  send(edit kernel, second, :kernel, "K")
  k = start(edit kernel, second, "K")
  expect "{kernel.trace}".contains("thread 2  | borrowed from its wait\n")
  _ = kernel.wait(second, deadline: 20)
  expect kernel.next_deadline() == 20

  kernel.advance_to(50)
  expect "{kernel.trace}".ends_with("""
       0 thread 2  | | wait until 20
      50 thread 2  | | wait settled: timed_out
      50 thread 1  wait settled: timed_out
      50 thread 2  | wait settled: timed_out
      50 thread 2  wait settled: timed_out
    """)

  expect kernel.next_deadline() is none
  expect kernel.next_ready() == second
  for call in [k, s] {
    expect kernel.poll(second) is :wake(:timed_out)
    kernel.finish(second, call.id)
  }

  expect kernel.poll(second) is :wake(:timed_out)
}
