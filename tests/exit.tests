import apc
import ./helpers { discard, drain, new_kernel, run, send, set, start, traced_kernel }

test "exit hands back every queued procedure, in order within its level" {
  var kernel = new_kernel()
  thread = kernel.spawn()
  kernel.enter(thread, :guarded)
  send(edit kernel, thread, :user, "c")
  send(edit kernel, thread, :service, "b")
  send(edit kernel, thread, :user, "d")
  send(edit kernel, thread, :kernel, "a")
  kernel.exit(thread)
  expect drain(edit kernel) == ["discard a", "discard b", "discard c", "discard d", "1 gone"]
  expect kernel.free_records() == 8
}

test "a thread isn't gone until its requests in flight have ended" {
  var kernel = new_kernel(max_threads: 1, max_records: 3)
  thread = kernel.spawn()
  late = kernel.reserve(thread, :kernel)
  canceled = kernel.reserve(thread, :user)
  kernel.exit(thread)
  expect drain(edit kernel) == []
  expect kernel.status(thread) is apc.Status { has_exited: true, records: 2, .. }
  expect kernel.reserve(thread, :kernel) fails :exited
  expect kernel.spawn() fails :out_of_threads

  kernel.queue(late, "late")
  expect drain(edit kernel) == ["discard late"]
  kernel.release(canceled)
  expect drain(edit kernel) == ["1 gone"]
}

test "a gone thread's handles don't reach the thread that takes its place" {
  var kernel = new_kernel(max_threads: 1, max_records: 1)
  first = kernel.spawn()
  first_wait = kernel.wait(first, deadline: 0)
  expect drain(edit kernel) == ["1 timed_out"]
  kernel.enter(first, :guarded)
  kernel.exit(first)
  expect drain(edit kernel) == ["1 gone"]

  second = kernel.spawn()
  _ = kernel.wait(second)
  expect kernel.reserve(first, :kernel) fails :no_such_thread
  expect kernel.poll(first) fails :no_such_thread
  expect not kernel.signal(first_wait)
  send(edit kernel, second, :kernel, "fresh")
  expect drain(edit kernel) == ["fresh"]
}

test "exit can't cut a procedure or a wait short" {
  var kernel = new_kernel()
  thread = kernel.spawn()
  wait = kernel.wait(thread)
  send(edit kernel, thread, :kernel, "stop")
  stop = start(edit kernel, thread, "stop")
  expect kernel.exit(thread) fails :in_procedure
  kernel.finish(thread, stop.id)
  expect kernel.exit(thread) fails :waiting

  expect kernel.signal(wait)
  expect drain(edit kernel) == ["1 signaled"]
  kernel.exit(thread)
  expect kernel.exit(thread) fails :exited
}

test "exit ends a thread's timers, and their procedures are discarded" {
  var kernel = traced_kernel()
  thread = kernel.spawn()
  k = set(edit kernel, thread, :kernel, "K", at: 0, period: 10)
  expect drain(edit kernel) == ["K"]
  a = set(edit kernel, thread, :user, "A", at: 900)
  b = set(edit kernel, thread, :user, "B", at: 800, period: 10)
  send(edit kernel, thread, :user, "C")
  last = kernel.reserve(thread, :user)
  kernel.advance_to(5)
  kernel.exit(thread)
  expect "{kernel.trace}".ends_with("""
       5 thread 1  exit
       5 thread 1  release #1
       5 thread 1  queue user #2
       5 thread 1  queue user #3
    """)

  expect kernel.next_deadline() is none
  expect kernel.cancel(a) is none
  expect kernel.rearm(k, "X") == "X"
  d = kernel.set_timer(last, "D", at: 700)
  kernel.advance_to(7)
  for (name, delay, timer) in [
    ("C", 7, none),
    ("A", 2, some(a)),
    ("B", 2, some(b)),
    ("D", 2, some(d)),
  ] {
    call = discard(edit kernel, thread, name)
    expect call.delay == delay and call.ticks == 0 and call.timer == timer
  }

  expect kernel.poll(thread) is :gone and kernel.free_records() == 8
}

test "exit takes timers in the order last armed, and leaves other threads' alone" {
  var kernel = new_kernel()
  thread = kernel.spawn()
  other = kernel.spawn()
  timer = set(edit kernel, thread, :kernel, "A", at: 0, period: 1)
  _ = set(edit kernel, other, :kernel, "other's", at: 60)
  _ = set(edit kernel, thread, :kernel, "B", at: 50)
  expect run(edit kernel, thread) == ("A", 0, 1)
  expect kernel.rearm(timer, "C") is none
  kernel.exit(thread)
  expect drain(edit kernel) == ["discard B", "discard C", "1 gone"]
  expect kernel.next_deadline() == 60
}

test "a timer that's set after the exit counts its delay from its tick, if that has passed" {
  var kernel = new_kernel()
  thread = kernel.spawn()
  reservation = kernel.reserve(thread, :kernel)
  kernel.exit(thread)
  kernel.advance_to(10)
  _ = kernel.set_timer(reservation, "late", at: 4, period: 1)
  call = discard(edit kernel, thread, "late")
  expect call.delay == 6 and call.ticks == 0
  expect kernel.poll(thread) is :gone
}

test "a user procedure that the thread's level holds off is discarded if it exits at that level" {
  var kernel = traced_kernel()
  thread = kernel.spawn()
  _ = kernel.set_level(thread, :user)
  _ = kernel.wait(thread, deadline: 10, is_interruptible: true)
  send(edit kernel, thread, :user, "U")
  expect "{kernel.trace}".ends_with("queue user #1, held by the thread's level")
  expect kernel.poll(thread) is :nothing

  kernel.advance_to(10)
  expect kernel.poll(thread) is :wake(:timed_out)
  kernel.exit(thread)
  expect discard(edit kernel, thread, "U").delay == 10
  expect kernel.poll(thread) is :gone
}
