import sim
import tasks
import ./helpers { drain, new_kernel, send, set }

test "a reservation from another dispatcher can't take over a free or a queued record" {
  sim.allow_panics(1)
  is_record_queued = each(false, true)
  is_released = each(false, true)
  expect tasks.isolated(() => {
    var ours = new_kernel(), theirs = new_kernel()
    our_thread = ours.spawn()
    their_thread = theirs.spawn()
    if is_record_queued { send(edit ours, our_thread, :kernel, "ours") }
    foreign = theirs.reserve(their_thread, :kernel)
    if is_released { ours.release(foreign) } else { ours.queue(foreign, "theirs") }
  }) fails tasks.StopReport { .. }
}

test "nor can it take over an idle timer's record" {
  sim.allow_panics(1)
  expect tasks.isolated(() => {
    var ours = new_kernel(), theirs = new_kernel()
    _ = set(edit ours, ours.spawn(), :kernel, "ours", at: 0, period: 10)
    _ = drain(edit ours)
    ours.release(theirs.reserve(theirs.spawn(), :kernel))
  }) fails tasks.StopReport { .. }
}

test "handles from a larger dispatcher are turned away" {
  var small = new_kernel(max_threads: 1, max_records: 1), large = new_kernel()
  _ = small.wait(small.spawn())
  _ = large.spawn()
  thread = large.spawn()
  expect not small.signal(large.wait(thread))
  expect small.poll(thread) fails :no_such_thread

  send(edit large, thread, :user, "in the first record")
  timer = set(edit large, thread, :user, "in the second", at: 10)
  expect small.cancel(timer) is none and small.rearm(timer, "X") == "X"
}
