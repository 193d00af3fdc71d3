import sim
import tasks
import ./helpers { new_kernel, send }

test "a reservation from another dispatcher can't take over a free or a queued record" {
  sim.allow_panics(1)
  is_record_queued = each(false, true)
  expect tasks.isolated(() => {
    var ours = new_kernel(), theirs = new_kernel()
    our_thread = ours.spawn()
    their_thread = theirs.spawn()
    if is_record_queued { send(edit ours, our_thread, :kernel, "ours") }
    ours.queue(theirs.reserve(their_thread, :kernel), "theirs")
  }) fails tasks.StopReport { .. }
}
