// Several dispatchers, as for several processors.

import apc { Dispatcher }
import ./helpers { drain, send }

fn numbered(number: Int) -> Dispatcher<Text> {
  Dispatcher<Text>.new(max_threads: 1, max_records: 2, max_events: 20, number)
}

test "a dispatcher's number shows in neither its ids nor its trace" {
  var kernel = numbered(each(0, 2, -1, Int.min_value(), Int.max_value()))
  thread = kernel.spawn()
  expect kernel.signal(kernel.wait(thread))
  send(edit kernel, thread, :kernel, "read")
  expect drain(edit kernel) == ["read", "1 signaled"]
  expect "{kernel.trace}" == """
       0 thread 1  spawn
       0 thread 1  wait with no deadline
       0 thread 1  wait settled: signaled
       0 thread 1  reserve kernel #1
       0 thread 1  queue kernel #1
       0 thread 1  start kernel #1, delayed 0
       0 thread 1  finish #1
       0 thread 1  wake: signaled
    """
}
