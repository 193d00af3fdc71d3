// How a dispatcher's parts agree with each other. Callers' rules are proved from these.

part of apc

// Only an interrupted wait has a batch.
spec fn batches_agree(threads: [ThreadState]) -> Bool {
  every state in threads {
    if state.is_in_batch { state.context.frames[0].wait?.outcome == :interrupted }
  }
}
