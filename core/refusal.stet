// Why a call was refused. A call that's refused changes nothing.
pub table Refusal | message: Str {
  out_of_threads  | "all of the dispatcher's max_threads are in use"
  out_of_records  | "all of the dispatcher's max_records are in use"
  no_such_thread  | "there's no such thread"
  exited          | "the thread has exited"
  in_procedure    | "a thread can't exit until its procedures have finished"
  waiting         | "the thread is in a wait, so it can't make that call"
  not_in_region   | "the running code hasn't entered such a region"
  below_own_level | "a procedure can't go below the level that it was queued for"
  not_running     | "that isn't the procedure that the thread is running"
  still_protected | "a procedure has to leave its regions and restore its level before it finishes"
  time_reversed   | "the clock can't go back"
}

Refusal is Shown {
  fn text(self) -> Text { @message }
}
