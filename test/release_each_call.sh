#!/bin/sh
# Releases a package that makes just one of the dispatcher's calls, for each call. A release proves
# only the code that it builds, so one can fail even though one that makes more calls passes.
#
# To try other sets of calls, pass each as an argument, such as `reserve,queue`.
set -e
. test/support/scratch.sh

# These three take longest to prove, so they're left to slow/call_pairs.sh.
if [ $# = 0 ]; then
  all_calls=$(list_calls)
  set -- $(echo "$all_calls" | grep -Evx 'advance_to|cancel|poll')
fi

# Prints a function that passes its parameters on to the call.
caller() {
  refused='fails Refusal'
  case $1 in
    new) echo "pub fn call_new(size: u32) -> Kernel { Kernel.new(size, size, size) }"; return ;;
    spawn) takes= gives="-> apc.Thread $refused" ;;
    exit) takes='a: apc.Thread' gives=$refused ;;
    status) takes='a: apc.Thread' gives="-> apc.Status $refused" ;;
    reserve) takes='a: apc.Thread, b: apc.Privilege' gives="-> apc.Reservation $refused" ;;
    queue) takes='take a: apc.Reservation, b: Int' gives= ;;
    release) takes='take a: apc.Reservation' gives= ;;
    free_records) takes= gives='-> Int' ;;
    set_timer)
      takes='take a: apc.Reservation, b: Int, c: apc.Ticks, d: apc.Period?' gives='-> apc.Timer' ;;
    rearm) takes='a: apc.Timer, b: Int' gives='-> Int?' ;;
    move_timer) takes='a: apc.Timer, b: apc.Ticks' gives='-> Bool' ;;
    cancel) takes='a: apc.Timer' gives='-> Int?' ;;
    set_level) takes='a: apc.Thread, b: apc.Level' gives="-> apc.Level $refused" ;;
    enter | leave) takes='a: apc.Thread, b: apc.Region' gives=$refused ;;
    wait) takes='a: apc.Thread, b: apc.Ticks?, c: Bool' gives="-> apc.Wait $refused" ;;
    signal) takes='a: apc.Wait' gives='-> Bool' ;;
    advance_to) takes='a: apc.Ticks' gives=$refused ;;
    next_deadline) takes= gives='-> apc.Ticks?' ;;
    next_ready) takes= gives='-> apc.Thread?' ;;
    poll) takes='a: apc.Thread' gives="-> apc.Step<Int> $refused" ;;
    finish) takes='a: apc.Thread, b: apc.ProcedureId' gives=$refused ;;
    *) echo "$0 needs a line for $1" >&2; exit 1 ;;
  esac

  arguments=$(echo "$takes" | sed 's/take //; s/: [^,]*//g')
  echo "pub fn call_$1(edit kernel: Kernel, $takes) $gives { kernel.$1($arguments) }"
}

enter_new_importer caller package

failed=
for calls; do
  printf 'pub module\n\nimport kernel/apc { Dispatcher, Refusal }\n\n' > caller.stet
  echo 'pub type Kernel = Dispatcher<Int>' >> caller.stet
  for call in $(echo "$calls" | tr , ' '); do caller "$call" >> caller.stet; done

  # A watchdog's driver passes the brief search of `stet prove` too. One that polls or cancels may
  # need the longer search that a release makes.
  if [ "$calls" = move_timer ]; then stet prove; fi
  stet release || failed="$failed $calls"
done

if [ -n "$failed" ]; then
  echo "A package can't be released if it only calls:$failed"
  exit 1
fi
