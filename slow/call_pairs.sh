#!/bin/sh
# Releases a package for each of the dispatcher's calls, and for each pair of them, since one call
# can make a release prove the code of another. Run it from the project's top. It takes minutes.
set -e
. test/support/scratch.sh

calls=$(list_calls)
pairs=
earlier=
for call in $calls; do
  for other in $earlier; do pairs="$pairs $other,$call"; done
  earlier="$earlier $call"
done

test/release_each_call.sh $calls $pairs
