#!/bin/sh
# Releases a package for each of the dispatcher's calls, and for each pair of them, since one call
# can make a release prove the code of another. Run it from the project's top. It takes minutes.
set -e
pairs=
earlier=
for call in $(sed -n 's/^pub fn Dispatcher\.\([a-z_]*\).*/\1/p' apc.stet); do
  for other in $earlier; do pairs="$pairs $other,$call"; done
  earlier="$earlier $call"
done

exec test/calls.sh $earlier $pairs
