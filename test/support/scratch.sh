# What the scripts that release an importer share. They source this from the project's top.
package=$PWD
scratch=$(mktemp -d)
trap 'rm -rf "$scratch"' EXIT

# Makes a project that has added this package, and goes into its folder. It takes the project's name
# and its kind, which is `package` or `tool`. A package's code is NAME.stet, and a tool's is
# src/main.stet.
enter_new_importer() {
  cd "$scratch"
  stet new "$1" "$2" empty
  cd "$1"
  stet add "$package" kernel/apc
  rm -f src/main.tests
}

# Prints the name of each of the dispatcher's calls. It checks their number, since a call that it
# missed would silently go untested.
list_calls() {
  call_count=22
  found=$(sed -n 's/^pub fn Dispatcher\.\([a-z_]*\).*/\1/p' \
    "$package"/apc.stet "$package"/dispatcher/*.stet)
  if [ "$(echo "$found" | wc -w)" -ne $call_count ]; then
    echo "test/support/scratch.sh expects $call_count calls, and found these:" $found >&2
    exit 1
  fi

  echo "$found"
}
