# What the scripts in this folder share. Reading it builds the library for C. It has no #! line, so
# stet doesn't run it by itself.
set -eu

project=$PWD
sample=$project/hosts/c/dry-summer.txt  # Two lines of notes come first, so line 62 is day 60.
sample_report=$project/hosts/c/dry-summer.expected
no_storm='78s/ 55 5 4$//'
cr=$(printf '\r')

build=$(mktemp -d)
trap 'rm -rf "$build"' EXIT
stet build --lib c hailtwin.stet -o "$build"

# compile SOURCE PROGRAM
compile() {
  cc -O2 -Wall -Wextra -Werror -iquote "$build" "$1" "$build/libhailtwin.a" -pthread -lm -o "$2"
}

compile hosts/c/adjust.c "$build/adjust"

# Runs each function in a shell and a folder of its own, where ./adjust is the sample caller. Stops
# at the first that fails, and names it.
run_checks() {
  for check; do
    (
      trap '[ $? -eq 0 ] || echo "failed: $check" >&2' EXIT
      mkdir "$build/$check"
      cd "$build/$check"
      cp "$build/adjust" .
      "$check"
    )
  done
}

fail() {
  printf '%s\n' "$@" >&2
  exit 1
}

# Prints the sample, changed by a sed command. An @ stands for a zero byte.
sample_with() {
  sed "$1" "$sample" | tr @ '\000'
}

# has_line FILE PATTERN expects the pattern to match the whole of a line.
has_line() {
  grep -qx "$2" "$1" || fail "expected a line like '$2' in:" "$(cat "$1")"
}

# says FILE TEXT succeeds if the file has just one line, which contains the text.
says() {
  { read -r said && ! read -r _; } < "$1" && [ "${said#*"$2"}" != "$said" ]
}

# refuses TEXT [YEAR...] gives the caller standard input and these files. It expects no report, and
# one message that contains the text, which it leaves in the file `message`.
refuses() (
  text=$1
  shift
  cat > input
  status=0
  ./adjust "$@" < input > report 2> message || status=$?
  if [ $status -ne 1 ] || [ -s report ] || ! says message "$text"; then
    fail "expected '$text', but 'adjust $*' exited with $status and said:" "$(cat message)" \
      "Its input first differs from the sample here:" "$(diff -a "$sample" input | head -n 8)"
  fi
)
