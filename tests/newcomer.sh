# What the shell scripts share. They start in the package's folder, and this gives them a scratch
# folder and an empty cache, so that no proof is remembered from an earlier run.

package=$PWD
scratch=$(mktemp -d)
trap 'rm -rf "$scratch"' EXIT
export STET_CACHE="$scratch/cache"
log=$scratch/log

fail() {
  cat "$log"
  echo "FAILED: $1"
  exit 1
}

# Runs a command that has to succeed, and keeps what it prints in $log.
run() {
  "$@" > "$log" 2>&1 || fail "\`$*\` exited with $?"
}

# Makes a program, and goes into its folder.
new_program() {
  cd "$scratch"
  run stet new "$1" tool empty
  cd "$1"
}

add_package() {
  run stet add "$1" local/tightheap
  [ "$(tail -n 1 "$log")" = "add: passed." ] || fail "adding the package didn't end with a pass"
  if grep -q 'NOT PROVED\|NOT READY' "$log"; then fail "something was reported as unproved"; fi
}
