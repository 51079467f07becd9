#!/bin/sh
# Follows README.md in a new project, as a user would. `stet add` checks generic code in a way that
# no command in this folder does, so only this shows what users see.
set -eu

package=$PWD
readme=$package/README.md
work=$(mktemp -d)
trap 'rm -rf "$work"' EXIT

# Runs a command, which has to succeed with no error or warning.
cleanly() {
  if ! "$@" > "$work/printed" 2>&1 || grep -Eq 'error:|warning:|NOT [A-Z]+' "$work/printed"; then
    cat "$work/printed"
    echo "FAILED: $*"
    exit 1
  fi
}

# Moves to a new tool project, and adds the package by the README's command.
start_project() {
  cd "$(mktemp -d "$work/XXXXXX")"
  cleanly stet new user tool
  cd user
  cleanly stet add "$package" "$(sed -n 's/.*`stet add DIR \([^`]*\)`.*/\1/p' "$readme")"
}

# An example is a `stet` block, then any `sh` block of steps, and then a `text` block of its output.
awk -v to="$work" '
  /^```stet$/ { count += 1 }
  /^```/ { file = /^```(stet|sh|text)$/ ? to "/" count "." substr($0, 4) : ""; next }
  file { print > file }
' "$readme"

# Each has a project to itself, so that it can't rely on another's steps.
for program in "$work"/*.stet; do
  example=${program%.stet}
  echo "example $(basename "$example")"
  start_project
  cp "$program" src/main.stet
  rm src/main.tests
  if [ -f "$example.sh" ]; then cleanly sh -e "$example.sh"; fi
  cleanly stet check
  cleanly stet run
  diff "$example.text" "$work/printed"
done
