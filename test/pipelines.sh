#!/bin/bash
# Checks that the built program, $PROGRAM, doesn't let an allowed code hide a crash in a pipeline.
. "$(dirname "$0")/common.sh"

printf '#!/bin/sh\ncat; exit 9\n' > bad
printf '#!/bin/sh\ncat; exit 4\n' > clean
chmod +x bad clean
printf 'b\na\n' > in
seq 100000 > numbers
allowed=(--allow-exit 1 --allow-exit 4)

# With no code allowed, a failure in any step is the version's.
compare 3 '(cat; exit 7) | cat' cat numbers
expect_text 'exited with 7'

# Takes the exit code to expect, how the command has to end, and a command to run as both versions.
expect_ending() {
  compare "$1" "$3" "$3" "${allowed[@]}" numbers
  expect_line "old: .*, $2"
}

# An allowed code doesn't hide the failure of an earlier step in its pipeline.
expect_ending 3 'exited with 7' '(exit 7) | grep ERROR'
expect_ending 3 'exited with 7' '(exit 7) | (exit 4) | grep ERROR | cat && echo done # a comment'
expect_ending 3 'exited with 7' 'set -eux; (exit 7) | grep ERROR'
expect_ending 3 'exited with 137' 'sh -c "kill -KILL \$\$" | grep ERROR'
expect_ending 3 'exited with 127' 'mistyped | grep ERROR'
expect_text 'mistyped'

# Any other pipeline keeps the ending that bash gives it.
expect_ending 0 'exited with 0' 'cat | cat'
expect_ending 0 'exited with 4' '(cat; exit 4) | cat'
expect_ending 0 'exited with 1' '(cat; exit 4) | grep ERROR'
expect_ending 0 'exited with 4' '(exit 7) | cat; exit 4'
expect_ending 0 'exited with 0' '! (exit 7) | grep ERROR'
expect_ending 0 'exited with 1' 'set +o pipefail; (exit 7) | grep ERROR'
expect_ending 3 'exited with 5' '(exit 7) | (exit 5)'
expect_ending 3 'was killed by SIGTERM' 'cat | grep ERROR; kill $$'

# Takes the two commands, and the code to expect for each.
expect_codes() {
  local headline='INCONCLUSIVE: a version ended abnormally' exit_code=3
  if [ "$4" = 4 ]; then headline=EQUIVALENT exit_code=0; fi
  compare "$exit_code" "$1" "$2" "${allowed[@]}" in
  printf '%s\n' "$headline" '' "old: 2 records, exited with $3" "new: 2 records, exited with $4" '' \
    '  2  matched' '  0  changed' '  0  only in old' '  0  only in new' | expect_report
}

expect_codes './clean | sort' '{ ./bad | ./clean; } | sort' 4 9
expect_codes 'f() { ./bad | ./clean; }; f' './bad | ./clean; rc=$?; rm -f scratch; exit $rc' 9 9
expect_codes '(cat | ./clean) | sort' "{ awk '{ print }' | ./clean; } | sort" 4 4

# The rest tries a pipeline in each of these places, and in each of them inside each other. A place
# has @ where the pipeline goes, or % where it goes in quotes.
places=(
  '@'
  '{ @; } | sort'
  '( @ )'
  '@ && echo done'
  '{ @; } 2>&1 && echo done'
  '@ || exit'
  '@; rc=$?; rm -f scratch; exit $rc'
  'if @; then :; else exit 4; fi'
  'for _ in 1; do @; done | cat'
  'cat | while read -r x; do echo "$x" | { @; }; done'
  'case a in a) @ ;; esac | cat'
  'f() { @; }; f'
  'eval %'
  'text=%; eval "$text" | cat'
  'x=$( @ ); rc=$?; echo "$x"; exit $rc'
  'trap "rm -f scratch" EXIT; @'
  'set -eu; IFS=,; @'
  '{ @; } | grep nothing'
)

# Sets `line` to a place with a command in it.
place() {
  local quoted="'${2//\'/\'\\\'\'}'"
  case $1 in
    *%*) line=${1%%%*}$quoted${1#*%} ;;
    *) line=${1%%@*}$2${1#*@} ;;
  esac
}

is_refused() { [ "$code" = 2 ] && [ ! -s out ] && grep -q -- --allow-exit err; }

# Takes a line with FIRST for a pipeline's first step, and whether it may be refused. Plain bash
# says what the line prints and how it ends.
check() {
  local healthy=${1//FIRST/cat} crashing=${1//FIRST/./bad} may_refuse=$2 ending=0
  bash -o pipefail -c "$healthy" < in > printed 2> /dev/null || ending=$?
  run "cat printed; exit $ending" "$healthy" "${allowed[@]}" in
  [ "$code" = 0 ] || { $may_refuse && is_refused; } || fail "$healthy: it didn't end as in bash"

  # Where bash drops the pipeline's code, there's nothing to hide. It gives 1 in place of any code
  # if `set -e` ends an eval that's a step.
  if [[ $ending == 0 || ( $ending == 1 && $1 != *grep* ) ]]; then return; fi
  run "cat printed; exit $ending" "$crashing" "${allowed[@]}" in
  if $may_refuse && is_refused; then return; fi
  [ "$code" = 3 ] && grep -qx 'new: .*, exited with 9' out || fail "$crashing: the crash was hidden"
  grep -q ' 0  changed' out && ! grep -q '^Only in' out || fail "$crashing: the records changed"
}

# Only a line that tests something may be refused, and only if it has one of the hard shapes.
for pipeline in 'FIRST | ./clean' '(FIRST) | { ./clean; }'; do
  for inner in "${places[@]}"; do
    for outer in "${places[@]}"; do
      place "$inner" "$pipeline"
      place "$outer" "$line"
      may_refuse=false
      if [[ $line == *@(\&\&|\|\||if\ )* && $line == *@(eval|for\ |case\ |\(FIRST\))* ]]; then
        may_refuse=true
      fi
      check "$line" "$may_refuse"
    done
  done
done

# The check mustn't change what a line does, or be undone by it.
check 'set -x; echo a b; echo "$_"; false | true; echo "$? ${PIPESTATUS[*]}"; FIRST | ./clean' false
check 'trap "echo err $x" INT EXIT; [[ ab =~ b ]]; echo "$BASH_REMATCH"; FIRST | ./clean' false
check "cd . && eval 'FIRST | ./clean'" false
check 'exec 2> /dev/null 3>&1; FIRST | ./clean; exec sh -c "exit 4"' false
check 'FIRST | ./clean & wait $!' true
check 'FIRST 2>&1 | ./clean 2>&1 > >(cat); rc=$?; wait $!; exit $rc' false
for undoing in 'trap : DEBUG' "trap ': a' err" 'trap - RETURN' 'trap - EXIT' 'set +E' 'set +T'; do
  check "$undoing; f() { FIRST | ./clean && :; }; f | cat" true
  is_refused || fail "$undoing wasn't refused"
done
run 'grep x' 'trap : ERR; cat | grep x' --allow-exit 1 < in
is_refused || fail "a line with its own ERR trap wasn't refused"
