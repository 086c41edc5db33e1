#!/bin/bash
# Checks that the built program, $PROGRAM, doesn't let an allowed code hide a crash in a pipeline.
set -eu

printf '#!/bin/sh\ncat; exit 9\n' > bad
printf '#!/bin/sh\ncat; exit 4\n' > clean
chmod +x bad clean
printf 'b\na\n' > in

fail() { echo "$1"; cat out err; exit 1; }

# Takes the two commands, and allows 1 and 4.
compare() {
  code=0
  "$PROGRAM" --allow-exit 1 --allow-exit 4 --old "$1" --new "$2" in > out 2> err || code=$?
}

# Takes the two commands, and the code to expect for each.
expect_report() {
  compare "$1" "$2"
  local headline='INCONCLUSIVE: a version ended abnormally' expected_code=3
  if [ "$4" = 4 ]; then headline=EQUIVALENT expected_code=0; fi
  printf '%s\n' "$headline" '' "old: 2 records, exited with $3" "new: 2 records, exited with $4" '' \
    '  2  matched' '  0  changed' '  0  only in old' '  0  only in new' > expected
  [ "$code" = "$expected_code" ] && cmp -s expected out || fail "$2: expected codes $3 and $4"
}

expect_report './clean | sort' '{ ./bad | ./clean; } | sort' 4 9
expect_report 'f() { ./bad | ./clean; }; f' './bad | ./clean; rc=$?; rm -f scratch; exit $rc' 9 9
expect_report '(cat | ./clean) | sort' "{ awk '{ print }' | ./clean; } | sort" 4 4

# The rest tries a pipeline in each of these places, and in each of them inside each other. A place
# has @ where the pipeline goes, or % where it goes in quotes.
places=(
  '@'
  '{ @; } | sort'
  '( @ )'
  '@ && echo done'
  '{ @; } 2>&1 && echo done'
  '@ || exit'
  '@; rc=$?; rm -f scratch; exit $rc'
  'if @; then :; else exit 4; fi'
  'for _ in 1; do @; done | cat'
  'cat | while read -r x; do echo "$x" | { @; }; done'
  'case a in a) @ ;; esac | cat'
  'f() { @; }; f'
  'eval %'
  'text=%; eval "$text" | cat'
  'x=$( @ ); rc=$?; echo "$x"; exit $rc'
  'trap "rm -f scratch" EXIT; @'
  'set -eu; IFS=,; @'
  '{ @; } | grep nothing'
)

# Sets `line` to a place with a command in it.
place() {
  local quoted="'${2//\'/\'\\\'\'}'"
  case $1 in
    *%*) line=${1%%%*}$quoted${1#*%} ;;
    *) line=${1%%@*}$2${1#*@} ;;
  esac
}

is_refused() { [ "$code" = 2 ] && [ ! -s out ] && grep -q -- --allow-exit err; }

# Takes a line with FIRST for a pipeline's first step, and whether it may be refused. Plain bash
# says what the line prints and how it ends.
check() {
  local healthy=${1//FIRST/cat} crashing=${1//FIRST/./bad} may_refuse=$2 ending=0
  bash -o pipefail -c "$healthy" < in > printed 2> /dev/null || ending=$?
  compare "cat printed; exit $ending" "$healthy"
  [ "$code" = 0 ] || { $may_refuse && is_refused; } || fail "$healthy: it didn't end as in bash"

  # Where bash drops the pipeline's code, there's nothing to hide. It gives 1 in place of any code
  # if `set -e` ends an eval that's a step.
  if [[ $ending == 0 || ( $ending == 1 && $1 != *grep* ) ]]; then return; fi
  compare "cat printed; exit $ending" "$crashing"
  if $may_refuse && is_refused; then return; fi
  [ "$code" = 3 ] && grep -qx 'new: .*, exited with 9' out || fail "$crashing: the crash was hidden"
  grep -q ' 0  changed' out && ! grep -q '^Only in' out || fail "$crashing: the records changed"
}

# Only a line that tests something may be refused, and only if it has one of the hard shapes.
for pipeline in 'FIRST | ./clean' '(FIRST) | { ./clean; }'; do
  for inner in "${places[@]}"; do
    for outer in "${places[@]}"; do
      place "$inner" "$pipeline"
      place "$outer" "$line"
      may_refuse=false
      if [[ $line == *@(\&\&|\|\||if\ )* && $line == *@(eval|for\ |case\ |\(FIRST\))* ]]; then
        may_refuse=true
      fi
      check "$line" "$may_refuse"
    done
  done
done

# The check mustn't change what a line does, or be undone by it.
check 'set -x; echo a b; echo "$_"; false | true; echo "$? ${PIPESTATUS[*]}"; FIRST | ./clean' false
check 'trap "echo err $x" INT EXIT; [[ ab =~ b ]]; echo "$BASH_REMATCH"; FIRST | ./clean' false
check "cd . && eval 'FIRST | ./clean'" false
check 'exec 2> /dev/null 3>&1; FIRST | ./clean; exec sh -c "exit 4"' false
check 'FIRST | ./clean & wait $!' true
check 'FIRST 2>&1 | ./clean 2>&1 > >(cat); rc=$?; wait $!; exit $rc' false
for undoing in 'trap : DEBUG' "trap ': a' err" 'trap - RETURN' 'trap - EXIT' 'set +E' 'set +T'; do
  check "$undoing; f() { FIRST | ./clean && :; }; f | cat" true
  is_refused || fail "$undoing wasn't refused"
done
