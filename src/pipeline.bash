# Runs before a version's command line, and sends notes on the line's pipelines. `Note`, in
# pipeline.stet, lists them with their meanings.

# The notes go to a copy of standard error, since the line may redirect its own. Any descriptor that
# the line leaves alone would do. This one is clear of 3 to 9 and 200, which scripts use, and of 10
# to 63, which bash picks for itself. If the line does redirect it, or `ulimit -n` is below 220, the
# notes are lost.
exec 219>&2

# A pipeline's codes are lost once another command has run, or its function, eval or subshell has
# ended. So the DEBUG trap looks at them before each command, and RETURN and EXIT look at those
# ends. ERR looks as soon as a pipeline has failed, unless it's tested, as by `&&` or `if`. Further
# notes say where a tested pipeline may have got past them all.

# The process, and how many subshells deep it is, that last got its EXIT trap.
_oldnew_pid=$BASHPID _oldnew_depth=$BASH_SUBSHELL

# The process id and shell flags at the last full check. It's empty if the next command needs one.
_oldnew_checked=

# This is set from an eval that may have a pipeline until the next command, which is its first.
_oldnew_in_new_eval=

_oldnew_note() { builtin printf '\0oldnew %s\n' "$1" >&219; }

_oldnew_refuse() { _oldnew_note undoes_traps; builtin exit 2; }

# Takes the codes of the latest pipeline and then $_, which bash restores from the last argument.
_oldnew_look() {
  local IFS=' '
  local codes="${*:1:$# - 1}"
  if [[ -o pipefail && " $codes" == *' '[1-9]*' '[1-9]* ]]; then _oldnew_note "$codes"; fi
  if [[ $- != *E*T* ]]; then _oldnew_refuse; fi  # The line has run `set +E` or `set +T`.
}

# A loop may run millions of commands, so this passes quickly over those where nothing is new.
# Two arguments mean that the latest pipeline had only one step.
_oldnew_debug() {
  case $#:$BASHPID$-:$BASH_COMMAND in
    *eval* | *trap* | *wait*) ;;
    "2:$_oldnew_checked:"*) return 0 ;;
  esac
  _oldnew_before_command "$@"
}

_oldnew_before_command() {
  _oldnew_look "$@"
  if [[ $BASHPID != "$_oldnew_pid" ]]; then _oldnew_enter_subshell; fi

  # Bash removes the ERR trap inside an eval that's tested.
  if [[ $_oldnew_in_new_eval && ! $(builtin trap -p ERR) ]]; then _oldnew_note tested_eval; fi

  _oldnew_checked=$BASHPID$- _oldnew_in_new_eval=
  case " $BASH_COMMAND" in
    ' trap '* | ' builtin trap '* | ' command trap '*) _oldnew_before_trap ;;
    *[\ \\]'eval '*) _oldnew_before_eval ;;
    *' wait '*) _oldnew_note waited ;;
  esac
}

# A subshell gets its EXIT trap here, at its first simple command. If a level was skipped, then its
# parent hasn't come to one yet.
_oldnew_enter_subshell() {
  builtin trap '{ _oldnew_look "${PIPESTATUS[@]}" "$_"; _oldnew_note "ended $BASHPID"; } 2>&-' EXIT
  _oldnew_note "began $BASHPID"
  if (( BASH_SUBSHELL > _oldnew_depth + 1 )); then
    local IFS=' ' parent=
    builtin read -r _ _ _ parent _ < "/proc/$BASHPID/stat" || :
    _oldnew_note "skipped $parent"
  fi

  _oldnew_pid=$BASHPID _oldnew_depth=$BASH_SUBSHELL
}

# No trap runs as an eval ends, so only ERR can see its last pipeline.
_oldnew_before_eval() {
  local text=$BASH_COMMAND
  if [[ $text == *'$'[!\(]* ]]; then text=$BASH_EXECUTION_STRING; fi  # A variable may hold it.
  case $text in
    *'|'*'&&'*) _oldnew_note tested_eval ;;
    *'|'*) _oldnew_checked= _oldnew_in_new_eval=yes ;;
  esac
}

# The line may replace the EXIT trap, though not remove it, since DEBUG runs before its commands.
_oldnew_before_trap() {
  local words=${BASH_COMMAND#*trap }
  words=${words#-- }
  local signals=${words#* }
  case $words in \'*) signals=${words#\'*\' } ;; \"*) signals=${words#\"*\" } ;; esac
  signals=" ${signals//[\'\"]} "
  case ${signals^^} in
    *' DEBUG '* | *' ERR '* | *' RETURN '* | *' $'*) _oldnew_refuse ;;
    *' EXIT '* | *' 0 '*) [[ $words != @(EXIT|0|@(-|\'\'|\"\")' '*) ]] || _oldnew_refuse ;;
  esac
}

set -o errtrace -o functrace

# With their standard error closed, the traps print nothing under `set -x`.
trap '{ _oldnew_look "${PIPESTATUS[@]}" "$_"; } 2>&-' ERR EXIT RETURN
trap '{ _oldnew_debug "${PIPESTATUS[@]}" "$_"; } 2>&-' DEBUG
