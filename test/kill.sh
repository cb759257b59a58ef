#!/bin/sh
# Three drivers add, edit and delete piles, stack on one pile and sync with each other at the same
# time, while their commands are killed after a few milliseconds. Every change that was confirmed,
# and every conflict, has to end up on every machine, and every load has to count once.
set -eu

# Runs a command that may be killed, and succeeds if it wasn't. Any other failure is recorded.
# With --foreground, timeout waits until the command has really ended.
run_or_kill() {
  delay=$1
  shift
  code=0
  timeout --foreground -s KILL "$delay" "$PROGRAM" "$@" > /dev/null 2>> errors || code=$?
  case $code in
    0) return 0 ;;
    124 | 137) return 1 ;;
    *) echo "$*: exit code $code" >> failures; return 1 ;;
  esac
}

# Prints the state and the volume of each of a pile's versions, from a list on standard input.
state_of() {
  awk -v pile="$1" '$1 == pile { printf "%s:%s,", $2, $4 }'
}

# Changes a pile that nobody else does, and notes the state that it has to have in the end.
change_or_kill() {
  machine=$1 wanted=$2 command=$3 pile=$4
  shift 4
  if ! run_or_kill "$limit" "$machine" "$command" "$pile" "$@"; then
    if [ "$("$PROGRAM" "$machine" list | state_of "$pile")" = ok:1, ]; then wanted=ok:1,; fi
  fi
  echo "$pile $wanted" >> "expected.$machine"
}

# Stacks one load, as README.md says to: if it isn't confirmed, it's repeated unless `show` has it.
stack_or_kill() {
  run_or_kill "$limit" "$1" stack shared --volume 1 && return
  if [ "$("$PROGRAM" "$1" show shared | grep -c "^$1:.* stacked")" -lt "$round" ]; then
    "$PROGRAM" "$1" stack shared --volume 1 > /dev/null
  fi
}

drive() {
  round=0
  for _ in 1 2 3 4 5 6 7 8; do
    for limit in 0.001 0.002 0.003 0.005 0.008 0.013 0.021 60; do
      round=$((round + 1))
      if run_or_kill "$limit" "$1" add "$1$round" --location km4 --species pine --volume 1; then
        echo "$1$round" >> "confirmed.$1"
      fi
      case $((round % 3)) in
        1) change_or_kill "$1" ok:2, edit "old-$1$round" --volume 2 ;;
        2) change_or_kill "$1" "" delete "old-$1$round" ;;
      esac
      stack_or_kill "$1"
      run_or_kill "$limit" "$1" sync "$2" || true
    done
  done
}

for machine in a b c; do "$PROGRAM" $machine init $machine --fleet a,b,c; done
for machine in a b c; do
  for round in $(seq 64); do
    "$PROGRAM" a add "old-$machine$round" --location km4 --species pine --volume 1 > /dev/null
  done
done
"$PROGRAM" a add shared --location km4 --species pine --volume 0
"$PROGRAM" a sync b
"$PROGRAM" a sync c

# These changes only meet in syncs that may be killed.
"$PROGRAM" a edit old-a3 --volume 3
"$PROGRAM" b delete old-a3
"$PROGRAM" b edit old-b3 --volume 4
"$PROGRAM" c edit old-b3 --volume 5
echo "old-a3 conflict:3,conflict:-," > expected.conflicts
echo "old-b3 conflict:4,conflict:5," >> expected.conflicts
echo "shared ok:$((3 * 64))," > expected.loads

drive a b &
drive b c &
drive c a &
wait
if [ -e failures ]; then cat failures errors; exit 1; fi

"$PROGRAM" a sync b
"$PROGRAM" b sync c
"$PROGRAM" a sync b
for machine in a b c; do "$PROGRAM" $machine list > list.$machine; done
cmp list.a list.b
cmp list.a list.c
for pile in $(cat confirmed.a confirmed.b confirmed.c); do
  grep -q "^$pile  *ok " list.a || { echo "$pile was confirmed, and then lost"; exit 1; }
done
cat expected.* > expected
[ "$(wc -l < expected)" -eq $((3 * 43 + 3)) ] || { echo "a driver stopped early"; exit 1; }
while read -r pile wanted; do
  found=$(state_of "$pile" < list.a)
  [ "$found" = "$wanted" ] || { echo "$pile is '$found', and should be '$wanted'"; exit 1; }
done < expected
for machine in a b c; do
  if "$PROGRAM" $machine status | grep marker; then exit 1; fi
done
