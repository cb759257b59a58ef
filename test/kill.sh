#!/bin/sh
# Three drivers add piles and sync with each other at the same time, while their commands are killed
# after a few milliseconds. Every pile that was confirmed has to end up on every machine.
set -eu

# Runs a command that may be killed, and succeeds if it wasn't. Any other failure is recorded.
run_or_kill() {
  delay=$1
  shift
  code=0
  timeout -s KILL "$delay" "$PROGRAM" "$@" > /dev/null 2>> errors || code=$?
  case $code in
    0) return 0 ;;
    124 | 137) return 1 ;;
    *) echo "$*: exit code $code" >> failures; return 1 ;;
  esac
}

drive() {
  round=0
  for _ in 1 2 3 4 5 6 7 8; do
    for limit in 0.001 0.002 0.003 0.005 0.008 0.013 0.021 60; do
      round=$((round + 1))
      if run_or_kill "$limit" "$1" add "$1$round" --location km4 --species pine --volume 1; then
        echo "$1$round" >> "confirmed.$1"
      fi
      run_or_kill "$limit" "$1" sync "$2" || true
    done
  done
}

for machine in a b c; do "$PROGRAM" $machine init $machine --fleet a,b,c; done
drive a b &
drive b c &
drive c a &
wait
if [ -e failures ]; then cat failures errors; exit 1; fi

"$PROGRAM" a sync b
"$PROGRAM" b sync c
"$PROGRAM" a sync b
for machine in a b c; do "$PROGRAM" $machine list > list.$machine; done
cmp list.a list.b
cmp list.a list.c
for pile in $(cat confirmed.a confirmed.b confirmed.c); do
  grep -q "^$pile  *ok " list.a || { echo "$pile was confirmed, and then lost"; exit 1; }
done
