#!/bin/sh
# Takes three machines through an edit, a deletion, a conflict, a marker's end and a rename. Each
# command is killed later and later until it gets through, and what it leaves is compared with an
# unbroken run.
set -eu

fail() {
  echo "$command, killed after $micros microseconds: $1"
  exit 1
}

reset() {
  rm -rf a b c
  cp -R start/a start/b start/c .
}

# Writes what each machine shows into the folder $1.
look() {
  mkdir -p "$1"
  for machine in a b c; do
    "$PROGRAM" $machine list > "$1/$machine.list"
    "$PROGRAM" $machine status > "$1/$machine.status"
  done
}

# Checks what a kill left, and finishes the command as its driver would.
recover() {
  look now
  for machine in a b c; do
    cmp -s now/$machine.list before/$machine.list || cmp -s now/$machine.list after/$machine.list \
      || fail "$machine is neither old nor new"
  done
  if [ "$2" = sync ] || diff -r now before > /dev/null; then "$PROGRAM" "$@" > /dev/null; fi
}

kill_throughout() {
  command=$*
  rm -rf start
  mkdir start
  cp -R a b c start
  look before
  "$PROGRAM" "$@"
  look after

  micros=100
  code=137
  while [ $code != 0 ]; do
    micros=$((micros * 11 / 10))
    reset
    code=0
    timeout --foreground --preserve-status -s KILL "${micros}e-6" "$PROGRAM" "$@" \
      > /dev/null 2> errors || code=$?
    case $code in
      0) ;;
      137) recover "$@" ;;
      *) fail "exit code $code: $(cat errors)" ;;
    esac
    look now
    diff -r now after || fail "it didn't end as an unbroken run does"
  done
}

for machine in a b c; do "$PROGRAM" $machine init $machine --fleet a,b,c; done
"$PROGRAM" a add p --location km4 --species pine --volume 50
"$PROGRAM" a add q --location km9 --species oak --volume 7
"$PROGRAM" a sync b
"$PROGRAM" a sync c

kill_throughout a edit p --volume 40
kill_throughout b delete p
"$PROGRAM" b delete q
kill_throughout a sync b
"$PROGRAM" b status | grep "the marker for q is waiting for c"

# c still has both piles. This sync gives it the conflict, and lets q's marker go.
kill_throughout b sync c
"$PROGRAM" c status | grep "1 pile, 1 conflict"
kill_throughout c resolve p --keep b:1 --drop a:3
"$PROGRAM" c sync b
kill_throughout a sync c

"$PROGRAM" a sync b
look now
if grep . now/*.list || grep marker now/*.status; then exit 1; fi

"$PROGRAM" a add R21 --location km4 --species pine --volume 100
"$PROGRAM" a sync b
kill_throughout a rename R21 R12
kill_throughout b sync a
[ "$("$PROGRAM" b list | awk 'NR > 1 { print $1, $2, $4 }')" = "R12 ok 100" ]
