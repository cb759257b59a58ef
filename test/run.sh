#!/bin/sh
# Takes the built program, $PROGRAM, through a conflict on real files. It runs in an empty folder.
set -eu

"$PROGRAM" crane init crane --fleet crane,truck
"$PROGRAM" truck init truck --fleet crane,truck
"$PROGRAM" crane add R12 --location "Mill road km 4" --species pine --volume 50
"$PROGRAM" crane sync truck

"$PROGRAM" crane edit R12 --volume 62.5
"$PROGRAM" truck delete R12
"$PROGRAM" truck sync crane
"$PROGRAM" truck conflicts > out
diff - out <<END
PILE  STATE     VERSION  VOLUME  SPECIES  LOCATION
R12   conflict  crane:2    62.5  pine     Mill road km 4
R12   conflict  truck:1       -  -        (deleted)
END

"$PROGRAM" truck resolve R12 --keep crane:2 --drop truck:1 --volume 12.5
"$PROGRAM" truck sync crane
"$PROGRAM" crane list > out
diff - out <<END
PILE  STATE  VERSION  VOLUME  SPECIES  LOCATION
R12   ok     truck:2    12.5  pine     Mill road km 4
END

# One replica under two names mustn't wait for its own lock.
ln -s crane alias
code=0
"$PROGRAM" crane sync alias 2> err || code=$?
[ "$code" = 1 ]
grep -q 'the same machine' err

# A sync goes through even if its warning can't be written.
cp -R truck backup
"$PROGRAM" crane delete R12
"$PROGRAM" crane sync truck
"$PROGRAM" backup edit R12 --volume 40
for copy in open closed full; do cp -R crane $copy; done
"$PROGRAM" open sync backup 2> err
grep -q 'warning: R12' err
"$PROGRAM" closed sync backup 2>&-
"$PROGRAM" full sync backup 2> /dev/full
for copy in closed full; do "$PROGRAM" $copy list | grep -q '^R12  *ok  *truck:3  *40 '; done

# A change is saved even if its confirmation can't be written, and the message says so.
mkdir lost
cd lost
for machine in fwd saw truck; do "$PROGRAM" $machine init $machine --fleet fwd,saw,truck; done
"$PROGRAM" fwd add R21 --location km4 --species pine --volume 100
for other in saw truck; do "$PROGRAM" fwd sync $other; done
code=0
"$PROGRAM" truck haul R21 --volume 40 > /dev/full 2> err || code=$?
[ "$code" = 3 ]
grep -q '^piles: the command finished, but its output was lost' err
"$PROGRAM" truck list | grep -q '^R21  *ok  *truck:1  *60 '
