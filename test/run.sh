#!/bin/sh
# Tries the built program, $PROGRAM, on real files. It runs in an empty folder.
set -eu

"$PROGRAM" crane init crane --fleet crane,truck
"$PROGRAM" crane add R12 --location "Mill road km 4" --species pine --volume 50
"$PROGRAM" crane edit R12 --volume 42.5
"$PROGRAM" crane list > out
diff - out <<END
PILE  STATE  VERSION  VOLUME  SPECIES  LOCATION
R12   ok     crane:2    42.5  pine     Mill road km 4
END
