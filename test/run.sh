#!/bin/sh
# Runs the built program, $PROGRAM, on the kinds of file that a real folder can hold.
set -eu

mkdir out elsewhere
printf '\0/opt/app/main.c\0' > out/app
printf '\0/srv/other/main.c\0' > elsewhere/app
ln -s /opt/app/lib.so out/absolute
ln -s ../elsewhere out/outside
mkfifo out/pipe

"$PROGRAM" --list out > listed
diff - listed <<END
  1. /opt/app  (2 leaks in 2 files)
          1  out/absolute
          1  out/app
END
