#!/bin/sh
# Runs the built program, $PROGRAM, on the kinds of file that a real folder can hold.
set -eu

mkdir out elsewhere
printf '\0/opt/app/main.c\0' > out/app
printf '\0/srv/other/main.c\0' > elsewhere/app
ln -s /opt/app/lib.so out/absolute
ln -s ../elsewhere out/outside
mkfifo out/pipe

"$PROGRAM" --list out > listed
diff - listed <<END
  1. /opt/app  (2 leaks in 2 files)
          1  out/absolute
          1  out/app
END

# A link that's named as an output is followed, even if its folder is searched too.
ln -s ../elsewhere/app out/named
"$PROGRAM" --list out out/named > listed
grep -qF '/srv/other  (1 leak in 1 file)' listed
"$PROGRAM" --list out/named out out | diff listed -

# The text of that link is still searched.
ln -s "$(pwd -P)/elsewhere/app" out/leaky
"$PROGRAM" --list --known "$(pwd -P)" out/leaky out | grep -qF "$(pwd -P)/elsewhere/app"

# A link's text is a whole string, so a lone folder counts.
mkdir lone
ln -s /workspace lone/link
"$PROGRAM" --list lone | grep -qF '/workspace  (1 leak in 1 file)'
ln -s /workspace/ lone/slashed
"$PROGRAM" --list lone | grep -qF '/workspace  (2 leaks in 2 files)'
