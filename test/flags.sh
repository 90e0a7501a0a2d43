#!/bin/sh
# Gives the printed flags to a real shell and a real GCC, since the proofs only have a model of a
# compiler, and stop before the flags are quoted.
set -eu
. "$(dirname "$0")/helpers.sh"

top=$(pwd -P)

# Nothing that a shell would expand or run is left unquoted.
echo nothing > empty
for odd in ' a  b' '$(touch ran)' '`touch ran`' ';touch ran' '>ran' '*' '~' '$HOME' "'" '\' '#' '{a,b}'; do
  typed=$(printf '%s' "$odd" | sed 's/./\\&/g')
  eval "set -- $(printf 'map /x%s %s\n' "$typed" "$typed" | "$PROGRAM" empty 2> /dev/null)"
  [ $# = 1 ] && [ "$1" = "-ffile-prefix-map=/x$odd=$odd" ] || { echo "$odd became: $*"; exit 1; }
done
[ ! -e ran ]

skip_without gcc

# Mapped folders and lookalikes alternate, so each flag has to outdo the one before it.
for folder in a a/b ab ab/c ab/cd abc; do
  mkdir -p $folder
  echo __FILE__ > $folder/f.h
  echo "#include \"$top/$folder/f.h\"" >> main.c
done

gcc -E -P main.c > leaked
flags=$(printf "map '$top/%s' %s\n" abc third ab/c second a first | "$PROGRAM" --known "$top" leaked)
eval "gcc -E -P $flags main.c" > mapped
diff - mapped <<END
"first/f.h"
"first/b/f.h"
"$top/ab/f.h"
"second/f.h"
"$top/ab/cd/f.h"
"third/f.h"
END

# GCC passes the flags on to its assembler, which applies them to what GCC has already rewritten.
echo 'int f(void) { return 1; }' > f.c
flags=$(printf "map '%s' /src/app-1.0\nmap /src/app vendor\n" "$top" | "$PROGRAM" empty)
eval "gcc -g $flags -c \"\$top/f.c\""
grep -qF /src/app-1.0/f.c f.o
if grep -qF vendor f.o; then echo "one mapping's result was rewritten by the other"; exit 1; fi

# No flag can keep a mapping from its own result, so the warning has to foretell what GCC writes.
echo "$top/f.c" > leaked
flags=$(echo "map '$top' '$top/pkg'" | "$PROGRAM" --known "$top" leaked 2> replies)
eval "gcc -g $flags -c \"\$top/f.c\""
grep -qxF "Warning: GCC may rewrite $top/f.c twice, to $top/pkg/pkg/f.c." replies
grep -qF "$top/pkg/pkg" f.o
