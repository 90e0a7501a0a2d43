#!/bin/sh
# Tries many paths, many groups, and text that could make the search go back over itself.
set -eu
. "$(dirname "$0")/helpers.sh"

awk 'BEGIN { for (i = 0; i < 500000; i++) printf "/home/u%d/app/f%d.c\n", i % 100000, i }' > many
printf 'filter u9999\nmap /home/u7 .\n' | "$PROGRAM" many > flags 2> replies
grep -qx 'These flags match 5 of 500,000 leaks.' replies
printf 'map /home/u7 .\n' | "$PROGRAM" --rustc many > flags 2> replies
grep -qx 'These flags match 5 of 500,000 leaks.' replies
grep -qxe '--remap-path-prefix=/home/u7=.' flags

# rustc passes over any number of extra slashes and full stops in a prefix.
printf 'map /a%s/b x\nmap /a/b y\n' "$(yes //. | head -n 1000000 | tr -d '\n')" |
  expect_exit 1 timeout 60 "$PROGRAM" --rustc flags 2> replies
grep -qF ' and /a/b: both match /a/b.' replies

# Ignoring takes about as long with many prefixes, or many numbers, as with a few.
awk 'BEGIN { for (i = 1; i < 100000; i++) printf "/home/u%d\n", i }' > allowed
expect_exit 1 timeout 60 "$PROGRAM" --check --ignore-from allowed many > listed 2> replies
grep -qxF '  1. /home/u0/app  (5 leaks in 1 file)' listed
grep -qx 'Ignored 499,995 leaks.' replies
echo "ignore $(seq -s ' ' 100000)" | timeout 60 "$PROGRAM" many 2> replies
grep -qx 'Ignored 500,000 leaks.' replies

# An ignored or a known prefix could end at each folder of a deep path.
yes /a | head -n 2000000 | tr -d '\n' > deep
timeout 60 "$PROGRAM" --check --ignore /a --known /a/b deep 2> replies
grep -qx 'Ignored 1 leak.' replies

for unit in / /a /-a /tmp ./ :// a.c/tmp/ ' /1/1' ./tmp/ ://tmp ./srv/ci/ ://srv/ci \
    /srv/cix /srv/a,b ' /1/srv/a,b' /tmp./ a.c/tmp. -I./tmp; do
  yes -- "$unit" | head -n 2000000 | tr -d '\n' > repeated
  timeout 60 "$PROGRAM" --list --known /srv/ci --known /srv/a,b repeated > /dev/null
done

# A path can end with any number of slashes and full stops.
for folder in /ws 'in /tmp'; do
  { printf '%s' "$folder"; yes ./ | head -n 2000000 | tr -d '\n'; } > trailing
  timeout 60 "$PROGRAM" --list trailing | grep -qF "${folder#in }  (1 leak in 1 file)"
done

# A damaged zip can follow any number of lines.
{ yes 'rem text' | head -n 2000000; printf 'PK\003\004\024\0'; } > launcher
expect_exit 3 timeout 60 "$PROGRAM" --check launcher 2> replies

# Each line of a script that isn't all text is tried as the start of a payload.
for line in '' 0000000; do
  { echo '#!/bin/sh'; yes "$line" | head -n 2000000; echo /opt/app/a.c | gzip; } > installer
  timeout 60 "$PROGRAM" --list installer | grep -qF '/opt/app  (1 leak in 1 file)'
done

# Each place where a gzip header could start is tried. Each of these files has two false ones.
magic='\037\213\010'
printf "$magic\010\0\0\0\0\0\003/opt/app/a.c$magic$magic\0\003\0\0\0\0\0\0\0\0\0" > joined
for _ in $(seq 18); do cat joined joined > twice && mv twice joined; done
timeout 60 "$PROGRAM" --list joined > listed
grep -qF '(262,144 leaks in 1 file)' listed
