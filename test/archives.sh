#!/bin/sh
# Searches archives that real tools made.
set -eu
. "$(dirname "$0")/helpers.sh"

# expect_found OUTPUT FILE: the one leak in OUTPUT is put down to FILE.
expect_found() {
  "$PROGRAM" --list "$1" > listed
  printf '  1. /opt/app  (1 leak in 1 file)\n          1  %s\n' "$2" | diff - listed
}

long=a_folder_whose_name_is_long_enough/to_need_more_than_the_first_field/of_a_tar_header_can_hold
object=$long/an_object_file.o
mkdir -p $long
{ printf '\0/opt/app/main.c\0'; head -c 5000 /dev/zero; } > $object

for format in ustar gnu pax; do
  tar --format=$format -czf $format.tgz a_folder_*
  expect_found $format.tgz "$format.tgz($object)"
done

ar rc lib.a $object
tar --format=v7 -cf v7.tar lib.a
expect_found v7.tar 'v7.tar(lib.a)(an_object_file.o)'
tar -czf nested.tgz lib.a
expect_found nested.tgz 'nested.tgz(lib.a)(an_object_file.o)'

# The halves of a tar are compressed separately, and joined.
{ head -c 600 v7.tar | gzip; tail -c +601 v7.tar | gzip; } > joined.tgz
expect_found joined.tgz 'joined.tgz(lib.a)(an_object_file.o)'

# An installer's payload can be any of those, after a script or after a real program.
printf '#!sh\ntail -n +4 "$0" | tar x\nexit 0\n' > script
for payload in v7.tar nested.tgz; do
  cat script $payload > setup.sh
  expect_found setup.sh 'setup.sh(lib.a)(an_object_file.o)'
done

program=$(command -v tar)
if [ "$(head -c 4 "$program" | tail -c 3)" = ELF ]; then
  cat "$program" nested.tgz > setup
  "$PROGRAM" --list setup > listed
  grep -qF '1  setup(lib.a)(an_object_file.o)' listed
fi

skip_without zip
zip -q plain.zip $object
zip -q -fz zip64.zip $object
zip -q - $object | cat > streamed.zip
{ echo 'a launcher'; cat plain.zip; } > appended.zip
cat script plain.zip > adjusted.zip
zip -q -A adjusted.zip
for zip in plain zip64 streamed appended adjusted; do expect_found $zip.zip "$zip.zip($object)"; done

# expect_reported OUTPUT: OUTPUT is named as not fully searched.
expect_reported() {
  expect_exit 3 "$PROGRAM" --list "$1" > listed 2> reported
  grep -qF "$1 wasn't fully searched" reported
}

# Only the second of two joined zips can be read, so the file mustn't be called clean.
echo clean | zip -q clean.zip -
cat plain.zip clean.zip > joined.zip
expect_reported joined.zip

# Nor can one whose end is damaged, or is in another piece.
{ cat appended.zip; echo; } > longer.zip
expect_reported longer.zip
head -c 100000 /dev/zero > filler
zip -q -0 -s 64k split.zip $object filler
expect_reported split.z01
