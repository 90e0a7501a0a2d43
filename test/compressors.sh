#!/bin/sh
# Packs many leaks with each real tool that's installed, in each of its forms. Either all of them
# have to be listed, or the file has to be reported.
set -eu
. "$(dirname "$0")/helpers.sh"

seq -f '/opt/app/%g.c' 100 > leaks

expect_honest() {
  catch_exit "$PROGRAM" --list packed > listed 2> reported
  [ $status = 0 ] && grep -qF '/opt/app  (100 leaks' listed && return
  [ $status = 3 ] && grep -qF "wasn't fully searched" reported && return
  echo "what $1 packed was called clean, or lost some leaks"
  exit 1
}

for tool in gzip 'gzip --rsyncable' pigz bzip2 pbzip2 xz 'xz -T2' zstd 'zstd --long' pzstd lz4 \
    'lz4 -l' 'lz4 -BD' lzip zip 'zip -fz'; do
  command -v ${tool%% *} > /dev/null || continue
  $tool -q < leaks > packed
  expect_honest "$tool"
  { echo '#!/bin/sh'; $tool -q < leaks; } > packed
  expect_honest "$tool, after a script,"
done

# A file with a hole, in each form that tar has for one.
gzip < leaks > holed.gz
truncate -s 1M holed.gz
for form in gnu oldgnu pax 'pax --sparse-version=0.1' 'pax --sparse-version=0.0'; do
  tar --sparse --format=$form -cf packed holed.gz
  expect_honest "tar's sparse $form"
done
