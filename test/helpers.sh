# What the scripts share. It has no #! line, so it isn't run as one of them.

# A helper's own message goes here, since its caller may have redirected standard error.
exec 3>&2

# skip_without TOOL: ends the script as skipped if TOOL isn't installed.
skip_without() {
  "$1" --version > /dev/null 2>&1 || { echo "$1 isn't installed" > "$SKIP_FILE"; exit 0; }
}

# catch_exit COMMAND...: runs the command, and sets $status to its exit code.
catch_exit() {
  status=0
  "$@" || status=$?
}

# expect_exit CODE COMMAND...: runs the command, which has to exit with CODE.
expect_exit() {
  wanted=$1
  shift
  catch_exit "$@"
  [ $status = "$wanted" ] || { echo "$* exited with $status, not $wanted" >&3; return 1; }
}
