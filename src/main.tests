// Runs the real main on a simulated machine. The tests in scenarios/, which has a file for each
// subject, share these helpers.
import server/scenarios { CommandResult, run_command }

pub fn with_files(files: [(Str, [u8])], scene: fn()) {
  scenarios.run(main, autostart: false, files: files, scene)
}

pub fn with_empty_disk(scene: fn()) { with_files([], scene) }

pub fn with_build(scene: fn()) {
  files: List<(Str, [u8])> = [
    ("out/app", "\0/home/ann/app\0/home/ann/app/main.c\0/home/ann/app/main.c\0/usr/include/a.h\0"),
    ("out/lib/util.o", "\0/home/ann/app/lib/util.c\0/tmp/build-7/gen.c\0/tmp/build-7/gen.h\0"),
    ("out/notes", "nothing here"),
  ]
  with_files(files, scene)
}

// A build whose groups in /home/ann nest at depth 3.
pub fn with_nested_build(scene: fn()) {
  app = "\0/home/ann/app/main.c\0/home/ann/app/main.c\0/home/ann/.cargo/log.rs\0/srv/sdk/api.h\0"
  object = "\0/home/ann/app/lib/util.c\0/home/ann/notes.txt\0/srv/sdk/api.h\0"
  files: List<(Str, [u8])> = [("out/app", app), ("out/lib/util.o", object)]
  with_files(files, scene)
}

// Returns what's printed for a group. Each file and path comes with its count, and only `show` and
// --check give the paths.
pub fn group_text(number: Int, prefix: Str, files: [(Int, Str)], paths: [(Int, Str)] = []) -> Text {
  leaks = files.sum(((count, _)) => count).with_noun("leak")
  heading = "  {number}. {prefix}  ({leaks} in {files.size.with_noun("file")})\n"
  heading + rows(files) + if paths.is_empty() { "" } else { "     Paths:\n" + rows(paths) }
}

fn rows(counted: [(Int, Str)]) -> Text {
  counted.map(((count, name)) => "          {count}  {name}\n").join("")
}

// The groups of `with_build`. They're spelled out, so that the layout doesn't rest on `group_text`.
pub const all_groups = """
    1. /home/ann/app  (4 leaks in 2 files)
            3  out/app
            1  out/lib/util.o
    2. /tmp/build-7  (2 leaks in 1 file)
            2  out/lib/util.o
    3. /usr/include  (1 leak in 1 file)
            1  out/app

  """

// Runs these commands on the build, and leaves out the list that every session begins with.
pub fn triage(commands: [Str]) -> CommandResult {
  result = run_command("out", input: commands.join("\n"))
  replies = result.stderr.strip_prefix(all_groups) else panic("the groups aren't listed first")
  CommandResult { ..result, stderr: replies }
}

// Returns the number and the prefix of each group that these commands list.
pub fn listed(commands: [Str]) -> List<Text> {
  triage(commands).stderr.lines().filter_map(line => {
    (heading, some(_)) = line.cut_text("  (") else return none
    "{heading.trim()}"
  })
}

pub const installer_script = "#!/bin/sh\ntail -n +4 \"$0\" | tar x\nexit 0\n"

test "a wrong command line exits with 2" with scenarios {
  with_build(() => {
    expect run_command("--list out gone")
      == CommandResult { exit_code: 2, stderr: "pathtriage: \"gone\": no such file or folder\n" }
    expect run_command(each("", "out --depth 0", "out --known src")).exit_code == 2
  })
}

test "--check can't be given with --list" with scenarios {
  with_build(() => {
    expect run_command("--check --list out") == CommandResult {
      exit_code: 2,
      stderr: "pathtriage: --check can't be given with --list (see --help)\n",
    }
  })
}
