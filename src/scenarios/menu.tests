// Picking prefixes from the menu, on a terminal.
import extra/tui
import server/scenarios { HostProcess, becomes_true, start_command }
import ../main { triage, with_build }

with scenarios

fn screen(app: HostProcess) -> Text {
  var pane = tui.Pane.new(80, 24, 0)
  _ = pane.push(app.terminal_output().replace("\n", "\r\n").bytes)
  pane.frame(0).text()
}

// Types the keys, and waits for the screen to show the text.
fn press(app: HostProcess, keys: Str, expected: Str) {
  app.type_text(keys)
  expect becomes_true(1s, () => screen(app).contains(expected))
}

fn open_menu() -> HostProcess {
  app = start_command("out", has_piped_output: true, has_terminal: true)
  press(app, "", "Type pick")
  press(app, "pick\r", "/usr/include  (1)")
  app
}

test "several prefixes are picked from a menu, each with a replacement" {
  with_build(() => {
    app = open_menu()
    press(app, "\tbuild\t\r", "Replace /home/ann/app with")
    press(app, "\r", "Replace /tmp/build-7 with")
    press(app, "a=b\r", "Error: a replacement can't hold =")
    press(app, "/gen\r", "/tmp/build-7 -> /gen")
    app.type_text("done\r")
    expect app.wait_for_exit(1s) == 0
    expect app.stdout() == "-ffile-prefix-map=/home/ann/app=. -ffile-prefix-map=/tmp/build-7=/gen\n"
  })
}

test "backing out of the menu maps nothing, and a typing mistake isn't a failure" {
  with_build(() => {
    app = open_menu()
    press(app, each("\u{1b}", "\u{3}", "\t\r\u{3}"), "Nothing is mapped.")
    press(app, "mop\r", "no command called mop")
    app.type_text("done\r")
    expect app.wait_for_exit(1s) == 0 and app.stdout() == ""
  })
}

test "the menu leaves out the groups that are ignored" {
  with_build(() => {
    app = start_command("--ignore /home out", has_piped_output: true, has_terminal: true)
    press(app, "", "Type pick")
    press(app, "pick\r", "/usr/include  (1)")
    expect not screen(app).contains("/home")
    press(app, "\t\r", "Replace /tmp/build-7 with")
    press(app, "\r", "/tmp/build-7 -> .")
    app.type_text("done\r")
    expect app.wait_for_exit(1s) == 0
  })
}

test "pick is refused without a terminal or without groups" {
  with_build(() => {
    expect triage(["pick", "quit"]).stderr == "Error: pick needs a terminal, so use map.\n"
    expect triage(["filter zzz", "pick"]).stderr.contains("Error: no groups are listed.")
  })
}
