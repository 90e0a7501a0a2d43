// Lets the user pick prefixes from a menu, and type a replacement for each.
import io
import screen_io
import system
import terminal
import extra/prompt
import ./commands { Refused }
import ./listing { Entry }
import ./mappings { Mapping }

// Returns the new mappings. There are none if the user backs out at any point.
pub fn pick(entries: [Entry]) -> List<Mapping> {
  ask_on_terminal(entries) catch e {
    match e {
      screen_io.Interrupted(_) => []
      terminal.NoTerminal(_) => fail Refused { reason: "pick needs a terminal, so use map" }
      system.FsError(reason) => fail io.Error { path: "the terminal", reason }
    }
  }
}

fn ask_on_terminal(entries: [Entry]) -> List<Mapping> {
  terminal.prompt(screen => with screen_io.ScreenIo = screen { ask(entries) })
}

fn ask(entries: [Entry]) -> List<Mapping> {
  // A choice has no words but its prefix, since what the user types is matched against all of it.
  choices = entries.map(entry => "{entry.prefix}  ({entry.count.with_commas()})")
  var menu = prompt.Menu.new("Prefixes to map", choices)
  picked = menu.multi_select() else return []

  var chosen = List<Mapping>()
  for index in picked {
    prefix = entries[index].prefix
    replacement = ask_replacement(prefix) else return []
    chosen.push(Mapping { prefix, replacement })
  }

  chosen
}

fn ask_replacement(prefix: Str) -> Text? {
  var input = prompt.Input.new("Replace {prefix} with [.]: ", [])
  loop {
    :text(typed) = input.read() else return none
    if typed.is_blank() { return "." }
    return commands.parse_replacement(typed.trim()) catch refused {
      io.print_error(refused.message())
      continue
    }
  }
}
