// Reads commands from standard input until the user is done. Everything but the flags goes to
// standard error, so that the flags can be captured.
import io
import printf
import system
import unix { Terminal }
import ./commands { Refused }
import ./picker
import ./session { Reply, Session }

// `mistake` means that a script had a line that was refused, so its flags may lack a mapping.
pub type Ending = finished | rejected | mistake

pub fn run(take session: Session) -> Ending {
  claim before io.write_stdout(bytes) {
    last Session.run(_, _, _) returned reply
      and reply.next is :print_flags(flags)
      and bytes == flags.line().bytes + ['\n']
  }

  is_terminal = Terminal.is_terminal(:input)
  show(session.list())
  if is_terminal {
    show(["Type pick to choose prefixes, done to print the flags, or help for more."])
  }

  var ending = Ending.finished, was_rejected = false
  loop {
    if is_terminal { _ = Stderr.write("> ") }
    line = io.read_stdin_line(system.no_limit)
    if is_terminal and line is none { show([""]) }
    reply = session.run(
      if line is some(typed) { commands.parse(typed) } else { :done },
      picker.pick,
    ) catch Refused(refused) {
      if not is_terminal { ending = :mistake }
      Reply { lines: [refused.message()] }
    }

    show(reply.lines)
    match reply.next {
      :ask_again => {}
      :rejected if line is none => return :rejected
      :rejected => was_rejected = true
      :print_flags(flags) => {
        io.write_stdout(flags.line() + "\n")
        return ending
      }
      :leave => return if was_rejected { :rejected } else { ending }
    }
  }
}

fn show(lines: [Text]) {
  for line in lines { io.print_error(printf.replace_control_chars(line)) }
}
