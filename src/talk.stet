// Handles one connection: it reads each line, and sends the reply.
import error
import net
import tasks
import server/listener
import ./commands
import ./protocol
import ./refusal { Limit, Refusal }
import ./sessions { Session }

pub const options: listener.Options = listener.Options {
  idle_timeout: 30m,  // within a line too, however long the whole line takes
  shutdown_timeout: 10s,

  // Without this, the listener hangs up on HTTP with no reply. A browser's request still gets no
  // further than an unknown command, since it has no session.
  http: true,
}

pub fn handle_connection(edit connection: listener.Connection) {
  // No line is answered after an unknown command outside a session.
  claim before commands.answer {
    every commands.answer(left, line) failed _ {
      left is not none or protocol.classify(line) is not :unknown
    }
  }

  // Only a line that has arrived whole is carried out.
  claim before commands.answer(_, line) { last listener.Connection.read_line returned line }

  // This only hangs up on a client that has no session to lose.
  claim if succeeds {
    any commands.answer(left, _) failed Refusal.unknown { left is none }
  }

  var session: Session? = none
  loop {
    connection.mark_idle()  // A shutdown doesn't wait for a connection that is between requests.
    line = connection.read_line(Limit.line_bytes.max) catch :closed {
      refuse_unfinished_line(edit connection)
      fail listener.EndReason.closed
    }

    // Otherwise a full listener could give this client's place away for being slow with a line.
    connection.evict_when_full = :never

    reply = commands.answer(edit session, line) catch e {
      match e {
        // A client with no session may be speaking another protocol, so its later lines mustn't run
        // as commands.
        Refusal(:unknown) if session is none =>
          return connection.send("{Refusal.unknown.reply()}\n")
        Refusal(refusal) => refusal.reply()
        tasks.StopReport(report) => {
          Log.line("a request was stopped: {report}")
          reply_to_stop(report)
        }
        error.Error(failure) => {
          Log.line("can't save a change: {failure}")
          if failure.had_no_effect() { Refusal.unavailable.reply() } else { "ERR uncertain" }
        }
      }
    }

    connection.send("{reply}\n")
  }
}

// What's left when a client closes its sending side may have been cut short, so it's never run.
fn refuse_unfinished_line(edit connection: listener.Connection) {
  rest = connection.buffered()
  if rest.is_empty() { return }

  // The listener lets a line run one byte over, in case that's a carriage return.
  if (rest.strip_suffix("\r") else rest).size > Limit.line_bytes.max {
    fail listener.EndReason.too_long
  }

  connection.send("{Refusal.syntax.reply()}\n")
  connection.flush()
  connection.mark_idle()  // Otherwise the listener would take the reply to be cut short, and reset.
}

// A write may be stopped after it has been handed to the disk.
fn reply_to_stop(report: tasks.StopReport) -> Text {
  if report.had_side_effect { return "ERR uncertain" }
  if report.reason is :panic { "ERR internal" } else { Refusal.unavailable.reply() }
}

// The listener calls this whenever a connection ends, unless handle_connection returned normally.
pub fn send_goodbye(socket: net.Conn, reason: listener.EndReason) {
  match reason {
    :full => _ = Net.write(socket, "{Refusal.unavailable.reply()}\n")
    :too_long => _ = Net.write(socket, "{Refusal.limit(:line_bytes).reply()}\n")
    :draining | :idle | :stopped(_) | :closed | :aborted => {}
  }
}
