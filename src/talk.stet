// Handles one connection. Connections share nothing: each has its own site.
import net
import tasks
import server/listener
import ./predict
import ./protocol { Accepted, Call, HomeReport, Reply, max_line_size, problem }
import ./site { Home, Site }

pub const options: listener.Options = listener.Options {
  idle_timeout: 30m,  // A consultant may study one answer for a while before the next call.
  request_read_timeout: 60s,
  shutdown_timeout: 4s,
  files_per_connection: 0,
  memory_per_connection: 1 << 20,
  limits: tasks.Limits { cpu: :per_slice(10s), memory: 64 << 20 },
}

type Session { site: Site? = none }

pub fn handle_connection(edit connection: listener.Connection) {
  var session = Session {}
  loop {
    connection.mark_idle()  // A shutdown doesn't wait for a connection that is between calls.
    line = connection.read_line(max_line_size)

    // A bad line closes the connection. Otherwise the calls behind a refused site would be answered
    // for the site before it.
    call = protocol.parse_call(line) catch e { return connection.send(problem("{e}").line()) }
    connection.send(session.answer(call).line())
  }
}

fn Session.answer(edit self, take call: Call) -> Reply {
  // A home's level and verdict come from the latest site and the home's own position alone.
  claim if call is :home(home) and old @site is some(layout) {
    result is :home(report)
      and report.level == predict.level_at(layout, home.at)
      and (report.verdict is :meets) == (report.level <= layout.limit)
  }

  claim @site == if call is :site(layout) { some(layout) } else { old @site }

  match take call {
    :site(layout) => {
      accepted = Accepted { sources: layout.sources.size, barriers: layout.barriers.size }
      @site = layout
      :site(accepted)
    }
    :home(home) => :home(report_home(@site else return no_site(), home))
  }
}

fn no_site() -> Reply { problem("send a site first") }

fn report_home(layout: Site, home: Home) -> HomeReport {
  assessment = predict.assess(layout, home)
  HomeReport {
    name: home.name,
    level: assessment.level,
    limit: layout.limit,
    verdict: assessment.verdict,
    contributions: predict.contributions(layout, home.at),
  }
}

// The listener calls this whenever a connection ends, unless handle_connection returned normally.
pub fn send_goodbye(socket: net.Conn, reason: listener.EndReason) {
  message: Text = match reason {
    :full => "the server is full"
    :draining => "the server is shutting down"
    :idle => "the connection timed out"
    :too_long => "a line can have at most {max_line_size} bytes"
    :stopped(_) | :closed | :aborted => return
  }

  _ = Net.write(socket, problem(message).line())
}
