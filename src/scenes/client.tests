// How a scene's clients send lines and read replies. Each connection has a name.
import server/scenarios { wait, write_bytes, write_bytes_until }
import ./calls { farm, home_call, large_map, path_site, quarry }

// Sends a line on the named connection, which stays open, and returns what arrives within a second.
pub fn call(connection: Str, line: Str) -> Text {
  write_bytes(connection, "{line}\n", 1s).bytes().utf8_lossy().trim()
}

// Sends a site and then a line on connection "a", and returns the reply to the line.
pub fn call_on(layout: Str, line: Str) -> Text {
  _ = call("a", layout)
  call("a", line)
}

// Sends a site with these walls, and returns the farm's reply.
pub fn farm_behind(walls: [Text]) -> Text { call_on(path_site(walls), home_call(farm)) }

// Sends some lines, and reads until a reply has this text in it.
pub fn call_until(connection: Str, lines: Str, wanted: Str) -> Text {
  reply = write_bytes_until(connection, lines, 5s, so_far => so_far.bytes().contains(wanted))
  reply.bytes().utf8_lossy()
}

// Sends a line that should close its connection, and returns the last words.
pub fn refusal(line: Str) -> Text {
  reply = write_bytes("refused", "{line}\n", 1s)
  expect reply.is_closed()
  scenarios.close("refused")
  reply.bytes().utf8_lossy().trim()
}

// Asks for the map and reads none of it, so the server has to stop partway.
pub fn start_large_map(connection: Str) {
  _ = write_bytes_until(connection, "{quarry}\n{large_map}\n", 0s, _ => true)
  wait(1s)
}

pub fn lines_of_kind(text: Str, kind: Str) -> List<Text> {
  text.lines().filter(line => line.contains("\"reply\":\"{kind}\"")).map(line => Text(line))
}
