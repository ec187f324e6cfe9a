// How the server shares out its memory, and how long it waits for a client.
import runtime
import tasks
import server/listener

// The server lets in one client for each 8 MB. The listener only fills half of the memory with
// connections, so that's 4 MB for each, of which the heaviest calls take up to about 3.7 MB without
// their map's room. test/call_memory.py tries them.
const memory_per_client = 8 << 20

// Connections have the first half of the memory, and the runtime starts to stop tasks at three
// quarters. Maps get the quarter in between.
pub fn memory_for_maps() -> Size { (runtime.read(:memory_limit) else Size.max_items()) / 4 }

pub const listening: listener.Options = listener.Options {
  idle_timeout: 30m,  // A consultant may study one answer for a while before the next call.
  request_read_timeout: 60s,

  // A client's system reports its reading in steps of up to about 360 KB, and at 2 lines a second
  // one of those takes nearly this long.
  write_timeout: 9m,
  shutdown_timeout: 4s,
  files_per_connection: 0,
  memory_per_connection: memory_per_client / 2,
  evict_when_full: :never,

  // The slowest coarse map takes about 30 s, on a helper thread.
  limits: tasks.Limits { cpu: :per_slice(5m), memory: 64 << 20 },
}
