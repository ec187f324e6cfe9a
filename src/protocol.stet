// The messages on the wire. Each is one line of JSON.
import json { Json }
import ./noise_map { Ending, Plan, Split }
import ./predict { Contribution, Verdict }
import ./site { Home, Level, Name, Site }
import ./survey { Reading }
import ./units { Decibels }

pub const max_line_size = 1 << 18

pub type Call = site(Site) | home(Home) | map(Plan) | stop
pub Call is Json { tag = :member("call") }

// Each call gets one reply, in order. A map's splits and its end come later, among other replies.
pub type Reply =
  | site(Accepted)
  | home(HomeReport)
  | map(CoarseMap)
  | split(Split)
  | map_end(MapEnd)
  | error(Problem)

pub Reply is Json { tag = :member("reply") }

pub data Accepted { sources: Int, barriers: Int }

pub data HomeReport {
  name: Name,
  level: Decibels,
  limit: Level,
  verdict: Verdict,
  contributions: List<Contribution>,
}

pub data CoarseMap { limit: Level, squares: List<Reading> }
pub data MapEnd { reason: Ending, squares: Int }
pub data Problem { message: Text }

// Unknown fields are refused, since a misspelled one would silently change a prediction.
pub fn parse_call(line: [u8]) -> Call { json.decode_strict<Call>(line) }

pub fn problem(message: Str) -> Reply { :error(Problem { message }) }

pub fn Reply.line(self) -> Text { "{json.encode(self)}\n" }
