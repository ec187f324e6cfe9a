// The messages on the wire. Each is one line of JSON.
import json { Json }
import ./noise_map { Ending, Plan, Split }
import ./predict { Assessment, Contribution, Verdict }
import ./raise
import ./site { Home, Level, Name, Site }
import ./survey { Reading }
import ./units { Decibels, Height, Hours }

pub const max_line_size = 1 << 18

pub type Call =
  | site(Site)
  | home(Home)
  | map(Plan)
  | stop
  | schedule(Neighbors)
  | raise(raise.Request)

pub Call is Json { tag = :member("call") }

pub data Neighbors { homes: List<Home> } where 1 <= homes.size <= 500, "needs 1 to 500 homes"

// Each call gets one reply, in order. A map's splits and its end come later, among other replies.
pub type Reply =
  | site(Accepted)
  | home(HomeReport)
  | map(CoarseMap)
  | split(Split)
  | map_end(MapEnd)
  | schedule(Schedule)
  | no_schedule(NoSchedule)
  | raise(Raise)
  | no_raise(NoRaise)
  | error(Problem)

pub Reply is Json { tag = :member("reply") }

pub data Accepted { sources: Int, barriers: Int }

pub data HomeReport {
  name: Name,
  level: Decibels,
  limit: Level,
  verdict: Verdict,
  contributions: List<Contribution>,
}

pub data CoarseMap { limit: Level, squares: List<Reading> }
pub data MapEnd { reason: Ending, squares: Int }
pub data Shift { name: Name, hours: Hours, cut: Hours }
pub data Schedule { limit: Level, sources: List<Shift>, homes: List<Assessment> }
pub data NoSchedule { limit: Level, homes: List<Assessment> }
pub data Raise { limit: Level, height: Height, homes: List<Assessment> }
pub data NoRaise { limit: Level, homes: List<Assessment> }
pub data Problem { message: Text }

// Unknown fields are refused, since a misspelled one would silently change a prediction.
pub fn parse_call(line: [u8]) -> Call { json.decode_strict<Call>(line) }

pub fn problem(message: Str) -> Reply { :error(Problem { message }) }

pub fn Reply.line(self) -> Text {
  claim result.size > 0
    and result[result.size - 1] == '\n'
    and json.spells(result.bytes[..result.size - 1], self)

  "{json.encode(self)}\n"
}

pub fn lines(replies: [Reply]) -> Text {
  claim result.bytes == replies.flat_map(reply => reply.line().bytes)

  var text = ""
  for reply in replies { text.add(reply.line()) }
  text
}
