// The replies that scenes expect from a site whose limit is 45.
import ./fields { list, object }

// The reply for a home that's 400 m from a lone crusher. Numbers are as the reply spells them.
pub data Report {
  name: Text = "farm",
  level: Text,
  verdict: Text,
  barrier_loss: Text,

  // These are left out with barrier rows.
  path_difference: Text? = none,
  barrier: Text? = none,
}

pub fn Report.line(self) -> Text {
  contribution = object([
    ("source", `"crusher"`),
    ("level", @level),
    ("distance", "400.00"),
    ("distance_loss", "60.00"),
    ("barrier_loss", @barrier_loss),
    ("path_difference", @path_difference),
    ("barrier", @barrier),
  ])

  object([
    ("reply", `"home"`),
    ("name", "\"{@name}\""),
    ("level", @level),
    ("limit", "45.00"),
    ("verdict", "\"{@verdict}\""),
    ("contributions", list([contribution])),
  ])
}

// These are with path rows. Each wall is 4 m tall, and is the first that's listed.
pub const unscreened: Report = Report {
  level: "56.00",
  verdict: "exceeds",
  barrier_loss: "0.00",
  path_difference: "null",
  barrier: "null",
}

pub const behind_wall_at_5: Report = Report {
  level: "44.43",
  verdict: "meets",
  barrier_loss: "11.57",
  path_difference: "0.226",
  barrier: "0",
}

pub const behind_wall_at_150: Report = Report {
  level: "50.10",
  verdict: "exceeds",
  barrier_loss: "5.90",
  path_difference: "0.018",
  barrier: "0",
}

pub const behind_wall_at_395: Report = Report {
  level: "40.70",
  verdict: "meets",
  barrier_loss: "15.30",
  path_difference: "0.591",
  barrier: "0",
}

pub const mill_behind_wall_at_5: Report = Report {
  name: "mill",
  level: "44.95",
  verdict: "meets",
  barrier_loss: "11.05",
  path_difference: "0.184",
  barrier: "0",
}

pub fn assessed(name: Str, level: Str, verdict: Str = "meets") -> Text {
  object([("name", "\"{name}\""), ("level", level), ("verdict", "\"{verdict}\"")])
}

pub fn raised_to(height: Str, homes: [Text]) -> Text {
  object([("reply", `"raise"`), ("limit", "45.00"), ("height", height), ("homes", list(homes))])
}

pub fn no_raise(homes: [Text]) -> Text {
  object([("reply", `"no_raise"`), ("limit", "45.00"), ("homes", list(homes))])
}

pub fn error_line(message: Str) -> Text { `{"reply":"error","message":"` + message + `"}` }
