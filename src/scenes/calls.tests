// The sites, homes and calls that scenes send.
import ./fields { list, object }

pub fn point(x: Int, y: Int) -> Text { object([("x", "{x}"), ("y", "{y}")]) }

pub fn home(name: Str, x: Int, y: Int, height: Str? = none) -> Text {
  object([("name", "\"{name}\""), ("at", point(x, y)), ("height", height)])
}

pub fn home_call(home: Str) -> Text { `{"call":"home",` + home[1..] }

pub fn schedule_call(homes: [Text]) -> Text {
  object([("call", `"schedule"`), ("homes", list(homes))])
}

pub const stop_call = `{"call":"stop"}`

// The quarry has barrier rows and no heights, and its limit is 55.

pub const quarry: Text = [
  `{"call":"site","limit":55,"period":10,"sources":[`,
  `{"name":"drill","at":{"x":0,"y":100},"power":100,"hours":5},`,
  `{"name":"crusher","at":{"x":0,"y":0},"power":110,"hours":10}],`,
  `"barriers":[{"from":{"x":-50,"y":50},"to":{"x":50,"y":50},"height":4}],`,
  `"losses":{"distance":[{"m":10,"db":28},{"m":100,"db":48},{"m":1000,"db":68}],`,
  `"barrier":[{"m":2,"db":5},{"m":6,"db":15}]}}`,
].join("")

// It reads 62.02 from the quarry.
pub const cottage: Text = home("cottage", 0, -100)
pub const cottage_call: Text = home_call(cottage)

// On the quarry, one of its two squares is split once.
pub const small_map = `{"call":"map","x":-64,"y":-600,"columns":1,"rows":2,"side":128,"finest":64}`

// On the quarry, it's several times what the network holds.
pub const large_map =
  `{"call":"map","x":-512,"y":-512,"columns":2,"rows":2,"side":512,"finest":16,"margin":1}`
