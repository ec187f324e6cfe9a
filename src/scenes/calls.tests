// The sites, homes and calls that scenes send.
import ./fields { list, object, with_field, without_field }

pub fn point(x: Int, y: Int) -> Text { object([("x", "{x}"), ("y", "{y}")]) }

pub fn home(name: Str, x: Int, y: Int, height: Str? = none) -> Text {
  object([("name", "\"{name}\""), ("at", point(x, y)), ("height", height)])
}

pub fn home_call(home: Str) -> Text { `{"call":"home",` + home[1..] }

pub fn schedule_call(homes: [Text]) -> Text {
  object([("call", `"schedule"`), ("homes", list(homes))])
}

pub fn raise_call(homes: [Text], max_height: Str = "8") -> Text {
  object([
    ("call", `"raise"`),
    ("barrier", `"bund"`),
    ("max_height", max_height),
    ("homes", list(homes)),
  ])
}

pub const stop_call = `{"call":"stop"}`

// The quarry has barrier rows and no heights, and its limit is 55.

pub const quarry: Text = [
  `{"call":"site","limit":55,"period":10,"sources":[`,
  `{"name":"drill","at":{"x":0,"y":100},"power":100,"hours":5},`,
  `{"name":"crusher","at":{"x":0,"y":0},"power":110,"hours":10}],`,
  `"barriers":[{"from":{"x":-50,"y":50},"to":{"x":50,"y":50},"height":4}],`,
  `"losses":{"distance":[{"m":10,"db":28},{"m":100,"db":48},{"m":1000,"db":68}],`,
  `"barrier":[{"m":2,"db":5},{"m":6,"db":15}]}}`,
].join("")

// It reads 62.02 from the quarry.
pub const cottage: Text = home("cottage", 0, -100)
pub const cottage_call: Text = home_call(cottage)

// On the quarry, one of its two squares is split once.
pub const small_map = `{"call":"map","x":-64,"y":-600,"columns":1,"rows":2,"side":128,"finest":64}`

// On the quarry, it's several times what the network holds.
pub const large_map =
  `{"call":"map","x":-512,"y":-512,"columns":2,"rows":2,"side":512,"finest":16,"margin":1}`

// The other sites have heights and a limit of 45, and most have just a crusher.

pub fn machine(name: Str, power: Int, x: Int = 0) -> Text {
  object([
    ("name", "\"{name}\""),
    ("at", point(x, 0)),
    ("height", "2.5"),
    ("power", "{power}"),
    ("hours", "10"),
  ])
}

pub const crusher: Text = machine("crusher", power: 116)

pub fn wall_at(y: Int, height: Str, west: Int = -300, east: Int = 300) -> Text {
  object([("name", `"bund"`), ("from", point(west, y)), ("to", point(east, y)), ("height", height)])
}

const distance_rows = `[{"m":10,"db":28},{"m":100,"db":48},{"m":400,"db":60},{"m":1000,"db":68}]`
const path_rows = `[{"m":0,"db":5},{"m":0.1,"db":10},{"m":0.5,"db":15},{"m":2,"db":20}]`
pub const barrier_rows = `[{"m":2,"db":5},{"m":6,"db":15}]`

pub fn path_site(walls: [Text] = [], sources: [Text] = [crusher]) -> Text {
  object([
    ("call", `"site"`),
    ("limit", "45"),
    ("period", "10"),
    ("sources", list(sources)),
    ("barriers", list(walls)),
    ("losses", object([("distance", distance_rows), ("path", path_rows)])),
  ])
}

// The same site, with barrier rows in place of its path rows.
pub fn with_barrier_rows(layout: Str) -> Text {
  with_field(without_field(layout, "losses.path"), "losses.barrier", barrier_rows)
}

// It's 5 m north of its machine, and 20 m long.
pub fn screen(above: Str? = none, height: Str? = none) -> Text {
  object([("from", point(-10, 5)), ("to", point(10, 5)), ("above", above), ("height", height)])
}

// Both are 400 m from the crusher.
pub const farm: Text = home("farm", 0, 400, height: "1.5")
pub const mill: Text = home("mill", 240, 320, height: "1.5")

// It has one square, around the farm, and no height.
pub const yard_map = `{"call":"map","x":-8,"y":392,"columns":1,"rows":1,"side":16,"finest":16}`
