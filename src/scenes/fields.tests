// Builds and changes JSON a field at a time. Values are JSON text, so they can be out of range or
// null, and none of this depends on the server's own types.
import json

// A member whose value is none is left out.
pub fn object(members: [(Str, Str?)]) -> Text {
  "\{" + members.filter_map(((name, value)) => "{json.quote(name)}:{try value}").join(",") + "}"
}

pub fn list(items: [Text]) -> Text { "[" + items.join(",") + "]" }

// Sets or adds one field. Its path is written as in the server's errors: "sources[0].at.x".
pub fn with_field(line: Str, path: Str, value: Str) -> Text { changed(line, parts_of(path), value) }

pub fn without_field(line: Str, path: Str) -> Text { changed(line, parts_of(path), none) }

fn parts_of(path: Str) -> List<Text> {
  path.replace("[", ".").replace("]", "").split('.').map(name => Text(name))
}

fn changed(text: Str, path: [Text], value: Str?) -> Text {
  document = json.parse(text) catch _ { panic("only JSON has fields") }
  match document.root().value() {
    :list(all) => {
      var items = all.map(item => item.json())
      at = path[0].to_int() else panic("an item's name is its position")
      items[at] = changed(items[at], path[1..], value)
      list(items)
    }
    :object(all) => {
      var members = Map.of(all.list(), member => (Text(member.name), member.value.json()))
      if path.size > 1 {
        members[path[0]] = changed(members[path[0]], path[1..], value)
      } else if value is some(new) {
        members[path[0]] = new
      } else {
        expect members.has(path[0])
        members.retain((name, _) => name != path[0])
      }

      object(members.map((name, each) => (name[..], some(each[..]))))
    }
    else => panic("the path goes past a value")
  }
}

test "only the named field changes, and numbers keep their spelling" {
  line = `{"a":2.50,"b":[{"a":2.50},{"a":2.50}]}`
  expect with_field(line, "b[1].a", "1.001") == `{"a":2.50,"b":[{"a":2.50},{"a":1.001}]}`
  expect with_field(line, "c", "null") == `{"a":2.50,"b":[{"a":2.50},{"a":2.50}],"c":null}`
  expect without_field(line, "b[0].a") == `{"a":2.50,"b":[{},{"a":2.50}]}`
}
