// The faintest sounds, and the largest calls that are accepted.
import server/scenarios
import ../main { with_server }
import ./calls { crusher, farm, home_call, machine, path_site, schedule_call, wall_at, yard_map }
import ./client { call, call_on, refusal }
import ./fields { list, object, with_field }
import ./replies { Report, unscreened }

fn expect_silent_map() {
  plan = with_field(with_field(yard_map, "finest", "4"), "height", "1.5")
  [coarse, end] = call("a", plan).lines() else panic("there should be two lines")
  expect coarse.ends_with(
    `"squares":[{"square":{"x":-8,"y":392,"side":16},"level":0.00,"low":0.00,"high":0.00}]}`
  )
  expect end == `{"reply":"map_end","reason":"complete","squares":1}`
}

test "a site with no sources is silent" with scenarios {
  with_server(() => {
    expect call_on(path_site(sources: []), home_call(farm))
      .ends_with(`"level":0.00,"limit":45.00,"verdict":"meets","contributions":[]}`)
    expect call("a", schedule_call([farm]))
      .starts_with(`{"reply":"schedule","limit":45.00,"sources":[],`)
    expect_silent_map()
  })
}

test "a machine that runs for 0 hours is silent, and is still listed" with scenarios {
  with_server(() => {
    expect call_on(path_site(sources: [with_field(crusher, "hours", "0")]), home_call(farm))
      == Report { ..unscreened, level: "0.00", verdict: "meets" }.line()
    expect call("a", schedule_call([farm]))
      .contains(`"sources":[{"name":"crusher","hours":0.00,"cut":0.00}]`)
    expect_silent_map()
  })
}

test "every sound counts, even one whose contribution reads 0" with scenarios {
  needed = with_field(machine("crusher", power: 105), "min_hours", "10")
  with_server(() => {
    expect call_on(path_site(sources: [needed]), home_call(farm))
      == Report { ..unscreened, level: "45.00", verdict: "meets" }.line()

    reply = call_on(path_site(sources: [needed, machine("fan", power: 40)]), home_call(farm))
    expect reply.contains(`"farm","level":45.01,"limit":45.00,"verdict":"exceeds"`)
    expect reply.contains(`"source":"fan","level":0.00`)
    expect call("a", schedule_call([farm]))
      == [
        `{"reply":"schedule","limit":45.00,"sources":[{"name":"crusher","hours":10.00,"cut":0.00},`,
        `{"name":"fan","hours":0.00,"cut":10.00}],`,
        `"homes":[{"name":"farm","level":45.00,"verdict":"meets"}]}`,
      ].join("")
  })
}

table Limit  | most: Size | message: Str {
  sources    | 200        | "can have at most 200 sources"
  barriers   | 500        | "can have at most 500 barriers"
  rows       | 200        | "can have at most 200 rows"
  homes      | 500        | "needs 1 to 500 homes"
  name_bytes | 100        | "must have 1 to 100 bytes"
}

fn Limit.call_with(self, count: Size) -> Text {
  match self {
    :sources => path_site(sources: List.filled_by(count, i => machine("pump {i}", power: 90)))
    :barriers => path_site(List.filled(count, wall_at(150, "4")))
    :rows => {
      rows = List.filled_by(count, i => object([("m", "{i}"), ("db", "28")]))
      with_field(path_site(), "losses.distance", list(rows))
    }
    :homes => schedule_call(List.filled(count, farm))
    :name_bytes => {
      name = "é".repeat(count / 2) + "x".repeat(count % 2)
      path_site(sources: [machine(name, power: 116)])
    }
  }
}

test "a call at a limit is answered, and one past it closes the connection" with scenarios {
  limit = each(Limit.all)
  kind = if limit is :homes { "schedule" } else { "site" }
  with_server(() => {
    expect call_on(path_site(), limit.call_with(limit.most)).starts_with("\{\"reply\":\"{kind}\"")
    expect refusal(limit.call_with(limit.most + 1)).contains(limit.message)
  })
}
