// Sending a site with barrier rows, and asking for its homes and schedules.
import tasks
import server/scenarios
import ../main { with_server }
import ./calls { cottage, cottage_call, quarry, schedule_call, small_map }
import ./client { call, refusal }
import ./fields { with_field }

// Each call comes with the fields in which it could have heights.
fn calls_and_their_heights() -> List<(Text, List<Text>)> {
  [
    (quarry, ["sources[0].height", "sources[1].height"]),
    (cottage_call, ["height"]),
    (schedule_call([cottage]), ["homes[0].height"]),
    (small_map, ["height"]),
  ]
}

fn with_heights(line: Str, paths: [Text], height: Str) -> Text {
  var changed = Text(line)
  for path in paths { changed = with_field(changed, path, height) }
  changed
}

test "a site is accepted" with scenarios {
  with_server(() => {
    expect call("a", quarry) == `{"reply":"site","sources":2,"barriers":1}`
  })
}

test "a bad site is refused with the reason, and closes the connection" with scenarios {
  with_server(() => {
    for (path, value, reason) in [
      ("sources[1].power", "161", "sources[1].power"),
      ("sources[1].power", "110.001", "sources[1].power"),
      ("sources[1].pwoer", "1", "pwoer"),
      ("sources[0].at.y", "10000001", "sources[0].at.y"),
      ("period", "0", "period"),
      ("period", "9.99", "runs longer than the period"),
      ("sources[0].name", `"crusher"`, "the same name"),
      ("sources[0].min_hours", "6", "more min_hours than hours"),
      ("losses.distance[1].m", "10", "m rises"),
      ("losses.distance[2].db", "47", "db never falls"),
      ("barriers[0].from.x", "50", "two different ends"),
      ("barriers[0].height", "0", "a height above 0"),
      ("losses.barrier", "[]", "no losses for them"),
    ] {
      expect refusal(with_field(quarry, path, value)).contains(reason)
    }
  })
}

test "every reply uses the site's own limit, period and losses" with scenarios {
  night = [
    `{"call":"site","limit":60,"period":1,`,
    `"sources":[{"name":"pump","at":{"x":0,"y":0},"power":103,"hours":1}],`,
    `"losses":{"distance":[{"m":200,"db":80}]}}`,
  ].join("")
  cottage_map = `{"call":"map","x":-1,"y":-101,"columns":1,"rows":1,"side":2,"finest":2}`
  with_server(() => {
    _ = call("a", night)
    expect call("a", cottage_call)
      == [
        `{"reply":"home","name":"cottage","level":63.00,"limit":60.00,"verdict":"exceeds",`,
        `"contributions":[{"source":"pump","level":63.00,"distance":100.00,`,
        `"distance_loss":40.00,"barrier_loss":0.00}]}`,
      ].join("")
    expect call("a", cottage_map).lines()[0]
      == [
        `{"reply":"map","limit":60.00,"squares":[`,
        `{"square":{"x":-1,"y":-101,"side":2},"level":63.00,"low":62.60,"high":63.40}]}`,
      ].join("")
    expect call("a", schedule_call([cottage]))
      == [
        `{"reply":"schedule","limit":60.00,"sources":[{"name":"pump","hours":0.50,"cut":0.50}],`,
        `"homes":[{"name":"cottage","level":59.99,"verdict":"meets"}]}`,
      ].join("")

    _ = call("a", with_field(night, "sources[0].min_hours", "1"))
    expect call("a", schedule_call([cottage]))
      == [
        `{"reply":"no_schedule","limit":60.00,`,
        `"homes":[{"name":"cottage","level":63.00,"verdict":"exceeds"}]}`,
      ].join("")
  })
}

test "clients that call at once each get answers for their own site" with scenarios {
  with_server(() => {
    replies = simulate(only: [], () => tasks.map_index(3, i => {
      _ = call("client-{i}", with_field(quarry, "sources[1].power", "{110 + i}"))
      call("client-{i}", cottage_call)
    }))

    for i, reply in replies { expect reply.contains(`"crusher","level":` + "{62 + i}.00") }
  })
}

test "a home gets its level, its verdict and each machine's contribution" with scenarios {
  with_server(() => {
    expect call("a", cottage_call) == `{"reply":"error","message":"send a site first"}`
    _ = call("a", quarry)
    expect call("a", cottage_call)
      == [
        `{"reply":"home","name":"cottage","level":62.02,"limit":55.00,"verdict":"exceeds",`,
        `"contributions":[`,
        `{"source":"crusher","level":62.00,"distance":100.00,"distance_loss":48.00,`,
        `"barrier_loss":0.00},`,
        `{"source":"drill","level":36.77,"distance":200.00,"distance_loss":50.22,`,
        `"barrier_loss":10.00}]}`,
      ].join("")
  })
}

test "a schedule cuts the loudest machine, and leaves the site as it was" with scenarios {
  with_server(() => {
    expect call("a", schedule_call([cottage])).contains("send a site first")
    _ = call("a", quarry)
    expect call("a", schedule_call([cottage]))
      == [
        `{"reply":"schedule","limit":55.00,"sources":[{"name":"drill","hours":5.00,"cut":0.00},`,
        `{"name":"crusher","hours":1.75,"cut":8.25}],`,
        `"homes":[{"name":"cottage","level":54.51,"verdict":"meets"}]}`,
      ].join("")
    expect call("a", cottage_call).contains(`"level":62.02`)
  })
}

test "with no schedule, a client is told the quietest that its homes can be" with scenarios {
  with_server(() => {
    _ = call("a", with_field(quarry, "sources[1].min_hours", "5"))
    expect call("a", schedule_call([cottage]))
      == [
        `{"reply":"no_schedule","limit":55.00,`,
        `"homes":[{"name":"cottage","level":58.99,"verdict":"exceeds"}]}`,
      ].join("")
    expect refusal(schedule_call([])).contains("needs 1 to 500 homes")
  })
}

test "without path losses, heights change nothing" with scenarios {
  with_server(() => {
    for (line, paths) in calls_and_their_heights() {
      plain = call("a", line)
      for height in ["0", "4.5", "10000"] {
        expect call(height, with_heights(line, paths, height)) == plain
      }
    }
  })
}

test "a height that's out of range closes the connection" with scenarios {
  with_server(() => {
    for (line, paths) in calls_and_their_heights() {
      for height in ["-0.01", "10000.01"] {
        expect refusal(with_heights(line, paths, height)).contains("height")
      }
    }
  })
}
