// What one connection remembers, and the replies to its calls. Connections share only the room for
// their maps.
import cores
import ./noise_map { Batch, Ending, NoiseMap, Split, hides_nothing_near, is_map_of }
import ./predict
import ./protocol {
  Accepted, Call, CoarseMap, HomeReport, MapEnd, NoRaise, NoSchedule, Raise, Reply, Schedule, Shift,
  problem,
}
import ./raise
import ./room { Share }
import ./schedule
import ./site { Home, Site, is_missing }
import ./survey { Reading }

pub type Session {
  site: Site? = none,
  pub readonly map: NoiseMap? = none,  // It keeps the site that it began with.
  share: Share? = none,                // the room for that map
}
  // A map never outgrows its room, and no room is kept once it has ended.
  claim if @map is some(map) {
    @share is some(share) and map.waiting_count() <= share.squares
  } else {
    @share is none
  }

pub fn Session.new() -> Session { Session {} }

// The connection's task was canceled while it waited for a computation.
pub data Canceled {}

// Runs on a helper thread, so that other clients' homes aren't kept waiting.
fn in_background<R: Copy + Owned>(work: pure fn() -> R) -> R {
  cores.compute(work) else fail Canceled {}
}

pub fn Session.answer(edit self, take call: Call) -> Reply {
  // A home's level and verdict come from the latest site and the home's own position alone.
  claim if call is :home(home) and old @site is some(layout) {
    succeeds
      and if is_missing(home.height, layout.losses) {
        result is :error(_)
      } else {
        result is :home(report)
          and report.name == home.name
          and report.limit == layout.limit
          and report.level == predict.level_at(layout, home.position())
          and (report.verdict is :meets) == (report.level <= layout.limit)
      }
  }

  claim if succeeds and call is :schedule(neighbors) and old @site is some(layout) {
    if neighbors.homes.any(home => is_missing(home.height, layout.losses)) {
      result is :error(_)
    } else {
      answers_schedule_call(result, layout, neighbors.homes)
    }
  }

  claim if succeeds and call is :raise(request) and old @site is some(layout) {
    if request.homes.any(home => is_missing(home.height, layout.losses)) {
      result is :error(_)
    } else {
      answers_raise_call(result, layout, request)
    }
  }

  // A map begins whenever there's room, and its reply has the very squares that are then sharpened.
  claim if succeeds {
    if room.take_share returned none {
      call is :map(_) and result == short_of_memory() and old @map is none and @map is none
    } else if call is :map(plan)
        and old @site is some(layout)
        and old @map is none
        and not is_missing(plan.height, layout.losses) {
      result is :map(coarse)
        and coarse.limit == layout.limit
        and is_map_of(coarse.squares, layout, plan)
        and @map is some(map)
        and map.layout == layout
        and map.plan == plan
        and map.shown == coarse.squares
    } else if call is :stop and old @map is some(map) {
      result is :map_end(end)
        and end.reason is :stopped
        and end.squares == map.shown.size
        and @map is none
    } else {
      identical(@map, old @map) and result is not (:map(_) | :split(_) | :map_end(_))
    }
  }

  claim @site == if call is :site(layout) { some(layout) } else { old @site }

  match take call {
    :site(layout) => {
      accepted = Accepted { sources: layout.sources.size, barriers: layout.barriers.size }
      @site = layout
      :site(accepted)
    }
    :home(home) => {
      layout = @site else return no_site()
      check_heights(layout, [home]) else :home(report_home(layout, home))
    }
    :map(plan) => {
      if @is_streaming() {
        return problem("a map is still streaming, so wait for it or stop it")
      }

      layout = @site else return no_site()
      if is_missing(plan.height, layout.losses) { return needs_height("a map") }
      share = room.take_share(plan.columns * plan.rows) else return short_of_memory()
      (map, squares) = in_background(() => noise_map.start(layout, plan))
      @map = map
      @share = share
      :map(CoarseMap { limit: layout.limit, squares })
    }
    :stop => if @is_streaming() { @end_map(:stopped) } else { problem("no map is streaming") }
    :schedule(neighbors) => {
      layout = @site else return no_site()
      check_heights(layout, neighbors.homes)
        else in_background(() => report_schedule(layout, neighbors.homes))
    }
    :raise(request) => {
      layout = @site else return no_site()
      check_heights(layout, request.homes) else in_background(() => report_raise(layout, request))
    }
  }
}

fn no_site() -> Reply { problem("send a site first") }

fn needs_height(what: Str) -> Reply {
  problem("{what} needs a height, since the site has path losses")
}

// Returns the error for the first home whose height is missing.
fn check_heights(layout: Site, homes: [Home]) -> Reply? {
  claim (result is not none) == homes.any(home => is_missing(home.height, layout.losses))
  claim result is none or result is some(:error(_))

  lacking = try homes.first_where(home => is_missing(home.height, layout.losses))
  needs_height("the home \"{lacking.name}\"")
}

fn short_of_memory() -> Reply {
  problem("the server is short of memory, so ask for this map later")
}

// Drops the map, and gives its room back.
fn Session.end_map(edit self, reason: Ending) -> Reply {
  claim @site == old @site, @map is none
  claim old @map is some(map) and result == :map_end(MapEnd { reason, squares: map.shown.size })

  map = @map.take() else panic("a map is streaming")
  @share = none
  :map_end(MapEnd { reason, squares: map.square_count })
}

fn report_home(layout: Site, home: Home) -> HomeReport {
  assessment = predict.assess(layout, home)
  HomeReport {
    name: home.name,
    level: assessment.level,
    limit: layout.limit,
    verdict: assessment.verdict,
    contributions: predict.contributions(layout, home.position()),
  }
}

// A schedule's hours are in range and meet the limit at every one of the homes, or else none could.
spec fn answers_schedule_call(reply: Reply, layout: Site, homes: [Home]) -> Bool {
  opaque

  match reply {
    :schedule(offer) => offer.limit == layout.limit and any changed: Site {
      schedule.is_schedule_for(changed, layout)
        and are_shifts_of(offer.sources, changed, layout)
        and predict.are_for(offer.homes, changed, homes)
        and every home in homes { predict.level_at(changed, home.position()) <= layout.limit }
    }
    :no_schedule(refusal) => refusal.limit == layout.limit
      and schedule.has_no_schedule(layout, homes)
      and any least: Site {
        schedule.is_at_minimums(least, layout) and predict.are_for(refusal.homes, least, homes)
      }
    else => false
  }
}

spec fn are_shifts_of(shifts: [Shift], changed: Site, layout: Site) -> Bool {
  shifts.size == changed.sources.size == layout.sources.size and every i, shift in shifts {
    shift.name == layout.sources[i].name
      and shift.hours == changed.sources[i].hours
      and shift.hours + shift.cut == layout.sources[i].hours
  }
}

fn report_schedule(layout: Site, homes: [Home]) -> Reply {
  claim answers_schedule_call(result, layout, homes)

  match schedule.find(layout, homes) {
    :found(changed, assessments) => {
      sources = List.filled_by(changed.sources.size, i => {
        source = changed.sources[i]
        Shift {
          name: source.name,
          hours: source.hours,
          cut: layout.sources[i].hours - source.hours,
        }
      })

      :schedule(Schedule { limit: layout.limit, sources, homes: assessments })
    }
    :impossible(assessments) => :no_schedule(NoSchedule { limit: layout.limit, homes: assessments })
  }
}

spec fn answers_raise_call(reply: Reply, layout: Site, request: raise.Request) -> Bool {
  opaque

  match reply {
    :raise(offer) =>
      offer.limit == layout.limit and request.is_met_by(layout, offer.height, offer.homes)
    :no_raise(refusal) =>
      refusal.limit == layout.limit and request.is_impossible(layout, refusal.homes)
    :error(_) => not request.allows(layout, request.max_height)
    else => false
  }
}

fn report_raise(layout: Site, request: raise.Request) -> Reply {
  claim answers_raise_call(result, layout, request)

  match raise.find(layout, request) {
    :found(height, homes) => :raise(Raise { limit: layout.limit, height, homes })
    :impossible(homes) => :no_raise(NoRaise { limit: layout.limit, homes })
    :no_such_wall => problem("no barrier is named \"{request.barrier}\"")
    :already_taller(lowest) => problem("max_height is below the wall's lowest piece, at {lowest} m")
  }
}

pub fn Session.is_streaming(self) -> Bool { @map is not none }

// A client's copy of the squares, once it has read these replies.
spec fn after_replies(shown: [Reading], replies: [Reply]) -> [Reading] {
  last = replies.last() else return shown
  before = after_replies(shown, replies[..replies.size - 1])
  if last is :split(split) { split.applied_to(before) } else { before }
}

// Whether a client still has a true map after each one of the replies.
spec fn keep_it_true(replies: [Reply], map: NoiseMap) -> Bool {
  every n in 0..=replies.size {
    is_map_of(after_replies(map.shown, replies[..n]), map.layout, map.plan)
  }
}

// Returns none if no map is streaming.
pub fn Session.next_batch(self) -> Batch? {
  claim if result is some(batch) { @map is some(map) and batch.is_for(map) }

  map = try @map
  map.next_batch(map.batch_size())
}

pub fn work_out(batch: Batch) -> List<Split> {
  claim if succeeds {
    every split in result { split.is_true_of(batch.layout, batch.height) }
  }

  in_background(() => batch.splits())
}

// Returns the replies for the next batch's splits, followed by the map's end if there are no more.
pub fn Session.sharpen(edit self, take splits: List<Split>) -> List<Reply> {
  proved require if @map is some(map) {
    every split in splits { split.is_true_of(map.layout, map.plan.listener_height()) }
  }

  claim @site == old @site
  claim if old @map is some(was) {
    shown = after_replies(was.shown, result)
    keep_it_true(result, was)
      and if @map is some(map) {
        map.layout == was.layout
          and map.plan == was.plan
          and map.shown == shown
          and result.all(reply => reply is :split(_))
      } else {
        result.last() is some(:map_end(end))
          and result[..result.size - 1].all(reply => reply is :split(_))
          and end.squares == shown.size
          and match end.reason {
            :complete => hides_nothing_near(shown, was.layout, was.plan)
            :max_squares => shown.size + 3 > was.plan.max_squares
            :memory => Share.grow_to returned false
            :stopped => false
          }
      }
  }

  edit map = @map else return []
  edit share = @share else panic("a map has a share")

  // A split replaces one waiting square with at most four.
  if not share.grow_to(map.waiting_count() + 3 * splits.size) { return [@end_map(:memory)] }

  spec was = map
  var replies = List<Reply>()
  for done, split in take splits {
    invariant map.waiting_count() <= was.waiting_count() + 3 * done
    invariant map.layout == was.layout and map.plan == was.plan
    invariant map.shown == after_replies(was.shown, replies) and keep_it_true(replies, was)

    map.apply(split)
    replies.push(:split(split))
  }

  if map.ending() is some(reason) { replies.push(@end_map(reason)) }
  replies
}
