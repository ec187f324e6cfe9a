// What one connection remembers, and the replies to its calls. Connections share nothing.
import cores
import ./noise_map { NoiseMap }
import ./predict
import ./protocol {
  Accepted, Call, CoarseMap, HomeReport, MapEnd, NoSchedule, Reply, Schedule, Shift, problem,
}
import ./schedule
import ./site { Home, Site }

pub type Session {
  site: Site? = none,
  map: NoiseMap? = none,  // It keeps the site that it began with.
}

pub fn Session.new() -> Session { Session {} }

// The connection's task was canceled while it waited for a computation.
pub data Canceled {}

// Runs on a helper thread, so that other clients' homes aren't kept waiting.
fn in_background<R: Copy + Owned>(work: pure fn() -> R) -> R {
  cores.compute(work) else fail Canceled {}
}

pub fn Session.answer(edit self, take call: Call) -> Reply {
  // A home's level and verdict come from the latest site and the home's own position alone.
  claim if call is :home(home) and old @site is some(layout) {
    succeeds
      and result is :home(report)
      and report.level == predict.level_at(layout, home.at)
      and (report.verdict is :meets) == (report.level <= layout.limit)
  }

  claim @site == if call is :site(layout) { some(layout) } else { old @site }

  match take call {
    :site(layout) => {
      accepted = Accepted { sources: layout.sources.size, barriers: layout.barriers.size }
      @site = layout
      :site(accepted)
    }
    :home(home) => :home(report_home(@site else return no_site(), home))
    :map(plan) => {
      if @is_streaming() {
        return problem("a map is still streaming, so wait for it or stop it")
      }

      layout = @site else return no_site()
      (map, squares) = in_background(() => noise_map.start(layout, plan))
      @map = map
      :map(CoarseMap { limit: layout.limit, squares })
    }
    :stop => {
      map = @map.take() else return problem("no map is streaming")
      :map_end(MapEnd { reason: :stopped, squares: map.square_count })
    }
    :schedule(neighbors) => {
      layout = @site else return no_site()
      in_background(() => report_schedule(layout, neighbors.homes))
    }
  }
}

fn no_site() -> Reply { problem("send a site first") }

fn report_home(layout: Site, home: Home) -> HomeReport {
  assessment = predict.assess(layout, home)
  HomeReport {
    name: home.name,
    level: assessment.level,
    limit: layout.limit,
    verdict: assessment.verdict,
    contributions: predict.contributions(layout, home.at),
  }
}

fn report_schedule(layout: Site, homes: [Home]) -> Reply {
  match schedule.find(layout, homes) {
    :found(changed, assessments) => {
      sources = List.filled_by(changed.sources.size, i => {
        source = changed.sources[i]
        Shift {
          name: source.name,
          hours: source.hours,
          cut: layout.sources[i].hours - source.hours,
        }
      })

      :schedule(Schedule { limit: layout.limit, sources, homes: assessments })
    }
    :impossible(assessments) => :no_schedule(NoSchedule { limit: layout.limit, homes: assessments })
  }
}

pub fn Session.is_streaming(self) -> Bool { @map is not none }

// Returns the map's next splits, followed by its end if there are no more.
pub fn Session.sharpen(edit self) -> List<Reply> {
  claim @site == old @site

  edit map = @map else return []
  var replies = List<Reply>()
  spec layout = map.layout
  splits = in_background(() => map.next_splits(map.batch_size()))
  prove every split in splits { split.is_true_of(layout) }
  for split in take splits {
    invariant map.layout == layout

    map.apply(split)
    replies.push(:split(split))
  }

  if map.ending() is some(reason) {
    replies.push(:map_end(MapEnd { reason, squares: map.square_count }))
    @map = none
  }

  replies
}
