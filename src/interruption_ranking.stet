// Finds the interruptions that best separate the failing runs from the passing ones.
import ./accesses { Access, Interruption, access_at }
import ./catalog { Catalog, Site }
import ./descriptions { describe_interruption }
import ./interruptions { InterruptionEvidence, Survey }
import ./races { conflicts }
import ./runs { Run }

// Returns every interruption that qualifies, best first.
pub fn rank_interruptions(catalog: Catalog, runs: [Run]) -> List<InterruptionEvidence> {
  claim every found in result { found.is_true_of(catalog, Survey(catalog, runs).logs) }

  survey = Survey(catalog, runs)

  // Only one that some failing run has can separate anything.
  var suspects = Set<Interruption>()
  for run in runs {
    if run.has_failed() { add_suspects(edit suspects, survey, run) }
  }

  suspects
    .filter_map(suspect => survey.weigh_interruption(suspect))
    .sorted_by(found => (-found.separation(), describe_interruption(catalog, found.interruption)))
}

// The latest accesses to one object: of all, at each site, and by each thread.
data Recent {
  last: Size = 0,
  at_site: Map<Site, Size> = Map(),
  by_thread: Map<Size, (Size, Access)> = Map(),
}

// Adds each interruption that has a B between in this run, or a B and then no C, forced or not.
fn add_suspects(edit suspects: Set<Interruption>, survey: Survey, run: Run) {
  from survey

  var objects = Map<Size, Recent>()
  for event in 0..run.history.events.size {
    access = access_at(survey.catalog, run, event) else continue
    edit recent = objects.get_or_insert(access.object, Recent {})
    if recent.by_thread.get(access.thread) is some((a, previous)) {
      recent.add_since(edit suspects, a, previous, access.site)
    }

    recent.last = event
    recent.at_site[access.site] = event
    recent.by_thread[access.thread] = (event, access)
  }

  for _, recent in objects {
    for _, (a, access) in recent.by_thread {
      if survey.usual_site_after(access.object_name, access.site) is some(c) {
        recent.add_since(edit suspects, a, access, c)
      }
    }
  }
}

// `a` is its thread's latest access, so any since then is another thread's.
fn Recent.add_since(self, edit suspects: Set<Interruption>, a: Size, access: Access, c: Site) {
  from access

  if @last == a { return }
  for b, event in @at_site {
    if event > a and can_interrupt(access.site, b, c) {
      suspects.add(Interruption { object_name: access.object_name, a: access.site, b, c })
    }
  }
}

fn can_interrupt(a: Site, b: Site, c: Site) -> Bool {
  conflicts(b.action, a.action)
    and conflicts(b.action, c.action)
    and not [a, b, c].all(site => site.action is :write)
}
