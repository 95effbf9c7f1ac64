// Finds the evidence for an endless run: a locked loop, and a circle of updates that one of its
// routers has been round, and that are all still waiting on it.
import ./network { Lock, Network, Sent }
import ./router { Rules }
import ./topology { RouterId }

pub data Storm { lock: Lock, router: RouterId, circle: List<Sent> }

// Each update beats the one before it, and the first beats the last.
pub spec fn is_circle(rules: Rules, circle: [Sent]) -> Bool {
  circle.size >= 3
    and rules.beats(circle[0].update, circle[circle.size - 1].update)
    and every i in 1..circle.size { rules.beats(circle[i].update, circle[i - 1].update) }
}

// The circle is an unbroken part of this history.
pub spec fn is_part_of(circle: [Sent], history: [Sent]) -> Bool {
  any start in 0..=history.size - circle.size { history[start..start + circle.size] == circle }
}

pub spec fn Storm.is_true_of(self, network: Network) -> Bool {
  network.has_lock(@lock)
    and @lock.routers.has(@router)
    and is_circle(network.rules, @circle)
    and @router < network.routers.size
    and is_part_of(@circle, network.routers[@router].sent)
    and every entry in @circle { network.is_waiting_on(@lock, entry.update) }
}

pub fn find(network: Network) -> Storm? {
  claim if result is some(storm) { storm.is_true_of(network) }

  for lock in network.locks() {
    for router in lock.routers {
      circle = latest_circle(network.rules, network.routers[router].sent) else continue

      // The latest circle may be older than this storm, such as one that a reboot has cured.
      if circle.all(entry => network.carries(lock, entry.update)) {
        return Storm { lock, router, circle }
      }
    }
  }

  none
}

// The latest run of replacements that brought a router back to a number that it held before. Only
// updates that it read count, and not those that were flipped or issued there.
fn latest_circle(rules: Rules, history: [Sent]) -> List<Sent>? {
  claim if result is some(circle) { is_circle(rules, circle) and is_part_of(circle, history) }

  if rules.scheme is :plain { return none }
  for start in reverse 1..history.size {
    invariant every i in max(start, 1)..history.size {
      rules.beats(history[i].update, history[i - 1].update)
    }

    replaced = history[start - 1].update
    if history[start].cause is not :read_from(_, _) { return none }
    if not rules.beats(history[start].update, replaced) { return none }
    for last in start + 2..history.size {
      if history[last].update.number == replaced.number { return copy history[start..last + 1] }
    }
  }

  none
}
