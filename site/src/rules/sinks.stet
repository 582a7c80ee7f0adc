// Where a color went instead of its cup.
import ./ray { Ray }

pub type Sink = facet(Int) | carbon | corners | glint

// The sink that took the most light, other than the cup's own facet.
pub fn largest_sink(rays: [Ray], own_facet: Int) -> Sink {
  claim is_largest(result, rays, own_facet)

  var sinks = Set.of([Sink.carbon, Sink.corners, Sink.glint])
  for at, ray in rays {
    invariant not sinks.has(:facet(own_facet))
    invariant sinks.has(:carbon) and sinks.has(:corners) and sinks.has(:glint)
    invariant every done in rays[..at] {
      if done.light.exit_facet is some(exit) { exit == own_facet or sinks.has(:facet(exit)) }
    }

    if ray.light.exit_facet is some(facet) and facet != own_facet { sinks.add(:facet(facet)) }
  }

  var largest = Sink.glint
  for sink in sinks {
    invariant sinks.has(largest)
    invariant every done in sinks { _rest.has(done) or not beats(done, largest, rays) }

    lead = sink.share(rays) - largest.share(rays)
    if lead > 0 or (lead == 0 and sink.rank() < largest.rank()) { largest = sink }
  }

  largest
}

// No other sink that took any light has more, or has as much and comes first in a tie.
pub spec fn is_largest(sink: Sink, rays: [Ray], own_facet: Int) -> Bool {
  sink != :facet(own_facet) and every other: Sink {
    if other != :facet(own_facet) and rays.any(ray => other.takes(ray)) {
      not beats(other, sink, rays)
    }
  }
}

spec fn beats(first: Sink, second: Sink, rays: [Ray]) -> Bool {
  first.share(rays) > second.share(rays)
    or (first.share(rays) == second.share(rays) and comes_before(first, second))
}

spec fn comes_before(first: Sink, second: Sink) -> Bool {
  match first {
    :facet(lower) => not (second is :facet(other) and other <= lower)
    :carbon => second is :corners | :glint
    :corners => second is :glint
    :glint => false
  }
}

fn Sink.rank(self) -> (Int, Int) {
  match self {
    :facet(facet) => (0, facet)
    :carbon => (1, 0)
    :corners => (2, 0)
    :glint => (3, 0)
  }
}

pub fn Sink.share(self, rays: [Ray]) -> Int {
  rays.sum(ray => if @takes(ray) { ray.light.brightness } else { 0 })
}

pub fn Sink.takes(self, ray: Ray) -> Bool {
  match self {
    :facet(facet) => ray.light.exit_facet == facet
    :carbon => ray.fate is :lost(:carbon)
    :corners => ray.fate is :lost(:corner)

    // The only light that gets away without leaving by a facet is the glint, which never went in.
    :glint => ray.fate is :escaped and ray.light.exit_facet is none
  }
}
