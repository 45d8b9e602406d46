// The steps that have been counted so far, by when they were taken.
import ./overlay { is_rising }
import ./readings { Span, Steps, steps_until }

// Each slot holds the steps from its edge to the next one.
pub type Timeline { pub readonly edges: List<Moment>, slots: List<Steps> }
  claim is_rising(@edges) and @slots.size == @edges.size

// The edges are the moments at which the timeline can be read.
pub fn Timeline.new(take edges: List<Moment>) -> Timeline {
  proved require is_rising(edges)

  claim result.edges == old edges
  claim every edge in result.edges { result.until(edge) == 0 }

  Timeline { slots: List.filled(edges.size, 0), edges }
}

// The running count at an edge.
pub spec fn Timeline.until(self, edge: Moment) -> Int { @slots[..@edges.find(edge) else 0].sum() }

pub fn Timeline.during(self, span: Span) -> Steps {
  proved require @edges.has(span.start) and @edges.has(span.end)

  claim result == @until(span.end) - @until(span.start)

  first = @edges.partition_point(edge => edge < span.start)
  end = @edges.partition_point(edge => edge < span.end)
  @slots[first..end].sum()
}

// Adds steps that were taken at an even pace over `span`, which needn't start or end at an edge.
pub fn Timeline.add(edit self, span: Span, steps: Steps) {
  require @edges.size > 0, @edges[0] <= span.start, span.end <= @edges[@edges.size - 1]

  claim @edges == old @edges
  claim every edge in @edges {
    @until(edge) == (old self).until(edge) + steps_until(edge, span, steps)
  }

  var slot = @edges.partition_point(edge => edge <= span.start) - 1, placed = 0
  while @edges[slot] < span.end {
    invariant placed == steps_until(@edges[slot], span, steps)
    invariant every at in 0..@edges.size {
      @slots[..at].sum()
        == (old @slots)[..at].sum() + steps_until(@edges[min(at, slot)], span, steps)
    }

    running = span.steps_before(min(@edges[slot + 1], span.end), steps)
    @slots[slot] += running - placed
    placed = running
    slot += 1
  }
}
