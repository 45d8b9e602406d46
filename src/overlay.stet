// Spans stacked on one timeline, where each hides those that come after it in the list.
import ./readings { Span }

// At any moment, at most one span is on top.
pub spec fn is_on_top(spans: [Span], index: Int, moment: Moment) -> Bool {
  0 <= index < spans.size
    and spans[index].has(moment)
    and every above in 0..index { not spans[above].has(moment) }
}

pub proof fn some_span_is_on_top(spans: [Span], index: Int, moment: Moment) {
  claim if 0 <= index < spans.size and spans[index].has(moment) {
    any top in 0..=index { is_on_top(spans, top, moment) }
  }
}

// The top can only change where a span starts or ends, so it's stored once for each such edge.
pub type Overlay {
  pub readonly spans: List<Span>,
  pub readonly edges: List<Moment>,
  tops: List<Int?>,
  is_ever_on_top: List<Bool>,  // There's one for each span.
}
  claim is_rising(@edges)
  claim every span in @spans { @edges.has(span.start) and @edges.has(span.end) }
  claim @tops.size == @edges.size
  claim every slot, top in @tops { is_top_among(@spans, @spans.size, top, @edges[slot]) }
  claim lists_every_top(@is_ever_on_top, @tops) and @is_ever_on_top.size == @spans.size

pub spec fn is_rising(edges: [Moment]) -> Bool {
  every later in 0..edges.size {
    every earlier in 0..later { edges[earlier] < edges[later] }
  }
}

// Says that `top` is right for this moment, as far as the first `count` spans go.
spec fn is_top_among(spans: [Span], count: Int, top: Int?, moment: Moment) -> Bool {
  if top is some(index) {
    is_on_top(spans, index, moment)
  } else {
    every index in 0..min(count, spans.size) { not spans[index].has(moment) }
  }
}

spec fn lists_every_top(is_ever_on_top: [Bool], tops: [Int?]) -> Bool {
  every top in tops {
    if top is some(index) { 0 <= index < is_ever_on_top.size and is_ever_on_top[index] }
  }
}

// A jump may also pass the slots from `slot` to `end`, which are about to be taken, if it starts
// before them.
spec fn skips_only_taken(next: [Int], tops: [Int?], slot: Int, end: Int) -> Bool {
  every from, to in next {
    from < to <= tops.size
      and every at in from + 1..to { tops[at] is not none or from < slot <= at < end }
  }
}

pub fn Overlay.new(take spans: List<Span>) -> Overlay {
  claim result.spans == old spans

  edges = edges_of(spans)
  var tops: List<Int?> = List.filled(edges.size, none)
  var is_ever_on_top = List.filled(spans.size, false)

  // The slots between one and its `next` are all taken. Skipping them keeps this quick when many
  // spans cover the same time, as a device's running totals do.
  var next = List.filled_by(edges.size, slot => slot + 1)
  for index, span in spans {
    // A slot goes to the first span that reaches it, and is never taken away.
    invariant every at, top in tops { is_top_among(spans, index, top, edges[at]) }
    invariant lists_every_top(is_ever_on_top, tops)

    var slot = edges.partition_point(edge => edge < span.start)
    end = edges.partition_point(edge => edge < span.end)
    while slot < end {
      invariant every at, top in tops {
        is_top_among(spans, if at < slot { index + 1 } else { index }, top, edges[at])
      }

      invariant next.size == tops.size and skips_only_taken(next, tops, slot, end)

      if tops[slot] is none {
        tops[slot] = index
        is_ever_on_top[index] = true
      }

      following = next[slot]
      next[slot] = max(following, end)
      slot = following
    }
  }

  Overlay { spans, edges, tops, is_ever_on_top }
}

fn edges_of(spans: [Span]) -> List<Moment> {
  claim is_rising(result)
  claim every span in spans { result.has(span.start) and result.has(span.end) }

  var edges = spans.map(span => span.start) + spans.map(span => span.end)
  edges.sort()
  edges.dedup()
  edges
}

pub data Run { is_on_top: Bool, until: Moment }

// Says whether a span is on top at the start of `part`, and for how much of it that stays so.
pub fn Overlay.first_run(self, index: Size, part: Span) -> Run {
  require index < @spans.size, @spans[index].covers(part)

  claim part.start < result.until <= part.end
  claim every moment: Moment {
    if part.start <= moment < result.until { is_on_top(@spans, index, moment) == result.is_on_top }
  }

  claim result.until == part.end or is_on_top(@spans, index, result.until) != result.is_on_top

  // A span that's wholly hidden needn't look at each edge in its time.
  if not @is_ever_on_top[index] {
    prove every moment: Moment { not is_on_top(@spans, index, moment) } by {
      top_is_stored(self, index, moment)
    }

    return Run { is_on_top: false, until: part.end }
  }

  var next = @edges.partition_point(edge => edge <= part.start)
  starts_on_top = @tops[next - 1] == index
  while @edges[next] < part.end and (@tops[next] == index) == starts_on_top { next += 1 }

  Run { is_on_top: starts_on_top, until: min(@edges[next], part.end) }
}

// A span that's on top at some moment is also on top at the last edge before it.
proof fn top_is_stored(stack: Overlay, index: Int, moment: Moment) {
  claim if is_on_top(stack.spans, index, moment) { stack.is_ever_on_top[index] }

  if not is_on_top(stack.spans, index, moment) { return }
  slot = stack.edges.partition_point(edge => edge <= moment) - 1
  prove is_on_top(stack.spans, index, stack.edges[slot])
}
