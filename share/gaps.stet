// The park's main rule: a trail is usable only if no gap between its open camps or ends is longer
// than a day's walk.

// A camp or an end of a trail, on one date. An end is always open. `position` is its distance from
// the trail's start.
pub data Stop { position: Size, is_open: Bool }

// A stretch that's too long to walk in a day. These are the indexes of the open stops at its ends.
pub data Gap { from: Size, to: Size }

pub spec fn is_gap(stops: [Stop], limit: Int, from: Int, to: Int) -> Bool {
  0 <= from < to < stops.size
    and stops[from].is_open
    and stops[to].is_open
    and (every between in from + 1..to { not stops[between].is_open })
    and stops[to].position - stops[from].position > limit
}

// Whether `gaps` has every gap that ends before the stop `end`.
pub spec fn has_all(gaps: [Gap], stops: [Stop], limit: Int, end: Int) -> Bool {
  every to in 0..end {
    every from in 0..to {
      if is_gap(stops, limit, from, to) { gaps.has(Gap { from, to }) }
    }
  }
}

pub fn find(stops: [Stop], limit: Int) -> List<Gap> {
  claim every gap in result { is_gap(stops, limit, gap.from, gap.to) }
  claim has_all(result, stops, limit, stops.size)

  var gaps = List<Gap>(), last_open: Size? = none
  for to, stop in stops {
    // The gaps so far are real, and none that ends before this stop is missing.
    invariant every gap in gaps { is_gap(stops, limit, gap.from, gap.to) }
    invariant has_all(gaps, stops, limit, to)
    invariant if last_open is some(from) { from < to and stops[from].is_open }
    invariant every i in 0..to {
      if stops[i].is_open { last_open is some(from) and i <= from }
    }

    if not stop.is_open { continue }
    if last_open is some(from) and Int(stop.position) - stops[from].position > limit {
      gaps.push(Gap { from, to })
    }

    last_open = to
  }

  gaps
}
