// Flies a system's lines through the ticks of a step, and samples its sensors on the way.

part of pitot

// Flies the lines through a leg that ends at this time, and has each sensor sample on the way. A
// sample goes to the nearest tick, since cutting a tick short for it would change the air.
fn System.fly(edit self, leg: Leg, end: F64) {
  require leg.ticks > 0

  claim @lines.size == old @lines.size
  claim every at, line in old @lines { has_flown(line, @lines[at], leg, leg.ticks) }
  claim every at, sampler in @samplers {
    identical((old self).sampler_after(at, leg, end, leg.ticks), sampler)
      and keeps_settings_and_faults((old @samplers)[at], sampler)
  }

  dues = @samplers.map(sampler => sampler.last_due(end))
  due_ticks = dues.map(due => due.map(it => leg.tick_nearest(end - it.time)))

  // Most ticks of a long step have no sample, and this saves looking at every sensor in those.
  ticks_with_samples = Set.of(due_ticks)
  for tick in 0..leg.ticks {
    invariant @lines.size == old @lines.size and @samplers.size == old @samplers.size
    invariant every at, line in old @lines { has_flown(line, @lines[at], leg, tick) }
    invariant every at, sampler in @samplers {
      identical((old self).sampler_after(at, leg, end, tick), sampler)
        and keeps_settings_and_faults((old @samplers)[at], sampler)
    }

    fly_lines(edit @lines, leg, tick)
    if not ticks_with_samples.has(tick) { continue }
    for at in 0..@samplers.size {
      invariant every done in 0..at {
        identical((old self).sampler_after(done, leg, end, tick + 1), @samplers[done])
      }

      if dues[at] is some(due) and due_ticks[at] == tick {
        measure = @sensors[at].measure(at, @lines)
        @samplers[at].sample(at, due, measure)
        prove identical((old @samplers)[at].sampled(at, due, measure), @samplers[at])
      }
    }
  }
}

fn fly_lines(edit lines: [Line], leg: Leg, tick: Int) {
  require 0 <= tick < leg.ticks

  claim every at, line in old lines { identical(line.ticked(leg, tick), lines[at]) }
  claim every at, line in old lines { lines[at].has_conditions_except_ice_of(line) }
  claim every at, line in old lines {
    every part: List<Int> {
      if line.stays_sealed(part, leg) {
        lines[at].stays_sealed(part, leg) and air_in(part, lines[at].air) == air_in(part, line.air)
      }
    }
  }

  for edit line in lines { line.fly_tick(leg, tick) }
}
