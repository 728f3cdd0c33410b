// A week in half hours, and the stretches of it that are free.
import json { Json }

pub const days_in_week = 7
pub const slots_in_day = 48
const slots_in_half_day = 24

// Monday is day 0.
pub type Day = Int where 0 <= it < days_in_week

// A time of day, in half hours after midnight. A slot is the half hour that begins at a time.
pub type Time = Int where 0 <= it <= slots_in_day
pub type Slot = Int where 0 <= it < slots_in_day

// A length of time, in half hours.
pub type Length = Int where 1 <= it <= slots_in_day

pub data Span { day: Day, from: Time, to: Time } where from < to

pub fn Span.length(self) -> Length { @to - @from }

// When a meeting begins.
pub data Start { day: Day, slot: Slot }

// A set of half hours. Each is a bit, since a search for teams compares many thousands of weeks.
pub type Week { half_days: [u32; 14] }
pub Week is Json

pub fn Week.has(self, day: Day, slot: Slot) -> Bool {
  (@half_days[day * 2 + slot / slots_in_half_day] >> (slot % slots_in_half_day)) & 1 == 1
}

pub fn Week.empty() -> Week {
  claim every day: Day {
    every slot: Slot { not result.has(day, slot) }
  }

  Week { half_days: [0; 14] }
}

pub fn Week.full() -> Week {
  claim every day: Day {
    every slot: Slot { result.has(day, slot) }
  }

  Week { half_days: [0xff_ffff; 14] }
}

pub fn Week.from_spans(spans: [Span]) -> Week {
  claim every day: Day {
    every slot: Slot {
      result.has(day, slot) == any span in spans { span.day == day and span.from <= slot < span.to }
    }
  }

  var week = Week.empty()
  for span in spans { week.add_span(span) }
  week
}

fn Week.add_span(edit self, span: Span) {
  claim every day: Day {
    every slot: Slot {
      @has(day, slot)
        == ((old self).has(day, slot) or (day == span.day and span.from <= slot < span.to))
    }
  }

  for added in span.from..span.to { @add_slot(span.day, added) }
}

fn Week.add_slot(edit self, on: Day, added: Slot) {
  claim every day: Day {
    every slot: Slot {
      @has(day, slot) == ((old self).has(day, slot) or (day == on and slot == added))
    }
  }

  @half_days[on * 2 + added / slots_in_half_day] |= u32(1) << (added % slots_in_half_day)
}

pub fn Week.overlap(self, other: Week) -> Week {
  claim every day: Day {
    every slot: Slot {
      result.has(day, slot) == (@has(day, slot) and other.has(day, slot))
    }
  }

  var both = Week.empty()
  for i in 0..14 { both.half_days[i] = @half_days[i] & other.half_days[i] }
  both
}

// Whether the week has every half hour of the `length` that begins at `from`.
pub spec fn Week.covers(self, day: Day, from: Int, length: Int) -> Bool {
  0 <= from
    and from + length <= slots_in_day
    and every slot in from..from + length { @has(day, slot) }
}

// The unbroken stretches that last at least `shortest`, each at its full length, in order.
pub fn Week.spans(self, shortest: Length = 1) -> List<Span> {
  claim every span in result {
    span.length() >= shortest and @covers(span.day, span.from, span.length())
  }

  claim result.is_empty() == not any day: Day {
    any from: Slot { @covers(day, from, shortest) }
  }

  // No time that's long enough is left out.
  claim every day: Day { @lists_all_before(day, slots_in_day, shortest, result) }

  var found = List<Span>()
  for day in 0..days_in_week {
    var from = 0
    for time in 0..=slots_in_day {
      invariant if found.is_empty() {
        every earlier in 0..from { not @covers(day, earlier, shortest) }
      }

      invariant @lists_all_before(day, from, shortest, found)

      if time < slots_in_day and @has(day, time) { continue }
      if time - from >= shortest { found.push(Span { day, from, to: time }) }
      from = time + 1
    }
  }

  found
}

// Whether each free stretch of this length that begins before `end` lies within one of the spans.
spec fn Week.lists_all_before(self, day: Day, end: Int, length: Length, spans: [Span]) -> Bool {
  every from in 0..end {
    not @covers(day, from, length) or any span in spans {
      span.day == day and span.from <= from and from + length <= span.to
    }
  }
}
