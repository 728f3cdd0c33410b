// Reads free hours as students write them, and writes them back.
//
// An answer is read whole or not at all. Skipping a word such as "except" would count someone as
// free at the very time that they said they weren't.
import unicode
import ../rules/week { Day, Span, Start, Time, Week, days_in_week, slots_in_day }
import ../rules/words { distinct }
import ./hours_tokens { ClockTime, Token, Unreadable }

pub const day_names = ["Mon", "Tue", "Wed", "Thu", "Fri", "Sat", "Sun"]

const noon = 12 * 60
const midnight = 24 * 60

// Minutes after midnight. They're a guess if neither time has am or pm, or is in 24-hour form.
pub data Stretch { from: Int, to: Int, is_guess: Bool = false, has_12am: Bool = false }

pub type Half = am | pm

// Whether only a guess makes it start in the other half of the day.
pub fn Stretch.is_in_doubt_during(self, half: Half) -> Bool {
  @is_guess and (@from < noon) != (half == :am)
}

// In "2-4, 8-10", the order suggests that 8 isn't the morning after all.
pub fn Stretch.is_in_doubt_after(self, earlier: [Stretch]) -> Bool {
  @is_guess and earlier.any(other => other.from > @from)
}

// Some days, and the times that follow them in an answer.
data Part { days: List<Day>, stretches: List<Stretch> }

// "Fri 9-12" may be an exception to "weekdays 9-5", since it has some of those hours but not all.
fn Part.may_narrow(self, other: Part) -> Bool {
  @days.size < other.days.size
    and @stretches.any(own => other.stretches.any(one => own.from < one.to and one.from < own.to))
    and @days.any(day => other.days.has(day))
    and not @covers(other)
}

// Nothing changes between one stretch's edge and the next, so only the edges are tried.
fn Part.covers(self, other: Part) -> Bool {
  edges = (@stretches + other.stretches).flat_map(one => [one.from, one.to])
  edges.all(minute => @has(minute) or not other.has(minute))
}

fn Part.has(self, minute: Int) -> Bool { @stretches.any(one => one.from <= minute < one.to) }

fn any_may_narrow(parts: [Part]) -> Bool {
  parts.any(part => parts.any(other => part.may_narrow(other)))
}

// Whether an answer is refused because one of its parts may be an exception to another.
pub fn has_exception(answer: Str) -> Bool {
  any_may_narrow(read_parts(hours_tokens.split(answer))) catch Unreadable(_) { false }
}

// Reads an answer such as "Mon, Wed 9-11:30 and 2-4; Fri afternoon".
pub fn parse(answer: Str) -> Week fails Unreadable {
  if unicode.name_key(answer) is "none" | "never" { return Week.empty() }

  parts = read_parts(hours_tokens.split(answer))
  if any_may_narrow(parts) { fail exception() }
  var spans = List<Span>()
  for part in parts {
    for stretch in part.stretches {
      if stretch.has_12am and stretch.to - stretch.from > 12 * 60 {
        fail Unreadable { reason: "Write “noon” or “midnight” in place of 12am." }
      }

      // Rounding inward never adds a minute that the student didn't offer.
      (from, to) = (stretch.from.ceil_div(30), stretch.to / 30)
      if from < to { spans.extend(part.days.map(day => Span { day, from, to })) }
    }
  }

  Week.from_spans(spans)
}

// The hours, or none if they're unknown because the answer is blank or can't be read.
pub fn if_readable(answer: Str) -> Week? {
  claim if parse(answer) returns week { result == week } else { result is none }

  some(parse(answer)) catch Unreadable(_) { none }
}

// Why an answer can't be read. A blank one is no mistake, and only means that the hours are
// unknown.
pub fn problem_with(answer: Str) -> Text? {
  if answer.is_blank() { return none }
  _ = parse(answer) catch problem { return problem.reason }
  none
}

// Reads the label of a grid's slot, such as "8-10" or "Evening". It may have days, as "Mon 8-10"
// does.
pub fn read_slot(label: Str) -> (List<Day>, List<Stretch>)? {
  tokens = hours_tokens.split(label) catch Unreadable(_) { return none }
  var at: Size = 0
  days = read_days(tokens, edit at) catch Unreadable(_) { [] }
  some((days, read_stretches(tokens, edit at))) catch Unreadable(_) { none }
}

// Every stretch of clock times that can be read in a text, whatever stands round it.
pub fn stretches_in(text: Str) -> List<Stretch> {
  tokens = hours_tokens.split(text) catch Unreadable(_) { return [] }
  var found = List<Stretch>()
  for at in 0..tokens.size {
    [:time(start), :dash, :time(end), ..] = tokens[at..] else continue
    found.push(stretch_between(start, end) catch Unreadable(_) { continue })
  }

  found
}

fn read_parts(tokens: [Token]) -> List<Part> {
  var parts = List<Part>(), at: Size = 0
  loop {
    days = distinct(read_days(tokens, edit at))
    parts.push(Part { days, stretches: read_stretches(tokens, edit at) })
    if at == tokens.size { return parts }
  }
}

fn read_days(tokens: [Token], edit at: Size) -> List<Day> {
  var terms = List<List<Day>>()
  loop {
    match tokens[at..] {
      [:days([first]), :dash, :days([last]), ..] => {
        count = (last - first).floor_mod(days_in_week) + 1
        terms.push(List.filled_by(count, step => Day((first + step) % days_in_week)))
        at += 3
      }
      [:days(named), ..] => {
        terms.push(named)
        at += 1
      }
      // This dash is only punctuation, as in "Mon - 2-4".
      [:dash, :time(_) | :part_of_day(_, _), ..] => at += 1
      else => break
    }
  }

  if terms.is_empty() { fail hours_tokens.backward() }
  different = distinct(terms)
  for wide in different {
    if different.any(term => term.size < wide.size and term.all(day => wide.has(day))) {
      fail narrowed()
    }
  }

  different.flat_map(term => term)
}

fn read_stretches(tokens: [Token], edit at: Size) -> List<Stretch> {
  var exact = List<Stretch>(), parts = List<Stretch>()
  loop {
    match tokens[at..] {
      [:time(start), :dash, :time(end), ..] => {
        stretch = stretch_between(start, end)
        if stretch.is_in_doubt_after(exact) { fail toss_up(start) }
        exact.push(stretch)
        at += 2
      }
      [:part_of_day(from, to), ..] => parts.push(Stretch { from: from * 60, to: to * 60 })
      [:stop, ..] => {}
      else => break
    }

    at += 1
  }

  // "Evening 8-10" means neither the whole evening nor 8 am.
  if not exact.is_empty() and not parts.is_empty() {
    fail Unreadable { reason: "Give a day either times or words like “evening”, and not both." }
  }

  if parts.any(
    wide => parts.any(one => one != wide and wide.from <= one.from and one.to <= wide.to)
  ) {
    fail narrowed()
  }

  if exact.size + parts.size == 0 or tokens.get(at) is some(:time(_) | :dash) {
    fail hours_tokens.incomplete()
  }

  exact + parts
}

// Adding up "Mon-Thu every day" or "any time morning" would give more than was offered.
fn narrowed() -> Unreadable {
  Unreadable {
    reason: "A word like “daily” or “any time” is beside a narrower one, so keep just one.",
  }
}

fn exception() -> Unreadable {
  Unreadable {
    reason: "Hours for fewer days may be an exception to the rest, so give each day its hours once.",
  }
}

fn toss_up(time: ClockTime) -> Unreadable {
  Unreadable { reason: "Say whether {time.hour} is am or pm." }
}

fn stretch_between(start: ClockTime, end: ClockTime) -> Stretch {
  ends = readings(end).map(minutes => if minutes == 0 { midnight } else { minutes })
  from = start_of(start, end.notation, ends[0]) else fail toss_up(start)
  is_guess = start.notation == :bare and end.notation == :bare

  // After a start in 24-hour form, "12:30" isn't half past midnight.
  is_24_hour = start.notation == :twenty_four_hour and end.notation == :bare
  earliest = if is_24_hour { end.hour * 60 } else { 0 }
  if ends.filter(to => to > from and to >= earliest).min() is some(to) {
    return Stretch { from, to, is_guess, has_12am: start.is_12am() or end.is_12am() }
  }

  // A late night counts up to midnight.
  if start.notation != :bare and from >= 18 * 60 and ends[0] <= 4 * 60 {
    return Stretch { from, to: midnight }
  }

  fail Unreadable { reason: "A time ends before it starts." }
}

// The minutes after midnight that a time could mean, with the earlier first.
fn readings(time: ClockTime) -> List<Int> {
  morning = time.hour % 12 * 60 + time.minute
  match time.notation {
    :am => [morning]
    :pm => [morning + noon]
    :twenty_four_hour => [time.hour * 60 + time.minute]
    :bare => [morning, morning + noon]
  }
}

// A start with no am or pm takes its cue from the end, or else is read as a timetable would be.
// It's none where that would be a toss-up, as in "7-9".
fn start_of(start: ClockTime, end_notation: hours_tokens.Notation, end: Int) -> Int? {
  // In "01:00-03:00 pm", the zero is only padding.
  if start.notation == :twenty_four_hour and 1 <= start.hour <= 12 and end_notation == :pm {
    return readings(ClockTime { ..start, notation: :bare }).filter(from => from < end).max()
  }

  if start.notation != :bare { return readings(start)[0] }
  as_written = start.hour * 60 + start.minute
  match (end_notation, start.hour) {
    // People often write "9-12am" for a morning that ends at noon.
    (:am, _) if end == midnight or end < 60 => none
    (:am | :pm, _) => readings(start).filter(from => from < end).max()
    (:twenty_four_hour, 6..=12) | (:bare, 8..=12) => as_written
    (:bare, 1..=6) => as_written + noon
    else => none
  }
}

// Writes a week in a way that `parse` reads back exactly.
pub fn week_text(week: Week) -> Text {
  spans = week.spans()
  if spans.is_empty() { "none" } else { spans.map(span_text).join("; ") }
}

// As in "Tue 2–4:30 pm" or "Mon 11 am–1 pm".
pub fn span_text(span: Span) -> Text {
  end: Text = if span.to == slots_in_day {
    "midnight"
  } else {
    "{dial(span.to)} {half_of_day(span.to)}"
  }

  // So long a stretch wouldn't be read back with "12 am".
  if span.from == 0 and span.to * 30 > noon { return "{day_names[span.day]} midnight–{end}" }
  start = "{day_names[span.day]} {dial(span.from)}"
  is_inside_day = span.from > 0 and span.to < slots_in_day
  if is_inside_day and half_of_day(span.from) == half_of_day(span.to) { return "{start}–{end}" }
  "{start} {half_of_day(span.from)}–{end}"
}

// As in "Tue 2:30 pm".
pub fn start_text(start: Start) -> Text {
  "{day_names[start.day]} {dial(start.slot)} {half_of_day(start.slot)}"
}

// A time as a clock's face shows it.
pub fn dial(time: Time) -> Text {
  hour = (time / 2 + 11) % 12 + 1
  if time % 2 == 0 { "{hour}" } else { "{hour}:30" }
}

pub fn half_of_day(time: Time) -> Str {
  if 24 <= time < 48 { "pm" } else { "am" }
}

// As in "1 hour" or "2.5 hours".
pub fn length_text(half_hours: Int) -> Text {
  if half_hours % 2 == 0 {
    (half_hours / 2).with_noun("hour", "hours")
  } else {
    "{half_hours / 2}.5 hours"
  }
}
