// A little picture of a week, with a column for each day.
import ../formats/hours { day_names, dial, half_of_day, span_text }
import ../rules/student { Student }
import ../rules/week { Span, Time }

pub table Shade | meaning: Str {
  free          | "Everyone is free"
  brief         | "Shared, but too short"
  near          | "Suits all but those flagged"
  clash         | "When the student who's in the way is free"
}

pub data Block { span: Span, shade: Shade }

pub fn shaded(spans: [Span], shade: Shade) -> List<Block> {
  spans.map(span => Block { span, shade })
}

// The part of the day that a grid shows.
pub data Frame { from: Time, to: Time } where from < to

// Lines are drawn every three hours.
const line_gap = 6

// Takes in the working day and all of these students' hours, so that nothing is cut off.
pub fn frame_for(students: [Student]) -> Frame {
  var from: Time = 18, to: Time = 36
  for week in students.filter_map(student => student.hours) {
    for span in week.spans() { (from, to) = (min(from, span.from), max(to, span.to)) }
  }

  Frame { from: from / line_gap * line_gap, to: to.ceil_div(line_gap) * line_gap }
}

fn Frame.percent(self, half_hours: Int) -> F64 { F64(half_hours * 100) / F64(@to - @from) }

// Each block has a tooltip for the pointer, and this one is for the keyboard.
fn in_words(blocks: [Block]) -> Text? {
  var sentences = List<Text>()
  for shade in Shade.all {
    times = blocks.filter(block => block.shade == shade).map(block => span_text(block.span))
    if not times.is_empty() { sentences.push("{shade.meaning}: {times.join("; ")}.") }
  }

  if sentences.is_empty() { none } else { sentences.join(" ") }
}

// One student's grid stands beside their hours in writing, so only a team's takes the focus.
pub view WeekGrid(blocks: [Block], frame: Frame, label: Str, is_team: Bool = true) {
  tip = if is_team { in_words(blocks) } else { none }

  <div class="week" role="img" aria-label={label} tabindex={tip.map(_ => 0)} data-tip={tip}>
    <div class="axis">
      for line in frame.from / line_gap..=frame.to / line_gap {
        time = line * line_gap
        <span style.top="{frame.percent(time - frame.from)}%">
          "{dial(time)}{half_of_day(time)[..1]}"
        </span>
      }
    </div>
    for day, name in day_names key day {
      <b>{name[..2]}</b>
      <div class="day" style.background-size="100% {frame.percent(line_gap)}%">
        for shade in Shade.all {
          // Keys by position let a block slide to its new size, so that it's seen to shrink.
          for at, block in blocks.filter(one => one.span.day == day and one.shade == shade) key at {
            <div
              class="block {shade.name}"
              data-tip={span_text(block.span)}
              style.top="{frame.percent(block.span.from - frame.from)}%"
              style.height="{frame.percent(block.span.length())}%"
            ></div>
          }
        }
      </div>
    }
  </div>
}

pub view Legend() {
  <ul class="legend" aria-label="What the grids show">
    for shade in Shade.all {
      <li><span class="swatch {shade.name}"></span>{shade.meaning}</li>
    }
  </ul>
}
