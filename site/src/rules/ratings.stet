// Which answers in a grid of skills give the skill. Only the instructor knows what's good enough.
import json { Json }
import unicode

// The ticks that she has changed, by the answer's key.
pub type Ticks { changed: Map<Text, Bool> }
pub Ticks is Json

pub fn Ticks.new() -> Ticks { Ticks { changed: Map() } }

// Answers are the same if they differ only in case, or in whether a mark is drawn as an emoji.
pub fn key_of(answer: Str) -> Text { unicode.name_key(answer.replace("\u{fe0f}", "")) }

pub fn Ticks.has(self, answer: Str) -> Bool { @has_key(key_of(answer)) }

fn Ticks.has_key(self, wanted: Str) -> Bool {
  @changed.get(wanted) else (wanted is "yes" | "y" | "x" | "true" | "✓" | "✔")
}

pub fn Ticks.set(edit self, answer: Str, is_ticked: Bool) {
  claim every other: Text {
    @has(other) == if key_of(other) == key_of(answer) { is_ticked } else { (old self).has(other) }
  }

  @changed[key_of(answer)] = is_ticked
}

// The saved ticks, with these changes made to them.
pub fn Ticks.over(self, saved: Ticks) -> Ticks {
  claim every answer: Text {
    result.has(answer) == (@changed.get(key_of(answer)) else saved.has(answer))
  }

  var ticks = saved
  for answer, is_ticked in @changed {
    invariant every other: Text {
      ticks.has_key(other)
        == if _rest.has(other) {
          saved.has_key(other)
        } else {
          @changed.get(other) else saved.has_key(other)
        }
    }

    // A tick that she has changed and changed back leaves nothing to save.
    if is_ticked != saved.has_key(answer) { ticks.changed[answer] = is_ticked }
  }

  ticks
}
