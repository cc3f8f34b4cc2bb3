// The pieces with which any one answer is shown and marked.
import ../rules/masking
import ../rules/scores { FullMarks, Mark }

// A longer scale needs a field. If single keys gave marks there, typing 10 would give 1 to this
// answer and 0 to the next.
pub const most_with_keys = 9
const most_with_buttons = 10

pub view AnswerText(text: Str) {
  <blockquote class="answer" dir="auto">
    if text.is_empty() { <em class="muted">"This answer was left blank."</em> }
    for at, piece in text.split_text(masking.mask).list() key at {
      if at > 0 { <span class="redacted">{masking.mask}</span> }
      {piece}
    }
  </blockquote>
}

pub view Guidance(text: Str) {
  if text.is_empty() { return }
  <ul class="guidance" aria-label="What to look for">
    for at, line in text.lines() key at { <li>{line}</li> }
  </ul>
}

// The second half of a double click is ignored, since it was aimed at whatever was there before.
pub view MarkPicker(full_marks: FullMarks, chosen: Mark? = none, on.mark: Mark) {
  var typed: Mark? = none

  <div class="picker" role="group" aria-label="Mark">
    if full_marks <= most_with_buttons {
      for mark in 0..=full_marks {
        <button
          type="button"
          class="mark"
          aria-label="Give {mark}"
          aria-pressed={chosen.map(it => it == mark)}
          on.click={if event.click_count != 2 { on.mark(mark) }}
        >
          "{mark}"
        </button>
      }
    }
    if full_marks > most_with_keys {
      <form
        class.wide-only={full_marks <= most_with_buttons}
        on.submit={if @typed.take() is some(mark) { on.mark(mark) }}
      >
        <input
          type="number"
          min="0"
          max={full_marks}
          required
          autofocus={chosen is none}
          aria-label="Mark out of {full_marks}"
          placeholder="0 to {full_marks}"
          value={edit @typed}
        />
        <button class="primary">"Give this mark"</button>
      </form>
    }
  </div>
}
