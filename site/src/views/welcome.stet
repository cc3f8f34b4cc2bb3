// The first screen, which shows the idea and then asks for the applications.
import icons { Icon }
import uploads
import ../backup
import ../desk
import ../erasing
import ../rules/rounds
import ../sample/sample
import ./field { Field }
import ./setup { Setup }

pub view Welcome() {
  if not desk.unreadable.is_empty() {
    <div class="alert warning unreadable">
      <p>
        "Some work that was saved in this browser can't be read. It may hold applicants' names. If you have a backup, open it below."
      </p>
      <button class="small" on.click={erasing.ask_to_erase_unreadable()}>
        "Erase the unreadable work"
      </button>
    </div>
  }
  <section class="hero">
    <div class="pitch">
      <h1>"Read only what can change the result."</h1>
      <p>
        "Score one anonymous answer at a time. As soon as someone's place inside or outside the awards is certain, you're no longer asked about them. The winners are the same as if you had read every word."
      </p>
      <div class="row">
        <button class="primary" on.click={desk.begin(sample.start(desk.new_seed()))}>
          "Try {sample.applicants} sample applications"<Icon name={icons.arrow_right}/>
        </button>
        <button on.click={Window.focus_match("textarea", 0)}>"Paste your own"</button>
      </div>
      <small class="muted">
        <Icon name={icons.lock}/>" Everything stays in this browser. Coming from another? "
        <uploads.FileButton
          class="link"
          accept=".json"
          multiple={false}
          on.files={backup.restore(value)}
        >
          "Open a backup"
        </uploads.FileButton>
      </small>
    </div>
    <Preview/>
  </section>
  <Setup/>
}

// Runs through the whole sample in about five seconds.
view Preview() {
  var scores = sample.unread_scores()
  var read = 0

  action play(head_start: Int = 0) {
    restart if running

    is_animated = not Window.matches_media("(prefers-reduced-motion: reduce)")
    (@scores, @read) = (sample.unread_scores(), 0)
    while rounds.next_answer(@scores, 0) is some(cell) {
      if is_animated and @read >= head_start and @read % 9 == 0 { await sleep(100ms) }
      @scores.set(cell, sample.all_marks[cell.applicant][cell.question])
      @read += 1
    }
  }

  // Little happens in the first round, so the page opens at about the end of it.
  task play_at_first { play(head_start: sample.applicants) }

  <div class="panel preview">
    <div class="row">
      <p class="eyebrow">
        "The sample: {@read} of {@scores.marks.size * @scores.scales.size} answers read"
      </p>
      <button class="ghost small end" on.click={play()}>
        <Icon name={icons.rotate_ccw}/>"Replay"
      </button>
    </div>
    <Field scores={@scores}/>
  </div>
}
