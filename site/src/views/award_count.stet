// Changes the number of awards, as when a donor adds one or takes one away. It withdraws nobody.
import widgets/dialog
import ../notices
import ../rules/scores { Scores }

pub view AwardCount(scores: Scores, on.close) {
  var count: Int? = scores.awards

  fn save() {
    notices.set_awards_and_tell(@count else return)
    on.close()
  }

  <dialog.Dialog aria-label="Change the number of awards" on.close={on.close()}>
    <form on.submit={save()}>
      <label>
        "Number of awards"
        <input type="number" min="1" max={scores.marks.size - 1} required value={edit @count}/>
      </label>
      <p class="muted">
        "Your marks are kept. If anyone's place is no longer certain, you'll be asked about them again."
      </p>
      <footer>
        <button type="button" on.click={on.close()}>"Cancel"</button>
        <button class="primary">"Save"</button>
      </footer>
    </form>
  </dialog.Dialog>
}
