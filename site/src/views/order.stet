// The choice between whole rounds and leaders first.
import ../desk
import ../rules/batches { BatchSize }
import ../rules/schedule { Choice, Order }

table label(order: Order) -> Str {
  :whole_rounds  => "Whole rounds"
  :leaders_first => "Leaders first"
}

// The children go beside the size.
pub view OrderFields(order: Order, edit size: BatchSize?, on.order: Order, children: view()) {
  <fieldset class="order">
    <legend>"Order of reading"</legend>
    <div class="row">
      for option in Order.all {
        <label>
          <input type="radio" name="order" checked={option == order} on.change={on.order(option)}/>
          {label(option)}
        </label>
      }
      <div class="row size">
        <label>
          "Batch size"
          // The page's shortcuts would take a digit that's typed here for a mark.
          <input
            inputmode="numeric"
            aria-invalid={@size is none}
            value={edit @size}
            on.keydown={event.stop_propagation()}
          />
        </label>
        children()
      </div>
    </div>
    if @size is none {
      <p class="alert danger" role="alert">
        "The batch size has to be a whole number from 1 to {batches.max_size}."
      </p>
    }
    <p class="muted">
      "Leaders first reads the first round whole, and then goes in batches. It usually saves reading, but you'll know that its early batches come from strong applicants."
    </p>
  </fieldset>
}

// Leaving the field doesn't set the size, or a click on a mark would land on a new answer.
pub view OrderSwitch(choice: Choice) {
  var size: BatchSize? = choice.size

  fn choose(order: Order) {
    desk.apply(:choose(Choice { order, size: @size else choice.size }))
  }

  <form aria-label="Change the order" on.submit={choose(choice.order)}>
    <OrderFields order={choice.order} size={edit @size} on.order={choose(value)}>
      <button disabled={@size is none or @size == choice.size}>"Use this size"</button>
    </OrderFields>
  </form>
}
