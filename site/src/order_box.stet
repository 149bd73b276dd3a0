// The box that asks what Table Two will have.
import widgets/dialog
import ./ordering { longest_word, shortest_word, taken_sounds }
import ./tonight
import ./wording

pub view OrderBox(on.close) {
  var dish = ""
  var refusal: Text? = none

  // A pot luck can open behind the box, and its menu may have room for the dish.
  task forget_refusal {
    restart on tonight.evening

    @refusal = none
  }

  fn order() {
    tonight.order(@dish) catch refused {
      @refusal = refused.sentence()
      Window.focus("dish")
      return
    }

    on.close()
  }

  <dialog.Dialog class="order-box" aria-labelledby="order-title" on.close={on.close()}>
    <form on.submit={order()}>
      <h2 id="order-title">"What will Table Two have?"</h2>
      <label>
        "Dish"
        <input
          id="dish"
          value={edit @dish}
          autofocus
          autocomplete="off"
          autocapitalize="none"
          spellcheck="false"
          aria-invalid={@refusal is not none}
          aria-describedby="order-note"
        />
      </label>
      <div id="order-note">
        <small>
          "Two words of {shortest_word} to {longest_word} letters, each beginning with a consonant."
        </small>
        <p class="taken">
          "These opening sounds are taken by the other tables: "
          <b>{wording.listed(taken_sounds(tonight.evening))}</b>"."
        </p>
        <p class="refusal" role="alert">{@refusal else ""}</p>
      </div>
      <footer>
        <button type="button" on.click={on.close()}>"Cancel"</button>
        <button class="primary">"Order"</button>
      </footer>
    </form>
  </dialog.Dialog>
}
