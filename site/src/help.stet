// The rules, for someone who has never played.
import icons { Icon }
import widgets/dialog
import ./ordering { longest_word, shortest_word }

pub view HelpButton() {
  var is_open = false

  <button class="ghost" aria-label="How to play" on.click={@is_open = true}>
    <Icon name={icons.book_open}/><span class="wide-only">"How to play"</span>
  </button>
  if @is_open {
    <dialog.Dialog class="help" aria-label="The rules" on.close={@is_open = false}>
      <Rules/>
      <button class="primary" on.click={@is_open = false}>"To the tables"</button>
    </dialog.Dialog>
  }
}

view Rules() {
  <h2 tabindex="-1" autofocus>"How to play"</h2>
  <p class="example" role="img" aria-label="Swapping chork and pango makes pork and chango">
    <span class="word"><mark>"ch"</mark>"ork"</span>
    <span class="word"><mark>"p"</mark>"ango"</span>
    <Icon name={icons.arrow_right}/>
    <span class="word right">"pork"</span>
    <span class="word"><mark>"ch"</mark>"ango"</span>
  </p>
  <ul>
    <li>
      <b>"Swap two opening sounds. "</b>
      "The words have to be at neighboring tables, which a carpet joins. You can't swap within one table."
    </li>
    <li>
      <b>"Each word you restore earns a tip, "</b>
      "and stays fixed. After a swap that earns a tip, you must swap again."
    </li>
    <li>
      <b>"The most tips wins. "</b>"Service ends when the swaps run out, or when none can be made."
    </li>
    <li>
      <b>"No stalling. "</b>
      "You can't swap the last two words straight back, or join two loops while a tip is showing."
    </li>
  </ul>
  <h3>"Reading the loops"</h3>
  <p>
    "An arrow leads from each sound to its own word, and the arrows make loops. "
    "A swap inside a loop splits it, and a swap between two loops joins them. "
    "A loop that spans two tables is "<b>"open"</b>", and has tips showing. "
    "One that stays at a single table is "<b>"shut"</b>". "
    "To serve a whole loop, save one word at each table for the last correction, which pays double."
  </p>
  <h3>"Spooner's secret"</h3>
  <p>
    "Whoever takes the last tip has to open the next loop for the other waiter. "
    "So it can pay to stop early: split what's left without restoring a word, and make a gift of it."
  </p>
  <h3>"Going over the game"</h3>
  <p>
    "When service ends, press "<b>"Go over the game"</b>" to see each "<b>"slip"</b>": "
    "a swap that made the result worse for its maker, if both play their best from there. "
    "A "<b>"turning point"</b>" is one that gave up a win or a draw. "
    "You can see the better swap, or play on from just before the slip, though a win then earns no star. "
    "Spooner also says what he saved by each tip that he passed up."
  </p>
  <h3>"Ordering a dish of your own"</h3>
  <p>
    "While the order pad is empty, choose "<b>"Order for Table Two"</b>" under Options. "
    "A dish is two words of {shortest_word} to {longest_word} letters, each with an a, e, i, o or u, but not as its first letter. "
    "Their opening sounds have to differ from each other and from the other tables', and no swap may make a rude word. "
    "When sounds are compared, k and q count as c, ph as f, and wh as w. "
    "It's the same puzzle, and you can still earn a star. "
    "The order lasts until you open another evening or reload."
  </p>
}
