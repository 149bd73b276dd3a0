import icons { Icon }
import widgets/dialog
import widgets/menus
import ./calendar { Calendar, EveningCard }
import ./chimes
import ./dining_room { DiningRoom }
import ./help { HelpButton }
import ./hints
import ./leaving
import ./looking_back
import ./order_box { OrderBox }
import ./order_pad { OrderPad, Sacrifices }
import ./play
import ./prompt { Prompt }
import ./review_card { ReviewCard }
import ./scoreboard { LoopList, Scoreboard }
import ./tonight

// Nothing changes the evening or the opponent without first seeing whether the game may be left.
claim before tonight.open(_) { leaving.may_leave returned true }
claim before play.start_against(_) { leaving.may_leave returned true }

view Page() {
  // Escape backs out of whatever is under way: a picked word, a hint or a look back.
  <div class="bistro dark" on.keydown.escape={play.dismiss_all()}>
    <header>
      <h1><span>"Ch"</span>"ork " <span>"P"</span>"ops " <small>"for Table Two"</small></h1>
      <Calendar/>
      <HelpButton/>
      <Options/>
    </header>
    <main>
      <div class="floor-side">
        <Prompt/>
        <DiningRoom
          key={tonight.evening.menu.dishes.map(dish => dish.name).join(",")}
          menu={tonight.evening.menu}
          now={looking_back.shown}
        />
        <LoopList now={looking_back.shown}/>
      </div>
      <div class="desk">
        <div class="score">
          <Scoreboard now={looking_back.shown} supply={tonight.evening.start.swaps_left}/>
        </div>
        <Actions/>
        <EveningCard/>
        <ReviewCard/>
        <Sacrifices/>
        <OrderPad/>
      </div>
    </main>
    <dialog.ConfirmDialog/>
  </div>
}

view Options() {
  var is_ordering = false

  <menus.Menu class="ghost icon" aria-label="Options">
    view label() { <Icon name={icons.settings}/> }
    <menus.RadioItem
      checked={play.opponent == :spooner}
      on.click={leaving.choose(:opponent(:spooner))}
    >
      "Play Spooner"
    </menus.RadioItem>
    <menus.RadioItem
      checked={play.opponent == :friend}
      on.click={leaving.choose(:opponent(:friend))}
    >
      "Play a friend"
    </menus.RadioItem>
    <hr/>
    <menus.MenuItem disabled={not tonight.can_order} on.click={@is_ordering = true}>
      "Order for Table Two"
    </menus.MenuItem>
    <menus.CheckboxItem checked={chimes.are_on} on.click={chimes.toggle()}>
      "Chimes"
    </menus.CheckboxItem>
  </menus.Menu>
  if @is_ordering { <OrderBox on.close={@is_ordering = false}/> }
}

view Actions() {
  <div class="actions">
    <button disabled={not play.can_move} on.click={hints.ask()}>
      <Icon name={icons.lightbulb}/>"Hint"
    </button>
    <button disabled={play.game.swaps_made() == 0} on.click={play.take_back()}>
      <Icon name={icons.undo_2}/>"Take back"
    </button>
    <button disabled={not play.can_start_over} on.click={play.start_over()}>
      <Icon name={icons.rotate_ccw}/>"Start over"
    </button>
  </div>
}
