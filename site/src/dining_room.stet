// Draws the board: a plate for each word, the sounds on top, and the arrows between them.
import ./coins
import ./floor_plan { FloorPlan, Plate, plate_height }
import ./hints
import ./layout { lay_out }
import ./looking_back
import ./loop_colors { shut_color }
import ./menu { Menu }
import ./picking { Target }
import ./play
import ./scenery
import ./service { Service, Swap }
import ./wording

pub view DiningRoom(menu: Menu, now: Service) {
  var is_upright = is_window_upright()
  live plan = FloorPlan(menu, now, @is_upright)
  live layout = lay_out(@plan, now)

  // Tab goes through the coins in the order of their words.
  live coins = @layout.coins.sorted_by(coin => coin.from)

  task follow_window {
    loop {
      await Window.wait_for(["resize"])
      @is_upright = is_window_upright()
    }
  }

  <svg
    class="dining-room"
    viewBox="0 0 {@plan.width} {@plan.height}"
    role="group"
    aria-label="The dining room"
  >
    <scenery.Floor plan={@plan} room={now.room}/>
    for table, center in @plan.tables key table {
      <scenery.Table
        center={center}
        number={table + 1}
        dish={menu.dishes[table]}
        is_served={now.is_served(table)}
      />
    }
    for arrow in @layout.arrows {
      <g
        class="arrow {loop_color(now, arrow.from)}"
        class.offers-tip={now.offers_tip(arrow.from)}
        key={arrow.to}
      >
        <path class="shaft" d={arrow.path()} pathLength="1"/>
        <path class="head" d="M 7 0 L -10 -9 L -6 0 L -10 9 Z" transform={arrow.head()}/>
      </g>
    }
    for word, plate in @plan.plates key word {
      <WordPlate now={now} word={word} plate={plate}/>
    }

    // Each sound keeps its own element, so that it glides from one plate to the next.
    for sound in 0..now.board.size() {
      word = now.board.sounds.find(sound) else panic("a sound is on no plate")
      <Sound now={now} word={word} plate={@plan.plates[word]}/>
    }
    for coin in @coins key (coin.from, coin.to) {
      <Coin menu={menu} coin={coin}/>
    }
  </svg>
}

fn is_window_upright() -> Bool {
  (width, height) = Window.size()
  width < 700 and width < height
}

// Gives the class that colors this word's loop.
pub fn loop_color(now: Service, word: Int) -> HtmlName {
  if now.open_loops().find_where(words => words.has(word)) is some(nth) { return "open-{nth % 3}" }
  if shut_color(now, word) is some(color) { "shut-{color}" } else { "no-loop" }
}

view WordPlate(now: Service, word: Int, plate: Plate) {
  live width = plate.area.width
  live server = now.served_by[word]
  live is_partner =
    picking.picked is some(first) and now.refusal(Swap { a: first, b: word }) is none
  live suggested = if looking_back.look is some(look) {
    look.better_swap
  } else {
    hints.advice?.swap
  }

  <Pressable
    target={:plate(word)}
    class="plate"
    class.partner={@is_partner}
    class.in-mind={picking.swap_in_mind is some(swap) and swap.touches(word)}
    class.hinted={@suggested is some(swap) and swap.touches(word)}
    class.just-swapped={now.last_swap is some(last) and last.touches(word)}
    class.restored={@server is not none}
    class.by-you={@server == :you}
    class.by-rival={@server == :rival}
    transform="translate({plate.area.center.text()})"
    aria-pressed={picking.picked == word}
    aria-label="{plate.word.text()}, {wording.table_name(plate.table)}"
  >
    <rect class="reach" x={-@width / 2.0 - 8.0} y="-32" width={@width + 16.0} height="64" rx="32"/>
    <rect
      class="china"
      x={-@width / 2.0}
      y={-plate_height / 2.0}
      width={@width}
      height={plate_height}
      rx="24"
    />
    <text
      class="ending"
      x={plate.seam().x - plate.area.center.x}
      y="8"
      textLength={plate.ending_width}
      lengthAdjust="spacingAndGlyphs"
    >
      {plate.word.ending}
    </text>
    if @server is not none { <text class="tip" y="-30">"+1"</text> }
  </Pressable>
}

view Coin(menu: Menu, coin: coins.Coin) {
  live home = menu.words[coin.to]

  <Pressable
    target={:coin(coin.swap())}
    class="coin"
    transform="translate({coin.center.text()})"
    aria-label="Restore {@home.text()}"
  >
    <circle class="reach" r="26"/>
    <g class="metal">
      <circle r="18"/>
      <text y="6">"+{coin.tips}"</text>
    </g>
  </Pressable>
}

// SVG has no buttons, so this makes a group act as one.
view Pressable(target: Target, children: view(), ...g) {
  <g
    role="button"
    tabindex="0"
    aria-disabled={not play.can_move}
    on.click={
      // The next coin may land where the last one was, and a double click mustn't take both.
      if target is :plate(_) or event.click_count < 2 { picking.press(target) }
    }
    on.keydown.enter={picking.press(target)}
    on.keydown.space.prevent={picking.press(target)}
    on.pointerenter={picking.point_at(target)}
    on.pointerleave={picking.point_at(none)}
    on.focus={picking.point_at(target)}
    on.blur={picking.point_at(none)}
    ...
  >
    children()
  </g>
}

view Sound(now: Service, word: Int, plate: Plate) {
  live width = plate.sound_width

  <g
    class="sound {loop_color(now, word)}"
    class.restored={now.board.is_restored(word)}
    style.translate="{plate.seam().x}px {plate.seam().y}px"
    aria-hidden="true"
  >
    <rect x={-@width - 7.0} y="-17" width={@width + 9.0} height="34" rx="8"/>
    <text x={-@width} y="8" textLength={@width} lengthAdjust="spacingAndGlyphs">
      {plate.word.sound}
    </text>
  </g>
}
