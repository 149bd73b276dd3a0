// The two waiters' tips, the swaps that are left, and the loops on the board.
import ./dining_room { loop_color }
import ./opponent { waiter_name }
import ./play
import ./service { Service, Waiter }

pub view Scoreboard(now: Service, supply: Int) {
  <section class="scoreboard" aria-label="Score">
    <WaiterCard now={now} waiter={:you}/>
    <WaiterCard now={now} waiter={:rival}/>
    <div class="supply">
      <span class="swaps-left">"{now.swaps_left.with_noun("swap", "swaps")} left"</span>
      for n in 0..supply { <i class="ticket" class.spent={n >= now.swaps_left}></i> }
    </div>
  </section>
}

view WaiterCard(now: Service, waiter: Waiter) {
  <div class="waiter by-{waiter.name}" class.on-duty={now.turn == waiter and not now.is_over()}>
    <Portrait waiter={waiter}/>
    <div>
      <div class="name">{waiter_name(play.opponent, waiter)}</div>
      <div class="tips">
        <b key={now.tips(waiter)}>"{now.tips(waiter)}"</b>
        if now.tips(waiter) == 1 { " tip" } else { " tips" }
      </div>
    </div>
  </div>
}

view Portrait(waiter: Waiter) {
  <svg class="portrait" viewBox="0 0 60 60" aria-hidden="true">
    <path fill="#1d1a1c" d="M 6 60 Q 8 44 30 43 Q 52 44 54 60 Z"/>
    <path fill="white" d="M 22 44 H 38 L 30 62 Z"/>
    <path class="bow-tie" d="M 23 45 L 37 52 V 45 L 23 52 Z"/>
    if waiter == :you {
      <ellipse fill="#c98f66" cx="30" cy="28" rx="14" ry="16"/>
      <path fill="#2a1c14" d="M 15 28 C 9 4 48 0 45 27 Q 40 22 38 16 Q 28 23 18 21 Z"/>
      <path class="features" d="M 24 27 v 1.5 M 36 27 v 1.5 M 25 35 q 5 5 10 0"/>
    } else {
      <path fill="#d8d4cc" d="M 13 30 Q 11 17 20 16 H 40 Q 49 17 47 30 Z"/>
      <ellipse fill="#f0c6a3" cx="30" cy="26" rx="14" ry="18"/>
      <path
        class="features"
        d="M 21 25 q 3 2.5 6 0 M 33 25 q 3 2.5 6 0 M 21 20 h 5 M 33 18 q 3 -3 6 0"
      />
      <path
        fill="#2a1c14"
        d="M 30 31 C 22 28 22 37 13 30 C 15 41 27 38 30 35 C 33 38 45 41 47 30 C 38 37 38 28 30 31"
      />
    }
  </svg>
}

pub view LoopList(now: Service) {
  <ul class="loops" aria-label="Loops">
    for words in now.board.loops() key words[0] {
      <li class={loop_color(now, words[0])}>
        for word in words { <i class="bead"></i> }
        <span>
          "{words.size} " if now.is_open(words) { "open" } else { "shut" }
        </span>
      </li>
    }
  </ul>
}
