// Lays out the arrows and their coins together, since an arrow may have to bend for its coin.
import ./arrows { Arrow, route, route_all }
import ./coins { Coin, Placer, can_both_be_pressed, needs_coin }
import ./floor_plan { FloorPlan }
import ./service { Service, Swap, is_legal }

pub data Layout { arrows: List<Arrow>, coins: List<Coin> }

spec fn takes(coin: Coin, swap: Swap) -> Bool {
  coin.swap() == swap or coin.swap() == Swap { a: swap.b, b: swap.a }
}

spec fn lies_on(coin: Coin, arrow: Arrow) -> Bool {
  (arrow.from, arrow.to) == (coin.from, coin.to)
    and any point in arrow.points { identical(point, coin.center) }
}

spec fn can_all_be_pressed(coins: [Coin]) -> Bool {
  every later in 0..coins.size {
    every earlier in 0..later {
      can_both_be_pressed(coins[earlier].center, coins[later].center)
    }
  }
}

pub fn lay_out(plan: FloorPlan, now: Service) -> Layout {
  // Every tip that can be taken has a coin that takes it.
  claim every swap: Swap {
    if is_legal(now, swap) and now.tips_for(swap) > 0 {
      any coin in result.coins { takes(coin, swap) }
    }
  }

  // Each coin sends a sound home, and lies on that sound's arrow.
  claim every coin in result.coins {
    is_legal(now, coin.swap()) and now.board.sounds[coin.from] == coin.to
  }

  claim every coin in result.coins {
    any arrow in result.arrows { lies_on(coin, arrow) }
  }

  // A press on one coin never takes another.
  claim can_all_be_pressed(result.coins)

  routed = route_all(plan, now)
  var arrows = routed.filter(arrow => not needs_coin(now, arrow)), placer = Placer(plan, routed)

  // The arrows with the least room choose first.
  queue = routed.filter(arrow => needs_coin(now, arrow)).sorted_by(arrow => placer.room_on(arrow))
  for at, planned in queue {
    invariant placer.coins.size == at
    invariant every i, coin in placer.coins {
      coin.from == queue[i].from and coin.to == queue[i].to
    }

    invariant every coin in placer.coins {
      any arrow in arrows { lies_on(coin, arrow) }
    }

    invariant can_all_be_pressed(placer.coins)

    // An arrow that has no room for its coin takes another bend.
    arrow = if placer.has_room(planned) {
      planned
    } else {
      route(plan, now, planned.from, routed, arc => placer.has_room(arc))
        else panic("no arc has room for a coin")
    }

    arrows.push(arrow)
    placer.place(now, arrow, queue[at + 1..])
  }

  Layout { arrows: arrows.sorted_by(arrow => arrow.from), coins: placer.coins }
}
