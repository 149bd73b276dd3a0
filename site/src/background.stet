// The searches run in a worker so that the page stays lively, or here if a worker can't be had.
import worker
import ./game { Game }
import ./kitchen { Evening }
import ./review { Review }
import ./service { Service }
import ./solver { Advice }

pub fn advise(take position: Service) -> Advice? {
  await worker.run(() => solver.advise(position)) else solver.advise(position)
}

pub fn go_over(take played: Game) -> Review {
  await worker.run(() => review.go_over(played)) else review.go_over(played)
}

pub fn pot_luck(seed: Int) -> Evening {
  await worker.run(() => kitchen.pot_luck(seed)) else kitchen.pot_luck(seed)
}
