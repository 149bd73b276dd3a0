// Who wears the red bow tie, and what the two waiters are then called.
import ./service { Service, Waiter }

pub type Opponent = spooner | friend

pub table waiter_name(opponent: Opponent, waiter: Waiter) -> Str {
  :spooner | :you   => "You"
  :spooner | :rival => "Spooner"
  :friend  | :you   => "Blue"
  :friend  | :rival => "Red"
}

// Lists the waiters whose swaps are made by a person.
pub fn Opponent.people(self) -> List<Waiter> {
  if self == :spooner { [:you] } else { [:you, :rival] }
}

pub fn verdict(opponent: Opponent, end: Service) -> Text {
  winner = end.leader() else return "It's a draw, {end.tips(:you)} all"
  name = waiter_name(opponent, winner)
  verb = if (opponent, winner) is (:spooner, :you) { "win" } else { "wins" }
  "{name} {verb}, {end.tips(winner)} to {end.tips(winner.other())}"
}
