// The nights that have been won against Spooner, which the browser remembers.
import json { Json }
import storage
import ./week { Night }

// A star is for a win with no hints and nothing taken back.
pub type Mark = won | starred

data Record { won: List<Night> = [], starred: List<Night> = [] }
Record is Json

live record = storage.slot("week", Record {})

pub fn mark_for(night: Night) -> Mark? {
  if @record.value.starred.has(night) { return :starred }
  if @record.value.won.has(night) { :won } else { none }
}

pub fn first_night_to_win() -> Night {
  Night.all.first_where(night => mark_for(night) is none) else :monday
}

pub fn note_win(night: Night, had_help: Bool) {
  @record.change(it => {
    if not it.won.has(night) { it.won.push(night) }
    if not had_help and not it.starred.has(night) { it.starred.push(night) }
  })
}
