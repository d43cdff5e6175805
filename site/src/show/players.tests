// Some ways to play the whole week, for other tests to share.
import ../rules/words { Word }
import ./season { Season }

pub fn play_week(covers: fn(Word) -> Bool) -> Season {
  var season = Season()
  loop {
    var show = season.next_broadcast() else return season
    show.play_through((_, word) => covers(word))
    season.record(show)
  }
}

pub fn idle_week() -> Season { play_week(_ => false) }
pub fn frantic_week() -> Season { play_week(_ => true) }
pub fn literal_week() -> Season { play_week(word => word.stake is :secret(_)) }
pub fn careful_week() -> Season { play_week(word => word.stake is :secret(_) | :giveaway) }
