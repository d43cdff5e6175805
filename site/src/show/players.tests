// Some ways to play the whole week, for other tests to share.
import random { Rng }
import ../rules/words { Word }
import ../town/topics { Person }
import ./broadcast { Broadcast, Output }
import ./saved_night { SavedNight }
import ./season { Season }

pub fn play_week(covers: fn(Word) -> Bool, nights: Int = 5) -> Season {
  var season = Season()
  for _ in 0..nights {
    var show = season.next_broadcast() else panic("the week is too short")
    show.play_through((_, word) => covers(word))
    season.record(show)
  }

  season
}

pub fn idle_week(nights: Int = 5) -> Season { play_week(_ => false, nights: nights) }
pub fn frantic_week(nights: Int = 5) -> Season { play_week(_ => true, nights: nights) }
pub fn literal_week() -> Season { play_week(word => word.stake is :secret(_)) }

pub fn careful_week(nights: Int = 5) -> Season {
  play_week(word => word.stake is :secret(_) | :giveaway, nights: nights)
}

// A night with no apology for each of these lists of bleeps.
pub fn nights_of(bleeps: [List<Int>]) -> List<SavedNight> {
  bleeps.map(positions => SavedNight { bleeps: positions })
}

// A careful night for each of these apologies.
pub fn careful_nights(apologies: [Person?]) -> Season {
  var season = Season()
  for apology in apologies {
    var show = season.next_broadcast(apology: apology) else panic("the week is too short")
    show.play_through((_, word) => word.stake is :secret(_) | :giveaway)
    season.record(show)
  }

  season
}

// The season after one more careful night, with these words of its apology covered too.
pub fn spoil_apology(take season: Season, person: Person, words: [Str]) -> Season {
  var show = season.next_broadcast(apology: person) else panic("the week is too short")
  length = show.lines[0].words.size
  show.play_through(
    (position, word) => word.stake is :secret(_) | :giveaway
      or (position < length and words.has(word.text))
  )
  season.record(show)
  season
}

// Anyone who may have an apology tonight, or sometimes nobody.
pub fn draw_apology(season: Season, edit rng: Rng) -> Person? {
  offered = Person.all.filter(person => season.standings.can_apologize_to(person))
  copy offered.get(rng.below(offered.size + 1))
}

pub type Move = wait(Size) | hold(Size) | tap | click(Int)

pub fn make_move(edit show: Broadcast, move: Move) -> List<Output> {
  match move {
    :wait(time) => return show.advance(time, false)
    :hold(time) => return show.advance(time, true)
    :tap => show.press()
    :click(position) => show.toggle(position)
  }

  []
}

// Plays a show to its end as a person might, and returns each move with what the radio played.
pub fn play_live(edit show: Broadcast, edit rng: Rng) -> List<(Move, List<Output>)> {
  // On some nights the player is frantic, and on others hardly stirs.
  calm = [8, 20, 150][rng.below(3)]
  var history = List<(Move, List<Output>)>()
  while not show.is_over() {
    move = draw_move(show, calm, edit rng)
    history.push((move, make_move(edit show, move)))
  }

  history
}

fn draw_move(show: Broadcast, calm: Int, edit rng: Rng) -> Move {
  match rng.below(calm) {
    0 => :tap
    1 => :hold(rng.below(1500))

    // This may be too early or too late, or land on a word with no box.
    2 | 3 => :click(show.reel.spoken_count() + 2 - rng.below(22))

    // A change of mind about the last covered word.
    4 => :click(
      List.filled_by(show.reel.cues.size, i => Int(i)).last_where(i => show.reel.covered.has(i))
        else 0
    )
    else => :wait(rng.below(1000))
  }
}
