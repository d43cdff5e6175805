// Some ways to play a night or a week, for other tests to share.
import random { Rng }
import ../rules/heard { Heard }
import ../rules/words { Word }
import ../town/topics { Person }
import ./broadcast { Broadcast, Output }
import ./saved_night { SavedNight }
import ./season { Season }

// What a careful player covers: the secrets, and what gives them away.
pub fn is_dangerous(word: Word) -> Bool { word.stake is :secret(_) | :giveaway }

pub fn next_show(season: Season, apology: Person? = none) -> Broadcast {
  season.next_broadcast(apology: apology) else panic("the week is over")
}

// Plays the next night at once. `covers` is asked about each word, with its position in the night.
pub fn play_night(edit season: Season, apology: Person?, covers: fn(Int, Word) -> Bool) {
  var show = next_show(season, apology: apology)
  show.play_through(covers)
  season.record(show)
}

pub fn play_week(covers: fn(Word) -> Bool, nights: Int = 5) -> Season {
  var season = Season()
  for _ in 0..nights { play_night(edit season, none, (_, word) => covers(word)) }
  season
}

pub fn idle_week(nights: Int = 5) -> Season { play_week(_ => false, nights: nights) }
pub fn frantic_week(nights: Int = 5) -> Season { play_week(_ => true, nights: nights) }
pub fn careful_week(nights: Int = 5) -> Season { play_week(is_dangerous, nights: nights) }
pub fn literal_week() -> Season { play_week(word => word.stake is :secret(_)) }

// A careful night for each of these apologies.
pub fn careful_nights(apologies: [Person?]) -> Season {
  var season = Season()
  for apology in apologies {
    play_night(edit season, apology, (_, word) => is_dangerous(word))
  }

  season
}

// Places in "Radio Muttering apologizes to Gus, who is perfectly blameless."
pub const apology_name = 4
pub const apology_adjective = 8
pub const words_in_apology = 9

// The season after one more careful night, with these words of its apology covered too.
pub fn spoil_apology(take season: Season, person: Person, words: [Str]) -> Season {
  play_night(
    edit season,
    person,
    (position, word) => is_dangerous(word)
      or (position < words_in_apology and words.has(word.text)),
  )
  season
}

// A night with no apology for each of these lists of bleeps.
pub fn nights_of(bleeps: [List<Int>]) -> List<SavedNight> {
  bleeps.map(positions => SavedNight { bleeps: positions })
}

// Anyone who may have an apology tonight, or sometimes nobody.
pub fn draw_apology(season: Season, edit rng: Rng) -> Person? {
  offered = Person.all.filter(person => season.standings.can_apologize_to(person))
  copy offered.get(rng.below(offered.size + 1))
}

// The season as a night left it, and what the radio played that night.
pub data DrawnNight { season: Season, radio: List<Output> }

// Plays a week with drawn apologies, in which each word has its own chance of being covered.
pub fn draw_week(seed: Int, percent_covered: fn(Word) -> Int) -> List<DrawnNight> {
  var rng = random.new(seed), season = Season(), nights = List<DrawnNight>()
  for _ in 0..5 {
    var show = next_show(season, apology: draw_apology(season, edit rng)), radio = List<Output>()

    // Broadcast.play_through would throw away what the radio plays.
    while not show.is_over() {
      for position, cue in copy show.reel.cues {
        radio.extend(show.advance(cue.spoken_at - show.reel.now, false))
        if rng.below(100) < percent_covered(cue.word) { show.toggle(position) }
      }

      radio.extend(show.advance(show.reel.ends_at - show.reel.now, false))
    }

    season.record(show)
    nights.push(DrawnNight { season, radio })
  }

  nights
}

// These are small, so that generated moves land on a tape, or a little way off it.
pub type Position = Int where -20 <= it <= 255
pub type Move = wait(u16) | hold(u16) | tap | click(Position)

pub fn make_move(edit show: Broadcast, move: Move) -> List<Output> {
  match move {
    :wait(time) => return show.advance(time, false)
    :hold(time) => return show.advance(time, true)
    :tap => show.press()
    :click(position) => show.toggle(position)
  }

  []
}

// Plays a show to its end as a person might, and returns each move with what the radio played.
pub fn play_live(edit show: Broadcast, edit rng: Rng) -> List<(Move, List<Output>)> {
  // On some nights the player is frantic, and on others hardly stirs.
  calm = [8, 20, 150][rng.below(3)]
  var history = List<(Move, List<Output>)>()
  while not show.is_over() {
    move = draw_move(show, calm, edit rng)
    history.push((move, make_move(edit show, move)))
  }

  history
}

// Plays the next night live, and returns what the radio played.
pub fn play_night_live(edit season: Season, apology: Person?, edit rng: Rng) -> List<Output> {
  var show = next_show(season, apology: apology)
  history = play_live(edit show, edit rng)
  season.record(show)
  history.flat_map(((_, outputs)) => outputs)
}

fn draw_move(show: Broadcast, calm: Int, edit rng: Rng) -> Move {
  match rng.below(calm) {
    0 => :tap
    1 => :hold(u16(rng.below(1500)))

    // This may be too early or too late, or land on a word with no box.
    2 | 3 => :click(show.reel.spoken_count() + 2 - rng.below(22))

    // A change of mind about the last covered word.
    4 => :click(
      List.filled_by(show.reel.cues.size, i => Int(i)).last_where(i => show.reel.covered.has(i))
        else 0
    )
    else => :wait(u16(rng.below(1000)))
  }
}

// The words of the interview, as someone at a radio heard them.
pub fn heard_from_studio(radio: [Output]) -> List<Heard> {
  radio.filter_map(output => if output is :speech(:studio(_), heard) { some(heard) } else { none })
}
