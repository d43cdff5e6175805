import random
import ../rules/heard { transcript }
import ../rules/words { parse_line }
import ../story/monday { monday }
import ../story/tuesday { tuesday }
import ../story/week { episodes }
import ../town/topics { Theme }
import ./players { Move, heard_from_studio, make_move, play_live }

fn played(episode: Episode, covered: [Str]) -> Broadcast {
  var show = Broadcast(episode, Town())
  show.play_through((_, word) => covered.has(word.text))
  show
}

fn questions(show: Broadcast) -> List<Text> {
  show.stories.filter(story => story.speaker == :desmond).map(story => transcript(air(story.said)))
}

test "with no calls, the host asks his own questions" {
  expect questions(played(monday, [])) == [
    "Good evening! Our bell has vanished. Gus, what did you see?",
    "And did you speak to this shadowy figure?",
    "Have you a message for our anxious listeners?",
    "That’s all we have time for. Sleep well, Much Muttering!",
  ]
}

test "different bleeps bring different callers, and so different questions" {
  expect questions(played(monday, ["tower"]))[1]
    == "Sgt Hobb heard “hideout”. Are you known to the police, Gus?"
  expect questions(played(monday, ["baking"]))[1]
    == "Nan Crake heard “howling”. Do you dabble in the black arts, Gus?"
}

test "the host doesn't follow the same caller twice" {
  asked = questions(played(monday, ["baking", "worried"]))
  expect asked[1].starts_with("Nan Crake heard")
  expect asked[2].contains(" heard ") and not asked[2].starts_with("Nan Crake")
}

test "the next night opens with the last caller's word, which can be bleeped too" {
  var show = Broadcast(tuesday, played(monday, ["buns"]).town)
  expect show.lines[0].words.last()?.text == "thugs"
  show.play_through((_, word) => word.text == "thugs")
  expect questions(show)[0] == "All day the town has talked of one word, “█”."
}

test "the town does just the same, whichever words were under the bleeps" {
  var other = copy monday
  for edit part in other.parts {
    part.answer = part.answer.map(line => line.replace("Til-ly", "Ot-to").replace("buns", "hams"))
  }

  other.money.retort = other.money.retort.replace("Til-ly", "Ot-to")
  one = played(monday, ["Tilly", "buns"])
  covered = one.said_so_far().map(said => said.is_covered)
  var another = Broadcast(other, Town())
  another.play_through((position, _) => covered[position])

  expect one.said_so_far() != another.said_so_far()
  expect one.town == another.town
  expect one.stories.map(story => story.versions) == another.stories.map(story => story.versions)
}

test "whatever the player does, the radio plays what the transcript says" (
  night: u8,
  moves: List<Move>,
) {
  var show = Broadcast(episodes[night % 5], Town()), outputs = List<Output>()
  for move in moves { outputs.extend(make_move(edit show, move)) }
  expect heard_from_studio(outputs) == air(show.said_so_far())
}

test "whoever rings in, the guest gives every planned answer, once and in order" (seed: u32) {
  episode = episodes[seed % 5]
  var rng = random.new(seed), show = Broadcast(episode, Town())
  _ = play_live(edit show, edit rng)

  retorts = Theme.all.map(theme => parse_line(episode.detour(theme).retort))
  answers = show.stories
    .filter(story => story.speaker == episode.guest)
    .map(story => story.said.map(said => said.word))
    .filter(words => not retorts.has(words))
  expect answers == episode.parts.flat_map(part => part.answer).map(line => parse_line(line))
}

test "each caller rings, and then says their opener and their whole rumor in their own voice" (
  seed: u32,
) {
  var rng = random.new(seed), show = Broadcast(episodes[seed % 5], Town())
  var calls = List<List<(Listener, Heard)>>()
  for output in play_live(edit show, edit rng).flat_map(((_, outputs)) => outputs) {
    if output is :ring { calls.push([]) }
    if output is :speech(:phone(caller), heard) { calls[calls.size - 1].push((caller, heard)) }
  }

  expect calls.size == show.town.calls.size
  for i, rumor in show.town.calls {
    opener = schedule([rumor], i / 2)[0].opener
    expect transcript(calls[i].map(((_, heard)) => heard)) == "{opener} {rumor.text()}"
    expect calls[i].all(((caller, _)) => caller == rumor.teller)
  }
}
