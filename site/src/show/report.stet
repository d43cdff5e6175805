// How a broadcast turned out. Unlike the listeners, this compares their guesses with what was said.
import ../rules/censor { Said }
import ../rules/words { Stake }
import ../story/episode { Episode }
import ../town/rumor { Rumor }
import ../town/topics { Person, Theme }
import ./broadcast { Broadcast, Story }
import ./standings { Reputation, Standings }

pub type Report {
  pub readonly episode: Episode,
  pub readonly stories: List<Story>,
  pub readonly calls: List<Rumor>,
  // The rumors that earlier nights had left standing.
  pub readonly before: Standings,
  pub readonly apology: Person?,
}
  // A version has one piece for each word of its line.
  claim every story in @stories {
    every version in story.versions { version.pieces.size == story.said.size }
  }

  // A secret lists each word that was said for it, so an exact guess always gives it away.
  claim every story in @stories {
    every said in story.said { @episode.lists(said.word) }
  }

pub fn Report.new(show: Broadcast, before: Standings) -> Report {
  require show.stories.all(story => story.said.all(said => show.episode.lists(said.word)))

  Report {
    episode: show.episode,
    stories: show.stories,
    calls: show.calls_so_far(),
    before,
    apology: show.apology,
  }
}

pub type Fate = kept | aired | guessed
pub type Verdict = safe | ruined | notorious | exposed

// A line with a bleep in it, and the version that the town settled on.
pub data Belief { speaker: Person, said: List<Said>, rumor: Rumor }

// A rumor sticks to those that it names, or else to whoever was speaking.
pub fn Belief.blamed(self) -> List<Person> {
  named = @rumor.people()
  if named.is_empty() { [@speaker] } else { named }
}

// Whether this version of a line has any of this secret's words in one of its gaps.
fn Report.uncovers(self, version: Rumor, line: [Said], secret: Int) -> Bool {
  for i, said in line {
    if not said.is_covered or said.word.stake != :secret(secret) { continue }
    if @episode.secrets[secret].words.has(version.pieces[i].text()) { return true }
  }

  false
}

// A call is one listener's version of one of tonight's lines.
fn Report.call_uncovers(self, call: Rumor, secret: Int) -> Bool {
  @stories.any(story => story.versions.has(call) and @uncovers(call, story.said, secret))
}

pub fn Report.beliefs(self) -> List<Belief> {
  @stories.filter_map(story => some(Belief {
    speaker: story.speaker,
    said: story.said,
    rumor: try story.versions.first(),
  }))
}

spec fn rumors_about(person: Person, beliefs: [Belief]) -> Int {
  beliefs.count(belief => belief.blamed().has(person))
}

fn themes_about(person: Person, beliefs: [Belief]) -> List<Theme> {
  claim result.size == rumors_about(person, beliefs)

  beliefs.filter(belief => belief.blamed().has(person)).map(belief => belief.rumor.teller.obsession)
}

// The rumors that stand when the show ends.
pub fn Report.after(self) -> Standings {
  claim every person: Person {
    result.against(person)
      == (if @apology == person { 0 } else { @before.against(person) })
        + rumors_about(person, @beliefs())
  }

  beliefs = @beliefs()
  var after = @before
  if @apology is some(person) { after.withdraw(person) }
  spec withdrawn = after
  for done, person in Person.all {
    invariant every other: Person {
      after.against(other)
        == withdrawn.against(other)
          + if Int(other) < done { rumors_about(other, beliefs) } else { 0 }
    }

    after.add(person, themes_about(person, beliefs))
  }

  after
}

// Those whom this night ruined, the worst off first.
pub fn Report.ruins(self) -> List<Reputation> {
  claim every person: Person {
    (@before.against(person) < 6 <= @after().against(person))
      == any ruin in result { ruin.person == person }
  }

  @after().reputations().filter(it => it.is_ruined and not @before.is_ruined(it.person))
}

pub fn Report.bleeps(self) -> Int {
  @stories.sum(story => story.said.count(said => said.is_covered))
}

pub fn Report.let_through(self, stake: Stake) -> Bool {
  @stories.any(story => story.said.any(said => said.word.stake == stake and not said.is_covered))
}

// This version of the story has one of the secret's words where the guest said one of them.
spec fn Report.has_in_place(self, version: Rumor, story: Story, secret: Int) -> Bool {
  any i, said in story.said {
    word = version.pieces[i].text()
    said.word.stake == :secret(secret)
      and (word == said.word.text or @episode.secrets[secret].words.has(word))
  }
}

pub fn Report.fate(self, secret: Int) -> Fate {
  require 0 <= secret < @episode.secrets.size
  claim (result == :aired) == any story in @stories {
    any said in story.said { said.word.stake == :secret(secret) and not said.is_covered }
  }

  // It's kept just if it didn't go out, and no version that has it was believed or phoned in.
  claim (result == :kept)
    == (result != :aired and every story in @stories {
      every rank, version in story.versions {
        if rank == 0 or @calls.has(version) { not @has_in_place(version, story, secret) }
      }
    })

  if @let_through(:secret(secret)) { return :aired }
  if @beliefs().any(belief => @uncovers(belief.rumor, belief.said, secret)) { return :guessed }
  if @calls.any(call => @call_uncovers(call, secret)) { :guessed } else { :kept }
}

pub fn Report.fates(self) -> List<Fate> {
  List.filled_by(@episode.secrets.size, secret => @fate(secret))
}

pub fn Report.verdict(self) -> Verdict {
  claim (result == :exposed) == any secret in 0..@episode.secrets.size { @fate(secret) != :kept }
  claim (result == :notorious) == (result != :exposed and @bleeps() > @episode.allowance)
  claim (result == :safe)
    == (result is not :exposed | :notorious and @after().against(@episode.guest) < 6)

  if @fates().any(fate => fate != :kept) { return :exposed }
  if @bleeps() > @episode.allowance { return :notorious }
  if @after().is_ruined(@episode.guest) { :ruined } else { :safe }
}

// "It was me" can't be covered, so any word of the rest is enough.
pub fn Report.has_confession(self) -> Bool { @let_through(:confession) }

// The lines in which a secret went out.
pub fn Report.slips(self) -> List<Story> {
  @stories.filter(
    story => story.said.any(said => said.word.stake is :secret(_) and not said.is_covered)
  )
}

// The calls in which a secret was guessed.
pub fn Report.lucky_calls(self) -> List<Rumor> {
  // The paper always has something to show for a secret that it calls guessed.
  claim every secret in 0..@episode.secrets.size {
    if @fate(secret) == :guessed {
      any story in @stories {
        any rank, version in story.versions {
          @has_in_place(version, story, secret) and (rank == 0 or result.has(version))
        }
      }
    }
  }

  secrets = List.filled_by(@episode.secrets.size, secret => Int(secret))
  @calls.filter(call => secrets.any(secret => @call_uncovers(call, secret)))
}
