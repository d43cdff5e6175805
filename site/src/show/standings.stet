// The rumors that stand against each of the townspeople, and who is ruined by them.
import ../town/topics { Person, Theme }

// The claims write this figure out, so that a slip here breaks a proof.
pub const rumors_to_ruin = 6

// Each rumor is kept as its theme, oldest first.
pub type Standings { themes: Map<Person, List<Theme>> = Map() }

pub fn Standings.new() -> Standings {
  claim every person: Person { result.against(person) == 0 }

  Standings {}
}

pub fn Standings.against(self, person: Person) -> Int { @themes.get(person)?.size else 0 }

// Rumors are added only as a show ends, and those of the ruined are never withdrawn. So there's no
// list of the ruined to keep.
pub fn Standings.is_ruined(self, person: Person) -> Bool {
  claim result == (@against(person) >= 6)

  @against(person) >= rumors_to_ruin
}

pub fn Standings.add(edit self, person: Person, themes: [Theme]) {
  claim every other: Person {
    @against(other) == (old self).against(other) + if other == person { themes.size } else { 0 }
  }

  @themes.get_or_insert(person, []).extend(themes)
}

pub fn Standings.can_apologize_to(self, person: Person) -> Bool {
  claim result == (1 <= @against(person) <= 5)

  @against(person) > 0 and not @is_ruined(person)
}

pub fn Standings.withdraw(edit self, person: Person) {
  require @can_apologize_to(person)
  claim every other: Person {
    @against(other) == if other == person { 0 } else { (old self).against(other) }
  }

  _ = @themes.swap_remove(person)
}

pub data Reputation { key person: Person, rumors: Int, theme: Theme, is_ruined: Bool }

// Everyone with a rumor standing, the worst off first, with the commonest theme.
pub fn Standings.reputations(self) -> List<Reputation> {
  claim every person: Person {
    (@against(person) > 0) == any it in result { it.person == person }
  }

  claim every it in result {
    it.rumors == @against(it.person) and it.is_ruined == @is_ruined(it.person)
  }

  claim every i in 1..result.size { result[i - 1].rumors >= result[i].rumors }

  var found = List<Reputation>()
  for person in Person.all {
    themes = @themes.get(person) else continue
    theme = themes.max_by(one => themes.count(other => other == one)) else continue
    found.push(Reputation { person, rumors: themes.size, theme, is_ruined: @is_ruined(person) })
  }

  found.sorted_by(reputation => -reputation.rumors)
}
