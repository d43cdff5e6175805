// The things that people in Much Muttering can be suspicious about, and the words that put them in
// mind of each.

pub table Theme | scandal: Str     | cues: Str {
  romance       | "secret affairs" | "moonlight heart roses poems dear love warm lonely hugged tenderly sparks softy fragrant"
  crime         | "smuggling"      | "dark crates gloves locked police false culprit burglars gang smuggling justice vanished"
  money         | "embezzlement"   | "money pays paid penny fare fares fines banknotes charge business buys lends customer"
  occult        | "witchcraft"     | "midnight moon night fog candles cat ghost shadowy scorched howl unearthly whispering"
}

pub table Person | spelling: Str | job: Str       | cues: Str {
  tilly          | "Til-ly"      | "postwoman"    | "postbag parcels bicycle envelopes"
  gus            | "Gus"         | "baker"        | "buns loaves crumbs oven"
  otto           | "Ot-to"       | "ferryman"     | "ferry oars kippers"
  marigold       | "Mar-i-gold"  | "librarian"    | "library atlases"
  bess           | "Bess"        | "blacksmith"   | "anvil horseshoes"
  pemberton      | "Pem-ber-ton" | "mayor"        | "mayor chain speeches"
  desmond        | "Des-mond"    | "radio host"   | "listeners toupee"
  crispin        | "Cris-pin"    | "vicar"        | "vicar westerns"
  finch          | "Finch"       | "doctor"       | "nerves"
  maud           | "Maud"        | "landlady"     | "flask"
  barnaby        | "Bar-na-by"   | "undertaker"   | "trolley"
  winifred       | "Win-i-fred"  | "headmistress" | "readers"
}

pub fn Person.label(self) -> Text { @spelling.replace("-", "") }

pub type Topic = theme(Theme) | person(Person)

pub fn Topic.is_suggested_by(self, word: Str) -> Bool {
  cues = match self {
    :theme(theme) => theme.cues
    :person(person) => person.cues
  }

  " {cues} ".contains(" {word.lower_ascii()} ")
}

expect Topic.theme(:money).is_suggested_by("Money")
expect not Topic.theme(:romance).is_suggested_by("moon")
expect Topic.person(:tilly).is_suggested_by("postbag")
