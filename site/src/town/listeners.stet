// The four people who never miss the show, and what each suspects before the week begins.
import ./topics { Person, Theme, Topic }

pub table Listener | label: Str    | about: Str            | obsession: Theme {
  pym              | "Mrs Pym"     | "Suspects romance"    | :romance
  hobb             | "Sgt Hobb"    | "Suspects crime"      | :crime
  farthing         | "Mr Farthing" | "Suspects fraud"      | :money
  crake            | "Nan Crake"   | "Suspects witchcraft" | :occult
}

// Nobody thinks of Tilly, unless something puts her in their head.
pub table first_suspicion(listener: Listener, topic: Topic) -> u8 {
  :pym      | :theme(:romance) => 7
  :hobb     | :theme(:crime)   => 7
  :farthing | :theme(:money)   => 7
  :crake    | :theme(:occult)  => 7
  :pym      | :person(:finch) or :person(:crispin) or :person(:marigold) => 5
  :hobb     | :person(:maud) or :person(:otto) or :person(:barnaby) => 5
  :farthing | :person(:finch) or :person(:desmond) or :person(:winifred) => 5
  :crake    | :person(:maud) or :person(:crispin) or :person(:barnaby) => 5
  _         | :person(:tilly)  => 1
  _         | _                => 2
}
