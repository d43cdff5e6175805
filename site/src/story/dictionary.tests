// No ending tells a noun, a place, a plain verb and an adjective apart, so this lists them a second
// time, in just the senses that the game uses. Before adding a word, try it in its list's sentence.
import ../rules/heard { Grammar }

// “I’ve got the …”
const nouns = """
  accomplice anvil banjo bell bicycle blanket bomb book bribe bride broomstick cauldron chain
  chandelier clapper corpse corset crowbar cushion dagger ferry fling fortune frock garter ghost
  gigolo goat gun haircut hat hostage jackpot job kickback limousine lover mistress negligee oven
  pentagram pistol poltergeist postbag ransom revolver safe skeleton skull teapot tiara toad
  torpedo toupee trifle valentine werewolf wheelbarrow yacht
  """

// “Someone could go to the …”
const places = """
  abyss afterlife arsenal bank barn basement bath bedchamber boudoir casino catacomb crypt dungeon
  gallows gazebo graveyard harbor hayloft hideout jail jetty kitchen library lighthouse morgue
  pawnshop penthouse prison racetrack sauna shrubbery stables stacks tomb tower treasury
  underworld vault
  """

// “I can … them.”
const verbs = """
  auction bribe counterfeit curse dust dynamite embezzle exhume guard haunt hypnotize kiss knead
  launder open pawn poison rob sabotage sacrifice seduce serenade smuggle stab summon tickle
  unbutton undress whack woo
  """

// “They look so …”
const adjectives = """
  amorous anxious armed bankrupt blameless bloodstained broke clean corrupt damned dead deadly
  demonic doomed flushed fragrant fraudulent frisky guilty haunted hot illegal immortal kind loud
  lovesick low loyal murderous naked nude overdrawn peaceful possessed rare rich scorched secret
  shadowy undead unfaithful untaxed warm wobbly worried
  """

table listed_as(grammar: Grammar) -> Str {
  :noun  => nouns
  :place => places
  :verb  => verbs
  :adj   => adjectives
  else   => ""
}

pub fn look_up(word: Str) -> List<Grammar> {
  Grammar.all.filter(grammar => listed_as(grammar).words().list().any(entry => entry == word))
}
