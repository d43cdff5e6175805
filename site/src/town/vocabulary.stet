// Every word that a listener might put in a gap. It's the same whatever has been said or covered.
import ../rules/heard { Gap, Grammar }
import ./topics { Person, Theme, Topic }

pub data Term {
  text: Text,
  spelling: Text,
  grammar: Grammar,
  syllables: Int,
  topic: Topic,
  scandal: Scandal,
}

pub type Scandal = Int where 2 <= it <= 4

pub fn Term.fits(self, gap: Gap) -> Bool { @grammar == gap.grammar and @syllables == gap.syllables }

pub const vocabulary: List<Term> = list_terms()

fn list_terms() -> List<Term> {
  var terms = Person.all.map(person => read_term("{person.spelling}!", :name, :person(person)))
  for theme in Theme.all {
    for grammar in Grammar.all {
      for entry in entries(grammar, theme).words() {
        terms.push(read_term(entry, grammar, :theme(theme)))
      }
    }
  }

  terms
}

fn read_term(entry: Str, grammar: Grammar, topic: Topic) -> Term {
  spelling = entry.replace("!", "")
  Term {
    text: spelling.replace("-", ""),
    syllables: spelling.split('-').list().size,
    spelling,
    grammar,
    topic,
    scandal: if entry.ends_with("!!") { 4 } else if entry.ends_with("!") { 3 } else { 2 },
  }
}

// Hyphens part the syllables, and each "!" makes a word more scandalous. A `past` has to follow
// both "I" and "I have", and a `noun` or a `place` both "the" and "one".
table entries(grammar: Grammar, theme: Theme) -> Str {
  :noun           | :romance => "bride!! fling! frock cor-set!! gar-ter! lov-er! mis-tress! neg-li-gee!! gig-o-lo! val-en-tine"
  :noun           | :crime   => "corpse!! gun! bomb! hos-tage!! crow-bar! dag-ger! pis-tol ac-com-plice! tor-pe-do!! re-volv-er!"
  :noun           | :money   => "bribe!! yacht! safe! kick-back!! for-tune! ran-som! jack-pot ti-ar-a! lim-ou-sine!! chan-de-lier!"
  :noun           | :occult  => "skull!! ghost! toad! goat broom-stick!! caul-dron! were-wolf! pol-ter-geist!! skel-e-ton! pen-ta-gram!"
  :plural         | :romance => "thighs!! wives! lips! bloom-ers!! hus-bands! stock-ings! pet-ti-coats! ad-mir-ers! un-der-pants!!"
  :plural         | :crime   => "thugs!! knives! spies! bod-ies!! hand-cuffs! con-victs! ex-plo-sives!! al-i-bis! as-sas-sins!"
  :plural         | :money   => "debts! bribes!! pearls! in-gots!! ru-bies! tax-es race-hors-es!! em-er-alds! div-i-dends"
  :plural         | :occult  => "bones!! bats! newts! de-mons!! en-trails! gob-lins! ten-ta-cles!! ef-fi-gies! am-u-lets"
  :place          | :romance => "bath!! barn! bou-doir!! hay-loft! sau-na! bed-cham-ber!! ga-ze-bo! shrub-ber-y!"
  :place          | :crime   => "morgue!! jail! hide-out!! pris-on! gal-lows! un-der-world!! ar-se-nal!"
  :place          | :money   => "vault!! bank! pawn-shop!! race-track! pent-house! ca-si-no!! treas-ur-y!"
  :place          | :occult  => "crypt!! tomb! grave-yard!! dun-geon! a-byss! af-ter-life!! cat-a-comb!"
  :verb           | :romance => "kiss!! woo! se-duce!! un-dress! tick-le ser-e-nade! un-but-ton!!"
  :verb           | :crime   => "rob! stab!! smug-gle! poi-son!! sab-o-tage!! dy-na-mite!"
  :verb           | :money   => "pawn! bribe!! laun-der!! auc-tion! em-bez-zle!! coun-ter-feit!"
  :verb           | :occult  => "curse!! haunt! sum-mon! ex-hume!! sac-ri-fice!! hyp-no-tize!"
  :past           | :romance => "kissed!! wooed! squeezed! se-duced!! mar-ried! un-dressed! un-but-toned!! tan-ta-lized!"
  :past           | :crime   => "robbed! shot!! drowned! poi-soned!! kid-napped! bur-ied! sab-o-taged!! ab-duct-ed!"
  :past           | :money   => "pawned!! bribed! sold! mort-gaged!! swin-dled! in-sured! em-bez-zled!! de-fraud-ed!"
  :past           | :occult  => "cursed!! hexed! be-witched! ex-humed!! sum-moned! sac-ri-ficed!! mum-mi-fied!"
  :ing            | :romance => "smooch-ing!! flirt-ing! swoon-ing! ca-noo-dling!! e-lop-ing! un-dress-ing!"
  :ing            | :crime   => "loot-ing!! poach-ing! spy-ing! safe-crack-ing!! shop-lift-ing! boot-leg-ging!"
  :ing            | :money   => "bet-ting! cheat-ing!! hoard-ing! em-bez-zling!! laun-der-ing!"
  :ing            | :occult  => "chant-ing! howl-ing!! fly-ing! shape-shift-ing!! con-jur-ing! hov-er-ing!"
  :adj            | :romance => "nude!! flushed! na-ked!! frisk-y! love-sick! am-o-rous!! un-faith-ful!"
  :adj            | :crime   => "dead!! armed! guilt-y! dead-ly!! blood-stained! mur-der-ous!! il-le-gal!"
  :adj            | :money   => "rich! broke!! bank-rupt!! cor-rupt! un-taxed! fraud-u-lent!! o-ver-drawn!"
  :adj            | :occult  => "doomed! damned!! un-dead!! haunt-ed! pos-sessed! de-mon-ic!! im-mor-tal!"
  :adverb         | :romance => "lewd-ly!! hot-ly! lust-ful-ly!! sau-ci-ly!"
  :adverb         | :crime   => "sly-ly! rough-ly!! bru-tal-ly!! fur-tive-ly!"
  :adverb         | :money   => "cheap-ly! false-ly!! greed-i-ly!! cor-rupt-ly!"
  :adverb         | :occult  => "back-wards!! weird-ly! fiend-ish-ly!! ee-ri-ly!"
  :name or :small | _        => ""
}
