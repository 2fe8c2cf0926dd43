// The orchestra. A score asks for instruments, but it's people who are called and who wait, and
// one person may play two. Every table here is in score order.
//
// The soloist's chair is filled by the program, so the tables have no names for it.
import json { Json }
import ./program { Soloist }

pub table Section  | listed_title: Str?       | short: Str {
  flutes           | "Flutes"                 | "Fl"
  oboes            | "Oboes"                  | "Ob"
  clarinets        | "Clarinets"              | "Cl"
  bassoons         | "Bassoons"               | "Bsn"
  horns            | "Horns"                  | "Hn"
  trumpets         | "Trumpets"               | "Tpt"
  trombones        | "Trombones"              | "Tbn"
  percussion       | "Timpani and percussion" | "Perc"
  harp_and_celesta | "Harp and celesta"       | "H/C"
  soloist          | none                     | "Solo"
  first_violins    | "First violins"          | "Vln I"
  second_violins   | "Second violins"         | "Vln II"
  violas           | "Violas"                 | "Vla"
  cellos           | "Cellos"                 | "Vc"
  basses           | "Basses"                 | "Db"
}

pub table Instrument | listed_title: Str? | section: Section {
  flute_1            | "Flute 1"          | :flutes
  flute_2            | "Flute 2"          | :flutes
  piccolo            | "Piccolo"          | :flutes
  oboe_1             | "Oboe 1"           | :oboes
  oboe_2             | "Oboe 2"           | :oboes
  english_horn       | "English horn"     | :oboes
  clarinet_1         | "Clarinet 1"       | :clarinets
  clarinet_2         | "Clarinet 2"       | :clarinets
  bassoon_1          | "Bassoon 1"        | :bassoons
  bassoon_2          | "Bassoon 2"        | :bassoons
  contrabassoon      | "Contrabassoon"    | :bassoons
  horn_1             | "Horn 1"           | :horns
  horn_2             | "Horn 2"           | :horns
  horn_3             | "Horn 3"           | :horns
  horn_4             | "Horn 4"           | :horns
  trumpet_1          | "Trumpet 1"        | :trumpets
  trumpet_2          | "Trumpet 2"        | :trumpets
  trombone_1         | "Trombone 1"       | :trombones
  trombone_2         | "Trombone 2"       | :trombones
  bass_trombone      | "Bass trombone"    | :trombones
  timpani            | "Timpani"          | :percussion
  percussion         | "Percussion"       | :percussion
  harp               | "Harp"             | :harp_and_celesta
  celesta            | "Celesta"          | :harp_and_celesta
  soloist            | none               | :soloist
  violin_1           | "Violin I"         | :first_violins
  violin_2           | "Violin II"        | :second_violins
  viola              | "Viola"            | :violas
  cello              | "Cello"            | :cellos
  bass               | "Double bass"      | :basses
}

pub Instrument is Json

pub table Player | listed_name: Str? | instrument: Instrument | doubles: Instrument? {
  amara          | "Amara Okafor"    | :flute_1               | none
  jun            | "Jun Takeda"      | :flute_2               | :piccolo
  elise          | "Élise Marchand"  | :oboe_1                | none
  tomas          | "Tomás Herrera"   | :oboe_2                | :english_horn
  noor           | "Noor Haddad"     | :clarinet_1            | none
  felix          | "Felix Brandt"    | :clarinet_2            | none
  greta          | "Greta Lindqvist" | :bassoon_1             | none
  owen           | "Owen Pryce"      | :bassoon_2             | none
  dmitri         | "Dmitri Volkov"   | :contrabassoon         | none
  hanna          | "Hanna Weiss"     | :horn_1                | none
  callum         | "Callum Reid"     | :horn_2                | none
  priya          | "Priya Nair"      | :horn_3                | none
  mateo          | "Mateo Rossi"     | :horn_4                | none
  louis          | "Louis Baptiste"  | :trumpet_1             | none
  sofia          | "Sofia Petrova"   | :trumpet_2             | none
  ingrid         | "Ingrid Solheim"  | :trombone_1            | none
  marcus         | "Marcus Bell"     | :trombone_2            | none
  tevita         | "Tevita Fonua"    | :bass_trombone         | none
  ruth           | "Ruth Adler"      | :timpani               | none
  kofi           | "Kofi Mensah"     | :percussion            | none
  niamh          | "Niamh Doyle"     | :harp                  | none
  wen            | "Wen Zhao"        | :celesta               | none
  soloist        | none              | :soloist               | none
  anneke         | "Anneke de Vries" | :violin_1              | none
  daniel         | "Daniel Cho"      | :violin_1              | none
  lucia          | "Lucía Ferrer"    | :violin_1              | none
  isaac          | "Isaac Levin"     | :violin_1              | none
  yuki           | "Yuki Mori"       | :violin_1              | none
  pavel          | "Pavel Novák"     | :violin_1              | none
  clara          | "Clara Whitfield" | :violin_2              | none
  emre           | "Emre Aydin"      | :violin_2              | none
  zofia          | "Zofia Kowal"     | :violin_2              | none
  ravi           | "Ravi Menon"      | :violin_2              | none
  beatriz        | "Beatriz Costa"   | :violin_2              | none
  helen          | "Helen Marsh"     | :viola                 | none
  andrei         | "Andrei Popescu"  | :viola                 | none
  leila          | "Leila Farsi"     | :viola                 | none
  jonas          | "Jonas Berg"      | :viola                 | none
  thandi         | "Thandi Nkosi"    | :cello                 | none
  hugo           | "Hugo Lefèvre"    | :cello                 | none
  minji          | "Minji Park"      | :cello                 | none
  walter         | "Walter Quinn"    | :bass                  | none
  ines           | "Inês Duarte"     | :bass                  | none
}

pub fn Section.title(self, soloist: Soloist) -> Text { @listed_title else soloist.chair() }
pub fn Instrument.title(self, soloist: Soloist) -> Text { @listed_title else soloist.chair() }
pub fn Player.full_name(self, soloist: Soloist) -> Text { @listed_name else soloist.name }

// Such as "Flute 2 / Piccolo".
pub fn Player.chair(self, soloist: Soloist) -> Text {
  first = @instrument.title(soloist)
  if @doubles is some(second) { "{first} / {second.title(soloist)}" } else { first }
}

fn Section.is_strings(self) -> Bool { Int(self) >= Int(Section.first_violins) }

pub fn Section.instruments(self) -> List<Instrument> {
  Instrument.all.filter(instrument => instrument.section == self)
}

pub fn Section.players(self) -> List<Player> {
  Player.all.filter(player => player.instrument.section == self)
}

// Lists each section's names, in score order. If every section of the strings is whole, they're all
// just "Strings".
pub fn list_by_section(is_whole: fn(Section) -> Bool, names_in: fn(Section) -> List<Text>) -> Text {
  has_all_strings = Section.all.all(it => not it.is_strings() or is_whole(it))
  var names = Section.all.filter(it => not (has_all_strings and it.is_strings())).flat_map(names_in)
  if has_all_strings { names.push("Strings") }
  names.join(", ")
}

expect Section.all.flat_map(section => section.players()) == Player.all
expect Section.all.flat_map(section => section.instruments()) == Instrument.all
