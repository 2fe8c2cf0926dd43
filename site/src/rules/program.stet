// The concert's program: each movement, its rehearsal minutes for the week, and who it needs.
import json { Json }
import ./roster { Part, Player }

pub table Work | composer: Str | title: Str              | is_concerto: Bool {
  serenade     | "Strauss"     | "Serenade for 13 Winds" | false
  mother_goose | "Ravel"       | "Mother Goose Suite"    | false
  concerto     | "Beethoven"   | "Violin Concerto"       | true
  symphony     | "Brahms"      | "Symphony No. 1"        | false
}

pub table Movement | work: Work    | title: Str                 | minutes: Int {
  strauss          | :serenade     | "Andante"                  | 45
  ravel_1          | :mother_goose | "I. Pavane"                | 15
  ravel_2          | :mother_goose | "II. Tom Thumb"            | 25
  ravel_3          | :mother_goose | "III. Laideronnette"       | 45
  ravel_4          | :mother_goose | "IV. Beauty and the Beast" | 30
  ravel_5          | :mother_goose | "V. The Fairy Garden"      | 35
  beethoven_1      | :concerto     | "I. Allegro ma non troppo" | 70
  beethoven_2      | :concerto     | "II. Larghetto"            | 30
  beethoven_3      | :concerto     | "III. Rondo"               | 45
  brahms_1         | :symphony     | "I. Un poco sostenuto"     | 70
  brahms_2         | :symphony     | "II. Andante sostenuto"    | 30
  brahms_3         | :symphony     | "III. Un poco allegretto"  | 25
  brahms_4         | :symphony     | "IV. Finale"               | 80
}

pub Movement is Json

const strings: List<Part> = [:violin_1, :violin_2, :viola, :cello, :bass]
const flutes: List<Part> = [:flute_1, :flute_2]
const oboes: List<Part> = [:oboe_1, :oboe_2]
const sextet: List<Part> = [:clarinet_1, :clarinet_2, :bassoon_1, :bassoon_2, :horn_1, :horn_2]
const winds: List<Part> = flutes + oboes + sextet
const extra_winds: List<Part> = [:contrabassoon, :horn_3, :horn_4]
const trumpets_and_drums: List<Part> = [:trumpet_1, :trumpet_2, :timpani]
const trombones: List<Part> = [:trombone_1, :trombone_2, :bass_trombone]
const colors: List<Part> = [:percussion, :harp, :celesta]

table scoring(movement: Movement) -> List<Part> {
  :strauss                     => winds + extra_winds
  :ravel_1                     => strings + flutes + [:oboe_1, :english_horn, :clarinet_1, :horn_1, :harp]
  :ravel_2                     => strings + winds + [:piccolo, :english_horn]
  :ravel_3                     => strings + winds + colors + [:piccolo, :english_horn]
  :ravel_4                     => strings + winds + [:piccolo, :contrabassoon, :percussion, :harp]
  :ravel_5                     => strings + winds + colors + [:english_horn, :timpani]
  :beethoven_1 or :beethoven_3 => strings + oboes + sextet + trumpets_and_drums + [:flute_1, :solo_violin]
  :beethoven_2                 => strings + sextet + [:solo_violin]
  :brahms_1                    => strings + winds + extra_winds + trumpets_and_drums
  :brahms_2                    => strings + winds + trumpets_and_drums + [:contrabassoon]
  :brahms_3                    => strings + winds + [:horn_3, :horn_4, :trumpet_1, :trumpet_2]
  :brahms_4                    => strings + winds + extra_winds + trumpets_and_drums + trombones
}

// A search for the best move reads these a million times, so they're put together only once.
const scorings = Movement.all.map(scoring)

pub fn Movement.needs(self, player: Player) -> Bool {
  // A person is needed if the score has either of their parts.
  claim result
    == (scoring(self).has(player.part)
      or (player.doubles is some(second) and scoring(self).has(second)))

  prove scorings[Int(self)] == scoring(self) by { cases self }
  scorings[Int(self)].any(part => player.part == part or player.doubles == part)
}

// Such as "Brahms IV. Finale".
pub fn Movement.full_title(self) -> Text { "{@work.composer} {@title}" }

pub fn Work.full_title(self) -> Text { "{@composer} {@title}" }
