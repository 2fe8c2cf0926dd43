// The program that the page starts with.
import json { Json }
import ./calendar { Session }
import ./program { Movement, MovementMinutes, Program, Soloist, Work }
import ./roster { Instrument }
import ./timetable { Part, PartMinutes }

const serenade = Work { id: 1, composer: "Strauss", title: "Serenade for 13 Winds" }
const mother_goose = Work { id: 2, composer: "Ravel", title: "Mother Goose Suite" }
const concerto = Work { id: 3, composer: "Beethoven", title: "Violin Concerto" }
const symphony = Work { id: 4, composer: "Brahms", title: "Symphony No. 1" }

pub table Sample | work: Work   | title: Str                 | minutes: MovementMinutes {
  strauss        | serenade     | "Andante"                  | 45
  ravel_1        | mother_goose | "I. Pavane"                | 15
  ravel_2        | mother_goose | "II. Tom Thumb"            | 25
  ravel_3        | mother_goose | "III. Laideronnette"       | 45
  ravel_4        | mother_goose | "IV. Beauty and the Beast" | 30
  ravel_5        | mother_goose | "V. The Fairy Garden"      | 35
  beethoven_1    | concerto     | "I. Allegro ma non troppo" | 70
  beethoven_2    | concerto     | "II. Larghetto"            | 30
  beethoven_3    | concerto     | "III. Rondo"               | 45
  brahms_1       | symphony     | "I. Un poco sostenuto"     | 70
  brahms_2       | symphony     | "II. Andante sostenuto"    | 30
  brahms_3       | symphony     | "III. Un poco allegretto"  | 25
  brahms_4       | symphony     | "IV. Finale"               | 80
}

// A week that was saved without a program has its movements by these names.
pub Sample is Json

const strings: List<Instrument> = [:violin_1, :violin_2, :viola, :cello, :bass]
const flutes: List<Instrument> = [:flute_1, :flute_2]
const oboes: List<Instrument> = [:oboe_1, :oboe_2]

const sextet: List<Instrument> = [
  :clarinet_1, :clarinet_2, :bassoon_1, :bassoon_2, :horn_1, :horn_2,
]

const winds: List<Instrument> = flutes + oboes + sextet
const extra_winds: List<Instrument> = [:contrabassoon, :horn_3, :horn_4]
const trumpets_and_drums: List<Instrument> = [:trumpet_1, :trumpet_2, :timpani]
const trombones: List<Instrument> = [:trombone_1, :trombone_2, :bass_trombone]
const colors: List<Instrument> = [:percussion, :harp, :celesta]

table scoring(movement: Sample) -> List<Instrument> {
  :strauss                     => winds + extra_winds
  :ravel_1                     => strings + flutes + [:oboe_1, :english_horn, :clarinet_1, :horn_1, :harp]
  :ravel_2                     => strings + winds + [:piccolo, :english_horn]
  :ravel_3                     => strings + winds + colors + [:piccolo, :english_horn]
  :ravel_4                     => strings + winds + [:piccolo, :contrabassoon, :percussion, :harp]
  :ravel_5                     => strings + winds + colors + [:english_horn, :timpani]
  :beethoven_1 or :beethoven_3 => strings + oboes + sextet + trumpets_and_drums + [:flute_1, :soloist]
  :beethoven_2                 => strings + sextet + [:soloist]
  :brahms_1                    => strings + winds + extra_winds + trumpets_and_drums
  :brahms_2                    => strings + winds + trumpets_and_drums + [:contrabassoon]
  :brahms_3                    => strings + winds + [:horn_3, :horn_4, :trumpet_1, :trumpet_2]
  :brahms_4                    => strings + winds + extra_winds + trumpets_and_drums + trombones
}

pub fn Sample.id(self) -> Int { Int(self) + 1 }

pub fn Sample.movement(self) -> Movement {
  Movement {
    id: @id(),
    work: @work,
    title: @title,
    minutes: @minutes,
    scoring: scoring(self).sorted_by(it => Int(it)),
  }
}

pub fn Sample.part(self, id: Int, minutes: PartMinutes, session: Session) -> Part {
  Part { id, movement: Frozen.of(@movement()), minutes, session }
}

pub const sample_soloist = Soloist {
  name: "Mira Castellan",
  instrument: "violin",
  away: [:monday_evening, :tuesday_afternoon, :thursday_evening],
}

pub fn sample_program() -> Program {
  var built = Program(sample_soloist)
  for it in Sample.all {
    built.put_work(it.work)
    built.put_movement(it.movement())
  }

  built
}
