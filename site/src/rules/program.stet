// The concert's program: its works, each movement's minutes and instruments, and its soloist.
import json { Json }
import ./calendar { Session }
import ./free_id { lowest_free }
import ./roster { Instrument, Player, list_by_section }

pub const minutes_step = 5
pub const most_minutes = 300

pub type Name = Text where not it.is_blank()

// A movement's rehearsal time for the whole week.
pub type MovementMinutes = Int where minutes_step <= it <= most_minutes and it % minutes_step == 0

pub type Scoring = List<Instrument> where not it.is_empty()

// Two works or two movements may read alike, so they're told apart by their ids.
pub data Work { key id: Int, composer: Name, title: Name }
pub Work is Json

pub data Movement {
  key id: Int,
  work: Work,
  title: Name,
  minutes: MovementMinutes,
  scoring: Scoring,
}

pub data Soloist { name: Name, instrument: Name, away: List<Session> }
pub Soloist is Json

// Works and movements are kept by id, in the order that they were added.
pub type Program {
  pub readonly works: Map<Int, Work>,
  pub readonly movements: Map<Int, Movement>,
  pub soloist: Soloist,
}
  claim every id, work in @works { work.id == id }
  claim every id, movement in @movements {
    movement.id == id and @works.get(movement.work.id) == movement.work
  }

pub fn Program.new(soloist: Soloist) -> Program {
  Program { works: Map(), movements: Map(), soloist }
}

// Adds a work, or renames the one that has its id.
pub fn Program.put_work(edit self, work: Work) {
  claim every id: Int {
    @works.get(id) == if id == work.id { some(work) } else { (old @works).get(id) }
  }

  claim every id: Int { @movements.has(id) == (old @movements).has(id) }
  claim every id, it in old @movements {
    @movements.get(id) == if it.work.id == work.id { Movement { ..it, work } } else { it }
  }

  @works[work.id] = work
  for _, edit movement in @movements {
    if movement.work.id == work.id { movement.work = work }
  }
}

// Adds a movement, or replaces the one that has its id.
pub fn Program.put_movement(edit self, movement: Movement) {
  require @works.get(movement.work.id) == movement.work

  claim every id: Int {
    @movements.get(id) == if id == movement.id { some(movement) } else { (old @movements).get(id) }
  }

  @movements[movement.id] = movement
}

pub fn Program.remove_work(edit self, id: Int) {
  claim every key: Int {
    @works.get(key) == if key == id { none } else { (old @works).get(key) }
  }

  claim every key: Int {
    @movements.get(key)
      == if (old @movements).get(key)?.work.id == id { none } else { (old @movements).get(key) }
  }

  @works.retain((key, _) => key != id)
  @movements.retain((_, movement) => movement.work.id != id)
}

pub fn Program.remove_movement(edit self, id: Int) {
  claim every key: Int {
    @movements.get(key) == if key == id { none } else { (old @movements).get(key) }
  }

  @movements.retain((key, _) => key != id)
}

pub fn Program.new_work_id(self) -> Int {
  claim not @works.has(result)

  lowest_free(@works.keys())
}

pub fn Program.new_movement_id(self) -> Int {
  claim not @movements.has(result)

  lowest_free(@movements.keys())
}

pub fn Program.has(self, movement: Movement) -> Bool { @movements.get(movement.id) == movement }

pub fn Program.movements_of(self, work: Work) -> List<Movement> {
  @movements.values().filter(movement => movement.work.id == work.id)
}

// Every movement, in program order.
pub fn Program.in_order(self) -> List<Movement> {
  claim is_permutation(result, @movements.values())

  order = @works.keys()
  @movements.values()
    .sorted_by(it => order.find(it.work.id) else panic("the program has every movement's work"))
}

// What a new movement of this work starts with: the instruments of the one that will be before it.
pub fn Program.scoring_at_end_of(self, work: Work) -> List<Instrument> {
  var scoring = List<Instrument>()
  for id, it in @works {
    if @movements_of(it).last() is some(last) { scoring = last.scoring }
    if id == work.id { break }
  }

  scoring
}

pub fn Movement.needs(self, player: Player) -> Bool {
  // A person is needed if the score has either of their instruments.
  claim result
    == (@scoring.has(player.instrument)
      or (player.doubles is some(second) and @scoring.has(second)))

  // A search for the best move asks this a million times, so the tables are read only once.
  (own, doubled) = (player.instrument, player.doubles else player.instrument)
  for instrument in @scoring {
    if instrument == own or instrument == doubled { return true }
  }

  false
}

pub fn Movement.is_concerto(self) -> Bool { @needs(:soloist) }

// Such as "Solo violin".
pub fn Soloist.chair(self) -> Text {
  if @instrument.lower_ascii().starts_with("solo ") { @instrument } else { "Solo {@instrument}" }
}

// The movement needs the soloist, who is away for that session.
pub fn Soloist.misses(self, movement: Movement, session: Session) -> Bool {
  @away.has(session) and movement.is_concerto()
}

// Such as "Flute 1, Piccolo, Strings".
pub fn Movement.instruments(self, soloist: Soloist) -> Text {
  list_by_section(
    section => section.instruments().all(it => @scoring.has(it)),
    section => section.instruments().filter(it => @scoring.has(it)).map(it => it.title(soloist)),
  )
}

// Such as "Brahms IV. Finale".
pub fn Movement.full_title(self) -> Text { "{@work.composer} {@title}" }

pub fn Work.full_title(self) -> Text { "{@composer} {@title}" }
