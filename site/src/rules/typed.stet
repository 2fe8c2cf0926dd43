// Reads what's been entered in the program's forms, or refuses it with the reason.
import unicode
import ./program { Length, Name, Scoring, minutes_step, most_minutes }
import ./roster { Part }

pub type Mistake = blank(field: Text) | bad_minutes | no_instrument

pub fn Mistake.reason(self) -> Text {
  match self {
    :blank(field) => "The {field} can't be blank."
    :bad_minutes =>
      "The minutes have to be from {minutes_step} to {most_minutes}, in steps of {minutes_step}."
    :no_instrument => "A movement needs at least one instrument."
  }
}

pub fn read_name(text: Str, field: Str) -> Name {
  Name.of(Text(unicode.trim(text))) else fail Mistake.blank(field)
}

pub fn read_minutes(text: Str) -> Length {
  spec number = text.trim().to_int()
  claim succeeds == (number is some(it) and 5 <= it <= 300 and it % 5 == 0)
  claim if succeeds { number == result }

  minutes = text.trim().to_int() else fail Mistake.bad_minutes
  Length.of(minutes) else fail Mistake.bad_minutes
}

// Puts the instruments in score order.
pub fn read_scoring(ticked: [Part]) -> Scoring {
  claim fails == ticked.is_empty()
  claim if succeeds { is_permutation(result, ticked) }

  Scoring.of(ticked.sorted_by(part => Int(part))) else fail Mistake.no_instrument
}

expect read_name("\u{a0}Finlandia ", "title") == "Finlandia"
expect read_name(" \u{200b}\u{3000}", "title") fails Mistake.blank("title")
expect ["5", " 300 "].map(text => Int(read_minutes(text))) == [5, 300]
