// What a piece confides between turns, which doubles as a hint about the drawer.
import ./dialogue { Line }
import ./pieces { Id }
import ./shelves { Shelves }

pub fn confession(shelves: Shelves, speaker: Id) -> Line {
  Line { speaker, words: confided_words(shelves, speaker) }
}

fn confided_words(shelves: Shelves, speaker: Id) -> Text {
  better = shelves.cast.ranking(speaker).filter(id => shelves.is_willing(speaker, id))
  if better.first_where(id => not shelves.holds(id)) is some(crush) {
    name = shelves.name(crush)
    partner = shelves.partners[speaker] else return "Is {name} still in the drawer? Just asking."
    return match speaker % 3 {
      0 => "Don't tell {shelves.name(partner)}, but I dream about {name}."
      1 => "{shelves.name(partner)} is fine. But if {name} ever turned up…"
      else => "For {shelves.name(partner)}'s sake, keep {name} in that drawer."
    }
  }

  if better.first() is some(crush) { return "{shelves.name(crush)} doesn't know I exist." }
  partner = shelves.partners[speaker] else return "I have nothing in common with these people."
  "It's always been {shelves.name(partner)}."
}
