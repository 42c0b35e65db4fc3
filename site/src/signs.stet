// The script. An entry is a species' sign and then a number in base sixty. The signs are invented.
import shading { vec2 }
import ./rules/animal { Species }
import ./rules/tablet { Meaning }
import ./wedge { Wedge }

const sign_width = 13.0

// Its shape is measured from the start of its entry, halfway between two ruled lines.
pub data EntryWedge { meaning: Meaning, shape: Wedge }

pub data Entry { species: Species, wedges: List<EntryWedge>, width: F32 }

spec fn total(wedges: [EntryWedge]) -> Int { wedges.sum(part => part.meaning.value) }

pub fn Entry.new(species: Species, number: Size) -> Entry {
  claim total(result.wedges) == number

  var entry = Entry { species, wedges: [], width: sign_width }
  for shape in sign_for(species) { entry.wedges.push(EntryWedge { meaning: :stroke, shape }) }

  entry.add(number / 600, :six_hundred, Wedge(6, 0, 0, 0, 10), 5.5)
  entry.add(number % 600 / 60, :sixty, Wedge(2, -5.5, 2, 6, 3.8), 3.7)
  entry.add(number % 60 / 10, :ten, Wedge(3.2, 0, 0, 0, 4.6), 2.9)
  entry.add(number % 10, :one, Wedge(1.4, -2.5, 1.4, 3.5, 2.1), 2.2)
  entry
}

// Adds a row of numerals, `spacing` apart.
fn Entry.add(edit self, count: Size, meaning: Meaning, numeral: Wedge, spacing: F32) {
  claim total(@wedges) == total(old @wedges) + count * meaning.value

  for added in 0..count {
    invariant total(@wedges) == total(old @wedges) + added * meaning.value

    shift = vec2(@width, 0)
    shape = Wedge { ..numeral, head: numeral.head + shift, tail: numeral.tail + shift }
    @wedges.push(EntryWedge { meaning, shape })
    @width += spacing
  }
}

fn sign_for(species: Species) -> List<Wedge> {
  match species {
    // A cross between the posts of a pen.
    :sheep => [
      Wedge(1.5, -5, 1.5, 5.5, 2.8), Wedge(2.6, 0.5, 10, 0.5, 2.8), Wedge(6, -3.6, 6, 4.4, 2.4),
      Wedge(10, -5, 10, 5.5, 2.8),
    ]
    // A body, a long neck and a beak.
    :geese => [Wedge(0, 2.6, 9, 3.4, 4.6), Wedge(6.8, -5, 7.6, 4, 2.4), Wedge(8, -4, 11.6, -3.4, 2)]
    // A forked tail and a nose.
    :fish => [Wedge(0.6, -4, 7, 1, 2.8), Wedge(0.6, 4, 7, -1, 2.8), Wedge(6, 0, 11.8, 0, 5)]
    // Two swept horns over a beard.
    :goats => [
      Wedge(1, -4.6, 9.5, 0, 2.8), Wedge(0.6, -0.4, 9.5, 2.6, 2.8), Wedge(9.6, -3.5, 9.6, 6, 3),
    ]
    // A horned head, seen from the front.
    :oxen => [
      Wedge(1, -4.8, 6, 5.6, 3), Wedge(10.4, -4.8, 5.4, 5.6, 3), Wedge(3.4, -1.4, 9, -1.4, 2.4),
    ]
  }
}
