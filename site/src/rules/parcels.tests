import ./grid { Heading, Wind, square }

const ayr = Town { name: "Ayr", square: square("K11") }
const bude = Town { name: "Bude", square: square("K18") }

test "a town's reach is its own square and the eight around it" {
  reach = grid.all_squares().filter(place => ayr.reaches(place)).map(place => place.name())
  expect reach == ["J10", "J11", "J12", "K10", "K11", "K12", "L10", "L11", "L12"]
}

test "a town takes the first parcel in its reach, and a lost one doesn't use up its turn" {
  var log = Logbook()
  for heading in [Heading.drift, :drift, :east, :east] {
    log.note_parcel()
    log.note_move(heading)
  }

  log.note_parcel()
  parcels = along([ayr, bude], log, Fix { square: square("J17"), wind: Wind { east: 1, south: 0 } })
  expect parcels.map(parcel => (parcel.hour, parcel.square.name(), parcel.fate)) == [
    (0, "J9", :out_of_reach),
    (1, "J10", :arrived(ayr)),
    (2, "J11", :unwanted(ayr)),
    (3, "J14", :out_of_reach),
    (4, "J17", :arrived(bude)),
  ]
}
