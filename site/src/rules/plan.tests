fn plan_for(number: VoyageNumber, weather: Weather) -> Plan { Plan(Ticket { number, weather }) }

test "every voyage starts among many matches, and can be won at par" {
  plan = plan_for(each(1, 2, 3, 500, 9999), each(Weather.breeze, Weather.gale))
  var voyage = copy plan.voyage
  voyage.obey(:sound)
  expect Set.of(voyage.matches().map(fix => fix.square)).size >= 90

  for order in pilot.sail(plan.voyage, plan.towns) else [] { voyage.obey(order) }
  expect voyage.verdict?.is_delivered() == true
  expect voyage.log.soundings.size == plan.par
}

// A voyage's start, wind east and south, par and first town, and the heights along its row M.
fn summary(number: VoyageNumber, weather: Weather) -> Text {
  plan = plan_for(number, weather)
  var voyage = copy plan.voyage
  voyage.obey(:sound)
  voyage.obey(:drop_mail(Fix { square: grid.square_at(0, 0), wind: grid.calm }))
  Fix { square, wind } = voyage.verdict?.truth else panic("the mail has gone")
  row = List.filled_by(36, column => "{voyage.ground.height(grid.square_at(column, 12))}").join("")
  "{square.name()} {wind.east} {wind.south}, par {plan.par}, {plan.towns[0].name}, {row}"
}

// People have saved and shared these, so they must never change. test/every_voyage.stet has them
// all.
test summary {
  1, :breeze    => "X11 1 0, par 6, Wrencombe, 222110000122211111224688888777653322"
  1, :gale      => "O15 0 2, par 6, Ivyford, 210000011122455432223444455678899864"
  2, :breeze    => "W13 -1 0, par 5, Eldermere, 334567874310001133345554333211111112"
  75, :gale     => "A22 -2 -2, par 6, Alderwick, 333332234444431000000000000011222332"
  4321, :breeze => "G8 -1 -1, par 5, Ploverstead, 544445432100000111111124543211001245"
  9999, :gale   => "P11 -2 0, par 6, Wrenstead, 112332222334665567899864322211111221"
}

fn round_of(number: VoyageNumber, weather: Weather) -> Int { plan_for(number, weather).round }

test round_of {
  1, :breeze  => 3
  2, :breeze  => 2
  66, :breeze => 1
  1, :gale    => 3
  3, :gale    => 2
}

test "planning a voyage twice gives the same one, and the next number another" {
  expect plan_for(12, :gale) == plan_for(12, :gale)
  expect plan_for(12, :gale).voyage.ground != plan_for(13, :gale).voyage.ground
}

test "towns stand on land, and each is the nearest to itself" {
  plan = plan_for(each(1, 2, 3), :breeze)
  expect plan.towns.size >= 4
  for town in plan.towns {
    expect plan.voyage.ground.height(town.square) > 0
    expect plan.town_nearest(town.square.moved(1, -1)) == town
  }
}

test "a chart may have room for only five towns" {
  plan = plan_for(2116, :gale)
  expect plan.par == 5 and plan.round == 2
  expect plan.towns.map(town => "{town.name} {town.square.name()}").sorted()
    == ["Gullmere T5", "Marlford H31", "Nethercombe E18", "Rookmere G6", "Wrenhaven R18"]
}
