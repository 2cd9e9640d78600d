fn plan_for(number: VoyageNumber, weather: Weather) -> Plan { Plan(Ticket { number, weather }) }

test "every voyage starts among many matches, and can be won at par" {
  plan = plan_for(each(1, 2, 3, 500, 9999), each(Weather.breeze, Weather.gale))
  var voyage = copy plan.voyage
  voyage.obey(:sound)
  expect Set.of(voyage.matches().map(fix => fix.square)).size >= 90

  for order in pilot.sail(plan.voyage) else [] { voyage.obey(order) }
  expect voyage.verdict?.is_delivered() == true
  expect voyage.log.soundings.size == plan.par
}

test "a number always gives the same voyage" {
  expect plan_for(12, :gale) == plan_for(12, :gale)
  expect plan_for(12, :gale).voyage.ground != plan_for(13, :gale).voyage.ground
}

test "towns stand on land, and each is the nearest to itself" {
  plan = plan_for(each(1, 2, 3), :breeze)
  expect plan.towns.size >= 4
  for town in plan.towns {
    expect plan.voyage.ground.height(town.square) > 0
    expect plan.town_nearest(town.square.moved(1, -1)) == town
  }
}
