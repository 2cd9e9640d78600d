import ./grid { Heading, Wind, calm, square, square_at }

const wind = Wind { east: 1, south: -1 }

// The ground rises by one for every four columns, to 8. The square A1 is a lone summit.
fn slope() -> Chart {
  Chart.of(place => if place == square("A1") { 9 } else { place.column / 4 })
}

fn fresh() -> Voyage {
  Voyage.begin(slope(), :breeze, Fix { square: square_at(6, 10), wind })
    else panic("96 squares match")
}

fn after(orders: [Order]) -> Voyage {
  var voyage = fresh()
  for order in orders { expect voyage.obey(order) }
  voyage
}

test "a voyage can't start where one sounding would give it away, or in too strong a wind" {
  expect Voyage.begin(slope(), :gale, Fix { square: square("A1"), wind: calm }) is none
  strong = Fix { square: square_at(6, 10), wind: Wind { east: 2, south: 0 } }
  expect Voyage.begin(slope(), :breeze, strong) is none
  expect Voyage.begin(slope(), :gale, strong) is not none
}

test "the line measures the ground that the stroke and the wind have led to" {
  voyage = after([:sound, :steer(:east), :sound, :steer(:drift), :steer(:east), :sound])
  expect voyage.log.soundings.map(it => (it.hour, it.height)) == [(0, 1), (1, 2), (3, 3)]
  expect voyage.truth == Fix { square: square_at(13, 7), wind }
}

test "the day begins with a sounding, and no hour has two" {
  expect not fresh().allows(:steer(:north))
  expect not fresh().allows(:drop_mail(fresh().truth))
  expect not after([:sound]).allows(:sound)
}

test "there are eight soundings and twelve hours" {
  var voyage = fresh()
  for _ in 0..20 {
    voyage.obey(:sound)
    voyage.obey(:steer(:west))
  }

  expect (voyage.log.soundings.size, voyage.log.hour()) == (8, 12)
}

fn is_delivered_by(named: Fix) -> Bool? {
  after([:sound, :steer(:south), :drop_mail(named)]).verdict?.is_delivered()
}

test "the mail arrives only if both the position and the wind are right" {
  expect is_delivered_by(Fix { square: square_at(7, 11), wind }) == true
  expect is_delivered_by(Fix { square: square_at(7, 11), wind: calm }) == false
  expect is_delivered_by(Fix { square: square_at(6, 10), wind }) == false
}

test "nothing more can be done once the mail has gone" (order: Order) {
  expect not after([:sound, :steer(:south), :drop_mail(fresh().truth)]).allows(order)
}

test "a parcel can go from the first sounding, once between moves, and costs nothing" {
  expect not fresh().allows(:drop_parcel)
  voyage = after([:sound, :drop_parcel])
  expect (voyage.parcels_left(), voyage.soundings_left(), voyage.hours_left()) == (2, 7, 12)
  expect voyage.matches() == after([:sound]).matches() and not voyage.allows(:drop_parcel)
  expect not after([:sound, :steer(:drift), :drop_parcel, :sound]).allows(:drop_parcel)
}

test "there are three parcels, and the last can go at dusk" {
  hour: List<Order> = [:drop_parcel, :steer(:west)]
  expect not after([Order.sound] + hour + hour + hour).allows(:drop_parcel)
  day = [Order.sound] + hour + hour + List.filled(10, Order.steer(:drift)) + [Order.drop_parcel]
  expect after(day).log.parcel_hours == [0, 1, 12]
}

test "moves are taken back one at a time, as far as the latest sounding" {
  sounded: List<Order> = [:sound, :steer(:east), :sound]
  once = sounded + [:steer(:drift), :steer(:north), :take_back]
  expect after(once) == after(sounded + [:steer(:drift)])
  expect after(once + [:take_back]) == after(sounded)
  expect not after(once + [:take_back]).allows(:take_back)
  expect not fresh().allows(:take_back) and not after([:sound]).allows(:take_back)
}

test "a move stands once a parcel has been dropped after it, but the next one doesn't" {
  dropped: List<Order> = [:sound, :steer(:east), :drop_parcel]
  expect not after(dropped).allows(:take_back)
  expect after(dropped + [:steer(:south), :take_back]) == after(dropped)
}

test "the last move of the day can be taken back, even across the chart's edge" (heading: Heading) {
  afternoon = [Order.sound] + List.filled(11, Order.steer(:drift))
  expect after(afternoon + [:steer(heading), :take_back]) == after(afternoon)
}

// The model never takes a move back. It crosses the move off its list, and sails the day again.
test "a day is just as if the moves that were taken back had never been made" (steps: List<u8>) {
  choices = Heading.all.map(heading => Order.steer(heading))
    + List.filled(6, Order.take_back)
    + [:sound, :sound, :drop_parcel]
  var voyage = after([:sound])
  var standing: List<Order> = [:sound]
  for step in steps {
    order = choices[Int(step) % choices.size]
    is_obeyed = voyage.obey(order)
    if order == :take_back {
      expect is_obeyed == (standing.last() is some(:steer(_)))
      if is_obeyed { _ = standing.pop() }
    } else if is_obeyed {
      standing.push(order)
    }

    expect voyage == after(standing)
  }
}
