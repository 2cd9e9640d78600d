// The old pilot, whose score is each voyage's par. She knows only what the logbook says, and always
// steers for the country where the next sounding will tell her the most. Once she knows where
// she is, she makes her round of the towns.
import ./chart { Chart, highest }
import ./grid { Fix, Heading }
import ./round
import ./towns { Town }
import ./voyage { Order, Voyage, after_orders }

// Her orders for a voyage that hasn't begun, or none if she runs out of soundings.
pub fn sail(take voyage: Voyage, towns: [Town]) -> List<Order>? {
  proved require not voyage.has_begun()

  // Her orders deliver the mail, and none of the soundings that she asks for is refused.
  claim if result is some(orders) {
    delivers(old voyage, orders, orders.count(order => order is :sound))
  }

  spec fresh = voyage
  var orders: List<Order> = [:sound]
  voyage.obey(:sound)
  loop {
    invariant identical(voyage, after_orders(fresh, orders))
    invariant voyage.verdict is none and voyage.has_begun()
    invariant voyage.log.soundings.size == orders.count(order => order is :sound)

    matches = voyage.matches()
    if matches is [only] {
      var fix = only
      for order in round.best_route(towns, only, voyage.hours_left()) {
        invariant identical(voyage, after_orders(fresh, orders))
        invariant voyage.can_trace() and voyage.is_at(fix)
        invariant voyage.log.soundings.size == orders.count(it => it is :sound)

        if not voyage.obey(order) { panic("her route keeps to her hours and her parcels") }
        orders.push(order)
        if order is :steer(heading) { fix = fix.after(heading) }
      }

      return orders + [:drop_mail(fix)]
    }

    for order in [Order.steer(best_heading(voyage.ground, matches)), :sound] {
      if not voyage.obey(order) { return none }
      orders.push(order)
      prove identical(voyage, after_orders(fresh, orders))
    }
  }
}

// Whether these orders get the mail delivered, with just so many soundings.
pub spec fn delivers(voyage: Voyage, orders: [Order], soundings: Int) -> Bool {
  ended = after_orders(voyage, orders)
  ended.log.soundings.size == soundings
    and ended.verdict is some(verdict)
    and verdict.named == verdict.truth
}

fn best_heading(ground: Chart, matches: [Fix]) -> Heading {
  Heading.all.min_by(heading => confusion(ground, matches, heading)) else :drift
}

// How many pairs of matches would still look alike, after this move and a sounding.
fn confusion(ground: Chart, matches: [Fix], heading: Heading) -> Int {
  var counts = List.filled(highest + 1, 0)
  for fix in matches { counts[ground.height(fix.after(heading).square)] += 1 }
  counts.sum(count => count * count)
}
