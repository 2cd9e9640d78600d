// What becomes of the parcels. It's worked out along a track that the caller names, and the true
// one isn't to be had until the mail has gone.
import ./grid { Fix, Square }
import ./logbook { Logbook }
import ./towns { Town, reaching }
import ./voyage { Order, Voyage, after_orders, past_stays_put }

// A parcel is `unwanted` by a town that has had one.
pub type Fate = arrived(Town) | unwanted(Town) | out_of_reach

pub data Parcel { hour: Size, square: Square, fate: Fate }

pub fn Parcel.has_arrived(self) -> Bool { @fate is :arrived(_) }

// What would become of a parcel that's dropped over a square, after the `earlier` ones.
pub fn fate_at(towns: [Town], earlier: [Parcel], square: Square) -> Fate {
  claim is_fair(result, towns, earlier, square)

  waiting = towns.first_where(town => {
    town.reaches(square) and earlier.all(parcel => parcel.fate != :arrived(town))
  })

  if waiting is some(town) { return :arrived(town) }
  if reaching(towns, square) is some(town) { :unwanted(town) } else { :out_of_reach }
}

// A parcel arrives exactly when it's in the reach of a town that has had none, and the reason
// that's given for a loss is true.
spec fn is_fair(fate: Fate, towns: [Town], earlier: [Parcel], square: Square) -> Bool {
  match fate {
    :arrived(town) => towns.has(town) and town.reaches(square) and not has_had_one(town, earlier)
    :unwanted(town) => towns.has(town)
      and town.reaches(square)
      and every other in towns { not other.reaches(square) or has_had_one(other, earlier) }
    :out_of_reach => every town in towns { not town.reaches(square) }
  }
}

spec fn has_had_one(town: Town, earlier: [Parcel]) -> Bool {
  any parcel in earlier { parcel.fate == :arrived(town) }
}

// Each parcel in the logbook, if `fix` is right about now.
pub fn along(towns: [Town], log: Logbook, fix: Fix) -> List<Parcel> {
  claim result.size == log.parcel_hours.size
  claim every i, parcel in result {
    parcel.hour == log.parcel_hours[i]
      and parcel.square == log.square_at(parcel.hour, fix)
      and parcel.fate == fate_at(towns, result[..i], parcel.square)
      and is_fair(parcel.fate, towns, result[..i], parcel.square)
  }

  // No town is counted twice.
  claim every i, parcel in result {
    every j in 0..i { not parcel.has_arrived() or result[j].fate != parcel.fate }
  }

  var parcels = List<Parcel>()
  for hour in log.parcel_hours {
    square = log.square_at(hour, fix)
    parcels.push(Parcel { hour, square, fate: fate_at(towns, parcels, square) })
  }

  parcels
}

// How many really arrived, which is none until the mail has gone.
pub fn arrivals(towns: [Town], voyage: Voyage) -> Int {
  // They're judged on the true track, whatever the navigator named.
  claim if voyage.verdict is none { result == 0 }
  claim every fix: Fix {
    if voyage.verdict is not none and voyage.is_at(fix) {
      result == along(towns, voyage.log, fix).count(parcel => parcel.fate is :arrived(_))
    }
  }

  verdict = voyage.verdict else return 0
  along(towns, voyage.log, verdict.truth).count(parcel => parcel.has_arrived())
}

// No order takes a parcel back, or changes its hour, its true square or its fate.
pub proof fn never_taken_back(towns: [Town], voyage: Voyage, order: Order, was: Fix, now: Fix) {
  spec later = after_orders(voyage, [order])

  require voyage.is_at(was) and later.is_at(now)

  spec before = along(towns, voyage.log, was)
  spec after = along(towns, later.log, now)
  claim before.size <= after.size and after[..before.size] == before

  prove every i, hour in voyage.log.parcel_hours { later.log.parcel_hours[i] == hour }
  prove every hour in voyage.log.parcel_hours {
    later.log.square_at(hour, now) == voyage.log.square_at(hour, was)
  } by {
    past_stays_put(voyage, order, was, now, hour)
  }

  same_drops_same_fates(towns, before, after, before.size)
}

proof fn same_drops_same_fates(towns: [Town], one: [Parcel], other: [Parcel], count: Size) {
  require count <= one.size and count <= other.size
  require every i in 0..count {
    one[i].hour == other[i].hour
      and one[i].square == other[i].square
      and one[i].fate == fate_at(towns, one[..i], one[i].square)
      and other[i].fate == fate_at(towns, other[..i], other[i].square)
  }

  claim one[..count] == other[..count]

  if count > 0 { same_drops_same_fates(towns, one, other, count - 1) }
}
