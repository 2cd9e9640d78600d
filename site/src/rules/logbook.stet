// All that the navigator knows: the headings that were steered, the heights that were sounded, and
// when parcels were dropped. It has no position and no wind, so whatever is worked out from it
// gives no secret away.
import ./chart { Chart, Height }
import ./grid { Fix, Heading, Square, Wind, columns, rows }

// A move takes an hour, so `hour` is how many moves came before this sounding.
pub data Sounding { hour: Size, height: Height }

pub type Logbook {
  pub readonly headings: List<Heading>,
  pub readonly soundings: List<Sounding>,
  pub readonly parcel_hours: List<Size>,
}
  claim every sounding in @soundings { sounding.hour <= @headings.size }
  claim every hour in @parcel_hours { hour <= @headings.size }

pub fn Logbook.new() -> Logbook { Logbook { headings: [], soundings: [], parcel_hours: [] } }

pub fn Logbook.hour(self) -> Size { @headings.size }

pub fn Logbook.note_move(edit self, heading: Heading) { @headings.push(heading) }

// Only a move that nothing has been noted after can be struck out.
pub fn Logbook.strike_move(edit self) {
  proved require @hour() > 0 and not @parcel_hours.has(@hour())
  proved require @soundings.all(sounding => sounding.hour != @hour())

  @headings.truncate(@hour() - 1)
}

pub fn Logbook.note_sounding(edit self, height: Height) {
  @soundings.push(Sounding { hour: @hour(), height })
}

pub fn Logbook.note_parcel(edit self) { @parcel_hours.push(@hour()) }

// The rule for moving, as the claims use it: every move is the whale's stroke plus the same wind.
pub spec fn sailed(start: Square, wind: Wind, headings: [Heading]) -> Square {
  east = headings.sum(heading => heading.eastward) + wind.east * headings.size
  south = headings.sum(heading => heading.southward) + wind.south * headings.size
  Square {
    column: (start.column + east).floor_mod(columns),
    row: (start.row + south).floor_mod(rows),
  }
}

// Whether a whale that set out from `start` in this wind would have taken these very soundings.
pub spec fn explains(ground: Chart, log: Logbook, start: Square, wind: Wind) -> Bool {
  every sounding in log.soundings {
    ground.height(sailed(start, wind, log.headings[..sounding.hour])) == sounding.height
  }
}

// How far east and south the whale has come since `hour`, in this wind.
fn Logbook.run_since(self, hour: Size, wind: Wind) -> (Int, Int) {
  require hour <= @hour()

  since = @headings[hour..]
  east = since.sum(heading => heading.eastward) + wind.east * since.size
  south = since.sum(heading => heading.southward) + wind.south * since.size
  (east, south)
}

// Where the whale was at an earlier hour, if `fix` is right about now.
pub fn Logbook.square_at(self, hour: Size, fix: Fix) -> Square {
  require hour <= @hour()
  claim every start: Square {
    (sailed(start, fix.wind, @headings) == fix.square)
      == (sailed(start, fix.wind, @headings[..hour]) == result)
  }

  (east, south) = @run_since(hour, fix.wind)
  fix.square.moved(-east, -south)
}

// Where the whale is now, if it was over `square` at an earlier hour.
pub fn Logbook.reckon_from(self, hour: Size, square: Square, wind: Wind) -> Square {
  require hour <= @hour()
  claim @square_at(hour, Fix { square: result, wind }) == square

  (east, south) = @run_since(hour, wind)
  square.moved(east, south)
}

// Whether every sounding agrees with the chart, along the track that leads to `fix`.
pub fn Logbook.fits(self, ground: Chart, fix: Fix) -> Bool {
  claim result == any start: Square {
    explains(ground, self, start, fix.wind) and sailed(start, fix.wind, @headings) == fix.square
  }

  // The only start that could explain them is the one at the far end of the track.
  spec origin = @square_at(0, fix)
  prove sailed(origin, fix.wind, @headings) == fix.square

  @soundings.all(sounding => ground.height(@square_at(sounding.hour, fix)) == sounding.height)
}
