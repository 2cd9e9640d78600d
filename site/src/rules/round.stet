// Finds a route that serves as many towns as any could, by trying them all an hour at a time.
import ./grid { Fix, Heading, Square }
import ./towns { Town, reaching }
import ./voyage { Order, parcels_carried }

pub type Errand = Order where it is :steer(_) | :drop_parcel

// All that matters to the rest of the day: where the whale is, and which towns have had a parcel.
data Progress { fix: Fix, served: List<Square> }

// The moves and drops for a whale that's at `start`, with so many hours and all its parcels left.
pub fn best_route(towns: [Town], start: Fix, hours: Int) -> List<Errand> {
  var routes = Map<Progress, List<Errand>>()
  offer(edit routes, towns, Progress { fix: start, served: [] }, [])
  for _ in 0..hours {
    if routes.any((progress, _) => progress.served.size == parcels_carried) { break }
    for progress, route in replace(edit routes, Map()) {
      for heading in Heading.all {
        onward = Progress { ..progress, fix: progress.fix.after(heading) }
        offer(edit routes, towns, onward, route + [:steer(heading)])
      }
    }
  }

  best = routes.keys().max_by(progress => progress.served.size) else panic("a whale can drift")
  routes[best]
}

// Drops a parcel if a town is waiting for it, which is never worse than saving it. Of the routes
// that make the same progress, one is enough.
fn offer(
  edit routes: Map<Progress, List<Errand>>,
  towns: [Town],
  take progress: Progress,
  take route: List<Errand>,
) {
  if reaching(towns, progress.fix.square) is some(town) and not progress.served.has(town.square) {
    progress.served.push(town.square)
    route.push(:drop_parcel)
  }

  routes[progress] = route
}
