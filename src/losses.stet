// Chooses the routes that answer a question about a period.
import ./diagram { Diagram }
import ./reader { ValveLog }
import ./route { Hop, Route }
import ./search
import ./times { Span }

// `searched` is the time in which gas was followed, and the routes lie within it.
pub data Losses { routes: List<Route>, searched: Span }

// Returns the routes by which gas gets out within the period, however long before it left its tank.
pub fn find(diagram: Diagram, log: ValveLog, tanks: [Size], period: Span) -> Losses {
  require period.start < period.end

  // Each route is possible, and gets to the vent within the period.
  claim every found in result.routes {
    route.is_possible(found.hops, diagram, log.timeline, result.searched)
      and any time in period.start..period.end { found.last_hop().span.has(time) }
  }

  // Starting the period later hides nothing that a search from the log's start shows in it.
  spec from_log_start = Span { ..period, start: log.period.start }
  claim if period.start >= from_log_start.start {
    every found in search.find_routes(diagram, log.timeline, tanks, from_log_start) {
      every time in period.start..period.end {
        if found.last_hop().span.has(time) { result.routes.has(found) }
      }
    }
  }

  // If it starts no later than the log, no way out is missed.
  claim if period.start <= from_log_start.start {
    every way: List<Hop> {
      if route.is_possible(way, diagram, log.timeline, period) and tanks.has(way[0].source) {
        any found in result.routes { route.tells_of(found.hops, way) }
      }
    }
  }

  searched = Span { ..period, start: min(period.start, log.period.start) }
  var routes = search.find_routes(diagram, log.timeline, tanks, searched)
  routes.retain(found => found.last_hop().span.end > period.start)
  Losses { routes, searched }
}
