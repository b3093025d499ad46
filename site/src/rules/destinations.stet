// The invented airline's routes, which all leave from Boston.
import ./network { Route, RouteName }

pub table Destination | code: Str | city: Str {
  new_york            | "LGA"     | "New York"
  washington          | "DCA"     | "Washington"
  chicago             | "ORD"     | "Chicago"
  orlando             | "MCO"     | "Orlando"
  miami               | "MIA"     | "Miami"
  denver              | "DEN"     | "Denver"
  seattle             | "SEA"     | "Seattle"
  reykjavik           | "KEF"     | "Reykjavík"
  london              | "LHR"     | "London"
  lisbon              | "LIS"     | "Lisbon"
}

pub fn Destination.route(self) -> Route { Int(self) }

pub const invented_routes: List<RouteName> =
  Destination.all.map(it => RouteName { origin: "BOS", destination: it.code, city: it.city })
