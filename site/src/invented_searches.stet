// Where the page gets its searches while no log is open. It's a port so that a test can show the
// page searches that the inventor never makes, such as those of a fare with no checkouts.
import ./rules/invent { invent }
import ./rules/search { Search }

pub port InventedSearches {
  searches(seed: Int) pure -> List<Search>
}

pub data Inventor {}

pub Inventor is InventedSearches {
  fn searches(self, seed: Int) -> List<Search> { invent(seed) }
}
