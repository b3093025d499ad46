// Shows the page these searches in place of the invented ones, whatever the seed.
pub data GivenSearches { all: List<Search> }

pub GivenSearches is InventedSearches {
  fn searches(self, _seed: Int) -> List<Search> { @all }
}
