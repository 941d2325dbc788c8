// Looks for the best way to share a budget among the titles' menus.
import ./knapsack
import ./menu { Listing, Menu }

// Returns a listing from each menu, which together fit the budget.
pub fn best_listings(menus: [Menu], budget: Size, most_work: Size) -> List<Listing> {
  lists = menus.map(menu => menu.listings.map(listing => listing.choice))
  picks = knapsack.choose(lists, budget, most_work).picks
  List.filled_by(menus.size, at => menus[at].listings[picks[at]])
}
