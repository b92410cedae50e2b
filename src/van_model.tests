// A model of how README.md loads a van, one box at a time.
import ./ledger { Standing }
import ./roster { Home }

// Returns how many boxes went on the van.
pub fn load(
  edit standings: List<Standing>,
  homes: [Home],
  van: Size,
  capacity: Int,
  spare: Int,
) -> Int {
  everyone = List.filled_by(standings.size, client => client)
  var served = List<Int>()
  while served.size < capacity {
    waiting = everyone.filter(client => standings[client] is :short(_))
    days = waiting.map(client => standings[client].days_short()).max() else break
    neediest = waiting.filter(client => standings[client].days_short() == days)
    housemates = served.flat_map(other => neediest.filter(client => homes[client] == homes[other]))
    if housemates.is_empty() and served.size >= spare { break }

    next = housemates.first() else neediest[0]
    standings[next] = :delivery(days, van)
    served.push(next)
  }

  served.size
}
