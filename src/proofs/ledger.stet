// What stays true of a van while it's being loaded.
part of ledger

spec fn all_on_van_lack(days: Int, standings: [Standing], van: Int) -> Bool {
  every each in standings {
    if each is :delivery(short, its_van) { its_van != van or short >= days }
  }
}

spec fn none_waiting_lack(days: Int, standings: [Standing]) -> Bool {
  every each in standings {
    if each is :short(short) { short < days }
  }
}
