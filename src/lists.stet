// What the coordinator receives.
import csv
import ./day { Day }
import ./ledger { Ledger, Source, Standing }
import ./roster { Role }
import ./storm { DayTime }

pub type Sheet = confirmed | van(Size) | follow_ups

pub fn Sheet.file_name(self) -> Text {
  match self {
    :confirmed => "confirmed.csv"
    :van(van) => "deliveries-{van + 1}.csv"
    :follow_ups => "follow-ups.csv"
  }
}

pub fn is_file_name(name: Str) -> Bool {
  van = name.strip_prefix("deliveries-")?.strip_suffix(".csv")?.to_u64()
  van is not none or [Sheet.confirmed, Sheet.follow_ups].any(sheet => sheet.file_name() == name)
}

fn sheet_for(standing: Standing) -> Sheet {
  // Nobody escapes follow-up unless they're confirmed or have a box.
  claim (result is :confirmed) == (standing is :confirmed(_, _))
  claim (result is :van(_)) == (standing is :delivery(_, _))
  claim if result is :van(van) { standing.is_on_van(van) }

  match standing {
    :confirmed(_, _) => :confirmed
    :delivery(_, van) => :van(van)
    :unheard | :short(_) => :follow_ups
  }
}

// If the sheets are saved in this order, nobody leaves the follow-up list before they're on
// another.
pub fn sheets(book: Ledger) -> List<Sheet> {
  claim every standing in book.standings { result.has(sheet_for(standing)) }
  claim result.last() == Sheet.follow_ups

  var all = List.filled_by(book.vans_loaded, van => Sheet.van(van))
  all.push(:confirmed)
  all.push(:follow_ups)
  prove every standing in book.standings {
    if standing is :delivery(_, van) { all[van] == sheet_for(standing) }
  }

  all
}

fn clients_on(sheet: Sheet, book: Ledger) -> List<Size> {
  claim every client, standing in book.standings {
    result.has(client) == (sheet_for(standing) == sheet)
  }

  // Nobody is listed twice.
  claim every at in 1..result.size { result[at - 1] < result[at] }

  var clients = List<Size>()
  for client, standing in book.standings {
    invariant every listed in clients { listed < client }

    if sheet_for(standing) == sheet { clients.push(client) }
  }

  clients
}

// In the order of the follow-up list.
table Need    | words: Str {
  visit       | "visit"
  no_box_yet  | "no box yet"
  not_reached | "not reached yet"
}

fn need(today: Day, forecast: Ledger, client: Size, now: DayTime) -> Need {
  if today.is_calling(client, now) { return :not_reached }
  if forecast.standings[client] is :delivery(_, _) { :no_box_yet } else { :visit }
}

// What came of trying the client's own phone, or their backup's.
fn history(today: Day, index: Size, role: Role) -> Text {
  client = today.clients[index]
  if today.schedule.leads[index].first_where(lead => lead.person.role == role) is some(lead) {
    ending = lead.last_ending else return "not called"
    words = if ending is :finished { "didn't know" } else { ending.words }
    return if lead.tries > 1 { "{words}, after {lead.tries} calls" } else { words }
  }

  (phone, language) = match role {
    :own => (client.phone, client.language)
    :backup => (client.backup_phone, client.backup_language)
  }

  if phone.is_empty() { return "no number" }
  if roster.parse_number(phone) is none { return "number can't be dialed" }
  if client.contact(role) is none { "needs an interpreter for {language}" } else { "same number" }
}

fn follow_up_reason(today: Day, client: Size, its_need: Need, will_run_out: Bool) -> Text {
  if today.ledger.standings[client] is :unheard {
    return "client: {history(today, client, :own)}; backup: {history(today, client, :backup)}"
  }

  if its_need is :no_box_yet { return "short of food, and waiting for a van" }
  if will_run_out { return "short of food, and no box is left" }
  "short of food, and no van could take a box"
}

table said_by(source: Source) -> Str {
  :own         => "household"
  :backup      => "backup"
  :coordinator => "coordinator"
}

// Every sheet begins with the same columns from the roster, and then has its own.
fn to_csv(
  today: Day,
  clients: [Size],
  own_columns: [Text],
  own_cells: fn(Size) -> List<Text>,
) -> Text {
  var out = csv.Writer.for_people(',', [:words])
  columns: List<Text> = ["id", "name", "address", "phone", "language"]
  out.write_row(columns + own_columns)
  for index in clients {
    client = today.clients[index]
    cells: List<Text> = [client.id, client.name, client.address, client.phone, client.language]
    out.write_row(cells + own_cells(index))
  }

  "\u{feff}{out.take_text()}"
}

fn confirmed_text(today: Day) -> Text {
  to_csv(today, clients_on(:confirmed, today.ledger), ["days_of_food", "said_by"], index => {
    :confirmed(days, source) = today.ledger.standings[index] else panic("they're on this sheet")
    ["{days}", said_by(source)]
  })
}

fn van_text(today: Day, at: Size) -> Text {
  van = today.storm.vans[at]
  clients = clients_on(:van(at), today.ledger)
  to_csv(today, clients, ["days_short", "boxes", "van", "leaves"], index => {
    days = today.ledger.standings[index].days_short()
    ["{days}", "1", van.name, storm.clock_text(van.departure())]
  })
}

fn follow_ups_text(today: Day, now: DayTime) -> Text {
  forecast = today.forecast(now)
  will_run_out = forecast.boxes_left() == 0
  standings = today.ledger.standings
  var clients = clients_on(:follow_ups, today.ledger)
  clients.sort_by(index => (-standings[index].days_short(), Int(need(today, forecast, index, now))))

  columns: List<Text> = ["days_short", "needs", "reason", "backup_name", "backup_phone"]
  to_csv(today, clients, columns, index => {
    client = today.clients[index]
    days = if standings[index] is :short(known) { "{known}" } else { "unknown" }
    its_need = need(today, forecast, index, now)
    reason = follow_up_reason(today, index, its_need, will_run_out)
    [days, its_need.words, reason, client.backup_name, client.backup_phone]
  })
}

// The sheet as CSV. Follow-ups have the most urgent first, and other sheets keep the roster's
// order.
pub fn text(sheet: Sheet, today: Day, now: DayTime) -> Text {
  match sheet {
    :confirmed => confirmed_text(today)
    :van(at) => van_text(today, at)
    :follow_ups => follow_ups_text(today, now)
  }
}

// The `later` text of a sheet, followed by the rows of those whom only the `earlier` one has.
// Returns none if there are none, or if someone has damaged the earlier file.
pub fn with_leavers(later: Str, earlier: Str) -> Text? {
  if later == earlier { return none }
  (rows, earlier_rows) = (csv.rows(later, ','), csv.rows(earlier, ',')) catch _ { return none }
  ids = Set.of(rows.map(row => row[0]))
  leavers = earlier_rows.filter(row => not ids.has(row[0]))
  if leavers.is_empty() { return none }

  var both: Text = later
  for row in leavers { csv.add_exact_row(edit both, row, ',') }
  both
}

pub fn summary(book: Ledger) -> Text {
  confirmed = clients_on(:confirmed, book).size
  follow_ups = clients_on(:follow_ups, book).size
  deliveries = book.boxes_promised()
  "{book.standings.size.with_noun("client", "clients")}: {confirmed.with_commas()} confirmed, "
    + "{deliveries.with_commas()} with a delivery, {follow_ups.with_commas()} to follow up. "
    + "{book.boxes_left().with_noun("box", "boxes")} left."
}
