const header = "id,name,address,phone,language,backup_name,backup_phone,backup_language\n"

fn problem(text: Str) -> Text {
  _ = parse(text) catch e { return "{e}" }
  "none"
}

test "one number written in several ways is the same number" {
  written = each("2025550101", "(202) 555-0101", "+1 202.555.0101", "1-202\u{2011}555\u{a0}0101")
  expect parse_number(written) == "2025550101"
}

test "text that isn't a whole number is never dialed" {
  expect parse_number(each("", "911", "ask at desk", "202-555-0101 x4")) is none
}

test "a client and their backup each have a language" {
  clients = parse(header + "1, Ana ,4 Elm St,202-555-0101,es,Luis,202-555-0102,\n")
  expect clients[0].name == "Ana"
  expect clients[0].own == Contact { number: "2025550101", language: :spanish }
  expect clients[0].backup == Contact { number: "2025550102", language: :english }
}

test "a client who can't be phoned stays on the roster" {
  clients = parse(header + "1,Al,4 Elm St,,,,,\n2,Bea,5 Elm St,202-555-0101,Tagalog,,,\n,,,,,,,\n")
  expect clients.size == 2
  expect clients.all(client => client.own is none and client.backup is none)
}

test "headings are read as a person would type them" {
  text = "\u{feff}ID,Name,Address,Phone,Language,Backup name,Backup phone,Backup language\r\n"
  expect parse(text + "1,Al,4 Elm St,,,Jo,202-555-0102,\r\n")[0].backup is not none
}

test "a roster that could lose or confuse a client is refused" {
  expect problem(header) == "there are no clients"
  expect problem(header + each(",Al,x,,,,,", "1,,x,,,,,", "1,Al,,,,,,"))
    == "line 2: a client needs an id, a name and an address"
  expect problem(header + "1,Al,x,,,,,\n1,Bo,y,,,,,\n") == "line 3: this id is already in use"
  expect problem(header + "1,Al,4 Elm St\n").contains("line 2")
  expect problem(header.replace("backup_phone", "bakup") + "1,Al,x,,,,,\n").contains("backup_phone")
}

test "an extension or a second number isn't dialed as part of the number" {
  expect parse_number(each("202-555-0104 (12)", "202-555-0104 202-555-0105")) is none
}

test "a whole North American number with more digits after it is never dialed" (more: u32) {
  number = each("202-555-0101", "1 202 555 0101", "+1 (202) 555-0101")
  expect parse_number("{number}{each(" ", "-", " (")}{more}") is none
}

test "a number abroad may be longer" {
  abroad = each("+44 20 7946 0958", "(+86) 138 0013 8000", "011 86 138 0013 8000")
  expect parse_number(abroad) is not none
  expect parse_number("{abroad} {abroad}") is none
}

test "a cell that only looks blank is blank" {
  space = each("\u{a0}", "\u{202f}", "\u{3000}")
  expect parse(header + "1,Al,Elm St,555-0101,{space},,,\n")[0].own?.language == :english
  expect problem(header + "1,Al,{space},,,,,\n").contains("needs an id, a name and an address")
  expect problem(header + "1,Al,x,,,,,\n1{space},Al,x,,,,,\n").contains("already in use")
}

test "a pasted number is dialed in spite of marks that nobody can see" {
  pasted = each("\u{202a}+1 (202) 555-0101\u{202c}", "202\u{202f}555\u{202f}0101")
  expect parse_number(pasted) == "2025550101"
}

test "invisible characters around any cell change nothing" {
  plain = each("1,Al,Elm St,555-0101,es,Jo,555-0102,fr", "1,Al,Elm St,555-0101,,,555-0102,")
  mark = each(" ", "\n", "\u{a0}", "\u{200b}", "\u{200e}", "\u{3000}", "\u{feff}")
  padded = plain.split(',').map(cell => "\"{mark}{cell}{mark}\"").join(",")
  expect parse(header + padded) == parse(header + plain)
}

// All of these clients share a phone.
fn homes_at(addresses: [Str]) -> List<Home> {
  var text: Text = header
  for id, address in addresses { text.add("{id},Al,\"{address}\",555-0101,,,,\n") }
  parse(text).map(client => client.home)
}

test "addresses that only differ in capitals and spacing are one home" {
  same = each("12 Elm St", "12  elm ST", "  12 Elm   St ", "12\u{a0}Elm \t St")
  expect homes_at(["12 Elm St", "4 Mill Ln", same, "5 Mill Ln"]) == [0, 1, 0, 2]
  expect homes_at(["2 rue Émile", each("2 RUE émile", "2 rue E\u{301}mile")]) == [0, 0]
}

test "nothing more is guessed from an address or a shared phone" {
  other = each("12 Elm Street", "12 Elm St.", "12 ElmSt", "1 2 Elm St", "12 Élm St", "12 Elm St 2")
  expect homes_at(["12 Elm St", other]) == [0, 1]
}
