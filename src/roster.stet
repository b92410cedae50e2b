// The clients, and who can be phoned about each of them.
import csv
import error
import unicode
import ./language { Language }

// A phone number's digits. Two ways of writing one number give the same value.
pub type Number = Text where it.size >= 7

// Homes are numbered as they first appear on the roster.
pub type Home = Size

pub type Role = own | backup

// Someone who can answer for a client: the client themselves, or their backup contact.
pub data Contact { number: Number, language: Language }

pub data Client {
  id: Text,
  name: Text,
  address: Text,
  home: Home,
  phone: Text,
  language: Text,
  backup_name: Text,
  backup_phone: Text,
  backup_language: Text,
  own: Contact?,
  backup: Contact?,
}

data Row {
  id: Text,
  name: Text,
  address: Text,
  phone: Text = "",
  language: Text = "",
  backup_name: Text = "",
  backup_phone: Text = "",
  backup_language: Text = "",
}

Row is csv.Csv

// Text that's pasted from a web page or an address book often brings some of these with it.
fn is_invisible(char: Char) -> Bool { char.is_space() or unicode.is_default_ignorable(char) }

fn trim(cell: Str) -> Str { unicode.trim_where(cell, is_invisible) }

fn Row.trimmed(self) -> Row {
  Row {
    id: trim(@id),
    name: trim(@name),
    address: trim(@address),
    phone: trim(@phone),
    language: trim(@language),
    backup_name: trim(@backup_name),
    backup_phone: trim(@backup_phone),
    backup_language: trim(@backup_language),
  }
}

// An international number has up to 15 digits, after a prefix such as 011.
const max_digits_abroad = 18

// Returns none for text such as "ask at desk" or "555-0101 x4", which can't safely be dialed.
pub fn parse_number(text: Str) -> Number? {
  var digits = ""
  for char in text.chars {
    match char {
      '0'..='9' => digits.push_char(char)
      '+' | '-' | '\u{2010}'..='\u{2013}' | '.' | '(' | ')' => {}
      else => if not is_invisible(char) { return none }
    }
  }

  // In North America, a number is the same with or without its leading 1.
  number = if digits.size == 11 { digits.trim_prefix("1") } else { digits[..] }

  // Any more digits are an extension or a second number.
  is_abroad = digits.starts_with("0") or (text.contains("+") and not digits.starts_with("1"))
  if number.size > (if is_abroad { max_digits_abroad } else { 10 }) { return none }
  Number.of(number)
}

fn contact(phone: Str, language: Str) -> Contact? {
  Contact {
    number: try parse_number(phone),
    language: if language.is_empty() { :english } else { try Language.parse(language) },
  }
}

// Only capitals and spacing are ignored, so 12 Elm St and 12 Elm Street are two homes.
fn address_key(address: Str) -> Text { unicode.name_key(unicode.words(address).join(" ")) }

fn Row.client(self, home: Home) -> Client {
  Client {
    id: @id,
    name: @name,
    address: @address,
    home,
    phone: @phone,
    language: @language,
    backup_name: @backup_name,
    backup_phone: @backup_phone,
    backup_language: @backup_language,
    own: contact(@phone, @language),
    backup: contact(@backup_phone, @backup_language),
  }
}

pub fn Client.contact(self, role: Role) -> read Contact? {
  match role {
    :own => @own
    :backup => @backup
  }
}

// A client whom we can't phone is kept, since they need a visit more than anyone.
pub fn parse(text: Str) -> List<Client> {
  var reader = csv.named_reader(text, ','), clients = List<Client>(), ids = Set<Text>()
  var homes = Map<Text, Home>()
  reader.rename_columns(name => trim(name).lower_ascii().replace(" ", "_"))
  while reader.next() {
    if reader.row.all(cell => cell.is_blank()) { continue }
    row = reader.decode<Row>().trimmed()
    if row.id.is_empty() or row.name.is_empty() or row.address.is_empty() {
      fail error.other("line {reader.line}: a client needs an id, a name and an address")
    }

    if not ids.add(row.id) {
      fail error.other("line {reader.line}: this id is already in use")
    }

    home = homes.get_or_insert(address_key(row.address), homes.size)
    clients.push(row.client(home))
  }

  if clients.is_empty() { fail error.other("there are no clients") }
  clients
}
