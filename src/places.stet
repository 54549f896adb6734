// The supplied table of how many decimal places each currency has.
import ./reader
import ./scaling { Places }
import ./tree { BadInput, Tree }

// Codes are in capitals.
pub data Table { places: Map<Text, Places> }

// Reads a YAML or JSON mapping, such as `USD: 2`.
pub fn read_table(name: Str, text: Str) -> Table {
  var read = Tree {}
  file = reader.read_file(edit read, name, text)
  wrong_shape = BadInput { message: "{name}: expected a line such as `USD: 2` for each currency" }
  [root] = read.files[file].roots else fail wrong_shape
  :mapping(mapping) = read.nodes[root].value else fail wrong_shape

  var places = Map<Text, Places>()
  for entry in mapping.entries {
    code = read.text(entry.key).upper_ascii()
    if not is_code(code) {
      fail read.bad_input(entry.key, "{code} isn't a currency code")
    }

    if places.has(code) { fail read.bad_input(entry.key, "{code} is listed twice") }
    places[code] = parse_places(read.scalar(entry.value)?.text else "")
      else fail read.bad_input(entry.key, "{code} needs a number of places from 0 to 30")
  }

  Table { places }
}

fn parse_places(text: Str) -> Places? { Places.of(try text.parse_digits(10)) }

// Whether this has the form of a code, such as USD, USDC or 840.
pub fn is_code(text: Str) -> Bool {
  text.size >= 3 and text.bytes.all(byte => byte.is_letter() or byte.is_digit())
}

// Whether a word in capitals names a currency. One that the table lacks has to be recognized too,
// or the amounts under a key such as JPY would take the currency of their parent.
pub fn Table.is_currency(self, word: Str) -> Bool { @places.has(word) or known_codes.has(word) }

// Whether a word in capitals is two codes of three letters, such as USDJPY. They may be the same,
// or be missing from the table.
pub fn Table.joins_two_currencies(self, word: Str) -> Bool {
  word.size == 6 and is_code(word) and @is_currency(word[..3]) and @is_currency(word[3..])
}

// Whether a text is just two different codes of this table, as EURUSD and eur/usd are. A number
// never is.
pub fn Table.spells_listed_pair(self, text: Str) -> Bool {
  if text.size < 6 or not text[0].is_letter() { return false }
  upper = text.upper_ascii()
  @places.any((first, _) => {
    second = (upper.strip_prefix(first) else return false).trim_chars(pair_joints)
    second != first and @places.has(second) and second.to_int() is none
  })
}

const pair_joints = ascii_set("/-_:. ")

// ISO 4217, with some codes that were withdrawn lately, and a few digital currencies.
const known_codes: Set<Text> = Set.of(known_codes_text.words().map(code => "{code}"))

const known_codes_text = """
  AED AFN ALL AMD ANG AOA ARS AUD AWG AZN BAM BBD BDT BGN BHD BIF BMD BND BOB BOV BRL BSD BTN BWP
  BYN BYR BZD CAD CDF CHE CHF CHW CLF CLP CNH CNY COP COU CRC CUC CUP CVE CZK DJF DKK DOP DZD EGP
  ERN ETB EUR FJD FKP GBP GEL GHS GIP GMD GNF GTQ GYD HKD HNL HRK HTG HUF IDR ILS INR IQD IRR ISK
  JMD JOD JPY KES KGS KHR KMF KPW KRW KWD KYD KZT LAK LBP LKR LRD LSL LYD MAD MDL MGA MKD MMK MNT
  MOP MRU MUR MVR MWK MXN MXV MYR MZN NAD NGN NIO NOK NPR NZD OMR PAB PEN PGK PHP PKR PLN PYG QAR
  RON RSD RUB RWF SAR SBD SCR SDG SEK SGD SHP SLE SLL SOS SRD SSP STN SVC SYP SZL THB TJS TMT TND
  TOP TRY TTD TWD TZS UAH UGX USD USN UYI UYU UYW UZS VED VEF VES VND VUV WST XAF XAG XAU XCD XCG
  XDR XOF XPD XPF XPT YER ZAR ZMW ZWG ZWL BTC ETH USDC USDT
  """
