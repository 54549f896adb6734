// Decides what becomes of one value, given every way in which it's used.
import ./places { Table }
import ./roles { Role }
import ./scaling { Places }
import ./scope { Source }
import ./tree { Id }

// One way of reaching a value: under which key, as what, and with which currencies in question.
pub data Use { key: Id, role: Role, sources: List<Source> }

pub data Converted { digits: List<u8>, code: Text }

pub type Refusal =
  | not_an_amount(Use)
  | no_currency
  | unclear(List<Source>)
  | shared(List<Source>)
  | shared_without_currency(Source)
  | not_in_table(Text)
  | too_many_places(code: Text, places: Places)

// The value is used, always as an amount, and always in this currency and no other.
spec fn is_only_in(uses: [Use], code: Str) -> Bool {
  uses.size > 0 and every use in uses {
    use.role == :amount
      and use.sources.size > 0
      and every source in use.sources { source.code is some(stated) and stated == code }
  }
}

fn single_currency(uses: [Use]) -> Text? {
  claim if result is some(code) { is_only_in(uses, code) }
  claim every code: Text {
    if is_only_in(uses, code) { result == code }
  }

  first_use = try uses.first()
  first_source = try first_use.sources.first()
  code = try first_source.code
  agree = uses.all(use => {
    use.role == :amount
      and not use.sources.is_empty()
      and use.sources.all(source => source.code == code)
  })

  if agree { code } else { none }
}

// This is a whole count of the one currency's minor units, and is worth what the decimal was.
pub spec fn is_exact(converted: Converted, decimal: [u8], uses: [Use], table: Table) -> Bool {
  is_only_in(uses, converted.code)
    and table.places.get(converted.code) is some(places)
    and scaling.fits(decimal, places)
    and scaling.is_whole(converted.digits)
    and scaling.is_worth(converted.digits, decimal, places)
}

pub spec fn is_convertible(decimal: [u8], uses: [Use], table: Table) -> Bool {
  any code, places in table.places { is_only_in(uses, code) and scaling.fits(decimal, places) }
}

pub fn convert(digits: [u8], uses: [Use], table: Table) -> Converted {
  claim if succeeds { is_exact(result, digits, uses, table) }

  // An amount is refused only for want of a clear currency, or of places.
  claim succeeds == is_convertible(digits, uses, table)
  claim every code: Text {
    if is_only_in(uses, code) and table.places.get(code) is some(places) {
      succeeds == scaling.fits(digits, places)
    }
  }

  code = single_currency(uses) else fail why_no_single_currency(uses)
  places = table.places.get(code) else fail Refusal.not_in_table(code)
  minor = scaling.to_minor(digits, places) catch e {
    match e {
      :too_many_places => fail Refusal.too_many_places(code, places)
      :not_a_decimal => panic("only a decimal has the role of an amount")
    }
  }

  Converted { digits: minor, code }
}

fn why_no_single_currency(uses: [Use]) -> Refusal {
  if uses.first_where(use => use.role != :amount) is some(use) { return :not_an_amount(use) }
  if uses.first_where(use => is_unclear(use.sources)) is some(use) { return :unclear(use.sources) }
  match scope.one_for_each_code(uses.flat_map(use => use.sources)) {
    [] => :no_currency
    [only] => :shared_without_currency(only)
    several => :shared(several)
  }
}

fn is_unclear(sources: [Source]) -> Bool {
  sources.size > 1 or sources.any(source => source.code is none)
}
