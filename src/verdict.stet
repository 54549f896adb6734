// Decides what becomes of one value, given every way in which it's used.
import ./places { Table }
import ./roles { Role }
import ./scaling { Places }
import ./scope { Source }
import ./tree { Id }

// One way of reaching a value: under which key, as what, and with which currencies in question.
// `given` is what the answers that cover it say, in their order.
pub data Use { key: Id, role: Role, sources: List<Source>, given: List<Given> = [] }

// A currency from an answer, with that answer's number in the list and its position.
pub data Given { code: Text, number: Int, position: Text }

// Where the currency of a use comes from.
pub type Origin = stated(Source) | answered(Given)

fn Origin.code(self) -> Text? {
  match self {
    :stated(source) => source.code
    :answered(given) => given.code
  }
}

pub data Converted { digits: List<u8>, code: Text }

pub type Refusal =
  | not_an_amount(Use)
  | no_currency
  | unclear(List<Source>)
  | answers_disagree(List<Given>)
  | shared(List<Origin>)
  | shared_without_currency(Origin)
  | not_in_table(Text)
  | too_many_places(code: Text, places: Places)

// The files give this use this currency and no other.
spec fn Use.is_clearly_in(self, code: Str) -> Bool {
  @sources.size > 0 and every source in @sources { source.code is some(stated) and stated == code }
}

// Its answers all give this currency, and the files don't rule that out.
spec fn Use.is_answered_in(self, code: Str) -> Bool {
  @given.size > 0
    and (every given in @given { given.code == code })
    and (@sources.size == 0 or any source in @sources {
      if source.code is some(stated) { stated == code }
    })
}

// The value is used, always as an amount, and always in this currency and no other.
spec fn is_only_in(uses: [Use], code: Str) -> Bool {
  uses.size > 0 and every use in uses {
    use.role == :amount and (use.is_clearly_in(code) or use.is_answered_in(code))
  }
}

// There's none unless the use is clear or settled.
pub fn Use.origin(self) -> Origin? {
  claim every code: Text {
    (result is some(origin) and origin.code() == code)
      == (@is_clearly_in(code) or @is_answered_in(code))
  }

  if @sources.first() is some(first)
      and first.code is not none
      and @sources.all(source => source.code == first.code) {
    return :stated(first)
  }

  given = try @given.first()
  is_possible = @sources.is_empty() or @sources.any(source => source.may_be(given.code))
  if is_possible and not @has_answers_that_disagree() { :answered(given) } else { none }
}

fn Use.has_answers_that_disagree(self) -> Bool {
  @given.first() is some(first) and @given.any(other => other.code != first.code)
}

fn single_currency(uses: [Use]) -> Text? {
  claim if result is some(code) { is_only_in(uses, code) }
  claim every code: Text {
    if is_only_in(uses, code) { result == code }
  }

  first_use = try uses.first()
  code = try first_use.origin()?.code()
  if uses.all(use => use.role == :amount and use.origin()?.code() == code) { code } else { none }
}

// This is a whole count of the one currency's minor units, and is worth what the decimal was.
pub spec fn is_exact(converted: Converted, decimal: [u8], uses: [Use], table: Table) -> Bool {
  is_only_in(uses, converted.code)
    and table.places.get(converted.code) is some(places)
    and scaling.fits(decimal, places)
    and scaling.is_whole(converted.digits)
    and scaling.is_worth(converted.digits, decimal, places)
}

pub spec fn is_convertible(decimal: [u8], uses: [Use], table: Table) -> Bool {
  any code, places in table.places { is_only_in(uses, code) and scaling.fits(decimal, places) }
}

pub fn convert(digits: [u8], uses: [Use], table: Table) -> Converted {
  claim if succeeds { is_exact(result, digits, uses, table) }

  // An amount is refused only for want of a clear currency, or of places.
  claim succeeds == is_convertible(digits, uses, table)
  claim every code: Text {
    if is_only_in(uses, code) and table.places.get(code) is some(places) {
      succeeds == scaling.fits(digits, places)
    }
  }

  code = single_currency(uses) else fail why_no_single_currency(uses)
  places = table.places.get(code) else fail Refusal.not_in_table(code)
  minor = scaling.to_minor(digits, places) catch e {
    match e {
      :too_many_places => fail Refusal.too_many_places(code, places)
      :not_a_decimal => panic("only a decimal has the role of an amount")
    }
  }

  Converted { digits: minor, code }
}

// Answers only settle doubt. A value that can be converted without them has the same currency with
// them, and no other.
pub proof fn answers_override_nothing(without: [Use], answered: [Use], code: Text, other: Text) {
  require without.size == answered.size
  require every at, use in without { use == Use { ..answered[at], given: [] } }
  require is_only_in(without, code)
  claim is_only_in(answered, other) == (other == code)
}

// No answer gets a value converted that's clearly used under two currencies.
pub proof fn shared_stays(decimal: [u8], uses: [Use], table: Table, code: Text, other: Text) {
  require code != other
  require any use in uses { use.is_clearly_in(code) }
  require any use in uses { use.is_clearly_in(other) }
  claim not is_convertible(decimal, uses, table)
}

fn why_no_single_currency(uses: [Use]) -> Refusal {
  if uses.first_where(use => use.role != :amount) is some(use) { return :not_an_amount(use) }
  unsettled = uses.filter(use => use.origin() is none)
  if unsettled.first_where(use => use.has_answers_that_disagree()) is some(use) {
    return :answers_disagree(use.given.group_by(given => given.code).map((_, same) => same[0]))
  }

  if unsettled.first_where(use => not use.sources.is_empty()) is some(use) {
    return :unclear(use.sources)
  }

  by_code = uses.filter_map(use => use.origin()).group_by(origin => origin.code())
  match by_code.map((_, same) => same[0]) {
    [] => :no_currency
    [only] => :shared_without_currency(only)
    several => :shared(several)
  }
}
