// Decides whether a value is an amount to convert, from its key and from what's around it.
import ./names { Meaning, Name }
import ./written { Written }

// What the numbers in a block are counted in. Where several apply, the later one in this list wins.
pub type Unit = major | maybe_ratio | ratio | minor | ignored

pub fn Unit.with_another(self, other: Unit) -> Unit {
  if Int(other) > Int(self) { other } else { self }
}

// The unit that a key gives to all that's below it.
pub fn unit_below(name: Name) -> Unit {
  if name.ignored.as_key { :ignored } else { unit_of(name) }
}

// The unit that a name's words speak of, whether it's ignored or not.
pub fn unit_of(name: Name) -> Unit {
  if name.is_minor { return :minor }
  match name.meaning {
    :ratio => :ratio
    :maybe_ratio => :maybe_ratio
    :money | :vague | :counting | :unknown => :major
  }
}

// `problem` is what the user is told. A value that's plainly not for converting has none.
// A lookalike differs from a `maybe_amount` in that it counts in a template too.
pub table Role | problem: Str? {
  amount       | none
  ratio        | none
  minor        | none
  ignored      | none
  other        | none
  maybe_ratio  | "it may be a percentage or a rate"
  maybe_minor  | "it may be in minor units already"
  split_minor  | "its key says minor units, but it has a decimal point"
  maybe_amount | "it may be an amount, so name its key with --amount or --ignore"
  lookalike    | "it may be an amount, so name its key with --amount or --ignore"
  unreadable   | "it isn't a plain decimal"
  among_blocks | "it's in a list that holds more than amounts"
}

// All that bears on a value's role, besides its own key and text.
pub data Surroundings {
  // By its file's path, the keys down to it, and the labels beside those.
  named_unit: Unit = :major,
  commented: Commented = Commented {},
  block: Neighbors = Neighbors {},
  is_rate: Bool = false,  // The value is a pair's price, or is within one.
  has_currency: Bool = false,
  is_per_currency: Bool = false,  // As in `limit: {USD: 5, EUR: 4}`.
}

// The units that comments give to a value. A first word acts like a key above it, while a mark only
// holds back what would be an amount. comments.stet says how each is found.
pub data Commented {
  mark: Unit = :major,
  first_word: Unit = :major,      // Of a comment right after the value, its key or any parent.
  own_first_word: Unit = :major,  // The same, without the parents.
}

// What the block that holds a value's key shows.
pub data Neighbors {
  parent: Parent = Parent {},
  label_unit: Unit = :major,  // By its own labels, such as `type: percent`.
  has_money: Bool = false,    // It has a currency or an amount.
  has_ratio: Bool = false,
  is_schema: Bool = false,  // It has `type: number` or `type: integer`.
}

// The nearest key above a block that is more than a currency's code. It has no meaning if it's
// ignored.
pub data Parent { meaning: Meaning? = :unknown, is_doubtful_fee: Bool = false }

pub fn role(name: Name, around: Surroundings, value: Written) -> Role {
  // Nothing that's marked as a percentage, a rate or minor units is taken for an amount.
  claim if name.meaning is :ratio | :maybe_ratio or value is :percentage { result != :amount }
  claim if name.is_minor or around.named_unit is :minor | :ratio { result != :amount }
  claim if around.commented.first_word is :minor | :ratio { result != :amount }
  claim if is_singled_out(around.commented) { result != :amount }
  claim if around.is_rate { result != :amount }

  // Nor is anything but a number under a name for money, or anything that the user has set aside.
  claim if result == :amount { value is :number(_) and name.meaning is :money | :vague }
  claim if name.ignored.as_key or around.named_unit is :ignored { result != :amount }
  claim if is_lookalike(name, around, value) { result != :amount }
  spec is_plain_money = name.meaning is :money and not name.is_minor and not name.ignored.as_key
  spec as_money = if is_lookalike(name, around, value) { Role.lookalike } else { Role.amount }

  // In a block such as `rates` or `fx`, only a key such as fixed_fee or flat_fee holds an amount.
  // Any other number that's named as money there is reported.
  spec is_doubtful =
    around.named_unit is :maybe_ratio or around.commented.first_word is :maybe_ratio
  spec says_fixed = any word in name.words { word == "fixed" or word == "flat" }
  claim if is_doubtful and result == :amount { name.meaning is :money and says_fixed }
  claim if around.named_unit is :maybe_ratio and around == uncommented(around) {
    if is_plain_money and value is :number(_) {
      result == if says_fixed and not around.is_rate { as_money } else { Role.maybe_ratio }
    }
  }

  // And a number that's plainly money is never passed over. If a comment marks it, or it's a pair's
  // price, it's reported.
  claim if is_plain_money and around.named_unit is :major {
    if value is :number(_) and around.commented.first_word is :major {
      if not is_singled_out(around.commented) and not around.is_rate {
        result == as_money
      } else {
        result is :maybe_ratio | :maybe_minor
      }
    }
  }

  if value is :percentage { return :ratio }
  if value is :word { return :other }
  is_money =
    name.meaning is :money or (name.meaning is :vague and is_vague_amount(name, around.block))
  is_suspect = is_money or looks_like_money(name, around, value)
  named_unit = around.named_unit.with_another(unit_below(name))
  match named_unit.with_another(around.commented.first_word) {
    :ignored => :ignored
    :minor if name.is_minor => if is_money and has_point(value) { :split_minor } else { :minor }
    :minor => if is_suspect { :maybe_minor } else { :minor }
    :ratio if is_money and named_unit is :major => :maybe_ratio  // Only a comment says so.
    :ratio => {
      // `value` is the ratio itself, except in a block of money that's only below the ratio's.
      is_the_ratio = name.words is ["value"]
        and (around.block.label_unit is :ratio or around.block.parent.meaning is not some(:money))
      if value.has_currency() or (is_money and not is_the_ratio) { :maybe_ratio } else { :ratio }
    }
    :maybe_ratio if not name.is_fixed_amount() => {
      is_just_a_rate = name.meaning is :maybe_ratio and name.words.size == 1
      if is_suspect and not is_just_a_rate { :maybe_ratio } else { :ratio }
    }
    :maybe_ratio | :major => {
      if not is_suspect { return :other }
      if around.is_rate { return :maybe_ratio }
      if not is_money { return :maybe_amount }
      if around.commented.mark is :minor { return :maybe_minor }
      if around.commented.mark is not :major { return :maybe_ratio }

      // A doubtful word above a flat_fee doesn't hold it back, but one right after it does.
      if around.commented.own_first_word is not :major { return :maybe_ratio }
      if value is not :number(_) { return :unreadable }
      if is_lookalike(name, around, value) { :lookalike } else { :amount }
    }
  }
}

spec fn uncommented(around: Surroundings) -> Surroundings {
  Surroundings { ..around, commented: Commented {} }
}

// A comment is about this very value, and not just about the block that it's in.
spec fn is_singled_out(commented: Commented) -> Bool {
  commented.mark is not :major or commented.own_first_word is not :major
}

// If only a comment keeps a number from being converted, the user is told. No comment can give the
// unit `ignored`, since its first word is read without the keys of --ignore.
claim every name: Name, around: Surroundings, value: Written {
  if role(name, uncommented(around), value) == :amount
      and around.commented.first_word is not :ignored {
    role(name, around, value) is :amount | :maybe_ratio | :maybe_minor
  }
}

// And comments make no difference to a key that's converted already.
claim every name: Name, around: Surroundings, value: Written {
  if name.is_minor and around.commented.first_word is not :ignored {
    role(name, around, value) == role(name, uncommented(around), value)
  }
}

// Whether a number that's named as money may well be a percentage, a flag or a schema's bound.
fn is_lookalike(name: Name, around: Surroundings, value: Written) -> Bool {
  claim if name.is_given { not result }

  if name.is_given { return false }
  match name.words {
    ["auto", ..] => value is :number(number) and number.digits is "0" | "1" and number.code is none
    ["minimum" | "maximum"] => around.block.is_schema
    ["value"] => around.block.parent.is_doubtful_fee
    else => name.is_doubtful_fee()
  }
}

fn is_vague_amount(name: Name, block: Neighbors) -> Bool {
  if block.parent.meaning is some(:money) { return true }
  match name.words {
    ["fixed" | "flat"] => block.has_money or block.has_ratio
    ["total" | "net" | "gross"] => block.has_money
    else => block.has_money and not block.has_ratio  // It could be the ratio's limit.
  }
}

// Whether a number under an unknown key is worth telling the user about.
fn looks_like_money(name: Name, around: Surroundings, value: Written) -> Bool {
  if value.has_currency() { return true }
  if value is not :number(_) { return false }
  if name.meaning is :counting or around.block.parent.meaning is some(:counting) { return false }
  name.mentions_money()
    or around.block.parent.meaning is some(:money)
    or (around.has_currency
      and (has_point(value) or name.meaning is :vague or around.is_per_currency))
}

fn has_point(value: Written) -> Bool { value is :number(number) and number.digits.has('.') }
