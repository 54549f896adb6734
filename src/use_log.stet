// Collects the uses of each value.
//
// A template, such as an included file or an anchor under `defaults`, gets its currency and its
// meaning from where it's used. So what it lacks in its own place counts only if nothing uses it.
// What it has there always counts. An answer doesn't make up for a currency that it lacks there.
import ./roles { Role }
import ./tree { Id }
import ./verdict { Given, Use }

pub type UseLog {
  firm: Map<Id, List<Use>> = Map(),
  lacking: List<(Id, Use)> = [],
  seen: Set<Summary> = Set(),
}
  claim every each in @seen {
    each.is_lacking or has_use(@firm, each.value, each.key, each.role, each.codes, each.given)
  }

// Uses that agree in all of this are kept once, wherever their currencies were stated.
type Summary {
  value: Id,
  key: Id,
  role: Role,
  codes: List<Text?>,
  given: List<Given>,
  is_lacking: Bool,
}

spec fn has_use(
  uses: Map<Id, List<Use>>,
  value: Id,
  key: Id,
  role: Role,
  codes: [Text?],
  given: [Given],
) -> Bool {
  uses.get(value) is some(own) and any use in own {
    use.key == key
      and use.role == role
      and use.sources.map(source => source.code) == codes
      and use.given == given
  }
}

spec fn keeps_all(before: Map<Id, List<Use>>, after: Map<Id, List<Use>>) -> Bool {
  every value, own in before {
    after.get(value) is some(now) and own.size <= now.size and now[..own.size] == own
  }
}

pub spec fn has_amount_under(uses: Map<Id, List<Use>>, key: Id) -> Bool {
  any _, own in uses {
    any use in own { use.key == key and use.role == :amount }
  }
}

pub spec fn UseLog.has_amount_under(self, key: Id) -> Bool {
  has_amount_under(@firm, key)
    or any each in @lacking { each.1.key == key and each.1.role == :amount }
}

pub fn UseLog.new() -> UseLog { UseLog {} }

pub fn UseLog.add(edit self, value: Id, take use: Use, is_in_template: Bool) {
  claim every key: Id {
    if @has_amount_under(key) {
      (old self).has_amount_under(key) or (use.key == key and use.role == :amount)
    }
  }

  // No use is lost, except a template's that lacks a currency or a meaning.
  claim keeps_all(old @firm, @firm)
  claim if not is_in_template
      or use.role is not :amount | :maybe_amount | :other
      or (use.role is :amount and use.sources.size > 0) {
    has_use(@firm, value, use.key, use.role, use.sources.map(source => source.code), use.given)
  }

  is_lacking = is_in_template
    and (use.role is :maybe_amount | :other or (use.role is :amount and use.sources.is_empty()))
  codes = use.sources.map(source => source.code)
  summary = Summary { value, key: use.key, role: use.role, codes, given: use.given, is_lacking }
  if @seen.has(summary) { return }
  @seen.add(summary)
  if is_lacking { @lacking.push((value, use)) } else { @firm.get_or_insert(value, []).push(use) }
}

pub fn UseLog.finish(self) -> Map<Id, List<Use>> {
  claim keeps_all(@firm, result)
  claim every key: Id {
    if has_amount_under(result, key) { @has_amount_under(key) }
  }

  var uses = copy @firm
  for (value, use) in @lacking {
    firm = @firm.get(value) else {
      uses.get_or_insert(value, []).push(use)
      continue
    }

    if firm.any(each => each.key == use.key) { continue }

    // Only the value is used elsewhere, as by `fee: *fee`. Its key here has to be renamed too.
    lender = if use.role is :amount { firm[0] } else { use }
    uses[value].push(Use { ..use, sources: lender.sources, given: lender.given })
  }

  uses
}
