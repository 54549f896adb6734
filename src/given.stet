// Works out which currencies the answers give to a use.
part of trace

// What the keys above a use show, as far as it bears on answers.
type Question {
  in_example: List<Source> = [],  // What's stated beside the results among them.
  is_sum: Bool = false,           // The nearest that's a name for money isn't one for a price.
}

fn Tracer.question(self, name: Name, nearby: Nearby, above: Question) -> Question {
  if @answers.is_empty() { return above }
  var below = copy above
  if name.is_result and @asks_for_examples {
    below.in_example = scope.first_for_each_code(above.in_example + nearby.in_others)
  }

  if name.meaning is :money {
    below.is_sum = not name.words.any(word => word is "price" | "prices")
  }

  below
}

// Only its unclear currency keeps the rate in `USDJPY: {max: 150, fee: 1}` from being scaled.
fn Context.may_be_rate(self) -> Bool { @quote.is_under_pair and not @question.is_sum }

fn Tracer.given(self, context: Context) -> List<Given> {
  if @answers.is_empty() or context.may_be_rate() { return [] }
  in_example = context.question.in_example
  numbers = context.coverage.answers()
  given = numbers.filter_map(number => {
    answer = @answers[number]
    code = match answer.meant {
      :code(named) => named
      :example => try only_code(in_example)
    }

    some(Given { code, number, position: answer.position })
  })

  // All are withheld together, since dropping just one could end a disagreement.
  asks_for_example = numbers.any(number => @answers[number].meant is :example)
  for each in given {
    if hangs_on_override(each.code, context.scope.sources) { return [] }
    if asks_for_example and hangs_on_override(each.code, in_example) { return [] }
  }

  given
}

// An overridden amount's currency only comes into sight once that amount is converted. If that let
// an answer through, a second run would convert what the first had left.
fn hangs_on_override(code: Text, sources: [Source]) -> Bool {
  sources.any(source => source.is_overridden)
    and not sources.any(source => source.may_be(code) and not source.is_overridden)
}

fn only_code(sources: [Source]) -> Text? {
  if sources is [only] { only.code } else { none }
}
