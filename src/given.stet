// Works out which currencies the answers give to a use.
part of trace

// The currencies that are stated beside the results above a node. Only the answer `example` needs
// them.
type Example { stated: List<Source> = [] }

fn Tracer.example(self, name: Name, nearby: Nearby, above: Example) -> Example {
  if not name.is_result or not @asks_for_examples { return above }
  Example { stated: scope.first_for_each_code(above.stated + nearby.in_others) }
}

fn Tracer.given(self, context: Context) -> List<Given> {
  if @answers.is_empty() or not context.quote.takes_answers() { return [] }
  in_example = context.example.stated
  numbers = context.coverage.answers()
  given = numbers.filter_map(number => {
    answer = @answers[number]
    code = match answer.meant {
      :code(named) => named
      :example => try only_code(in_example)
    }

    some(Given { code, number, position: answer.position })
  })

  // All are withheld together, since dropping just one could end a disagreement.
  asks_for_example = numbers.any(number => @answers[number].meant is :example)
  for each in given {
    if hangs_on_override(each.code, context.scope.sources) { return [] }
    if asks_for_example and hangs_on_override(each.code, in_example) { return [] }
  }

  given
}

// An overridden amount's currency only comes into sight once that amount is converted. If that let
// an answer through, a second run would convert what the first had left.
fn hangs_on_override(code: Text, sources: [Source]) -> Bool {
  sources.any(source => source.is_overridden)
    and not sources.any(source => source.may_be(code) and not source.is_overridden)
}

fn only_code(sources: [Source]) -> Text? {
  if sources is [only] { only.code } else { none }
}
