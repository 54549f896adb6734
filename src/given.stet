// Works out which currencies the answers give to a use.
part of trace

fn Tracer.given(self, context: Context) -> List<Given> {
  context.coverage.answers().filter_map(number => {
    answer = @answers[number]
    code = match answer.meant {
      :code(named) => named
      :example => try only_code(context.in_example)
    }

    some(Given { code, number, position: answer.position })
  })
}

fn only_code(sources: [Source]) -> Text? {
  if sources is [only] { only.code } else { none }
}
