// Works out which currencies the answers give to a use.
part of trace

fn Tracer.given(self, context: Context) -> List<Given> {
  context.coverage.answers().filter_map(number => {
    answer = @answers[number]
    :code(code) = answer.meant else return none
    some(Given { code, number, position: answer.position })
  })
}
