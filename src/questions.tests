type Turn = upload | drop | rename | rename_back

// Each survey has the same grid, so only this test's own count tells them apart.
test "a question is only forgotten in the survey where it was found settled" (turns: List<Turn>) {
  (fresh, header) = after_overview()
  question = Question { required: 5, from: Cell { x: 0, y: 0 }, to: Cell { x: 1, y: 0 } }
  var state = fresh, numbers = Map<Text, Int>.of_pairs([("bar", 0)]), seen = List<(Int, Survey)>()
  for i, turn in turns {
    if numbers.get("bar") is some(number) { seen.push((number, state.survey("bar"))) }
    match turn {
      :upload => {
        state.announce(header)
        _ = numbers.get_or_insert("bar", i + 1)
        _ = state.receive(header, :overview([summaries.of_cells(square, cells)]))
        _ = state.receive(header, :cells(square, cells))
      }
      :drop => if numbers.swap_remove("bar") is not none { state.drop("bar") }
      :rename | :rename_back => {
        (from, to) = if turn is :rename { ("bar", "dec") } else { ("dec", "bar") }
        state.rename(from, to) catch _ { continue }
        numbers[to] = numbers.swap_remove(from) else panic("it was just renamed")
      }
    }

    current = numbers.get("bar") else continue
    for (number, survey) in seen {
      state.remember(header, question)
      state.forget(header, question, survey)
      expect state.survey("bar").questions.has(question) == (number != current)
    }
  }
}
