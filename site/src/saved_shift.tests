import ./interlocking { Signal }

const busy_7 = Duty { traffic: :busy, seed: 7 }
const eleven = `{"number":11,"kind":"passenger","direction":"south","length":4,"due":10}`

// Saved shifts are in people's browsers, so this text has to go on meaning the same.
const example = `{"duty":{"traffic":"busy","seed":7},"log":{"moves":[`
  + `{"tick":0,"order":{"throw":2}},`
  + `{"tick":70,"order":{"uncouple":{"train":`
  + eleven
  + `,"place":1}}},`
  + `{"tick":71,"order":{"signal":{"switch":0,"direction":"south","track":"main"}}},`
  + `{"tick":80,"order":{"halt":`
  + eleven
  + `}},`
  + `{"tick":90,"order":{"drive":[`
  + eleven
  + `,"south"]}}`
  + `],"now":150,"is_practice":false,"is_over":false}}`

fn tick_until(edit attempt: Attempt, tick: Int) {
  while attempt.history.shift.now < tick { attempt.tick() }
}

test "a shift is saved as its orders, and comes back from them" {
  trains = timetable(:busy, 7)
  var attempt = Attempt(trains)
  attempt.give(:throw(2))
  tick_until(edit attempt, 70)
  attempt.give(:uncouple(trains[0].cars()[2]))
  attempt.tick()
  attempt.give(:signal(Signal { switch: 0, direction: :south }))
  tick_until(edit attempt, 80)
  attempt.give(:halt(trains[0]))
  tick_until(edit attempt, 90)
  attempt.give(:drive(trains[0], :south))
  tick_until(edit attempt, 150)
  expect text_of(busy_7, attempt) == example and read(example) == :shift(busy_7, attempt)
  expect is_unfinished(example, :nothing)
}

test "a text that's cut short anywhere can't be read" {
  for size in 0..example.size { expect read(example[..size]) == :unreadable }
}

test "a shift that couldn't have been played isn't brought back" {
  (right, wrong) = each(
    (`"number":11`, `"number":13`),
    (`"length":4`, `"length":5`),
    (`"place":1`, `"place":4`),
    (`"throw":2`, `"throw":6`),
    (`"track":"main"`, `"track":"siding"`),
    (`"seed":7`, `"seed":0`),
    (`"halt"`, `"send_away"`),
    (`"tick":0`, `"tick":-1`),
    // The train is still rolling, the orders are out of order, and one is in the future.
    (`"tick":70`, `"tick":40`),
    (`"tick":90`, `"tick":79`),
    (`"tick":90`, `"tick":151`),
    (`"now":150`, `"now":-10`),
    (`"now":150`, `"now":4801`),
    (`"now":150`, `"now":9000000000000`),
    (`"is_practice":false,`, ""),
  )
  text =
    example.replace(right, wrong).replace(`"is_over":false`, `"is_over":` + each("true", "false"))
  expect read(text, earlier: each(Found.nothing, read(example))) == :unreadable
  expect not is_unfinished(text, :nothing)
}

test "at 14:00 a shift has ended, and takes no more orders" {
  running = example.replace(`"now":150`, `"now":4800`)
  ended = running.replace(`"is_over":false`, `"is_over":true`)
  expect read(ended) is :shift(_, _) and not is_unfinished(ended, :nothing)
  expect read(running) == :unreadable
  expect read(ended.replace(`"tick":90`, `"tick":4799`)) is :shift(_, _)
  expect read(ended.replace(`"tick":90`, `"tick":4800`)) == :unreadable
}

test "what was found before never changes what a text is read as" {
  earlier = read(
    each(
      text_of(Duty { ..busy_7, seed: 8 }, Attempt(timetable(:busy, 8))),
      example.replace(`"throw":2`, `"throw":3`),
      example.replace("false", "true"),
      example.replace("150", "900"),
    )
  )
  expect earlier is :shift(_, _) and read(example, earlier: earlier) == read(example)
}
