const example = """
  \{"date": "2027-03-01", "calls_start": "09:00", "boxes": 5, "retry_minutes": [30, 120], "vans": [
    \{"name": "Late", "leaves": "15:00", "room": 3},
    \{"name": "Early", "leaves": "11:00", "room": 4}]}
  """

fn problem(text: Str) -> Text {
  _ = parse(text) catch e { return "{e}" }
  "none"
}

test "calls close in time to load the last van, in whatever order the vans are listed" {
  storm = parse(example)
  expect storm.vans.map(van => van.name) == ["Early", "Late"]
  expect clock_text(storm.calls_close()) == "14:40"
  expect storm.retry_minutes == [120, 30]
  expect storm.closure_days == 3
}

test "a plan that can't work is refused" {
  expect problem(example.replace("09:00", "14:40")).contains("have to start before")
  expect problem(example.replace(`"boxes": 5`, `"boxes": -1`)).contains("boxes")
  expect problem(example.replace(`"boxes": 5`, `"boxes": 5, "lines": 0`)).contains("lines")
  expect problem(`{"date": "2027-03-01", "calls_start": "09:00", "boxes": 5, "vans": []}`)
    == "there has to be a van"
}

test "a misspelled setting is refused" {
  expect problem(example.replace("retry_minutes", "retry_mins"))
    .contains("Did you mean retry_minutes?")
}
