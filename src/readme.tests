// README.md, as a new coordinator reads it.
const readme: Str = embed "../README.md"

test "README.md says once what the program reads, and once what it writes" {
  expect readme.count(each("## What it reads\n", "## What it writes\n")) == 1
}
