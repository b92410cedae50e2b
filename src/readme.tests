// README.md, as a new coordinator reads it.
import server/scenarios { read_file, run_command, write_file }
import ./command/machine { expect_told }
import ./main as program

const readme: Str = embed "../README.md"
const demo = embed "../demo/"

test "README.md says once what the program reads, and once what it writes" {
  expect readme.count(each("## What it reads\n", "## What it writes\n")) == 1
}

// The sentences in a paragraph or a list's item, without their bold type or full stops.
fn sentences(line: Str) -> List<Text> {
  prose = line.trim_prefix("- ").replace("**", "")
  parts = prose.trim_suffix(".").split_text(". ")
  parts.filter(part => part.to_int() is none).map(part => "{part}")  // A step's number isn't one.
}

// Examples, the tops of tables and the labels under each rule may be the same in different places.
fn may_recur(line: Str, next_line: Str) -> Bool {
  next_line.starts_with("|-")
    or ["    ", "|-", "**Proved**", "**Only tested**"].any(start => line.starts_with(start))
}

// A page's headings, whatever their level, its tables' rows and its sentences.
fn passages(page: Str) -> List<Text> {
  lines = page.lines()
  var found = List<Text>()
  for at, line in lines {
    if line.is_blank() or may_recur(line, lines.get(at + 1) else "") { continue }
    if line.starts_with("#") {
      found.push("# {line.trim_chars("#").trim()}")
    } else if line.starts_with("|") {
      found.push(line)
    } else {
      found.append(sentences(line))
    }
  }

  found
}

fn repeats(page: Str) -> List<Text> {
  var seen = Set<Text>(), repeated = List<Text>()
  for passage in passages(page) {
    if not seen.add(passage) { repeated.push(passage) }
  }

  repeated
}

expect repeats("## Vans\nOne text.\n### Vans\nAnother text.") == ["# Vans"]
expect repeats("| A |\n|-|\n| 1 |\n\n| A |\n|-|\n| 2 |\n| 1 |") == ["| 1 |"]
expect repeats("1. Call. Then wait.\n\n- **Then wait.** Load.\n\n1. Leave.") == ["Then wait"]

test "README.md has no heading, table row or sentence twice" { expect repeats(readme) == [] }

// The lines of each indented block.
fn examples(page: Str) -> List<List<Text>> {
  blocks = page.split_text("\n\n").filter(block => block.starts_with("    "))
  blocks.map(block => block.lines().map(line => "{line.trim()}"))
}

fn lines_of_list(name: Str) -> List<Text> {
  text = read_file("tmp/lists/{name}") else panic("the run saves every list")
  text.trim_prefix("\u{feff}").lines().map(line => "{line}")
}

test "README.md's example runs as shown" with scenarios {
  [[_build, run], [last_line], deliveries, follow_ups, [news], ..] =
    examples(readme) else panic("the blocks under Try it have changed")

  scenarios.run(program.main, autostart: false, scene: () => {
    for (name, contents) in demo { write_file("demo/{name}", contents) }
    ran = run_command(run.trim_prefix("tmp/main "))
    expect ran.exit_code == 0 and ran.stdout.lines().last() == last_line
    expect lines_of_list("deliveries-2.csv") == deliveries
    expect lines_of_list("follow-ups.csv").first_items(follow_ups.size) == follow_ups

    reply = "Lito Reyes: 2 days short"
    expect readme.contains("prints `{reply}`")
    expect_told(news.trim_prefix("tmp/main "), reply)
  })
}
