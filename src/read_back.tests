// Reads a printout as a gallery would, with none of the program's code, and expects it to be well
// formed. An application is known by its index in `names`.
import unicode

pub data Printed {
  // How many batches the rounds say that they published.
  batches_announced: Int,
  // Whose reports the rounds say that they closed.
  closings_announced: List<Int>,
  reports: List<List<Int>>,
  closed: List<Int>,
  holders: List<Int>,
  queue: List<List<Int>>,
  // Who is marked as returning, in the order of the queue.
  returning: List<Int>,
  waiting: List<Int>,
  rows: List<Int>,
  counts: List<List<Int>>,
}

pub fn read(printout: Str, names: [Text]) -> Printed {
  reports = section(printout, "Agreed reports").lines
  queue = section(printout, "Queue, as published by ")
  counts =
    section(printout, "Pairwise counts: how many of the {reports.size} nodes reported ").lines
  Printed {
    batches_announced: read_rounds(section(printout, "Rounds, ").lines),
    closings_announced: section(printout, "Rounds, ").lines
      .flat_map(line => numbers(line.cut_text(", closing ").1 else ""))
      .map(number => number - 1),
    reports: List.filled_by(reports.size, node => read_report(reports[node], node, names)),
    closed: List
      .filled_by(reports.size, node => node)
      .filter(node => cells(reports[node]).last() == "(closed)"),
    holders: numbers(queue.title).map(number => number - 1),
    queue: read_queue(queue.lines, names),
    returning: queue.lines
      .map(line => cells(line))
      .filter(row => is_returning(row))
      .map(row => find(row[1], names)),
    waiting: section(printout, "Waiting for missing reports").lines
      .map(line => find(line.trim(), names)),
    rows: counts[1..].map(line => find(cells(line)[1], names)),
    counts: read_counts(counts),
  }
}

data Section { title: Text, lines: List<Text> }

fn section(printout: Str, title: Str) -> Section {
  for text in printout.split_text("\n\n") {
    lines = text.lines().map(line => "{line}")
    if lines[0].starts_with(title) {
      return Section { title: lines[0], lines: lines[1..].filter(line => line != "  (none)") }
    }
  }

  Section { title: "", lines: [] }
}

// Two spaces or more come between cells.
fn cells(line: Str) -> List<Text> {
  split_outside_quotes(line, "  ").map(cell => "{cell.trim()}").filter(cell => not cell.is_empty())
}

fn split_outside_quotes(text: Str, separator: Str) -> List<Text> {
  var parts = List<Text>()
  for piece in text.split_text(separator) {
    if parts.last() is some(last) and last.count("\"") % 2 == 1 {
      parts[parts.size - 1].add("{separator}{piece}")
    } else {
      parts.push(piece)
    }
  }

  parts
}

fn numbers(text: Str) -> List<Int> {
  text.words().filter_map(word => word.trim_suffix(",").to_int())
}

// A name may be in quotes, as in CSV.
fn find(printed: Str, names: [Text]) -> Int {
  name = printed.strip_prefix("\"")?.strip_suffix("\"")?.replace("\"\"", "\"") else "{printed}"
  names.find_where(known => known == name) else panic("an unknown name is printed")
}

fn read_rounds(lines: [Text]) -> Int {
  var rounds = 0, batches = 0
  for line in lines {
    expect cells(line)[1] == "round {rounds + 1}"
    if not cells(line)[2].starts_with("agreed ") { continue }
    rounds += 1
    added = numbers(line.cut_text("proposal: ").1?.cut(',').0 else "")
    if added.last() is some(last) {
      expect added[0] == batches + 1 and added.is_sorted()
      batches = last
    }
  }

  batches
}

fn read_report(line: Str, node: Int, names: [Text]) -> List<Int> {
  expect cells(line) is [label, _] | [label, _, "(closed)"] and label == "node {node + 1}"
  listed = cells(line)[1]
  if listed is "(missing)" | "(closed)" {
    []
  } else {
    split_outside_quotes(listed, ", ").map(name => find(name, names))
  }
}

fn is_returning(row: [Text]) -> Bool { row[2..].any(mark => mark.contains("returning")) }

fn read_queue(lines: [Text], names: [Text]) -> List<List<Int>> {
  var queue = List<List<Int>>()
  for batch in lines.map(line => cells(line)).chunks_by(row => "{row[0]}") {
    expect batch[0][0] == "{queue.size + 1}"
    for row in batch {
      if is_returning(row) {
        expect row[2..] == if batch.size > 1 { ["(tied, returning)"] } else { ["(returning)"] }
      } else {
        expect row[2..] == if batch.size > 1 { ["(tied)"] } else { [] }
      }
    }

    queue.push(batch.map(row => find(row[1], names)))
  }

  queue
}

// The diagonal is read as 0.
fn read_counts(lines: [Text]) -> List<List<Int>> {
  letters = cells(lines[0])
  rows = lines[1..].map(line => cells(line))
  expect rows.map(row => "{row[0]}") == letters and Set.of(letters).size == letters.size
  expect lines.all(line => unicode.display_width(line) == unicode.display_width(lines[0]))
  for at, row in rows { expect row[2..].find("-") == at }
  rows.map(row => row[2..].map(cell => if cell == "-" { 0 } else { cell.to_int() else -1 }))
}
