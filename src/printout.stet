// Describes a finished run, as one of its nodes saw it.
import unicode
import ./counts { AgreedReport }
import ./node { Addition }
import ./signing { NodeId, node_ids }
import ./simulation { History, TimedEvent }
import ./standing { Place, Standing }

pub fn render(names: [Text], histories: [History], witness: NodeId, with_rounds: Bool) -> Text {
  history = histories[witness]
  shown = Standing(names, history.ledger)
  labels = names.map(name => label_for(name))
  holders =
    node_ids(histories.size).filter(node => histories[node].ledger.queue == history.ledger.queue)

  [
    if with_rounds {
      section("Rounds, as node {witness + 1} saw them", rounds(history.events))
    } else {
      ""
    },
    section("Agreed reports", reports(labels, history.ledger.reports)),
    section("Queue, as published by {node_list(holders)}", batch_lines(labels, shown.places)),
    if shown.waiting.is_empty() {
      ""
    } else {
      section("Waiting for missing reports", shown.waiting.map(application => labels[application]))
    },
    section(
      "Pairwise counts: how many of the {histories.size} nodes reported the row before the column",
      count_lines(labels, shown),
    ),
  ]
    .filter(text => not text.is_empty())
    .join("\n")
}

// A name that could pass for two names, or for a mark such as "(tied)", is quoted as in CSV.
fn label_for(name: Str) -> Text {
  if not [",", "(", "\"", "  "].any(mark => name.contains(mark)) { return name }
  escaped = name.replace(`"`, `""`)
  "\"{escaped}\""
}

expect label_for("Birch & Co") == "Birch & Co" and label_for("Elm (tied)") == `"Elm (tied)"`

fn section(title: Str, lines: [Text]) -> Text {
  var text = "{title}\n"
  if lines.is_empty() { text.add("  (none)\n") }
  for line in lines { text.add("  {line}\n") }
  text
}

fn rounds(events: [TimedEvent]) -> List<Text> {
  var rows = List<List<Text>>(), published = 0
  for timed in events {
    leader = "node {timed.event.leader + 1}"
    news = match timed.event.outcome {
      :timed_out => "gave up waiting for {leader}"
      :refused(refusal) => "refused {leader}'s proposal: {refusal.reason()}"
      :agreed(addition) => "agreed {leader}'s proposal: {summary(addition, published)}"
    }

    if timed.event.outcome is :agreed(addition) { published += addition.batches.size }
    rows.push(["{timed.time.float_seconds().to_fixed(3)}s", "round {timed.event.round + 1}", news])
  }

  aligned(rows, [:right])
}

fn summary(addition: Addition, published: Int) -> Text {
  var text = match addition.batches.size {
    0 => "no batch yet"
    1 => "batch {published + 1}"
    else => "batches {published + 1} to {published + addition.batches.size}"
  }

  if not addition.reporters.is_empty() {
    text.add(", with reports from {node_list(addition.reporters)}")
  }

  if not addition.closed.is_empty() { text.add(", closing {node_list(addition.closed)}") }
  text
}

fn reports(labels: [Text], agreed: [AgreedReport]) -> List<Text> {
  aligned(
    List.filled_by(agreed.size, node => ["node {node + 1}", report_text(labels, agreed[node])]),
    [],
  )
}

fn report_text(labels: [Text], report: AgreedReport) -> Text {
  if report.listed.is_empty() {
    return if report.is_closed { "(closed)" } else { "(missing)" }
  }

  listed = report.listed.map(application => labels[application]).join(", ")
  if report.is_closed { "{listed}  (closed)" } else { listed }
}

fn batch_lines(labels: [Text], places: [Place]) -> List<Text> {
  rows = places.map(place => {
    var row: List<Text> = ["{place.number}", labels[place.application]]
    if mark(place.is_tied, place.is_returning) is some(text) { row.push(text) }
    row
  })

  aligned(rows, [:right])
}

table mark(is_tied: Bool, is_returning: Bool) -> Str? {
  true  | true  => "(tied, returning)"
  true  | false => "(tied)"
  false | true  => "(returning)"
  false | false => none
}

// The columns have letters, since names are too wide and numbers would look like batches.
fn count_lines(labels: [Text], shown: Standing) -> List<Text> {
  order = shown.order()
  if order.is_empty() { return [] }
  width = 2 + max(letters(order.size - 1).size, "{shown.tally.reports.size}".size)
  name_width = order.map(application => unicode.display_width(labels[application])).max() else 0

  var heading = " ".repeat(width + name_width)
  for at in 0..order.size { heading.add(letters(at).pad_start(width)) }

  var lines: List<Text> = [heading]
  for at, row in order {
    start = letters(at).pad_end(width) + unicode.pad_end(labels[row], name_width)
    lines.push(start + shown.row_text(row, order, width))
  }

  lines
}

// A to Z, and then AA, as in a spreadsheet.
fn letters(index: Size) -> Text {
  last = "{Char(u8(index % 26) + 'A')}"
  if index < 26 { last } else { letters(index / 26 - 1) + last }
}

expect [0, 25, 26, 701, 702].map(index => letters(index)) == ["A", "Z", "AA", "ZZ", "AAA"]

fn node_list(nodes: [NodeId]) -> Text {
  numbers = nodes.map(node => "{node + 1}").join(", ")
  if nodes.size == 1 { "node {numbers}" } else { "nodes {numbers}" }
}

fn aligned(rows: [List<Text>], alignments: [unicode.Align]) -> List<Text> {
  unicode.format_table(rows, alignments).lines().map(line => "{line}")
}
