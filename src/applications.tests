import random

fn fault(text: Str) -> BadLine? {
  _ = parse(text, 2) catch bad { return bad }
  none
}

test "both kinds of line are read, and comments are skipped" {
  expect parse("\u{feff}# The fair\r\n\n Art: Now : sent 1.5s\r\n#1 Gallery: arrives 0 2m\n", 2)
    == Applications {
      names: ["Art: Now", "#1 Gallery"],
      timings: [:sent(1500ms), :arrives([0s, 2m])],
      by_name_key: Map.of_pairs([("art: now", 0), ("#1 gallery", 1)]),
    }
}

test "a faulty line is refused by its number" {
  expect fault("\n" + each("A", "A:", "A: sent", "A: sent 1s 2s", "A: posted 1s"))
    == BadLine { number: 2, problem: :bad_form }
  expect fault(each(": sent 1s", "A\u{1b}B: sent 1s"))?.problem == :bad_name
  expect fault(each("A: sent 5", "A: sent -1s", "A: arrives 1s soon", "A: sent 99999y"))?.problem
    == :bad_time
  expect fault(each("A: arrives", "A: arrives 1s 2s 3s"))?.problem == :wrong_count
}

test "names that differ only in case are the same" {
  expect fault("Émile: sent 1s\néMILE: sent 2s") == BadLine { number: 2, problem: :repeated_name }
  listed = parse("Aster: sent 0s\nÉmile: sent 1s", 2)
  expect listed.find("émile") == 1 and listed.find("Emile") is none
}

test "any text is read or refused" (start: Text, end: Text) { _ = fault("{start}: sent {end}") }

test "a time that the clock can't hold is refused, and not rounded into a tie" {
  too_fine = each("400ns", "1.0000004s", "0.5us", "1d1ns", "PT0.0000015S")
  expect fault(each("A: sent {too_fine}", "A: arrives 1s {too_fine}"))?.problem == :bad_time
  expect parse("A: arrives 2000ns 1d0.000001s", 2).timings == [:arrives([2us, 24h + 1us])]
}

test "a file whose lines end with CR isn't taken for one long comment" {
  expect fault("# The fair\rAster: sent 0s\rBirch: sent 1s\r")?.number == 1
}

// All that Unicode counts as the end of a line.
table Ending          | text: Str {
  lf                  | "\n"
  cr_lf               | "\r\n"
  cr                  | "\r"
  vertical_tab        | "\u{b}"
  form_feed           | "\u{c}"
  next_line           | "\u{85}"
  line_separator      | "\u{2028}"
  paragraph_separator | "\u{2029}"
}

type LineKind = application | comment | bare_comment | blank

test "no application is lost without a word, however the lines end" (
  lines: List<(LineKind, Ending)>,
) {
  var text = "", names = List<Text>()
  for at, (kind, ending) in lines {
    if kind is :application { names.push("G{at}") }
    text.add(match kind {
      :application => "G{at}: sent 0s"
      :comment => "# Oak: sent 0s"
      :bare_comment => "#"
      :blank => ""
    })

    text.add(ending.text)
  }

  listed = parse(text, 2) catch _ {
    expect lines.any(((_, ending)) => ending is not :lf | :cr_lf)
    return
  }

  expect listed.names == names
}

const names_with_colons: List<Text> = [
  "Art",
  "Art: Now",
  "Art: sentinel",
  "Art:arrives2",
  "Art: senté",
  "Art: sent\u{323}",
  "sent",
  "Art: Sent Away",
  "Art: not sent",
  "Art:",
]

test "each application is read under its own name, unless two share a line" (seed: u32) {
  var rng = random.new(seed), text = "", names = List<Text>(), shared_line: Int? = none
  for at in 0..rng.between(1, 4) {
    if at > 0 and rng.below(3) == 0 {
      text.add(one_of(["", " ", ", ", "; ", " # was "], edit rng))
      shared_line = shared_line else at
    } else if at > 0 {
      text.add("\n")
    }

    names.push("{at}{one_of(names_with_colons, edit rng)}")
    text.add(one_of(["", "\u{feff}", "\u{feff}\u{feff}", " \u{feff} "], edit rng))
    text.add("{names[at]}:{one_of(["", " ", "   "], edit rng)}")
    text.add(one_of(["sent 1s", "arrives 1s 2s"], edit rng))
  }

  if shared_line is none {
    expect parse(text, 2).names == names
  } else {
    expect fault(text)?.number == shared_line
  }
}

fn one_of(texts: [Text], edit rng: random.Rng) -> Text { texts[rng.below(texts.size)] }

test "a timing that's cut short or oddly spaced isn't taken for part of a name" {
  start = each("A: sent", "A:arrives", "A: sent, B", "A: b: sent-1s B", "A:\u{a0}sent 1s B")
  expect fault("{start}: sent 9s")?.number == 1
}
