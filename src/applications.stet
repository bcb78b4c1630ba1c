// Reads the list of applications, which has a line for each:
//
//     Aster Gallery: sent 40ms
//     Birch & Co: arrives 10ms 35ms 20ms 90ms 15ms
import cli
import unicode
import ./simulation { Timing }

// An application is known by its index in both lists.
pub data Applications {
  names: List<Text> = [],
  timings: List<Timing> = [],
  by_name_key: Map<Text, Int> = Map(),
}

pub table Problem | message: Str {
  bad_form        | "expected `NAME: sent TIME` or `NAME: arrives TIME TIME ...`"
  bad_ending      | "lines have to end with LF or CR LF"
  bad_name        | "the name is empty, or has a control character"
  two_timings     | "a line can have only one `: sent` or `: arrives`"
  repeated_name   | "an earlier line has the same name"
  bad_time        | "expected a time such as 40ms or 1.5s, in whole microseconds and not negative or too large"
  wrong_count     | "`arrives` needs one time for each node (see --nodes)"
}

pub data BadLine { number: Int, problem: Problem }

pub fn parse(text: Str, nodes: Size) -> Applications {
  var applications = Applications {}
  for index, padded in text.lines() {
    line = trimmed(padded)
    if line.char_list().any(is_other_line_end) {
      fail BadLine { number: index + 1, problem: :bad_ending }
    }

    if is_ignored(line) { continue }
    (name, timing) = parse_line(line, nodes) catch problem {
      fail BadLine { number: index + 1, problem }
    }

    key = unicode.name_key(name)
    if applications.by_name_key.has(key) {
      fail BadLine { number: index + 1, problem: :repeated_name }
    }

    applications.by_name_key[key] = applications.names.size
    applications.names.push(name)
    applications.timings.push(timing)
  }

  applications
}

// Any line may begin with a byte order mark, since the input may be several files joined.
fn trimmed(line: Str) -> Str {
  (_, rest) = unicode.split_prefix_where(line, c => c == '\u{feff}' or c.is_space())
  unicode.trim(rest)
}

// An editor may show what follows one of these as a new line, so a comment mustn't run past it.
fn is_other_line_end(c: Char) -> Bool {
  c is '\r' | '\u{b}' | '\u{c}' | '\u{85}' | '\u{2028}' | '\u{2029}'
}

// A comment needs the space, so that a gallery called "#1 Fine Art" isn't silently dropped.
fn is_ignored(line: Str) -> Bool { line.is_empty() or line == "#" or line.starts_with("# ") }

fn parse_line(line: Str, nodes: Size) -> (Text, Timing) {
  (label, some(rest)) = line.cut_last(':') else fail Problem.bad_form
  name = unicode.trim(label)
  if name.is_empty() or name.char_list().any(c => c.is_unsafe_to_print()) { fail Problem.bad_name }
  if name.split(':').list()[1..].any(part => begins_timing(part)) { fail Problem.two_timings }

  words = rest.words().list()
  timing: Timing = match words {
    ["sent", sent] => :sent(parse_time(sent))
    ["arrives", ..] if words.size - 1 == nodes => :arrives(words[1..].map(word => parse_time(word)))
    ["arrives", ..] => fail Problem.wrong_count
    else => fail Problem.bad_form
  }

  (name, timing)
}

fn begins_timing(text: Str) -> Bool {
  (word, _) = unicode.split_prefix_where(unicode.trim(text), is_in_word)
  word is "sent" | "arrives"
}

// Unicode's categories for letters, accents and numbers begin with these.
fn is_in_word(c: Char) -> Bool { unicode.category(c).label[0] is 'L' | 'M' | 'N' or c == '_' }

data TimeOption { time: Duration }

TimeOption is cli.Cli

// This reads a time just as --delay does. `time.parse_duration` would round it down to the
// microsecond, and so lose the order of two close arrivals.
fn parse_time(word: Str) -> Duration {
  option = cli.parse<TimeOption>("", ["--time={word}"]) catch _ { fail Problem.bad_time }
  option.time
}

// Ignores case, as the test for a repeated name does.
pub fn Applications.find(self, name: Str) -> Int? { @by_name_key.get(unicode.name_key(name)) }
