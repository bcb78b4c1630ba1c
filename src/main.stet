// fair-order [FILE] [OPTIONS]
//
// Reads a list of applications, simulates the nodes that receive them, and prints what they agree.
import cli
import io
import system
import ./applications
import ./bias { Bias, Trick }
import ./counts { Application }
import ./printout
import ./simulation { Settings }

type NodeCount = Int where 2 <= it

// Simulates nodes that agree on the order of booth applications, and prints the queue.
// Each line of FILE or standard input is `NAME: sent TIME`, or `NAME: arrives TIME TIME ...` with a
// time for each node.
data Options {
  file: cli.File?,
  nodes: NodeCount = 5,     // how many nodes receive applications
  delay: Duration = 100ms,  // the longest that an application or a message takes
  seed: Int = 1,            // which random delays to use
  returning: List<Text>,    // let this gallery win an even split with a newcomer
  favor: Text?,             // make node 1 biased toward this application
  trick: Trick?,            // what the biased node does (reorder by default)
  offline: List<Int>,       // cut this node off from the others
  back_at: Duration?,       // reconnect the offline nodes at this time
  close_after: Duration?,   // close a report that holds up an application for this long
  no_rounds: Bool,          // leave out the rounds, and so all timings
}
  where Size.of(nodes) is not none, "--nodes is too large",
    offline.all(node => 1 <= node <= nodes), "--offline needs a node from 1 to --nodes",
    back_at is none or not offline.is_empty(), "--back-at needs --offline",
    trick is none or favor is not none, "--trick needs --favor",
    close_after != 0s, "--close-after has to be more than zero"

Options is cli.Cli {
  file as "FILE",
  returning as "--returning NAME",
  favor as "--favor NAME",
  trick as "--trick",
  offline as "--offline NODE",
  close_after as "--close-after TIME"
}

// Each case holds the message for the user.
type Failure = bad_input(Text) | write_failed(Text)

fn read_applications(options: Options) -> applications.Applications {
  bytes = io.reader_or_stdin(options.file?.path()).read_all() catch e {
    fail Failure.bad_input("{e}")
  }

  text = bytes.utf8() else fail Failure.bad_input("the input isn't UTF-8")
  applications.parse(text, options.nodes) catch bad {
    fail Failure.bad_input("line {bad.number}: {bad.problem.message}")
  }
}

fn named_by(option: Str, name: Str, listed: applications.Applications) -> Application {
  listed.find(name) else fail Failure.bad_input("{option}: no application is named {name}")
}

fn chosen_bias(options: Options, listed: applications.Applications) -> Bias? {
  favorite = named_by("--favor", try options.favor, listed)
  Bias { trick: options.trick else :reorder, favorite }
}

fn run(options: Options) {
  listed = read_applications(options)
  settings = Settings {
    nodes: options.nodes,
    seed: options.seed,
    max_delay: options.delay,
    offline: options.offline.map(node => node - 1),
    back_at: options.back_at,
    bias: chosen_bias(options, listed),
    close_after: options.close_after,
    returning: options.returning.map(name => named_by("--returning", name, listed)),
  }

  histories = simulation.run(settings, listed.timings) catch _ {
    fail Failure.bad_input("the run would outlast the simulated clock's 36,000 years")
  }

  output = printout.render(listed.names, histories, settings.witness(), not options.no_rounds)
  io.with_stdout(add => add(output)) catch e {
    fail Failure.write_failed("the output is incomplete: {e.text()}")
  }
}

fn report_error(exit_code: u8, message: Str) -> u8 {
  io.report(exit_code, "fair-order: {system.unquoted_line(message)}")
}

fn main() -> u8 {
  options = cli.read<Options>("fair-order") catch e { return cli.report(e) }
  run(options) catch failure {
    return match failure {
      :bad_input(message) => report_error(2, message)
      :write_failed(message) => report_error(3, message)
    }
  }

  0
}
