// poolplan --sizes 32,128,512 [--startup TRACE] [--margin PERCENT] TRACE [[+] TRACE]...
import cli
import io
import system
import ./files { InvalidTrace, read_sequences }
import ./margin { Margin, Percent }
import ./report
import ./search
import ./sizes { Sizes }
import ./workload { Workload }

// Finds how many blocks each fixed pool needs, when small requests may borrow from larger pools.
// A `+` between traces joins them into a sequence, as in `shift + flood`. A sequence starts with
// every block free, and each later trace in it starts with the blocks that are still held.
data Options {
  sizes: Text,         // the pools' block sizes in bytes, as in 32,128,512
  startup: cli.File?,  // a trace to put at the front of every sequence
  margin: Text?,       // also recommend at least this much more in every pool, from 0 to 100
  traces: TraceFiles,  // a file whose lines are `[TIME] alloc ID BYTES` and `[TIME] free ID`
}

type TraceFiles = List<cli.File> where it.size > 0

Options is cli.Cli {
  sizes as "-s --sizes LIST",
  startup as "--startup TRACE",
  margin as "--margin PERCENT",
  traces as "TRACE"
}

// The ways that a run can fail. Each one holds the message for the user.
type Failure = invalid_trace(Text) | invalid_argument(Text) | write_failed(Text)

const bad_margin = "--margin needs a whole number from 0 to 100"

// Returns the tool's own wording for two of the mistakes that std/cli finds, so that a mistake has
// one message however it was typed. The error knows an option only by the name that was typed.
fn own_message(error: cli.Error) -> Text? {
  option = if "{error.name}" == "-s" { "--sizes" } else { "{error.name}" }
  match error.reason {
    :repeated => "{option} was given more than once"

    // A margin that's missing, or that looks like an option, never gets as far as `percent_of`.
    :missing_value | :value_starts_with_dash if option == "--margin" => bad_margin
    else => none
  }
}

fn percent_of(margin: Text?) -> Percent? {
  digits = try margin
  number = digits.parse_digits(10) else fail Failure.invalid_argument(bad_margin)
  Percent.of(number) else fail Failure.invalid_argument(bad_margin)
}

// A `+` joins the traces on each side of it.
fn sequences_of(operands: [cli.File]) -> List<List<cli.File>> {
  misplaced = Failure.invalid_argument("+ needs a trace on each side")
  var sequences = List<List<cli.File>>(), is_joined = false
  for operand in operands {
    is_plus = operand.text() == "+"
    if is_plus {
      if is_joined or sequences.is_empty() { fail misplaced }
    } else if is_joined {
      sequences[sequences.size - 1].push(operand)
    } else {
      sequences.push([operand])
    }

    is_joined = is_plus
  }

  if is_joined { fail misplaced }
  sequences
}

fn plan_and_describe(
  startup: cli.File?,
  file_lists: [List<cli.File>],
  sizes: Sizes,
  percent: Percent?,
) -> Text {
  (sequences, sources) = read_sequences(startup, file_lists, sizes)
  workload = Workload.new(sizes, sequences)
  plan = search.plan(workload)
  report.describe(
    workload,
    plan,
    margin: percent.map(asked => Margin.new(plan.counts, asked, workload)),
    quote: (at, event_index) => {
      sequence = workload.sequences[at]
      sources[at][sequence.trace_at(event_index)].quote(sequence, event_index)
    },
  )
}

fn run(options: Options) {
  // Nothing is recommended unless every trace has been read.
  claim before io.with_stdout(_) { read_sequences returned _ }

  sizes = Sizes.parse(options.sizes) catch e {
    fail Failure.invalid_argument("--sizes: {e.message}")
  }

  percent = percent_of(options.margin)
  file_lists = sequences_of(options.traces)
  output = plan_and_describe(options.startup, file_lists, sizes, percent) catch e {
    match e {
      InvalidTrace { name, mistake } =>
        fail Failure.invalid_trace("{name}:{mistake.line_number}: {mistake.problem.message}")
      io.Error(unreadable) => fail Failure.invalid_argument("{unreadable}")
    }
  }

  io.with_stdout(printer => printer(output)) catch e {
    fail Failure.write_failed("the output is incomplete: {e.text()}")
  }
}

// Prints the message on standard error, with any control characters escaped, and returns the code.
fn report_error(exit_code: u8, message: Str) -> u8 {
  io.report(exit_code, "poolplan: {system.unquoted_line(message)}")
}

fn main() -> u8 {
  options = cli.read<Options>("poolplan", reject_repeats: true) catch e {
    message = own_message(e) else return cli.report(e)
    return report_error(2, message)
  }

  run(options) catch failure {
    return match failure {
      :invalid_trace(message) => report_error(1, message)
      :invalid_argument(message) => report_error(2, message)
      :write_failed(message) => report_error(3, message)
    }
  }

  0
}
