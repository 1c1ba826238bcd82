import cli
import io
import system
import ./catalog { Catalog }
import ./export
import ./report
import ./review { Review }
import ./rows { BadRow, Rows }
import ./sales { EventLog, Sale }
import ./scale { Noise, Steadiness }
import ./timeline { timeline }

const usual = Steadiness {}

type Hold = Duration where it > 0s, "must be more than 0s"
type Code = Text where not it.is_empty(), "can't be empty"

// Explains each self-checkout alert, and finds the products and lanes behind the false ones.
data Options {
  catalog: cli.File,
  log: cli.FileOrDash,
  summary: Bool,               // leave out the list of alerts
  json: Bool,                  // print everything as JSON
  sale: Text?,                 // tell the story of each sale that has this id
  settle: Hold = usual.hold,   // how long a weight must hold to count
  noise: Noise = usual.noise,  // how far a scale at rest may jitter
  not_weight: List<Code>,      // set apart the alerts with this code, as not about weight
}
  where [@summary, @json, @sale is not none].count(is_given => is_given) <= 1,
    "give at most one of --summary, --json and --sale"

Options is cli.Cli {
  catalog as "CATALOG"
  log as "LOG"
  sale as "--sale ID"
  settle as "--settle TIME"
  noise as "--noise GRAMS"
  not_weight as "--not-weight CODE"
}

type Failure { exit_code: u8, message: LogLine }

fn read_rows(path: Path?, name: LogLine, take rows: Rows, add: fn(Rows) fails BadRow) {
  {
    io.reader_or_stdin(path).each_line(line => if rows.add_line(line) { add(rows) })
    rows.finish()
  } catch e {
    fail match e {
      BadRow(bad) => Failure {
        exit_code: 1,
        message: "{name}: line {bad.line}: {system.unquoted_line(bad.problem)}",
      }
      io.Error(cause) => Failure { exit_code: 2, message: "{name}: {cause.reason}" }
    }
  }
}

fn read_catalog(file: cli.File) -> Catalog {
  var products = Catalog {}
  read_rows(file.path(), "{file}", catalog.new_rows(), row => products.add_row(row))
  products
}

fn read_sales(file: cli.FileOrDash, named_codes: [Code]) -> List<Sale> {
  claim if succeeds {
    every sale in result { sale.is_in_order() }
  }

  claim if succeeds {
    last EventLog.into_sales returned found and identical(found, result)
  }

  var log = EventLog.new(Set<Text>.of(named_codes))
  read_rows(file.path(), "{file}", sales.new_rows(), row => log.add_row(row))
  log.into_sales()
}

fn stories_of(id: Str, review: Review) -> Text {
  stories = review.listing_order().filter_map(index => {
    each = review.sales[index]
    if each.rebuilt.sale.id != id { return none }
    timeline(each.rebuilt, review.catalog) + report.alerts_of(each)
  })

  if stories.is_empty() {
    fail Failure { exit_code: 1, message: "the log has no sale {id}" }
  }

  stories.join("\n")
}

fn output(review: Review, options: Options) -> Text {
  if options.sale is some(id) { return stories_of(id, review) }
  if options.json { return export.to_json(review) }
  if options.summary { return report.summary(review) }
  report.summary(review) + report.alert_list(review)
}

fn run(options: Options) {
  // Nothing is printed once a row of either file has been refused.
  claim never uses Stdout except [io.with_stdout]
  claim before io.with_stdout(_) {
    Rows.add_line never failed
      and Rows.finish never failed
      and Catalog.add_row never failed
      and EventLog.add_row never failed
  }

  // What's printed comes from a review of just what was read.
  claim before Review.new(logged, listed, _) {
    (last read_sales returned found and identical(found, logged))
      and (last read_catalog returned loaded and identical(loaded, listed))
  }

  claim if succeeds {
    any output(_, _) returned text { io.printed() == text.bytes }
  }

  products = read_catalog(options.catalog)
  steadiness = Steadiness { noise: options.noise, hold: options.settle }
  all_sales = read_sales(options.log, options.not_weight)
  text = output(Review.new(all_sales, products, steadiness), options)
  io.with_stdout(add => add(text)) catch e {
    fail Failure { exit_code: 3, message: "the output is incomplete: {e}" }
  }
}

fn main() -> u8 {
  options = cli.read<Options>("unexpected") catch e { return cli.report(e) }
  run(options) catch failure {
    return io.report(failure.exit_code, "unexpected: {failure.message}")
  }

  0
}
