// The command that drives the library. Only this module reads or prints.
import cli
import io
import system
import ./case_file
import /rebill { Case, Link, Record, Slot }
import ./report { MonthResult, Report }
import ./sample_file { SampleFile }

// Reopens the percentile bandwidth bills in CASE (JSON), from the traffic in SAMPLES (CSV). Prints
// each month's credit, and which disputes mattered.
data Options { case: cli.File, samples: cli.File }

Options is cli.Cli { case as "CASE", samples as "SAMPLES" }

const exit_unknown_credit = 1
const exit_bad_input = 2
const exit_lost_output = 3

data BadInput { message: Text }

fn reopen_months(options: Options) -> Report {
  case_text = read_file(options.case)
  file = case_file.parse(case_text) catch e { fail BadInput { message: "in the case: {e}" } }

  sample_text = read_samples(options.samples)
  samples = samples_for(file, sample_text) catch e {
    fail BadInput { message: "in the samples: {e}" }
  }

  links = links_for(file, samples.records) catch e {
    fail BadInput { message: "in the samples: {e}" }
  }

  case = Case(file.contract, links, file.disputes) catch e {
    fail BadInput { message: "in the case: {e}" }
  }

  report_on(case, file.months, samples.slots_apart)
}

fn samples_for(file: case_file.CaseFile, sample_text: Str) -> SampleFile {
  if file.contract.directions is none { return sample_file.parse(sample_text, file.link_names) }
  sample_file.parse_two_way(sample_text, file.link_names)
}

fn links_for(file: case_file.CaseFile, records: [Record]) -> List<Link> {
  periods = file.months.map(month => month.period)
  records.map(record => record.to_link(file.disputes, periods))
}

fn report_on(case: Case, months: [case_file.Month], slots_apart: [Slot]) -> Report {
  // Pressing the disputes that mattered in any month, and those listed beside them, gets every
  // corrected price.
  claim every month in months {
    case.is_won_by(report.mattered_ids(result.months) + result.also_to_press, month.period)
  }

  // Dropping any one of those listed beside them loses a corrected price that the report shows.
  claim every id in result.also_to_press {
    rest = report.mattered_ids(result.months) + result.also_to_press.filter(other => other != id)
    any at, month in months {
      result.months.get(at)?.rebill.corrected.price() is not none
        and not case.is_won_by(rest, month.period)
    }
  }

  // Unless the report points a dispute out, its total leaves out nothing that the disputes change.
  claim if result.reaching_outside.is_empty() and result.unheard_ids().is_empty() {
    case.changes_no_price_outside(months.map(month => month.period))
  }

  results = months.map(month => MonthResult {
    month: month.name,
    rebill: case.reopen(month.period, month.invoiced),
    slots_apart: slots_apart.count(slot => month.period.has(slot)),
  })

  periods = months.map(month => month.period)
  reported = Report {
    has_directions: case.contract.directions is not none,
    months: results,
    dispute_ids: case.disputes.map(dispute => dispute.id),
    also_to_press: case.also_to_press(report.mattered_ids(results), periods),
    reaching_outside: case.reaching_outside(periods),
  }

  prove if reported.reaching_outside.is_empty() and reported.unheard_ids() returns [] {
    case.changes_no_price_outside(periods)
  } by {
    prove every dispute in case.disputes {
      reported.months.any(month => month.rebill.has_finding_on(dispute.id))
    }

    prove every dispute in case.disputes { periods.any(period => dispute.touches(period)) }
    case.other_prices_are_unchanged(periods)
  }

  reported
}

fn read_file(file: cli.File) -> Text {
  io.read_text(file.path()) catch e { fail BadInput { message: "{e}" } }
}

// This looks at the bytes, since a cut can fall inside a character.
fn read_samples(file: cli.File) -> Text {
  bytes = io.read(file.path()) catch e { fail BadInput { message: "{e}" } }
  sample_file.check_ending(bytes) catch e { fail BadInput { message: "in the samples: {e}" } }
  bytes.into_text() else fail BadInput { message: "{io.error(file.path(), :not_utf8)}" }
}

internal fn main() -> u8 {
  options = cli.read<Options>("rebill") catch e { return cli.report(e) }
  rebilled = reopen_months(options) catch e {
    return io.report(exit_bad_input, "rebill: {system.unquoted_line(e.message)}")
  }

  io.write_stdout(rebilled.as_text()) catch e {
    return io.report(exit_lost_output, "rebill: the output is incomplete: {e}")
  }

  if rebilled.months.any(month => month.rebill.credit is none) { exit_unknown_credit } else { 0 }
}
