// The command that drives the library. Only this module reads or prints.
import cli
import io
import system
import /rebill { Case, Slot }
import ./case_file { CaseFile }
import ./report { MonthResult, Report }
import ./sample_file { SampleFile }

// Reopens the percentile bandwidth bills in CASE (JSON), from the traffic in SAMPLES (CSV). Prints
// each month's credit, and which disputes mattered.
data Options { case: cli.File, samples: cli.File }

Options is cli.Cli { case as "CASE", samples as "SAMPLES" }

const exit_unknown_credit = 1
const exit_bad_input = 2
const exit_lost_output = 3

data BadInput { message: Text }

fn reopen_months(case_path: Path, samples_path: Path) -> Report {
  file = read_case(case_path)
  samples = read_samples(samples_path, file)
  case = Case(file.contract, samples.links, file.disputes) catch e {
    fail BadInput { message: "in the case: {e}" }
  }

  report_on(case, file.months, samples.slots_apart)
}

fn read_case(path: Path) -> CaseFile {
  text = io.read_text(path) catch e { fail BadInput { message: "{e}" } }
  case_file.parse(text) catch e { fail BadInput { message: "in the case: {e}" } }
}

fn read_samples(path: Path, case: CaseFile) -> SampleFile {
  bytes = io.read(path) catch e { fail BadInput { message: "{e}" } }
  sample_file.parse(bytes, case) catch e {
    if e is sample_file.NotUtf8(_) { fail BadInput { message: "{io.error(path, :not_utf8)}" } }
    fail BadInput { message: "in the samples: {e}" }
  }
}

fn report_on(case: Case, months: [case_file.Month], slots_apart: [Slot]) -> Report {
  // Pressing the disputes that mattered in any month, and those listed beside them, gets every
  // corrected price.
  claim every month in months {
    case.loses_no_price_with(
      report.mattered_ids(result.months) + result.also_to_press,
      month.period,
    )
  }

  // Dropping any one of those listed beside them loses a corrected price that the report shows.
  claim every id in result.also_to_press {
    rest = report.mattered_ids(result.months) + result.also_to_press.filter(other => other != id)
    any at, month in months {
      result.months.get(at)?.rebill.corrected.price() is not none
        and not case.loses_no_price_with(rest, month.period)
    }
  }

  // Unless the report points a dispute out, its total leaves out nothing that the disputes change.
  claim if result.reaching_outside.is_empty() and result.unheard_ids().is_empty() {
    case.changes_no_price_outside(months.map(month => month.period))
  }

  results = months.map(month => MonthResult {
    month: month.name,
    rebill: case.reopen(month.period, month.invoiced),
    slots_apart: slots_apart.count(slot => month.period.has(slot)),
  })

  periods = months.map(month => month.period)
  reported = Report {
    has_directions: case.contract.directions is not none,
    months: results,
    dispute_ids: case.disputes.map(dispute => dispute.id),
    also_to_press: case.also_to_press(report.mattered_ids(results), periods),
    reaching_outside: case.reaching_outside(periods),
  }

  prove if reported.reaching_outside.is_empty() and reported.unheard_ids() returns [] {
    case.changes_no_price_outside(periods)
  } by {
    prove every dispute in case.disputes {
      reported.months.any(month => month.rebill.has_finding_on(dispute.id))
    }

    prove every dispute in case.disputes { periods.any(period => dispute.touches(period)) }
    case.other_prices_are_unchanged(periods)
  }

  reported
}

// This is internal so that the tests in end_to_end/ can run it.
internal fn main() -> u8 {
  options = cli.read<Options>("rebill") catch e { return cli.report(e) }
  rebilled = reopen_months(options.case.path(), options.samples.path()) catch e {
    return io.report(exit_bad_input, "rebill: {system.unquoted_line(e.message)}")
  }

  io.write_stdout(rebilled.as_text()) catch e {
    return io.report(exit_lost_output, "rebill: the output is incomplete: {e}")
  }

  if rebilled.months.any(month => month.rebill.credit is none) { exit_unknown_credit } else { 0 }
}
