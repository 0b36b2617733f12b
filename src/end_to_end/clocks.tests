// The note on pooled samples that are stamped far apart.
import random
import time { Timestamp }
import server/scenarios { CommandResult }
import ./command {
  Case, Remedy, at, by_percentile, by_sample, dispute, month, row, rows, run, run_on_file,
}
import ./traffic { eight }

with scenarios

// Links a and b have the same peak, and their rows are stamped this late.
fn run_peaks(a_late: Duration, b_late: Duration, links: [Text] = ["a", "b"]) -> CommandResult {
  samples = rows("a", [10, 100, 10, 10], from: at("00:00", a_late))
    + rows("b", [10, 100, 10, 10], from: at("00:00", b_late))
  run(Case { percentile: 100, links }, samples)
}

fn clock_note(slots: Str) -> Text {
  "Pooled samples are stamped over 150 seconds apart in {slots}. Check the links' clocks.\n"
}

test "samples that are pooled from different times are pointed out" {
  expected = """
    2026-03: credit 0.00

    Bill       Missing  Excused  Ranked  Discarded  Set at                      Mbps   Price
    original      8925        0       3          0  2026-03-01T00:05:00Z  110.000000  110.00
    corrected     8925        0       3          0  2026-03-01T00:05:00Z  110.000000  110.00
    Pooled samples are stamped over 150 seconds apart in 3 slots. Check the links' clocks.

    Total credit: 0.00

    """
  expect run_peaks(149s, 150s) == CommandResult { stdout: expected }
}

test "the clocks are only in doubt if pooled links are over 150 seconds apart" {
  expect run_peaks(-1s, 149s).stdout.ends_with("  200.00\n\nTotal credit: 0.00\n")
  expect run_peaks(-2s, 149s).stdout
    .ends_with("  200.00\n{clock_note("4 slots")}\nTotal credit: 0.00\n")
  expect run_peaks(-2s, 149s, ["a"]).stdout.ends_with("  100.00\n\nTotal credit: 0.00\n")
}

test "one link's own rows count as stamped apart, but only in a pool" {
  samples = rows("a", eight)
    + row("a", at("00:00", -100s), [10])
    + row("a", at("00:00", 100s), [10])
    + rows("b", [5; 8])
  expect run(Case { links: ["a", "b"] }, samples).stdout
    .ends_with("  75.00\n{clock_note("1 slot")}\nTotal credit: 0.00\n")
  expect run(Case {}, samples).stdout.ends_with("  70.00\n\nTotal credit: 0.00\n")
}

// A row's link, its slot from the start of March, and how late it is in that slot.
data DrawnStamp { link: Text, slot: Int, late_nanos: Int }

const one_second = 1_000_000_000

// These reach both ends of a slot, and 150 seconds apart to the nanosecond.
const late_nanos = [
  -150 * one_second,
  -75 * one_second,
  0,
  1,
  75 * one_second,
  75 * one_second + 1,
  150 * one_second - 1,
]

fn DrawnStamp.time(self) -> Timestamp {
  Timestamp.from_nanos(at("00:00", 5m * @slot).moment().micros() * 1000 + @late_nanos)
}

test "each month's last note counts the slots whose rows are stamped apart" (seed: u32) {
  var rng = random.new(seed), stamps = List<DrawnStamp>()
  names: List<Text> = ["a", "b", "c", "z"]
  for index in 0..4 + rng.below(16) {
    link = names[if index < 4 { index } else { rng.below(4) }]
    late = late_nanos[rng.below(late_nanos.size)]
    stamps.push(DrawnStamp { link, slot: rng.below(5) - 2, late_nanos: late })
  }

  rng.shuffle(edit stamps)
  rates: List<List<Int?>> = [[5, 5, 5], [none, none, none], [5, 5, none], [none, none, 5]]
  var file = "link,time,bps,in_bps,out_bps\n"
  for stamp in stamps { file.add(row(stamp.link, stamp.time(), rates[rng.below(4)])) }

  billed = names[..1 + rng.below(3)]
  terms: List<Text?> = [none, by_percentile, by_sample]
  remedies: List<Remedy> = [:excuse, :shift_minutes(5)]
  case = Case {
    links: billed,
    months: [month("03", invoiced: 9), month("02")],
    disputes: [dispute("d", "02-28T23:55", "03-01T00:05", remedies[rng.below(2)])],
    directions: terms[rng.below(3)],
  }

  printed = run_on_file(case, file).stdout
  tables = printed.split_text("\n\n").filter(block => block.starts_with("Bill "))
  for index, slots in [[0, 1, 2][..], [-2, -1][..]] {
    apart = slots.count(slot => {
      pooled = stamps.filter(stamp => stamp.slot == slot and billed.has(stamp.link))
      pooled.any(one => pooled.any(other => one.late_nanos - other.late_nanos > 150 * one_second))
    })

    if billed.size == 1 or apart == 0 {
      expect not tables[index].contains("clocks")
    } else {
      expect "{tables[index]}\n".ends_with(
        clock_note(if apart == 1 { "1 slot" } else { "{apart} slots" })
      )
    }
  }
}
