// Adds up the links that are billed together, one slot at a time.
import ./samples { Rate }

// What one link has in one slot.
pub type Reading = measured(Rate) | missing | excused

// What the pool has in one slot. The sum is wide because a counter reset reads as a rate near 2^59,
// and one reboot resets the counters of many links.
pub type Total = measured(i128) | missing | excused

// One link's readings, with one for each slot of the period that's billed.
pub type Column = List<Reading>

pub spec fn rate_in(reading: Reading?) -> Int {
  if reading is some(:measured(rate)) { rate } else { 0 }
}

// True if every link has a sample at this position, and they add up to `sum`.
pub spec fn is_simultaneous_sum(sum: Int, columns: [Column], at: Int) -> Bool {
  (every column in columns { column.get(at) is some(:measured(_)) })
    and sum == columns.sum(column => rate_in(column.get(at)))
}

// A sum of only some of the links would treat the others as zero, so there's never one.
pub fn total_at(columns: [Column], at: Size) -> Total {
  proved require every column in columns { at < column.size }
  claim (result is :excused) == any column in columns { column[at] is :excused }
  claim (result is :measured(_)) == every column in columns { column[at] is :measured(_) }
  claim if result is :measured(sum) { is_simultaneous_sum(sum, columns, at) }

  var sum: i128 = 0, is_complete = true
  for column in columns {
    match column[at] {
      :measured(rate) => sum += rate
      :missing => is_complete = false
      :excused => return :excused
    }
  }

  if is_complete { :measured(sum) } else { :missing }
}

pub fn totals_of(columns: [Column], slot_count: Size) -> List<Total> {
  proved require every column in columns { column.size == slot_count }
  claim result.size == slot_count
  claim every at, total in result { total == total_at(columns, at) }
  claim every at, total in result {
    if total is :measured(sum) { is_simultaneous_sum(sum, columns, at) }
  }

  List.filled_by(slot_count, at => total_at(columns, at))
}

// Each link's share of a measured total.
pub fn rates_at(columns: [Column], at: Size) -> List<Rate> {
  proved require every column in columns { column.get(at) is some(:measured(_)) }
  claim result.size == columns.size, is_simultaneous_sum(result.sum(), columns, at)
  claim every index, rate in result { columns[index][at] == :measured(rate) }

  var rates = List<Rate>()
  for column in columns {
    :measured(rate) = column[at] else panic("a measured total has a sample from every link")
    rates.push(rate)
  }

  rates
}
