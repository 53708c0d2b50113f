// The report of how much of a memory is protected.

import ./packing { Packing }

// What a look at one stored line finds.
pub type Finding = protected(Packing) | raw | diverted | damaged

// Each line is counted once: as protected, raw, diverted, or damaged beyond repair.
pub type Coverage {
  by_packing: [Size; Packing.all.size] = [0; Packing.all.size],
  pub readonly raw: Size = 0,
  pub readonly diverted: Size = 0,
  pub readonly damaged: Size = 0,
}

pub Coverage is Equal

// How many lines a report has for a finding, as its user would look that up.
pub spec fn reported(report: Coverage, finding: Finding) -> Int {
  match finding {
    :protected(packing) => report.protected_by(packing)
    :raw => report.raw
    :diverted => report.diverted
    :damaged => report.damaged
  }
}

pub inline fn of_lines(start: Size, end: Size, finding_at: fn(Size) -> Finding) -> Coverage {
  var coverage = Coverage {}
  for address in start..end {
    match finding_at(address) {
      :protected(packing) => coverage.by_packing[Int(packing)] += 1
      :raw => coverage.raw += 1
      :diverted => coverage.diverted += 1
      :damaged => coverage.damaged += 1
    }
  }

  coverage
}

// Adds the counts for another part of the same memory.
pub fn add(edit total: Coverage, part: Coverage) {
  proved require total.line_count() + part.line_count() <= 1 << 56

  claim never panics
  claim every finding: Finding {
    reported(total, finding) == reported(old total, finding) + reported(part, finding)
  }

  claim total.line_count() == (old total).line_count() + part.line_count()

  for i, count in part.by_packing { total.by_packing[i] = sum(total.by_packing[i], count) }
  total.raw = sum(total.raw, part.raw)
  total.diverted = sum(total.diverted, part.diverted)
  total.damaged = sum(total.damaged, part.damaged)
}

fn sum(a: Size, b: Size) -> Size { Size.of(a + b) else panic("each line is counted only once") }

pub fn empty() -> Coverage { Coverage {} }

pub fn Coverage.protected(self) -> Int {
  claim result == Packing.all.sum(packing => @protected_by(packing))

  @by_packing.sum()
}

// A line that several packings fit is counted under the first.
pub fn Coverage.protected_by(self, packing: Packing) -> Size { @by_packing[Int(packing)] }

pub fn Coverage.line_count(self) -> Int { @protected() + @raw + @diverted + @damaged }

// From 0 to 100. A memory with no lines has none that's unprotected, so it gets 100.
pub fn Coverage.percent_protected(self) -> F64 {
  if @line_count() == 0 { 100.0 } else { 100.0 * F64(@protected()) / F64(@line_count()) }
}

pub Coverage is Shown {
  fn text(self) -> Text {
    // This rounds down, so that only full coverage is shown as 100%.
    percent = ((10.0 * @percent_protected()).floor() / 10.0).to_fixed(1)
    "{@protected()} of {@line_count()} lines protected ({percent}%), "
      + "{@raw} raw, {@diverted} diverted, {@damaged} damaged"
  }
}
