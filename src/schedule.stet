// When a recording's test runs, and how it's divided into bins.
import ./track { Elapsed, Seconds }

pub type TestDuration = Elapsed where it > 0, "must be more than 0"
pub type BinLength = Elapsed where it >= 1, "must be 1 or more"

// Bins are numbered from 1, and this stands for all of them.
pub const whole_test = 0

pub const max_bins = 100_000

// The whole test, or one of its bins. Its times count from the recording's first row.
pub data Period { bin: Size, from: Elapsed, to: Elapsed, ends_recording: Bool } where from <= to

pub fn Period.length(self) -> Elapsed { @to - @from }

// Whether a recording of this length can have the period. One of no length has only empty ones.
pub fn Period.is_within(self, length: Elapsed) -> Bool {
  @to <= length and @ends_recording == (@to == length) and (@from < @to or length == 0)
}

// `length` is the recording's.
pub data Schedule {
  length: Elapsed,
  start: Elapsed = 0,
  duration: TestDuration? = none,
  bin_length: BinLength? = none,
} where can_start(start, length)

pub fn can_start(start: Elapsed, length: Elapsed) -> Bool { start == 0 or start < length }

// A recording's schedule, or what keeps its test from being scored. Lining up has no say in it.
pub type Timing =
  | scheduled(Schedule)
  | too_many_bins(Schedule)
  | start_in_doubt(was: Elapsed)
  | starts_too_late  // as it can in a design that was edited by hand

// A test that has too many bins still has its times.
pub fn Timing.schedule(self) -> Schedule? {
  match self {
    :scheduled(planned) | :too_many_bins(planned) => planned
    :start_in_doubt(_) | :starts_too_late => none
  }
}

// The test, as far as the recording goes.
pub fn Schedule.whole(self) -> Period {
  claim result.bin == whole_test and result.from == @start
  claim result.to <= @length and result.ends_recording == (result.to == @length)
  claim if @duration is some(duration) and @start + duration <= @length {
    result.to - result.from == duration
  } else {
    result.to == @length
  }

  to = if @duration is some(duration) { min(@start + duration, @length) } else { @length }
  Period { bin: whole_test, from: @start, to, ends_recording: to == @length }
}

// How much of the test the recording lacks.
pub fn Schedule.shortfall(self) -> Seconds {
  claim if @duration is some(duration) and @start + duration > @length {
    result == @start + duration - @length
  } else {
    result == 0
  }

  if @duration is some(duration) { duration - @whole().length() } else { 0 }
}

// A test of no length still has a bin, since it can have a visit.
pub fn Schedule.bin_count(self) -> Size {
  bin_length = @bin_length else return 0
  max(@whole().length().units.ceil_div(bin_length.units), 1)
}

// One bad time in a file can make its test last for years.
pub fn Schedule.has_too_many_bins(self) -> Bool { @bin_count() > max_bins }

// Returns none if the recording lacks that bin.
pub fn Schedule.period(self, bin: Size) -> Period? {
  claim (result is none) == (bin > @bin_count())
  claim if bin == whole_test { result == @whole() }

  // Bins run from the test's start to its end, and only the last can be shorter.
  claim if bin != whole_test and result is some(period) {
    @bin_length is some(each)
      and period.bin == bin
      and period.from.units == @start.units + (bin - 1) * each.units
      and period.ends_recording == (bin == @bin_count() and @whole().ends_recording)
      and if bin < @bin_count() {
        period.to - period.from == each and period.to < @whole().to
      } else {
        period.to == @whole().to and period.to - period.from <= each
      }
  }

  claim if result is some(period) { period.is_within(@length) }

  whole = @whole()
  if bin == whole_test { return whole }
  if bin > @bin_count() { return none }

  bin_length = try @bin_length
  from = whole.from + bin_length * (bin - 1)
  to = min(from + bin_length, whole.to)
  Period { bin, from, to, ends_recording: to == @length }
}

// The whole test, and then each bin.
pub fn Schedule.periods(self) -> List<Period> {
  claim result.size == @bin_count() + 1 and every bin, period in result { @period(bin) == period }

  // The bins follow one another from the test's start to its end.
  claim every bin, period in result { period.bin == bin and period.is_within(@length) }
  claim every bin in 1..result.size {
    result[bin].from == (if bin == 1 { result[0].from } else { result[bin - 1].to })
  }

  claim result[result.size - 1].to == result[0].to

  List.filled_by(@bin_count() + 1, bin => @period(bin) else panic("it has that many bins"))
}
