// The broker counts time in whole seconds.

// Seconds since the start of 1970, up to the end of the year 9999.
pub type Time = Int where 0 <= it <= 253_402_300_799

// This rounds up, so that no plan counts on a part of a second that has already gone.
pub fn time_of(moment: Moment) -> Time {
  claim result * 1_000_000 >= moment.micros() > (result - 1) * 1_000_000

  Time.of(moment.micros().ceil_div(1_000_000)) else panic("the machine's clock is out of range")
}
