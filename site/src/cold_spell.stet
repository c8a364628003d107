// The "what if" of a cold spell. It's never saved, since it's a question and not a record.
import ./rules/temperature_log { Celsius }
import ./rules/weather { ColdSpell }

pub const longest_days = 28
pub const latest_start = 120

pub var is_on = false
pub var starts_in = 1
pub var days = 7
pub var degrees = 1

pub fn spell_after(today: Int) -> ColdSpell {
  ColdSpell { first_day: today + @starts_in, days: @days, celsius: Celsius.units(@degrees * 10) }
}

pub fn switch(is_wanted: Bool) { @is_on = is_wanted }

// Changing the spell turns it on, so that the change can be seen.
pub fn set_start(days_from_now: Int) {
  (@starts_in, @is_on) = (days_from_now.clamp(0, latest_start), true)
}

pub fn set_days(count: Int) { (@days, @is_on) = (count, true) }

pub fn set_degrees(celsius: Int) { (@degrees, @is_on) = (celsius, true) }
