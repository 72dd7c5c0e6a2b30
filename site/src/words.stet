// How the page puts the game's facts into words.

const first_hour_of_day = 6

pub fn hour_of_day(hour: Int) -> Int { (hour + first_hour_of_day) % 24 }

pub fn day(hour: Int) -> Int { (hour + first_hour_of_day) / 24 + 1 }

pub fn clock(hour: Int) -> Text { "{hour_of_day(hour).zero_pad(2)}:00" }

expect (day(17), clock(17)) == (1, "23:00") and (day(18), clock(18)) == (2, "00:00")
