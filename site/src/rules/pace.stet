// How quickly readings are taken and carried.

pub const tenths_of_a_second_per_slot = 9

// The most readings that a sensor can send in one turn.
pub const readings_per_turn = 12

pub const least_interval = 3
pub const most_interval = 40

// The average wait between one sensor's readings, in seconds.
pub type Interval = Int where least_interval <= it <= most_interval
pub const usual_interval: Interval = 14
