// A change goes by two times, which are the same unless the machine's clock has been set back.
//
// - `store_time` is the store's. If the clock is set back by up to a minute, it stands still until
//   the clock catches up. Deadlines, bids and whether a window is over go by it.
// - `wall_time` follows the clock at once. Lateness and couriers' reports go by it.
//
// A function that needs just one of them takes it under that name.

pub type Now { pub readonly store_time: Moment, pub readonly wall_time: Moment }
  claim @wall_time <= @store_time

// The clock is read during the change, so it's usually a little ahead of the store's time.
pub fn Now.new(store_time: Moment, clock_reading: Moment) -> Now {
  claim result.store_time == store_time and result.wall_time <= clock_reading
  claim result.wall_time == store_time or clock_reading - result.wall_time < 1ms

  Now { store_time, wall_time: min(store_time, Moment.from_ms(clock_reading.ms())) }
}
