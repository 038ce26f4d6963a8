// The one way in which the program refuses what the office has given it.

// Something that the office has to correct. The message says what.
pub data Mistake { message: Text }

// Runs `work`, and says where any mistake that it finds is.
pub fn checking<T: Owned>(place: Str, work: fn() -> T fails Mistake) -> T {
  work() catch mistake { fail Mistake { message: "{place}: {mistake.message}" } }
}
