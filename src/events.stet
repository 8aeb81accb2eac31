// A run jumps from one event to the next. The time until an event is none if it isn't coming.

pub fn sooner(a: Int?, b: Int?) -> Int? { min(a else return b, b else return a) }
