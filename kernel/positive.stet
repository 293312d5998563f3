// A count that is never 0, such as a schedule's cores or a divisor.
pub type Positive = Size where it >= 1
