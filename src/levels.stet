// The unit of every power, gain, loss and signal strength. It's exact to a tenth.

pub type Decibels = Decimal(1)
