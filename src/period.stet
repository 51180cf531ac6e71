// The days that a list covers.
import time { Date }

// Both days are included, and are in UTC.
pub data Period { from: Date, to: Date }

pub fn Period.start(self) -> Moment { @from.start_of_day() }
pub fn Period.end(self) -> Moment { @to.start_of_day() + 24h }
pub fn Period.has(self, at: Moment) -> Bool { @start() <= at < @end() }
