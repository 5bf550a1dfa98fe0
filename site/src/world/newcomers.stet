// Which sensors have been planted since readings were last taken, and so are owed a first one.
import ../rules/land { Land, Station }

// A sensor that's planted gets the next number, so the newcomers are those from `first` on.
pub type Newcomers { first: Station }

// Every sensor on this land counts as settled, and only those that are planted later are new.
pub fn Newcomers.after(land: Land) -> Newcomers { Newcomers { first: land.stations.size } }

pub fn Newcomers.has(self, sensor: Station) -> Bool { sensor >= @first }
