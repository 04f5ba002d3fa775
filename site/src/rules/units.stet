// The whole numbers that the rules count in.

pub const town_count = 19

// A viewer has to tell the countries apart by color, on a stripe that's a few pixels wide.
pub const most_countries = 8

pub type TownId = Int where 0 <= it < town_count
pub type Country = Int where 0 <= it < most_countries
pub type Cents = Int where it >= 0
pub type Percent = Int where 0 <= it <= 100

// The country that each town is in.
pub type Owners = [Country; town_count]

// Time passes in ticks, and a wagon goes one pace in each.
pub const ticks_per_second = 20
