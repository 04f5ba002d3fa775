// Small items and laws for the rules' tests.
import ./customs { Club, Crossing, Law }
import ./goods { Good, Item, Work }
import ./units { Cents, Owners, Percent, TownId, town_count }

pub fn item(good: Good, work: [(TownId, Cents)]) -> Item {
  var made = goods.standing_tree()
  for (town, cents) in work { made.add_work(Work { town, job: :making(good), cents }) }
  made
}

// Towns 1 and 2 are countries 1 and 2, which form the club. Every other town is in country 0.
pub fn law(threshold: Percent = 60, crossings: [Crossing] = []) -> Law {
  var owners: Owners = [0; town_count], club = Club { threshold }
  for member in 1..=2 {
    owners[member] = member
    club.members[member] = true
  }

  Law { owners, crossings, club }
}
