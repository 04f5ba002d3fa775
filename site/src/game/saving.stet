// Where the tab keeps its game for a reload. ../saved.stet has the form that it's kept in.
import storage
import ../goals { Goal }
import ../map/lessons { Lesson }
import ../map/policy { Policy }
import ../saved { Saved }

// Each tab has its own, so that two of them can't overwrite each other's maps.
live kept = storage.slot("game", saved.of(Lesson.one_border.policy(), Set()), area: :session)

// What was last saved, or the first screen if nothing was.
pub fn load() -> Saved { @kept.value }

pub fn save(policy: Policy, goals_met: Set<Goal>) { @kept.set(saved.of(policy, goals_met)) }
