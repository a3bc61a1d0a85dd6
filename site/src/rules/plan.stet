// What the volunteer decides each evening.
import json { Json }

pub type Ration = Int where 0 <= it <= 4

// What the neighbor is asked for when you've picked this many.
pub fn for_neighbor(picked: Ration) -> Ration { max(picked, 1) }

// An owl who winters in the aviary is fed in full, whatever the neighbor was asked for.
pub const aviary_winter_ration: Ration = 4

// `practice_tries` is how many pounces she gets in a night. She does little but stare while she can
// see you, and with nobody there, nobody sets the practice up again.
pub table Approach | practice_tries: Int {
  openly           | 1
  screened         | 3
  unseen           | 2
}

// A drill is out of her reach until her skill nears `difficulty`, and has nothing more to teach her
// once it's at `ceiling`.
pub table Drill | difficulty: Int | ceiling: Int {
  lure          | 0               | 24
  crickets      | 20              | 44
  live_mouse    | 40              | 64
}

pub data Plan { ration: Ration, approach: Approach, drill: Drill? = none }

pub Approach is Json
pub Drill is Json
pub Plan is Json
