// The owlets and the lists of moves that tests begin from.
import ./nature { Nature }
import ./plan { Approach, Drill, Plan, Ration }
import ./save { Owlet }
import ./season { Move }

pub fn owlet_of(nature: Nature) -> Owlet { Owlet { id: "an owlet who is {nature.name}", nature } }

pub fn nights(count: Size, ration: Ration, approach: Approach) -> List<Move> {
  List.filled(count, Move.spend_night(Plan { ration, approach }))
}

pub fn lessons(count: Size, ration: Ration, approach: Approach, drill: Drill) -> List<Move> {
  List.filled(count, Move.spend_night(Plan { ration, approach, drill }))
}

// Twenty nights of meals and practice, after which the door is opened.
pub fn raised() -> List<Move> {
  lessons(4, 4, :openly, :lure)
    + lessons(6, 3, :screened, :crickets)
    + lessons(10, 3, :screened, :live_mouse)
    + [:open_door]
}

// One mouse on each night that's left of the autumn, and then through the winter.
pub fn left_alone() -> List<Move> { nights(40, 1, :unseen) + [:step_away(1)] }
