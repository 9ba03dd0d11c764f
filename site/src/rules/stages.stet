// The stages that a sock goes through, in order, with the names that they have on the floor.

pub table Stage | label: Str    | portuguese: Str {
  knitting      | "Knitting"    | "Tricotagem"
  toe_closing   | "Toe closing" | "Remalhagem"
  dyeing        | "Dyeing"      | "Tinturaria"
  boarding      | "Boarding"    | "Enformagem"
  pairing       | "Pairing"     | "Emparelhamento"
  finished      | "Finished"    | "Armazém"
}

// The stages where work is done, and so where socks can be lost.
pub const working: List<Stage> = [:knitting, :toe_closing, :dyeing, :boarding, :pairing]

pub fn Stage.next(self) -> Stage? {
  claim if result is some(next) { Int(next) == Int(self) + 1 } else { self == :finished }

  match self {
    :knitting => :toe_closing
    :toe_closing => :dyeing
    :dyeing => :boarding
    :boarding => :pairing
    :pairing => :finished
    :finished => none
  }
}

pub fn Stage.is_before_dyeing(self) -> Bool { self is :knitting | :toe_closing }

pub fn Stage.is_after_dyeing(self) -> Bool { self is :boarding | :pairing | :finished }
