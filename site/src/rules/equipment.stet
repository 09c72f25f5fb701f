// How one truck differs from others of its kind.
import json { Json }
import ./vehicle { Vehicle }

// The vehicles' own parts that can be taken off.
pub table Removable | vehicle: Vehicle | label: Str {
  plow              | :plow            | "Plow, with its frame"
  wing_plow         | :plow            | "Wing plow"
  spreader          | :plow            | "Spreader"
  exhaust_stack     | :sweeper         | "Exhaust stack"
  hose              | :sweeper         | "Hose"
  leaf_box          | :leaf_truck      | "Leaf box"
}

pub Removable is Json

pub data Equipment { off: List<Removable> = [] }
pub Equipment is Json

// The list is kept in one order, so that putting a part back leaves the design just as it was.
pub fn Equipment.set_on(edit self, part: Removable, is_on: Bool) {
  claim every other: Removable {
    @off.has(other) == if other == part { not is_on } else { (old @off).has(other) }
  }

  @off = Removable.all.filter(it => if it == part { not is_on } else { @off.has(it) })
}
