// What the hints are worked out from: a formula, its outline, and how many arguments each call has
// and takes.
import ./functions { Arity, Functions }
import ./outline { Group, Outline }
import ./syntax { Cell }

// A call, a pair of plain brackets or the whole formula. `arity` is none if it isn't known.
pub data Holder { group: Group?, count: Int, arity: Arity? }

const one_value = Arity { fewest: 1, most: 1 }

// This tells one holder from another. It's none for the whole formula.
pub fn Holder.opener(self) -> Size? { @group?.opener }

pub fn Holder.accepts(self, count: Int) -> Bool { @arity?.accepts(count) else true }

pub fn Holder.is_miscounted(self) -> Bool { not @accepts(@count) }

// Returns whether it would still be within its greatest count with these further arguments.
pub fn Holder.has_room_for(self, added: Int) -> Bool {
  most = @arity?.most else return true
  @count + added <= most
}

pub data Survey {
  cells: [Cell],
  shape: read Outline,
  known: read Functions,
  whole: Holder,
  holders: List<Holder>,  // one for each of the outline's groups, with the same index
}

pub fn Survey.new(cells: [Cell], shape: Outline, known: Functions) -> Survey {
  whole = Holder { group: none, count: shape.loose_separators.size + 1, arity: one_value }
  holders = shape.groups.map(group => {
    // An array holds any number of values, and so do the second brackets of LAMBDA(…)(…).
    is_list =
      cells[group.opener] is :char('{') or shape.kinds.get(group.opener - 1) is some(:closer)
    arity: Arity? = if group.is_call() {
      known.arity_of(group.name(cells))
    } else if is_list {
      none
    } else {
      one_value
    }

    Holder { group, count: group.argument_count(), arity }
  })

  Survey { cells, shape, known, whole, holders }
}

pub fn Survey.holder_around(self, group: Group) -> read Holder {
  from self

  if group.parent is some(parent) { @holders[parent] } else { @whole }
}

// Returns those whose counts are wrong, each in front of those that it holds.
pub fn Survey.miscounted(self) -> List<Holder> {
  inside = @holders.filter(holder => holder.is_miscounted())
  if @whole.is_miscounted() { [@whole] + inside } else { inside }
}
