// What each fund passes to each of its holders, over all the branches that reach it. A correction
// can replace lines on a fund's branches and leave that as it was.
import ./packing { PackedLine }

// Money that has no known owner is held for the owner none.
pub type Holder = owner(Text?) | fund(Text)

// A sum of lines, in which those that were canceled are negative.
pub data Flow { gross: Int = 0, tax: Int = 0 }

pub fn Flow.add(edit self, other: Flow, sign: Int = 1) {
  @gross += sign * other.gross
  @tax += sign * other.tax
}

pub fn Flow.is_zero(self) -> Bool { @gross == 0 and @tax == 0 }

// By fund and holder.
type Flows = Map<(Text, Holder), Flow>

// The funds that now pass another gross amount or tax to one of their holders. These get an item,
// whose holders `changes_by_holder` finds in routes/fund_corrections.stet. The two have to agree.
pub fn funds_changed(canceled: [PackedLine], issued: [PackedLine]) -> Set<Text> {
  var flows: Flows = Map()
  book(edit flows, canceled, -1)
  book(edit flows, issued, 1)

  var funds = Set<Text>()
  for (fund, _), flow in flows {
    if not flow.is_zero() { _ = funds.add(fund) }
  }

  funds
}

// A fund on the current branch, with what has gone to the holders that are done.
data Layer { fund: Text, flow: Flow = Flow {} }

// Each holding is booked once, as the lines leave it. Booking each line at each of its layers would
// be thirteen times the work, and other writers wait for this.
fn book(edit flows: Flows, lines: [PackedLine], sign: Int) {
  var branch = List<Layer>()
  for line in lines {
    leave(edit flows, edit branch, line.shared)
    for fund in line.added { branch.push(Layer { fund }) }
    flow = Flow { gross: sign * line.gross, tax: sign * line.tax }
    pass(edit flows, edit branch, :owner(line.owner), flow)
  }

  leave(edit flows, edit branch, 0)
}

// Goes back up the branch until it has only `depth` funds.
fn leave(edit flows: Flows, edit branch: List<Layer>, depth: Int) {
  while branch.size > depth {
    Layer { fund, flow } = branch.remove(branch.size - 1)
    if not branch.is_empty() { pass(edit flows, edit branch, :fund(fund), flow) }
  }
}

// Books what the branch's last fund passes to one of its holders.
fn pass(edit flows: Flows, edit branch: List<Layer>, take holder: Holder, flow: Flow) {
  edit last = branch[branch.size - 1]
  last.flow.add(flow)
  flows.get_or_insert((last.fund, holder), Flow {}).add(flow)
}
