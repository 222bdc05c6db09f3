// The server stops any large piece of work once three quarters of its memory is in use. So new
// papers and payments are refused before that, while there's still room to correct and to show the
// largest payment. A late paper could make any payment that large.
import error
import runtime
import serving
import settings
import ./evidence { Papers }
import ./forecast
import ./paper { Status }
import ./state { State }

// These are bytes. They were measured, and test/full_memory.stet tries them.
const for_lines = 256 << 20
const for_each_fund = 1 << 10  // A correction takes more if it's about many funds.
const for_each_fund_on_payment = 128
const for_each_review = 256  // of a paper that's waiting, whose signatures are still to come
const for_each_holder = 32   // A list of them may have twice the room once a restart has read it.

// Late statements may use this much of the room, so any one payment can always grow to the largest.
const for_late_funds = 32 << 20

// One correction may take a payment off 100,000 funds, and onto as many.
const most_funds = 200_000

// A change can't measure memory, so this is taken just before one.
pub type Headroom { spare_bytes: Int?, funds_on_payments: Int }

pub fn Headroom.measure(state: State) -> Headroom {
  Headroom { spare_bytes: spare_bytes(state), funds_on_payments: funds_on_payments(state) }
}

// It's none if memory has no limit. A server with under 1 GB keeps room in proportion.
fn spare_bytes(state: State) -> Int? {
  (limit, used) = (try runtime.read(:memory_limit), try runtime.read(:memory_long_lived))
  for_correction = for_lines + for_each_fund * min(state.funds.size(), most_funds)
  kept = for_correction * min(limit >> 20, 1_024) / 1_024
  serving.Split.large.of(limit) - kept - used - still_to_grow(state.papers)
}

fn still_to_grow(papers: Papers) -> Int {
  waiting =
    [Status.submitted, :validated].sum(status => papers.count_by(it => it.status, status.name))
  new_holders = count_holders(papers) - settings.Given<HoldersAtStart>.get().count
  for_each_review * waiting + for_each_holder * new_holders
}

// How many holders were on the statements that the server read as it started. `main` gives this.
pub type HoldersAtStart { count: Int }

pub fn HoldersAtStart.new(papers: Papers) -> HoldersAtStart {
  HoldersAtStart { count: count_holders(papers) }
}

fn count_holders(papers: Papers) -> Int {
  Status.all.sum(status => papers.sum_by(it => it.status, status.name))
}

// A fund counts once for each payment that passes through it.
fn funds_on_payments(state: State) -> Int { state.payments.all_by(it => it.fund).count() }

// Call this last in a change that adds a paper or a payment. A statement was in memory before it
// was measured, but payments grow as they're worked out, and many may be racing with this one.
pub fn Headroom.check(self, state: State) {
  if @room_for_funds(state, 0) is some(room) and room < 0 { fail no_room() }
}

// Call this last in a change that approves a statement with funds on it, which the rechecks will
// add to the payments that it bears on.
pub fn Headroom.check_late_funds(self, state: State) {
  room = max(@room_for_funds(state, for_late_funds) else return, 0)
  if state.payments.size() * state.funds.size() <= room { return }
  if forecast.adds_more_funds_than(state, room) { fail no_room() }
}

// How many more funds the payments have room for, after those that were added since the
// measurement.
fn Headroom.room_for_funds(self, state: State, extra_bytes: Int) -> Int? {
  added = funds_on_payments(state) - @funds_on_payments
  ((try @spare_bytes) + extra_bytes).floor_div(for_each_fund_on_payment) - added
}

fn no_room() -> error.Error {
  error.new(507, "the memory that's left is kept for corrections", code: "memory")
}
