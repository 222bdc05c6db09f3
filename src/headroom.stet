// The server stops any large piece of work once three quarters of its memory is in use. So new
// papers and payments are refused before that, while there's still room to correct and to show the
// largest payment. A late paper could make any payment that large.
import error
import runtime
import serving
import settings
import time { Date }
import ./breakdown { Dividend, max_holdings, max_layers }
import ./evidence { Papers, Snapshot }
import ./paper { Status }
import ./state { State }
import ./terms { Period }

// These are bytes. They were measured, and test/full_memory.stet tries them.
const for_lines = 256 << 20
const for_each_fund = 1 << 10  // A correction takes more if it's about many funds.
const for_each_passage = 128   // of a payment through a fund
const for_each_review = 256    // of a paper that's waiting, whose signatures are still to come
const for_each_holder = 32     // A list of them may have twice the room once a restart has read it.

// Late statements may use this much of the room, so any one payment can always grow to the largest.
const for_late_funds = 32 << 20

// One correction may take a payment off 100,000 funds, and onto as many.
const most_funds = 200_000

// A change can't measure memory, so this is taken just before one.
pub type Headroom { spare: Int?, passages: Int }

pub fn Headroom.measure(state: State) -> Headroom {
  Headroom { spare: spare_bytes(state), passages: passages(state) }
}

// It's none if memory has no limit. A server with under 1 GB keeps room in proportion.
fn spare_bytes(state: State) -> Int? {
  (limit, used) = (try runtime.read(:memory_limit), try runtime.read(:memory_long_lived))
  for_correction = for_lines + for_each_fund * min(state.funds.size(), most_funds)
  kept = for_correction * min(limit >> 20, 1_024) / 1_024
  serving.Split.large.of(limit) - kept - used - still_to_grow(state.papers)
}

fn still_to_grow(papers: Papers) -> Int {
  waiting =
    [Status.submitted, :validated].sum(status => papers.count_by(it => it.status, status.name))
  new_holders = Loaded(papers).holders - settings.Given<Loaded>.get().holders
  for_each_review * waiting + for_each_holder * new_holders
}

// `main` gives this for the papers that it has read at the start.
pub type Loaded { holders: Int }

pub fn Loaded.new(papers: Papers) -> Loaded {
  Loaded { holders: Status.all.sum(status => papers.sum_by(it => it.status, status.name)) }
}

fn passages(state: State) -> Int { state.payments.all_by(it => it.fund).count() }

// Call this last in a change that adds a paper or a payment. A statement was in memory before it
// was measured, but payments grow as they're worked out, and many may be racing with this one.
pub fn Headroom.check(self, state: State) {
  if @room_for_passages(state, 0) is some(room) and room < 0 { fail no_room() }
}

// Call this last in a change that approves a statement with funds on it, which the rechecks will
// add to the payments that it bears on.
pub fn Headroom.check_late_funds(self, state: State) {
  room = max(@room_for_passages(state, for_late_funds) else return, 0)
  if state.payments.size() * state.funds.size() <= room { return }
  if rechecks_add_over(state, room) { fail no_room() }
}

fn Headroom.room_for_passages(self, state: State, extra: Int) -> Int? {
  ((try @spare) + extra).floor_div(for_each_passage) - (passages(state) - @passages)
}

// Whether the waiting rechecks would add more passages than this. Counting a payment's funds takes
// much less than working it out, and it's done once for each paid fund and day.
fn rechecks_add_over(state: State, most: Int) -> Bool {
  var seen = Set<Text>(), reached = Map<(Text, Date), Int>(), added = 0
  for fund, period in restated(state) {
    through_fund = state.payments.all_by(it => it.fund)
    for row in through_fund.from((fund, period.from)).through((fund, period.through)) {
      (dividend, funds, is_void) =
        row.read(paid => (paid.dividend, paid.funds.size, paid.is_void()))
      if is_void or not seen.add(row.key()) { continue }
      count = reached.get_or_insert_by((dividend.fund, dividend.date), () => {
        count_funds(state.papers, dividend)
      })

      added += max(count - funds, 0)
      if added > most { return true }
    }
  }

  false
}

// The funds whose statements have a recheck to finish, and the days that those span.
fn restated(state: State) -> Map<Text, Period> {
  var periods = Map<Text, Period>()
  for recheck in state.rechecks.all_by(it => it.unfinished).values() {
    :paper(cause) = recheck.cause else continue
    if state.papers.get(cause.id)?.content is some(:statement(_)) {
      periods[cause.fund] = (periods.get(cause.fund) else recheck.period).joined(recheck.period)
    }
  }

  periods
}

// A breakdown has no more funds than this, and fewer only if it's past the limit on holdings.
fn count_funds(papers: Papers, dividend: Dividend) -> Int {
  var in_force = Snapshot(papers, dividend.date)
  var found = Set.of([dividend.fund]), layer: List<Text> = [dividend.fund]
  for _ in 0..max_layers {
    for fund in replace(edit layer, []) {
      statement = in_force.statement(fund) else continue
      for holding in statement.funds {
        if found.add(holding.code) { layer.push(holding.code) }
      }

      if found.size > max_holdings { return max_holdings + 1 }
    }
  }

  found.size
}

fn no_room() -> error.Error {
  error.new(507, "the memory that's left is kept for corrections", code: "memory")
}
