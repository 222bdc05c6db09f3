// The server stops any large piece of work once three quarters of its memory is in use. So new
// papers and payments are refused before that, while there's still room to correct and to show the
// largest payment. A late paper could make any payment that large.
import error
import runtime
import serving
import settings
import ./evidence { Papers }
import ./paper { Status }
import ./state { State }

// These are bytes. They were measured, and test/full_memory.stet tries them.
const for_lines = 256 << 20
const for_each_fund = 1 << 10  // A correction takes more if it's about many funds.
const for_each_passage = 128   // of a payment through a fund
const for_each_review = 256    // of a paper that's waiting, whose signatures are still to come
const for_each_holder = 32     // A list of them may have twice the room once a restart has read it.

// One correction may take a payment off 100,000 funds, and onto as many.
const most_funds = 200_000

// A change can't measure memory, so this is taken just before one.
pub type Headroom { spare: Int?, passages: Int }

pub fn Headroom.measure(state: State) -> Headroom {
  Headroom { spare: spare_bytes(state), passages: passages(state) }
}

// It's none if memory has no limit. A server with under 1 GB keeps room in proportion.
fn spare_bytes(state: State) -> Int? {
  (limit, used) = (try runtime.read(:memory_limit), try runtime.read(:memory_long_lived))
  for_correction = for_lines + for_each_fund * min(state.funds.size(), most_funds)
  kept = for_correction * min(limit >> 20, 1_024) / 1_024
  serving.Split.large.of(limit) - kept - used - still_to_grow(state.papers)
}

fn still_to_grow(papers: Papers) -> Int {
  waiting =
    [Status.submitted, :validated].sum(status => papers.count_by(it => it.status, status.name))
  new_holders = Loaded(papers).holders - settings.Given<Loaded>.get().holders
  for_each_review * waiting + for_each_holder * new_holders
}

// `main` gives this for the papers that it has read at the start.
pub type Loaded { holders: Int }

pub fn Loaded.new(papers: Papers) -> Loaded {
  Loaded { holders: Status.all.sum(status => papers.sum_by(it => it.status, status.name)) }
}

fn passages(state: State) -> Int { state.payments.all_by(it => it.fund).count() }

// Call this last in a change that adds a paper or a payment. A statement was in memory before it
// was measured, but payments grow as they're worked out, and many may be racing with this one.
pub fn Headroom.check(self, state: State) {
  spare = @spare else return
  if for_each_passage * (passages(state) - @passages) > spare {
    fail error.new(507, "the memory that's left is kept for corrections", code: "memory")
  }
}
