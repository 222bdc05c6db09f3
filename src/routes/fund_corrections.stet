// A fund reads what each correction changed in its own part of a payment. As in that part, it isn't
// shown the funds above it, or anything below the funds that it holds for.
import json { Json }
import server/http { Request }
import server/verbs { Verbs }
import ../access { FundReader }
import ../breakdown { Line }
import ../correction { Cause, Correction }
import ../flows { Flow, Holder }
import ../ledger { net_through, tax_through }
import ../packing { unpacked }
import ../state { database }
import ./fund_view { Seen, all_seen_by }
import ./limits { room_for_lines }
import ./line_view { LineView }
import ./paging { Page, Paging, Since }

pub fn add_routes(edit router: http.Router<Text>) {
  router.with(room_for_lines, group => { group.read("GET /funds/:fund/corrections", list) })
}

// The store ends a page once its items take this much memory.
const page_bytes = 1 << 20

// A line's four numbers alone take this much, so this many lines are sure to fill a page.
const least_line_bytes = 4 * 8
const lines_in_full_page = page_bytes / least_line_bytes

// After a full page, the store asks for one more item, which only tells it that there's a next
// page. There's no room for two of the largest, so that one isn't made.
type Slot = item(Item) | past_the_end

fn list(reader: FundReader, request: Request, since: Since, paging: Paging) -> Page<Item> {
  database.read(request, state => {
    own = state.corrections.all_with_key(it => it.fund, reader.fund).after(since.after)
    var lines = 0
    page = own.page<Slot>(paging.from, paging.limit, (id, made) => {
      if lines >= lines_in_full_page { return Slot.past_the_end }
      currency =
        state.payments.read(made.payment, paid => paid.currency) else panic("no payment is removed")
      item = item_of(reader.fund, id, currency, made)
      lines += item.canceled.size + item.issued.size
      Slot.item(item)
    }, max_bytes: page_bytes)

    Page { items: kept_items(take page.items), next: page.next }
  })
}

fn kept_items(take slots: List<Slot>) -> List<Item> {
  var items = List<Item>()
  for slot in take slots {
    :item(item) = take slot else panic("the store keeps nothing after `page_bytes`")
    items.push(item)
  }

  items
}

fn item_of(fund: Str, id: Str, currency: Str, made: Correction) -> Item {
  // It takes the fund's total from the breakdown before the correction to the one after.
  claim every was: List<Line> {
    every now: List<Line> {
      if ledger.corrects(unpacked(made.canceled), unpacked(made.issued), was, now) {
        tax_through(was, fund) + result.tax_change == tax_through(now, fund)
          and net_through(was, fund) + result.net_change == net_through(now, fund)
      }
    }
  } by {
    ledger.fund_is_corrected(unpacked(made.canceled), unpacked(made.issued), was, now, fund)
  }

  Item(id, currency, visible_to(fund, made))
}

// All that a fund's item may be made from.
pub type Visible {
  payment: Text,
  at: Moment,
  causes: List<Cause>,
  canceled: List<Seen>,
  issued: List<Seen>,
}

// privacy.stet proves what this keeps from other funds.
pub fn visible_to(fund: Str, made: Correction) -> Visible {
  claim every cause in result.causes { not (cause is :paper(paper) and paper.fund != fund) }

  Visible {
    payment: made.payment,
    at: made.at,
    causes: made.causes.filter(cause => may_see(fund, cause)),
    canceled: all_seen_by(fund, made.canceled),
    issued: all_seen_by(fund, made.issued),
  }
}

fn may_see(fund: Str, cause: Cause) -> Bool {
  match cause {
    :paper(paper) => paper.fund == fund
    :rates(_) => true
  }
}

data Change is Json { gross_change: Int, tax_change: Int, net_change: Int }

fn Change.new(flow: Flow) -> Change {
  Change { gross_change: flow.gross, tax_change: flow.tax, net_change: flow.gross - flow.tax }
}

// `funds` is left out unless the total of a fund that this one holds for has changed.
data Item is Json {
  id: Text,
  payment: Text,
  currency: Text,
  at: Moment,
  causes: List<Cause>,
  tax_change: Int,
  net_change: Int,
  canceled: List<LineView>,
  issued: List<LineView>,
  funds: Map<Text, Change>?,
}

fn Item.new(id: Str, currency: Str, take visible: Visible) -> Item {
  Visible { payment, at, causes, canceled, issued } = take visible
  changed = changes_by_holder(canceled, issued)
  tax_change = issued.sum(line => line.tax()) - canceled.sum(line => line.tax())
  gross_change = issued.sum(line => line.gross()) - canceled.sum(line => line.gross())
  funds = changes_by_fund(changed)
  (canceled_counts, issued_counts) = (count_own(canceled), count_own(issued))
  Item {
    id,
    payment,
    currency,
    at,
    causes,
    tax_change,
    net_change: gross_change - tax_change,
    canceled: own_lines_not_in(canceled, issued_counts, changed),
    issued: own_lines_not_in(issued, canceled_counts, changed),
    funds: if funds.is_empty() { none } else { funds },
  }
}

// It has only the holders whose money has changed. It has to be empty for just the funds that
// `flows.funds_changed` leaves out, or a fund would miss an item or get one with nothing in it.
// This can't use that, since it's given only what the fund may see, so a test compares the two.
fn changes_by_holder(canceled: [Seen], issued: [Seen]) -> Map<Holder, Flow> {
  var changes = Map<Holder, Flow>()
  for (lines, sign) in [(canceled, -1), (issued, 1)] {
    for line in lines {
      holder: Holder = match line {
        :own(view) => :owner(view.owner)
        :passed_on(fund, _, _) => :fund(fund)
        :nothing => continue
      }

      changes.get_or_insert(holder, Flow {})
        .add(Flow { gross: line.gross(), tax: line.tax() }, sign)
    }
  }

  changes.retain((_, flow) => not flow.is_zero())
  changes
}

// These go by code. The order in which they were met would show whose lines were canceled.
fn changes_by_fund(changed: Map<Holder, Flow>) -> Map<Text, Change> {
  funds: List<(Text, Change)> = changed.filter_map((holder, flow) => {
    if holder is :fund(code) { (code, Change(flow)) } else { none }
  })

  Map.of_pairs(funds.sorted_by(((code, _)) => code[..]))
}

// How many lines there are with each owner, gross amount and tax.
type Counts = Map<(Text?, Int, Int), Int>

fn count_own(lines: [Seen]) -> Counts {
  var counts: Counts = Map()
  for line in lines {
    if line is :own(view) { counts.increment((view.owner, view.gross, view.tax)) }
  }

  counts
}

// A fund isn't shown the branches above it, so a line that only moved to another one is left out.
// It may have several lines that look alike, and each of `others` matches just one.
fn own_lines_not_in(
  take lines: List<Seen>,
  take others: Counts,
  changed: Map<Holder, Flow>,
) -> List<LineView> {
  var unmatched = others, kept = List<LineView>()
  for line in take lines {
    :own(view) = take line else continue
    if edit unmatched.get((view.owner, view.gross, view.tax)) is some(count) and count > 0 {
      count -= 1
    } else if changed.has(:owner(view.owner)) {
      kept.push(view)
    }
  }

  kept
}
