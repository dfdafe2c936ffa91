// How a chain stands: each sale's progress and date, and the sale that's holding it up. Everyone in
// the chain may see this, so it has no names or prices.
import json { Json }
import time { Date }
import ./agreement { Agreement, State }
import ./blame
import ./chain { Chain }
import ./schedule { Allowance, Closing, Day }

// A chain is stranded if a household has sold its home and can't buy within the nights it agreed
// to.
pub type Status = blocked | scheduled | stranded | complete

pub type Progress = no_buyer | buyer_not_ready | seller_not_ready | no_shared_day | ready | closed

pub type Reason =
  | no_buyer
  | buyer_not_ready
  | seller_not_ready
  | no_shared_day  // Its two sides have no day in common.
  | cannot_follow  // None of its days fits with the other sales.
  | not_free_sooner

pub data Link {
  id: Int,
  progress: Progress,
  closed_on: Date? = none,
  earliest_on: Date? = none,
  days_added: Int? = none,  // How many days of the resident's wait are down to this sale.
}

pub Link is Json { writes_null = true }

pub data HoldUp { sale_id: Int, reason: Reason }

pub data AgreedDay { id: Int, on: Date, accepted: Bool }

// How an agreement stands.
pub data Standing { id: Int, state: State, sales: List<AgreedDay> }
pub Standing is Json

pub data Outlook {
  status: Status,
  move_in_on: Date?,
  shared_date: Date?,  // The first day on which all of the open sales could close together.
  hold_up: HoldUp?,
  links: List<Link>,
  agreement: Standing? = none,
}

table reason_for(progress: Progress) -> Reason? {
  :no_buyer         => :no_buyer
  :buyer_not_ready  => :buyer_not_ready
  :seller_not_ready => :seller_not_ready
  :no_shared_day    => :no_shared_day
  :ready or :closed => none
}

fn progress_of(chain: Chain, at: Size, closing: Closing) -> Progress {
  buyer = chain.open[at].buyer else return :no_buyer
  if not buyer.is_ready { return :buyer_not_ready }
  if chain.open.get(at + 1)?.buyer is some(seller) and not seller.is_ready {
    return :seller_not_ready
  }

  if closing.days.is_empty() { :no_shared_day } else { :ready }
}

fn status_of(chain: Chain, today: Day) -> Status {
  if chain.open.is_empty() { return :complete }
  if chain.plan(today) is not none { return :scheduled }
  if chain.closed.is_empty() { :blocked } else { :stranded }
}

// Returns the first day that every closing has.
fn first_common_day(closings: [Closing]) -> Day? {
  claim if result is some(day) {
    closings.size > 0 and every closing in closings { closing.days.has(day) }
  }

  claim every day: Day {
    if closings.size > 0 and every closing in closings { closing.days.has(day) } {
      result is some(first) and first <= day
    }
  }

  same_day = closings.map(closing => Closing { days: closing.days, buyer: Allowance {} })
  prove every day: Day {
    if every closing in closings { closing.days.has(day) } {
      schedule.is_workable(same_day, List.filled(closings.size, day))
    }
  }

  dates = try schedule.earliest(same_day)
  dates.first()
}

// A household that has already sold has to be able to wait for it, unless it's stranded anyway.
fn shared_day(chain: Chain, closings: [Closing], status: Status) -> Day? {
  day = try first_common_day(closings)
  if status is :scheduled and chain.between_homes_since() is some(sold) {
    if not closings[0].buyer.permits(sold, day) { return none }
  }

  day
}

// A sale that can't close at all comes before one that's only out of step with the others.
fn blocker(chain: Chain, open: [Link], closings: [Closing], today: Day) -> HoldUp {
  for link in open {
    if reason_for(link.progress) is some(reason) { return HoldUp { sale_id: link.id, reason } }
  }

  at = blame.out_of_step(chain, closings, today)
  HoldUp { sale_id: open[at].id, reason: :cannot_follow }
}

// Returns none if there's no wait.
fn slowest(open: [Link], days_added: [Int]) -> HoldUp? {
  most = try days_added.max()
  if most == 0 { return none }
  HoldUp { sale_id: open[try days_added.find(most)].id, reason: :not_free_sooner }
}

// Whether the open sales, and the move in, are shown with these dates.
pub spec fn Outlook.shows(self, chain: Chain, dates: [Day]) -> Bool {
  dates.size == chain.open.size
    and @links.size == chain.closed.size + dates.size
    and every at in 0..dates.size {
      @links[chain.closed.size + at].earliest_on == Date.from_day_number(dates[at])
    }
    and if dates.last() is some(last) { @move_in_on == Date.from_day_number(last) } else { true }
}

pub spec fn Outlook.shows_no_dates(self) -> Bool {
  @move_in_on is none and every link in @links { link.earliest_on is none }
}

// How the chain stands if it has no agreement.
pub fn of(chain: Chain, today: Day) -> Outlook {
  // Every sale is shown, in order.
  claim result.links.size == chain.closed.size + chain.open.size
  claim every at, sale in chain.closed {
    result.links[at].id == sale.id and result.links[at].closed_on == Date.from_day_number(sale.on)
  }

  claim every at, sale in chain.open {
    result.links[chain.closed.size + at].id == sale.id
      and result.links[chain.closed.size + at].closed_on is none
  }

  claim (result.status is :complete) == chain.open.is_empty()
  claim if chain.open.is_empty() and chain.closed.last() is some(moved) {
    result.move_in_on == Date.from_day_number(moved.on)
  }

  claim (result.status is :stranded) == chain.is_stranded(today)
  claim (result.status is :scheduled | :complete) == (chain.plan(today) is not none)
  claim if chain.plan(today) is some(dates) { result.shows(chain, dates) }
  claim if result.status is :blocked { result.shows_no_dates() and result.hold_up is not none }
  claim if chain.quickest_dates(today) is some(dates) {
    result.shows(chain, dates)
  } else {
    result.shows_no_dates()
  }

  // The hold-up is one of this chain's open sales.
  claim if result.hold_up is some(named) {
    any sale in chain.open { sale.id == named.sale_id }
  }

  // The shared date leaves nobody without a home for too long, and is the first that doesn't.
  claim if result.status is not :stranded and result.shared_date is some(date) {
    chain.works_together_on(date.day_number(), today)
  }

  claim every day: Day {
    if chain.works_together_on(day, today) {
      result.shared_date is some(date) and date.day_number() <= day
    }
  }

  closings = chain.closings(today)
  var open = List.filled_by(closings.size, at => Link {
    id: chain.open[at].id,
    progress: progress_of(chain, at, closings[at]),
  })

  var hold_up: HoldUp? = none
  if chain.quickest_dates(today) is some(dates) {
    days_added = blame.shares_of_wait(chain, closings, dates, today)
    for at, edit link in open {
      link.earliest_on = Date.from_day_number(dates[at])
      link.days_added = days_added[at]
    }

    hold_up = slowest(open, days_added)
  } else {
    hold_up = blocker(chain, open, closings, today)
  }

  closed = chain.closed.map(sale => Link {
    id: sale.id,
    progress: :closed,
    closed_on: Date.from_day_number(sale.on),
  })

  status = status_of(chain, today)
  Outlook {
    status,
    move_in_on: if open.last() is some(last) { last.earliest_on } else { closed.last()?.closed_on },
    shared_date: shared_day(chain, closings, status).map(day => Date.from_day_number(day)),
    hold_up,
    links: closed + open,
  }
}

// ## With an agreement

pub fn standing_of(agreement: Agreement, chain: Chain, today: Day) -> Standing {
  claim result.id == agreement.id and result.state == agreement.state(chain, today)
  claim result.sales.size == if result.state is :broken { 0 } else { agreement.sales.size }
  claim every at, shown in result.sales {
    sale = agreement.sales[at]
    shown.id == sale.id and shown.on.day_number() == sale.on and shown.accepted == sale.is_accepted
  }

  state = agreement.state(chain, today)
  if state is :broken { return Standing { id: agreement.id, state, sales: [] } }
  sales = agreement.sales.map(sale => AgreedDay {
    id: sale.id,
    on: Date.from_day_number(sale.on),
    accepted: sale.is_accepted,
  })

  Standing { id: agreement.id, state, sales }
}

// Nobody is holding up dates that everyone chose.
fn Outlook.show_agreed(edit self, chain: Chain, dates: [Day]) {
  last = dates.last() else return
  for at, day in dates {
    edit link = @links[chain.closed.size + at]
    link.earliest_on = Date.from_day_number(day)
    link.days_added = 0
  }

  @move_in_on = Date.from_day_number(last)
  @shared_date = if dates.all(day => day == last) { @move_in_on } else { none }
  @hold_up = none
}

pub fn with_agreement(chain: Chain, latest: Agreement?, today: Day) -> Outlook {
  // No agreement hides that a household is stranded, or changes the chain's status at all.
  claim (result.status is :stranded) == chain.is_stranded(today)
  claim result.status == of(chain, today).status

  claim result.agreement?.state == latest.map(it => it.state(chain, today))
  claim if result.agreement?.state != :agreed {
    result == Outlook { ..of(chain, today), agreement: result.agreement }
  }

  // The dates that are shown as agreed work, and are the ones that everyone accepted.
  claim if result.agreement?.state == :agreed {
    latest is some(agreement)
      and agreement.open_dates(chain) is some(dates)
      and result.shows(chain, dates)
      and chain.works_on(dates, today)
      and agreement.is_accepted_for(chain, dates)
      and result.status is :scheduled | :complete
      and result.hold_up is none
      and every link in result.links[chain.closed.size..] { link.days_added == 0 }
      and every date: Date {
        (result.shared_date == date)
          == (dates.size > 0 and every day in dates { day == date.day_number() })
      }
  }

  var seen = of(chain, today)
  agreement = latest else return seen
  seen.agreement = standing_of(agreement, chain, today)
  if seen.agreement?.state == :agreed {
    seen.show_agreed(chain, agreement.open_dates(chain) else panic("it isn't broken"))
  }

  seen
}
