// Which changes to a chain are allowed, for the sake of a household that has sold its home. A write
// is known only by the chain before and after it. Closings are judged by `Chain.close` instead.
part of chain

// ## The rule

type Change =
  | before_any_closing  // Nobody has sold yet, so nobody can be left without a home.
  | unit_date           // The village says when its unit will be ready, and nothing else changes.
  | bad_news            // A household is no longer ready, and nothing else changes.
  | terms_or_stays
  | withdrawal  // The household that had sold is taken out, and its purchase has no buyer again.
  | reshaping   // Any other change to the sales, or to who is next to buy.

// Whether a change may turn this chain into `after`, which is none if it deletes the chain.
pub fn Chain.may_become(self, after: Chain?, today: Day) -> Bool {
  // A household that has sold, and has a way into its next home, is still there and still has one,
  // unless someone is no longer ready, or all that has changed is that the unit will be later.
  claim if result and @has_household_between_homes() and @can_finish(today) {
    after is some(chain)
      and @has_same_progress(chain)
      and (chain.can_finish(today)
        or @is_bad_news(chain)
        or (chain.open == @open and chain.unit_ready_on > @unit_ready_on))
  }

  // One that has no way in isn't put out of the guest apartment with nowhere to go.
  claim if result and after is some(chain) and chain.closed == @closed {
    chain.can_finish(today) or not @loses_bed_in(chain, today)
  }

  // The rest say exactly what's allowed. Terms, stays and dates may change if nobody has sold, if
  // they leave a plan, if there was none and nobody loses a bed, if they're bad news, or if only
  // the unit's date is new.
  claim if after is some(chain) and @has_same_progress(chain) {
    result
      == (@closed.is_empty()
        or chain.can_finish(today)
        or (not @can_finish(today) and not @loses_bed_in(chain, today))
        or @is_bad_news(chain)
        or chain.open == @open)
  }

  // Anything else may change until someone has sold. After that, a stranded household may leave,
  // without anyone that it was waiting for. No closing is recorded this way, to get around `close`.
  claim if after is some(chain) and not @has_same_progress(chain) {
    result
      == (chain.closed.is_empty()
        and (@closed.is_empty() or (@is_stranded(today) and chain.open.size == @open.size)))
  }

  // A chain may be deleted unless someone is between homes, other than a stranded resident.
  claim if after is none {
    result == (not @has_household_between_homes() or (@open.size == 1 and not @can_finish(today)))
  }

  resident_at = max(@open.size - 1, 0)
  chain = after else return @may_withdraw(resident_at, today)

  // An earlier unit spoils no dates.
  prove every dates: List<Day> {
    if chain.closed == @closed
        and chain.open == @open
        and chain.unit_ready_on <= @unit_ready_on
        and @works_on(dates, today) {
      chain.works_on(dates, today)
    }
  }

  match @change_to(chain) {
    :before_any_closing => true

    // These two are facts, so they're recorded even if they strand someone. To refuse them would
    // only leave the chain showing dates that can't be kept.
    :unit_date | :bad_news => true
    :terms_or_stays =>
      not chain.is_stranded(today) or (@is_stranded(today) and not @loses_bed_in(chain, today))
    :withdrawal => @is_stranded(today)
    :reshaping => false
  }
}

// ## Telling the changes apart

fn Chain.change_to(self, after: Chain) -> Change {
  if @closed.is_empty() and after.closed.is_empty() { return :before_any_closing }
  if after.open.size != @open.size { return :reshaping }

  // Withdrawing a buyer deletes the sales that led up to its purchase, even those that have closed.
  if after.closed.is_empty() { return :withdrawal }

  has_same_next_buyer = after.open.first()?.buyer?.id == @open.first()?.buyer?.id
  if after.closed != @closed or not has_same_next_buyer { return :reshaping }
  if after.open == @open { return :unit_date }
  if @only_loses_readiness_in(after) { :bad_news } else { :terms_or_stays }
}

// Whether the same sales have closed, as many are open, and the same household is next to buy.
spec fn Chain.has_same_progress(self, after: Chain) -> Bool {
  after.closed == @closed
    and after.open.size == @open.size
    and after.open.first()?.buyer?.id == @open.first()?.buyer?.id
}

// Whether all that's different in `after` is that some households are no longer ready.
pub spec fn Chain.is_bad_news(self, after: Chain) -> Bool {
  after.id == @id
    and after.unit_ready_on == @unit_ready_on
    and after.closed == @closed
    and after.open.size == @open.size
    and every at, sale in @open {
      after.open[at] == sale
        or (after.open[at].id == sale.id
          and sale.buyer is some(buyer)
          and after.open[at].buyer == Household { ..buyer, is_ready: false })
    }
}

pub fn Chain.only_loses_readiness_in(self, after: Chain) -> Bool {
  claim result == @is_bad_news(after)

  var expected = copy self
  for at, edit sale in expected.open {
    is_unready = after.open.get(at)?.buyer?.is_ready == false
    if is_unready and edit sale.buyer is some(buyer) { buyer.is_ready = false }
  }

  expected == after
}

// Whether a change to its stay leaves the household that's between homes without a bed any sooner.
// It's judged by its terms in `after`, since those are up to it.
fn Chain.loses_bed_in(self, after: Chain, today: Day) -> Bool {
  claim result
    == (@closed.last() is some(sold)
      and @open.first()?.buyer is some(was)
      and after.open.first()?.buyer is some(now)
      and any until: Day {
        Allowance { ..now.allowance, stay: was.allowance.stay }.has_bed_until(sold.on, today, until)
          and not now.allowance.has_bed_until(sold.on, today, until)
      })

  sold = @between_homes_since() else return false
  was = @open[0].buyer else return false
  now = after.open.first()?.buyer else return false
  undisturbed = Allowance { ..now.allowance, stay: was.allowance.stay }
  now.allowance.first_night_out(sold, today) < undisturbed.first_night_out(sold, today)
}
