// Checks each write to a chain, by handing out the permit that it needs.
import error
import server/db { Tx }
import ./access
import ./calendar
import ./loading
import ./refusals

// Lets its holder write to one chain's rows, which access.stet only gives out in return for one. It
// can't be copied, so one that's lent to a closure can't be kept.
pub unique type Permit { pub readonly chain_id: Int }

// Nothing checks what's written with this. main.stet lists the functions that may call it.
pub fn unchecked_permit(chain_id: Int) -> Permit { Permit { chain_id } }

// Makes some writes to one chain, and then compares it with how it was:
// 1. It fails with `would_strand` if they take away the way home, or the bed, of a household that
//    has sold. Two facts are let through anyway: that a household is no longer ready, and the
//    unit's date. `Chain.may_become` has that rule.
// 2. It fails with `dates_agreed` if they spoil dates that are held. Of those two facts, only the
//    first is let through here, so staff have to call the agreement off to record a late unit.
// 3. It breaks the chain's agreement if that doesn't outlast them.
pub fn change<R: Owned>(
  edit tx: Tx,
  chain_id: Int,
  write: fn(edit Tx, Permit) -> R fails error.Error,
) -> R {
  today = calendar.today()
  before = loading.load(edit tx, chain_id)
  latest = loading.agreement_of(edit tx, chain_id)
  permit = Permit { chain_id }
  written = write(edit tx, permit)
  after = loading.find(edit tx, chain_id)
  if not before.may_become(after, today) { fail refusals.would_strand() }
  if latest is some(agreement) and after is some(chain) {
    if agreement.refuses_change(before, chain, today) { fail refusals.dates_agreed() }
    if not agreement.outlasts(before, chain, today) {
      access.break_agreement(edit tx, permit, agreement.id)
    }
  }

  written
}
