// Sends two writes at once or in turn, so that a test can compare what comes of them.
import tasks
import server/scenarios { Reply, kill, start }
import ./dates { june }
import ./people { Party, Trio, add_trio, gap }
import ./server { with_server }
import ./staff

// Bo has the apartment from the 2nd to the 5th. At `unsold`, Cy has a home that nobody is buying.
// At `proposed`, only Cy has yet to accept, and at `under_way` his purchase has closed as agreed.
pub type Stage = unsold | scheduled | proposed | under_way

pub type Write =
  | lend_bo
  | lend_ann
  | lend_eve
  | release_bo
  | release_unused
  | add_sale
  | remove_sale
  | add_buyer
  | withdraw
  | remove_chain
  | delay_unit
  | change_dates
  | bad_news
  | add_account
  | propose
  | call_off
  | accept
  | close
  | reopen

// Each of these succeeds if it's sent alone.
pub fn writes_at(stage: Stage) -> List<Write> {
  match stage {
    :unsold => [:add_buyer, :remove_sale, :withdraw, :remove_chain, :release_unused, :lend_bo]
    :scheduled => [
      :lend_bo,
      :lend_ann,
      :lend_eve,
      :release_bo,
      :add_sale,
      :withdraw,
      :remove_chain,
      :add_account,
      :propose,
      :close,
    ]
    :proposed => [
      :accept,
      :propose,
      :call_off,
      :release_bo,
      :add_sale,
      :withdraw,
      :delay_unit,
      :change_dates,
      :close,
    ]
    :under_way => [:reopen, :lend_bo, :bad_news, :call_off]
  }
}

// Eve is in another chain.
data Cast { trio: Trio, eve: Party, unsold_id: Int? }

fn set_up(stage: Stage) -> Cast {
  (trio, added) = (add_trio(gap), staff.add_chain("Eve"))
  eve = people.party("Eve", added, added.int_at("move_in_id"))
  for party in [eve, trio.ann] { party.set_ready_on([june(5)], max_nights: 2) }
  trio.bo.set_ready_on([june(1), june(5)], max_nights: 7, own_nights: 1)
  expect staff.lend(trio.bo.id, june(2), june(5)).status() == 204
  var unsold_id: Int? = none
  match stage {
    :unsold => unsold_id = staff.add_sale(trio.cy.id).int_at("sale_id")
    :scheduled => {}
    :proposed => {
      id = staff.propose(trio.id, june(1)).int_at("id")
      for party in [trio.ann, trio.bo] { expect party.accept(id).status() == 204 }
    }
    :under_way => {
      _ = trio.agree(june(1))
      expect staff.close(trio.cy.purchase_id, june(1)).status() == 204
    }
  }

  Cast { trio, eve, unsold_id }
}

fn Cast.send(self, write: Write) -> Reply {
  trio = @trio
  match write {
    :lend_bo => staff.lend(trio.bo.id, june(2), june(7))
    :lend_ann => staff.lend(trio.ann.id, june(7), june(9))
    :lend_eve => staff.lend(@eve.id, june(6), june(8))
    :release_bo => staff.release(trio.bo.id)
    :release_unused => staff.release_unused()
    :add_sale => staff.add_sale(trio.cy.id)
    :remove_sale => staff.remove_sale(@unsold_id else panic("it's unsold"))
    :add_buyer => staff.add_buyer(@unsold_id else panic("it's unsold"), "Di", 1, has_home: true)
    :withdraw => staff.withdraw_buyer(trio.cy.purchase_id)
    :remove_chain => staff.remove_chain(trio.id)
    :delay_unit => staff.set_unit_date(trio.id, june(9))
    :change_dates => trio.ann.set_terms(`{"available_dates":[]}`)
    :bad_news => trio.ann.set_terms(`{"is_ready":false}`)
    :add_account => staff.add_speaker(trio.cy.id, @eve.member.id)
    :propose => staff.propose(trio.id, june(1))
    :call_off => staff.call_off(trio.id)
    :accept => trio.cy.accept(1)
    :close => staff.close(trio.cy.purchase_id, june(1))
    :reopen => staff.reopen(trio.cy.purchase_id)
  }
}

// A connection that has prepared its statements is so much quicker that its write would be over
// before the other began. So each gets one that's open, and new.
fn Cast.race(self, writes: [Write]) -> List<Reply> {
  kill()
  start([])
  _ = tasks.map_index(writes.size, _ => @trio.shown())
  tasks.map_index(writes.size, i => @send(writes[i]))
}

pub type Order = at_once | in_turn | in_reverse

// This leaves out new rows' ids, since a write that's run again uses some up.
pub data Outcome { replies: List<(Int, Text)>, stays: Text, chain: List<Text> }

fn play(stage: Stage, first: Write, second: Write, order: Order) -> Outcome {
  (cast, writes) = (set_up(stage), [first, second])
  replies: List<Reply> = match order {
    :at_once => cast.race(writes)
    :in_turn => writes.map(write => cast.send(write))
    :in_reverse => writes.reversed().map(write => cast.send(write)).reversed()
  }

  if order is :in_turn { expect replies[0].status() < 300 }
  shown = cast.trio.shown()
  var chain = List<Text>()
  if shown.status() == 200 {
    chain = ["status", "move_in_on", "sales.size", "households.size"].map(it => shown.json_at(it))
    if shown.json_at("agreement") != "null" { chain.push(shown.text_at("agreement.state")) }
  }

  Outcome {
    replies: replies.map(it => (it.status(), if it.status() < 300 { "" } else { it.body })),
    stays: staff.list_stays().body,
    chain,
  }
}

// Each call runs a scene of its own.
pub fn outcome_of(stage: Stage, first: Write, second: Write, order: Order) -> Outcome {
  var outcome: Outcome? = none
  with_server(() => outcome = play(stage, first, second, order))
  outcome else panic("the scene has run")
}
