// Sends two writes at once or in turn, so that a test can compare what comes of them.
import tasks
import server/scenarios { Reply, kill, start }
import ./scenes { Party, Trio, add_buyer, add_chain, add_trio_with_gap, june, staff }

// Bo has the apartment from the 2nd to the 5th. At `unsold`, Cy has a home that nobody is buying.
// At `proposed`, only Cy has yet to accept, and at `under_way` his purchase has closed as agreed.
pub type Stage = unsold | scheduled | proposed | under_way

pub type Write =
  | lend_bo
  | lend_ann
  | lend_eve
  | release_bo
  | release_unused
  | add_sale
  | remove_sale
  | add_buyer
  | withdraw
  | remove_chain
  | delay_unit
  | change_dates
  | bad_news
  | add_account
  | propose
  | call_off
  | accept
  | close
  | reopen

// Each of these succeeds if it's sent alone.
pub fn writes_at(stage: Stage) -> List<Write> {
  match stage {
    :unsold => [:add_buyer, :remove_sale, :withdraw, :remove_chain, :release_unused, :lend_bo]
    :scheduled => [
      :lend_bo,
      :lend_ann,
      :lend_eve,
      :release_bo,
      :add_sale,
      :withdraw,
      :remove_chain,
      :add_account,
      :propose,
      :close,
    ]
    :proposed => [
      :accept,
      :propose,
      :call_off,
      :release_bo,
      :add_sale,
      :withdraw,
      :delay_unit,
      :change_dates,
      :close,
    ]
    :under_way => [:reopen, :lend_bo, :bad_news, :call_off]
  }
}

// Eve is in another chain.
data Cast { trio: Trio, eve: Party, unsold_id: Int? }

fn add_sale(trio: Trio) -> Reply {
  staff().post("/households/{trio.cy.id}/sale", `{"home_to_sell":"Cy's flat"}`)
}

fn set_up(stage: Stage) -> Cast {
  (trio, added) = (add_trio_with_gap(), add_chain("Eve"))
  eve = scenes.party("Eve", added, added.int_at("move_in_id"))
  for party in [eve, trio.ann] { party.is_free_on([june(5)], max_nights: 2) }
  trio.bo.is_free_on([june(1), june(5)], max_nights: 7, own_nights: 1)
  expect trio.bo.is_lent(june(2), june(5)).status() == 204
  var unsold_id: Int? = none
  match stage {
    :unsold => unsold_id = add_sale(trio).int_at("sale_id")
    :scheduled => {}
    :proposed => {
      id = trio.propose(june(1)).int_at("id")
      for party in [trio.ann, trio.bo] { expect party.accepts(id).status() == 204 }
    }
    :under_way => {
      _ = trio.agree(june(1))
      expect trio.cy.closes_on(june(1)).status() == 204
    }
  }

  Cast { trio, eve, unsold_id }
}

fn Cast.send(self, write: Write) -> Reply {
  (trio, purchase) = (@trio, "/sales/{@trio.cy.purchase_id}")
  match write {
    :lend_bo => trio.bo.is_lent(june(2), june(7))
    :lend_ann => trio.ann.is_lent(june(7), june(9))
    :lend_eve => @eve.is_lent(june(6), june(8))
    :release_bo => trio.bo.is_released()
    :release_unused => scenes.release_unused()
    :add_sale => add_sale(trio)
    :remove_sale => staff().delete("/sales/{@unsold_id else panic("it's unsold")}")
    :add_buyer => add_buyer(@unsold_id else panic("it's unsold"), "Di", 1, has_home: true)
    :withdraw => staff().delete("{purchase}/buyer")
    :remove_chain => staff().delete("/chains/{trio.id}")
    :delay_unit => trio.unit_is_ready_on(june(9))
    :change_dates => trio.ann.says(`{"available_dates":[]}`)
    :bad_news => trio.ann.says(`{"is_ready":false}`)
    :add_account => staff().put("/households/{trio.cy.id}/accounts/{@eve.member.id}", "")
    :propose => trio.propose(june(1))
    :call_off => trio.call_off()
    :accept => trio.cy.accepts(1)
    :close => trio.cy.closes_on(june(1))
    :reopen => staff().delete("{purchase}/closing")
  }
}

// A connection that has prepared its statements is so much quicker that its write would be over
// before the other began. So each gets one that's open, and new.
fn Cast.race(self, writes: [Write]) -> List<Reply> {
  kill()
  start([])
  _ = tasks.map_index(writes.size, _ => @trio.shown())
  tasks.map_index(writes.size, i => @send(writes[i]))
}

pub type Order = at_once | in_turn | in_reverse

// This leaves out new rows' ids, since a write that's run again uses some up.
pub data Outcome { replies: List<(Int, Text)>, stays: Text, chain: List<Text> }

pub fn play(stage: Stage, first: Write, second: Write, order: Order) -> Outcome {
  (cast, writes) = (set_up(stage), [first, second])
  replies: List<Reply> = match order {
    :at_once => cast.race(writes)
    :in_turn => writes.map(write => cast.send(write))
    :in_reverse => writes.reversed().map(write => cast.send(write)).reversed()
  }

  if order is :in_turn { expect replies[0].status() < 300 }
  shown = cast.trio.shown()
  var chain = List<Text>()
  if shown.status() == 200 {
    chain = ["status", "move_in_on", "sales.size", "households.size"].map(it => shown.json_at(it))
    if shown.json_at("agreement") != "null" { chain.push(shown.text_at("agreement.state")) }
  }

  Outcome {
    replies: replies.map(it => (it.status(), if it.status() < 300 { "" } else { it.body })),
    stays: staff().get("/guest-apartment/stays").body,
    chain,
  }
}
