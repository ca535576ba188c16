// The stored data, and the rules that every change to it has to pass.
part proofs/state

import server/saved_state { Tx }
import server/store
import ./chains
import ./ledger { Ledger }
import ./names { Domain }
import ./register { Register }

// Operations staff have this role or a higher one. Publishers and sellers have role 0.
pub const staff_role = 1

// The member who speaks for a domain, as a publisher, as an advertising system or as both.
pub data Manager { member: Text }

pub data ManagerIndexes { member: store.Index<Text> }

pub ManagerIndexes is store.Indexes<Domain, Manager> {
  fn add_keys(edit self, _domain: Domain, manager: Manager) { @member.add(manager.member) }
}

pub type State {
  pub managers: store.Table<Domain, Manager, store.InMemory, ManagerIndexes> = store.Table(),
  pub register: Register = Register(),
  pub ledger: Ledger = Ledger(),
}

pub State is store.Tables

pub const database = saved_state.Database<State>.new()

pub fn State.is_manager(self, member: Str, domain: Domain) -> Bool {
  @managers.get(domain) is some(manager) and manager.member == member
}

// The library calls this as the member who was removed. What they published stays, since it's the
// domain's and not theirs.
pub fn State.remove_member(edit self, edit tx: Tx, _member_id: Str) {
  for domain in @managers.all_with_key(it => it.member, tx.user_id).keys() {
    @managers.remove(domain)
  }
}

// What's true of all of the data, and not just of the rows that a change touches.
pub spec fn State.is_valid(self) -> Bool {
  @register.is_valid()
    and @ledger.is_judged_by(@register)
    and @ledger.is_tallied()
    and @ledger.is_filed_by_publisher()
}

pub State is saved_state.Stored {
  keeps_members = true

  fn rules(before: State, after: State, edit tx: Tx) {
    // A new table won't compile until it's listed here.
    State { managers, register, ledger } = after

    staff_appoint = managers.all_changes(before.managers, (domain, _, new) => {
      tx.role >= staff_role or (new is none and before.is_manager(tx.user_id, domain))
    })

    tx.guard_rule("only staff appoint or dismiss another manager", staff_appoint)

    was = before.register
    tx.guard_rule("the past is never rewritten", register.follows(was))

    own_list = register.authorizations.rows.all_changes(
      was.authorizations.rows,
      ((publisher, _), _, _) => before.is_manager(tx.user_id, publisher),
    )
    own_affiliations = register.affiliations.rows.all_changes(
      was.affiliations.rows,
      (publisher, _, _) => before.is_manager(tx.user_id, publisher),
    )
    own_declarations = register.declarations.rows.all_changes(
      was.declarations.rows,
      ((system, _), _, _) => before.is_manager(tx.user_id, system),
    )
    own_date = register.own_dates.all_changes(was.own_dates, (domain, _, _) => {
      register.dates(domain).revised == was.dates(domain).revised
        or before.is_manager(tx.user_id, domain)
    })

    tx.guard_rule(
      "only a domain's manager publishes for it",
      own_list and own_affiliations and own_declarations and own_date,
    )

    sales_are_final = ledger.only_adds(
      before.ledger,
      sale => tx.role >= staff_role and chains.is_settled(register, sale.offer, sale.sold_at),
    )
    tx.guard_rule("only staff record a sale, which is then final", sales_are_final)

    adds_up = ledger.volume_follows(before.ledger)
    tx.guard_rule("volume grows by just the sales that passed", adds_up)

    if not tx.skips_proof {
      proved require if before.is_valid() { after.is_valid() }
    }
  }
}
