// The stored data, and the rules that every change to it has to keep.
import server/saved_state { Tx }
import server/store

pub const max_tickets_per_employee = 10_000

pub data Ticket { owner: Text, opened_at: Moment }

pub data TicketIndexes { owner: store.Index<Text> }

pub TicketIndexes is store.Indexes<Text, Ticket> {
  fn add_keys(edit self, _id: Text, ticket: Ticket) { @owner.add(ticket.owner) }
}

pub type State {
  pub tickets: store.Table<Text, Ticket, store.InMemory, TicketIndexes> = store.Table(),
}

pub State is store.Tables

pub const database = saved_state.Database<State>.new()

pub State is saved_state.Stored {
  keeps_members = true

  fn rules(before: State, after: State, edit tx: Tx) {
    // A new table won't compile until it's listed here.
    State { tickets } = after

    true_owner = tickets.all_new_values(before.tickets, row => row.owner, id => id == tx.user_id)
    tx.guard_rule("a ticket belongs to whoever opened it", true_owner)

    few_tickets = tickets.count_by(it => it.owner, tx.user_id) <= max_tickets_per_employee
    tx.guard_rule(
      "an employee's tickets are limited",
      few_tickets,
      message: "You have too many tickets.",
    )
  }
}
