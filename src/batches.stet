// Saves a ticket's stand-ins, and loads them again. Each request that makes some saves one batch.
import error
import server/private_rows { Private }
import ./stand_ins { Entry, StandIns }
import ./state { confidential, State }

// The entries in a ticket's first `count` batches, in order.
pub spec fn saved_entries(state: State, ticket: Str, count: Int) -> [Entry] {
  if count <= 0 { return [] }
  saved_entries(state, ticket, count - 1) + entries_in(state.stand_ins.row((ticket, count - 1)))
}

// The entry that has this number in a ticket.
pub spec fn saved_entry(state: State, ticket: Str, number: Int) -> Entry? {
  saved_entries(state, ticket, state.stand_ins.count_in(:under(ticket))).get(number - 1)
}

pub proof fn later_batches_only_add(state: State, ticket: Str, fewer: Int, more: Int) {
  require fewer <= more
  claim saved_entries(state, ticket, fewer).is_prefix_of(saved_entries(state, ticket, more))
  decreases more - fewer

  if fewer < more { later_batches_only_add(state, ticket, fewer, more - 1) }
}

spec fn entries_in(row: Private<List<Entry>>?) -> [Entry] {
  batch = row else return []
  batch.read(private_rows.read_as(confidential)) else []
}

pub data Loaded { stand_ins: StandIns, batch_count: Size }

pub fn load(state: State, ticket: Str) -> Loaded {
  claim result.batch_count == state.stand_ins.count_in(:under(ticket))
  claim result.stand_ins.entries == saved_entries(state, ticket, result.batch_count)

  batch_count = state.stand_ins.count_under(ticket)
  var loaded = StandIns()
  for number in 0..batch_count {
    invariant loaded.entries == saved_entries(state, ticket, number)

    row = state.stand_ins.get((ticket, number)) else panic("batches are numbered from 0")
    batch = row.read(private_rows.read_as(confidential)) else panic("stand-ins are confidential")
    loaded.restore(batch)
  }

  Loaded { stand_ins: loaded, batch_count }
}

// Saves a batch that was made after loading `count` of them. Returns false if another request has
// saved one meanwhile. That one has taken the same numbers, so this batch can't be used.
pub fn try_save(edit state: State, ticket: Str, count: Size, batch: [Entry]) -> Bool {
  claim fails == (old state.tickets.row(ticket) is none)
  claim if succeeds {
    result == ((old state).stand_ins.count_in(:under(ticket)) == count)
  }

  claim if succeeds and result {
    state.stand_ins.count_in(:under(ticket)) == count + 1
      and saved_entries(state, ticket, count + 1) == saved_entries(old state, ticket, count) + batch
  }

  if not state.tickets.has(ticket) { fail error.not_found() }
  if state.stand_ins.count_under(ticket) != count { return false }
  state.stand_ins.insert((ticket, count), Private(confidential, copy batch))
  true
}
