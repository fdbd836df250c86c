// The stored data, and the rules that every change to it has to keep.
import error
import server/private_rows { Private }
import server/saved_state { Tx }
import server/store { InMemory, OnDisk, Table }
import ./access
import ./detect
import ./packed_secrets { PackedSecrets }
import ./stand_ins { Entry, StandIn }

pub const max_file_size = 8 << 20
pub const max_ticket_size = 32 << 20
pub const max_size_per_employee = 1 << 30
pub const max_files_per_ticket = 100
pub const max_tickets_per_employee = 10_000
pub const max_terms = 10_000
pub const max_harmless = max_terms
pub const max_releases_per_ticket = 1_000

// The owner of the `Private` rows that only an officer may see. No member has this id.
pub const confidential = "confidential"

pub data Ticket { owner: Text, opened_at: Moment }

pub data TicketIndexes { owner: store.Index<Text> }

pub TicketIndexes is store.Indexes<Text, Ticket> {
  fn add_keys(edit self, _id: Text, ticket: Ticket) { @owner.add(ticket.owner) }
}

// An attachment's `scanned_by` is one of these two if no `detect.version` applies. Earlier releases
// wrote the first in both cases.
pub const scanners_unknown = 0
pub const secrets_not_saved = -1

// A name can hold an address too, so it's private to the employee who chose it.
pub data Attachment {
  name: Private<Text>,
  size: Size,
  is_text: Bool,
  attached_at: Moment,
  // The `detect.version` that found the secrets which were saved with it.
  scanned_by: Int = scanners_unknown,
}

pub Attachment is store.Row { removed = ["escapes_were_read", "lines_were_read"] }

// Whether the secrets that were saved with this file are the ones that would be found today.
pub fn Attachment.has_current_secrets(self) -> Bool { @scanned_by == detect.version }

// Whether this file's secrets can still be followed without its original, given a last scan or
// none.
fn Attachment.is_covered_by(self, last_scan: Private<PackedSecrets>?) -> Bool {
  if @has_current_secrets() { last_scan is none } else { last_scan?.owner == confidential }
}

// A ticket's id and an attachment's.
pub type FileKey = (Text, Text)

pub data AttachmentSizes { ticket: store.Index<Text>, owner: store.Index<Text> }

pub AttachmentSizes is store.Indexes<FileKey, Attachment> {
  fn add_keys(edit self, key: FileKey, file: Attachment) {
    @ticket.add_amount(key.0, file.size)
    @owner.add_amount(file.name.owner, file.size)
  }
}

// What's left of a removed file, which counts toward the limits until its ticket is deleted.
pub data RemovedFile {
  owner: Text,
  size: Size,
  // If its saved secrets couldn't be relied on, those that were found as it was removed.
  last_scan: Private<PackedSecrets>?,
}

pub data RemovedSizes { ticket: store.Index<Text>, owner: store.Index<Text> }

pub RemovedSizes is store.Indexes<FileKey, RemovedFile> {
  fn add_keys(edit self, key: FileKey, file: RemovedFile) {
    @ticket.add_amount(key.0, file.size)
    @owner.add_amount(file.owner, file.size)
  }
}

pub type Term = Text where 2 <= it.size <= 500

// `by` is the officer's name, which is kept since their account may be removed. `order` sorts the
// oldest first, even if the clock was set back.
pub data Release { stand_in: StandIn, by: Text, at: Moment, order: Text }

pub type State {
  pub tickets: Table<Text, Ticket, InMemory, TicketIndexes> = Table(),
  pub attachments: Table<FileKey, Attachment, OnDisk, AttachmentSizes> = Table(),
  // These are rows and not files, so that a read sees one together with what it's scrubbed by.
  pub originals: Table<FileKey, Private<List<u8>>, OnDisk> = Table(),
  // The secrets that were found in each file, to be hidden in the ticket's other files too.
  pub secrets: Table<FileKey, Private<List<List<u8>>>, OnDisk> = Table(),
  // Each ticket's stand-ins, in batches that are numbered from 0.
  pub stand_ins: Table<(Text, Int), Private<List<Entry>>, OnDisk> = Table(),
  pub terms: Table<Text, Private<Term>> = Table(),
  // The values that an officer lets show, by their ticket and their stand-in's number.
  pub releases: Table<(Text, Int), Release, OnDisk> = Table(),
  // The addresses that show in every ticket.
  pub harmless: Table<Text, Private<Text>> = Table(),
  pub removed_files: Table<FileKey, RemovedFile, OnDisk, RemovedSizes> = Table(),
}

pub State is store.Tables

pub const database = saved_state.Database<State>.new()

pub fn State.remove_ticket(edit self, id: Str) {
  @tickets.remove(id)
  _ = @attachments.remove_range(:under(id))
  _ = @originals.remove_range(:under(id))
  _ = @secrets.remove_range(:under(id))
  _ = @stand_ins.remove_range(:under(id))
  _ = @releases.remove_range(:under(id))
  _ = @removed_files.remove_range(:under(id))
}

// The file's secrets and stand-ins stay, since the ticket's other files may have the same values.
pub fn State.remove_file(edit self, key: FileKey, take last_scan: Private<PackedSecrets>?) {
  claim succeeds == ((old self).attachments.row(key) is not none)
  claim if succeeds {
    @attachments.row(key) is none and @originals.row(key) is none
  }

  claim @attachments.differs_only_at(old @attachments, key)
  claim @originals.differs_only_at(old @originals, key)

  file = error.found(@attachments.get(key))
  if not file.is_covered_by(last_scan) { panic("a file that needs a last scan gets one") }
  @attachments.remove(key)
  @originals.remove(key)
  @removed_files.insert(key, RemovedFile { owner: file.name.owner, size: file.size, last_scan })
}

// The bytes of all the files that were ever attached to a ticket.
pub fn State.ticket_size(self, id: Str) -> Size {
  @attachments.sum_by(it => it.ticket, id) + @removed_files.sum_by(it => it.ticket, id)
}

pub State is saved_state.Stored {
  keeps_members = true

  fn rules(before: State, after: State, edit tx: Tx) {
    // A new table won't compile until it's listed here.
    State {
      tickets,
      attachments,
      originals,
      secrets,
      stand_ins,
      terms,
      releases,
      harmless,
      removed_files,
    } = after

    by_owner = tickets.all_changes(before.tickets, (_, earlier, now) => match earlier {
      none => now?.owner == tx.user_id
      some(ticket) => now is none and (ticket.owner == tx.user_id or access.is_officer(tx))
    })

    kept_by_owner =
      tx.keeps_rule("a ticket stays its opener's, until they or an officer delete it", by_owner)
    proved require kept_by_owner

    nothing_left = tickets.all_changes(before.tickets, (id, _, now) => {
      counts = [
        attachments.count_under(id),
        originals.count_under(id),
        secrets.count_under(id),
        stand_ins.count_under(id),
        releases.count_under(id),
        removed_files.count_under(id),
      ]
      now is not none or counts.sum() == 0
    })

    kept_nothing_left = tx.keeps_rule("nothing is kept of a deleted ticket", nothing_left)
    proved require kept_nothing_left

    attached_whole = attachments.all_changes(before.attachments, (key, earlier, now) => {
      file = now else return not tickets.has(key.0) or is_being_removed(before, after, key)
      is_owners = tickets.get(key.0)?.owner == tx.user_id and file.name.owner == tx.user_id
      is_new = earlier is none and not removed_files.has(key)
      is_new and is_owners and originals.has(key) and secrets.has(key)
    })

    kept_attached_whole = tx.keeps_rule(
      "only a ticket's owner attaches a file, and it then stays until it's removed",
      attached_whole,
    )
    proved require kept_attached_whole

    removed_whole = removed_files.all_changes(before.removed_files, (key, earlier, now) => {
      ticket = tickets.get(key.0) else return now is none
      (some(left), some(file)) = (now, before.attachments.get(key)) else return false
      may_remove = ticket.owner == tx.user_id or access.is_officer(tx)
      still_counts = left.owner == file.name.owner and left.size == file.size
      is_gone = not attachments.has(key) and not originals.has(key)
      earlier is none
        and may_remove
        and still_counts
        and is_gone
        and file.is_covered_by(left.last_scan)
    })

    kept_removed_whole = tx.keeps_rule(
      "only a ticket's owner or an officer removes a file, which is deleted but still counts",
      removed_whole,
    )
    proved require kept_removed_whole

    originals_fixed = originals.all_changes(before.originals, (key, earlier, now) => {
      after.is_kept(key.0, earlier, now) or (now is none and is_being_removed(before, after, key))
    })

    kept_originals_fixed =
      tx.keeps_rule("an original is confidential, and stays as it is", originals_fixed)
    proved require kept_originals_fixed

    secrets_fixed =
      secrets.all_changes(before.secrets, (key, earlier, now) => after.is_kept(key.0, earlier, now))
    kept_secrets_fixed =
      tx.keeps_rule("a file's secrets are confidential, and stay as they are", secrets_fixed)
    proved require kept_secrets_fixed

    only_added = stand_ins.all_changes(before.stand_ins, ((ticket, number), earlier, now) => {
      is_next = number == before.stand_ins.count_under(ticket)
      after.is_kept(ticket, earlier, now) and (now is none or is_next)
    })

    kept_only_added =
      tx.keeps_rule("stand-ins are confidential, and only added at the end", only_added)
    proved require kept_only_added

    by_officer = terms.all_changes(before.terms, (_, _, _) => access.is_officer(tx))
      and terms.all_new_values(before.terms, term => term.owner, owner => owner == confidential)
    kept_by_officer =
      tx.keeps_rule("terms are confidential, and only an officer changes them", by_officer)
    proved require kept_by_officer

    released_by_officer = releases.all_changes(before.releases, ((ticket, _), earlier, now) => {
      if not tickets.has(ticket) { return now is none }
      access.is_officer(tx) and (earlier is none or now is none)
    })

    kept_released_by_officer =
      tx.keeps_rule("only an officer makes or withdraws a release", released_by_officer)
    proved require kept_released_by_officer

    listed_by_officer = harmless.all_changes(before.harmless, (_, _, _) => access.is_officer(tx))
      and harmless.all_new_values(before.harmless, row => row.owner, owner => owner == confidential)
    kept_listed_by_officer = tx.keeps_rule(
      "harmless addresses are confidential, and only an officer changes them",
      listed_by_officer,
    )
    proved require kept_listed_by_officer

    guard_quotas(before, after, edit tx)
  }
}

// Returns whether a change to one of a ticket's rows either adds it as confidential, or removes it
// along with the ticket.
fn State.is_kept<T>(self, ticket: Str, earlier: Private<T>?, now: Private<T>?) -> Bool {
  if @tickets.has(ticket) { earlier is none and now?.owner == confidential } else { now is none }
}

fn is_being_removed(before: State, after: State, key: FileKey) -> Bool {
  after.removed_files.has(key) and not before.removed_files.has(key)
}

// A request may break these, and then gets 409 and the message.
fn guard_quotas(before: State, after: State, edit tx: Tx) {
  State { tickets, attachments, terms, releases, harmless, removed_files, .. } = after
  tx.guard_rule(
    "terms are limited",
    terms.size() <= max_terms,
    message: "There are too many terms.",
  )

  tx.guard_rule(
    "harmless addresses are limited",
    harmless.size() <= max_harmless,
    message: "There are too many harmless addresses.",
  )

  few_tickets = tickets.count_by(it => it.owner, tx.user_id) <= max_tickets_per_employee
  tx.guard_rule(
    "an employee's tickets are limited",
    few_tickets,
    message: "You have too many tickets.",
  )

  ticket_has_room = attachments.all_changes(before.attachments, ((ticket, _), _, _) => {
    attachments.count_under(ticket) + removed_files.count_under(ticket) <= max_files_per_ticket
      and after.ticket_size(ticket) <= max_ticket_size
  })

  tx.guard_rule("a ticket's files are limited", ticket_has_room, message: "The ticket is full.")

  few_releases = releases.all_changes(before.releases, ((ticket, _), _, _) => {
    releases.count_under(ticket) <= max_releases_per_ticket
  })

  tx.guard_rule(
    "a ticket's releases are limited",
    few_releases,
    message: "The ticket has too many releases.",
  )

  stored = attachments.sum_by(it => it.owner, tx.user_id)
  within_quota = stored + removed_files.sum_by(it => it.owner, tx.user_id) <= max_size_per_employee
  tx.guard_rule(
    "an employee's files are limited",
    within_quota,
    message: "Your files take too much room.",
  )
}
