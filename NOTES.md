# Notes

## Rules that must always hold
1. Only a privacy officer gets an original, and an employee never sees another's ticket.
2. No byte of a detected value is in an agent's copy, even where detections overlap, but for the two exceptions in rule 13.
3. Every byte outside the detected values is in the copy, unchanged and in order.
4. Within a ticket, equal values have the same stand-in and different values have different ones, and a value's stand-in never changes.
5. A file that can't be read as text never reaches an agent.
6. Once a term is listed, every later copy hides it, as the file is written and as it reads, however old the file is. No release and no harmless address ever shows it.
7. A file that was accepted is kept, byte for byte, until it's removed or its ticket is deleted.
8. A value inside a JSON string is hidden whole, or under rule 13 shown whole, whatever escapes are in it or beside it.
9. The same bytes get the same stand-in in a JSON log and in a plain file of the same ticket.
10. No escape is cut in two, and one that's outside a value is left unchanged.
11. A followed secret is hidden throughout its ticket, however old the file that sets it and even once that's removed, but for the exceptions in rule 13.
12. Adding color codes to a log never shows a value that the same log hides without any, but for the exceptions in rule 13.
13. A stand-in is only ever replaced by exactly its own value. That value is either released in that ticket, or a harmless address that no secret overlaps there.
14. Only an officer can look up a value or make one show, and taking that back counts from the very next copy.
15. A release or a harmless address that was acknowledged is kept until an officer takes it back, or the release's ticket is deleted.
16. Only a ticket's owner or an officer can remove a file, and no other file's original changes.
17. Once a removal is acknowledged, nobody can list or download that file, even after a crash.

Rules 2, 4, 8, 9 and 11 are about the values that are found. README.md's "The scanners' limits" says what isn't.

## Other rules
- Employees don't get their files back.
- Detections that overlap become one value, with a stand-in of its own. So a term or a secret that's added later can take in a value that an earlier copy showed separately.
- Text means UTF-8, so UTF-16 and Latin-1 files are withheld. A withheld file is still listed, with its name scrubbed.
- Stand-ins are numbered in the order that they're first needed, and each keeps its first label. Text in a file that merely looks like a stand-in is left as it is.
- No list shows a file's size, since it would give away the length of a hidden value.
- Agents and officers can't open tickets or attach files, and an account's role never changes. Someone who needs two roles has two accounts.
- Terms apply to every ticket. One has 2 to 500 bytes, once the spaces around it are dropped. Removing a term shows it in later copies again.
- A value that shows still takes its number, so it can be looked up and released. A harmless address doesn't count as `released`.
- A stand-in's name has to be written as it was given out, so `ip-3` and `IP-03` get 404.
- A value that reads as a term only inside a JSON string has that term wherever it's written. With `Müller` listed, `M\u00fcller1` can't be released, and goes back behind its stand-in, even in a plain file.
- Releasing a value again gets 200, even while a term hides it. It's still listed too, and a look-up says `"released": true`.
- A release outlasts the officer who made it, and keeps their name.
- A harmless address is taken as it's sent, so one with a space around it gets 400. One that has a listed term is accepted, and stays hidden.
- An officer can remove another officer or reset their password, but not their own account. A removed employee's tickets stay.
- A download may have to save new stand-ins, so it can fail while the disk is full.
- A removed file counts toward its ticket's limits and its employee's until the ticket is deleted.
- Retrying a removed file's upload gets the first reply again, with an id that now gets 404. After a day, when its `Idempotency-Key` has expired, the same upload is a new file.
- A download or a listing that began before a removal was acknowledged may still finish with that file.
- What's deleted can stay in the store's files for up to a day. The reply to an upload with an `Idempotency-Key` has the file's name, and isn't deleted until that key expires.
