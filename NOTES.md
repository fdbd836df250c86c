# Notes

## Rules that must always hold
1. Only a privacy officer gets an original, and an employee never sees another's ticket.
2. No byte of a detected value is in an agent's copy, even where detections overlap, and whatever JSON escapes are in it or beside it.
3. Every byte outside the detected values is in the copy, unchanged and in order, and no JSON escape is cut in two.
4. Within a ticket, equal values have the same stand-in and different values have different ones, in JSON logs and plain files alike. A value's stand-in never changes.
5. A file that can't be read as text never reaches an agent.
6. Once a term is listed, every later copy hides it, as the file is written and as it reads, however old the file is. No release and no harmless address ever shows it.
7. A file that was accepted is kept, byte for byte, until it's removed or its ticket is deleted. Removing one file changes no other's original.
8. A followed secret is hidden throughout its ticket, however old the file that sets it and even once that's removed.
9. Adding color codes to a log never shows a value that the same log hides without any.
10. A value shows only if it's released in that ticket, or is a harmless address that no secret overlaps there. Its stand-in is then replaced by exactly that value, whole. These are the only exceptions to rules 2, 8 and 9.
11. Only an officer can look up a value or make one show. A release or a harmless address that was acknowledged is kept until an officer takes it back, or the release's ticket is deleted. Taking it back counts from the very next copy.
12. Only a ticket's owner or an officer can remove a file. Once that's acknowledged, nobody can list or download the file, even after a crash.

Rules 2, 4 and 8 are about the values that are found. README.md gives [the scanners' limits](README.md#the-scanners-limits).

## Other rules
- An account's role never changes, so someone who needs two roles has two accounts.
- An officer can remove another officer or reset their password, but not their own account. A removed employee's tickets stay.
- UTF-16 and Latin-1 files don't count as text. A withheld file is still listed, with its name scrubbed.
- No list shows a file's size, since it would give away the length of a hidden value.
- Stand-ins are numbered in the order that they're first needed, and each keeps its first label. Text in a file that merely looks like a stand-in is left as it is.
- Detections that overlap become one value, with a stand-in of its own. So a term or a secret that's added later can take in a value that an earlier copy showed separately.
- A download may have to save new stand-ins, so it can fail while the disk is full.
- Terms apply to every ticket. One has 2 to 500 bytes, once the spaces around it are dropped. Removing a term shows it in later copies again.
- A stand-in's name has to be written as it was given out, so `ip-3` and `IP-03` get 404.
- A harmless address's stand-in can be looked up and released, and doesn't count as `released` until then.
- A harmless address is taken as it's sent, so one with a space around it gets 400. One that has a listed term is accepted, and stays hidden.
- A value that reads as a term only inside a JSON string has that term wherever it's written. With `Müller` listed, `M\u00fcller1` can't be released, and goes back behind its stand-in, even in a plain file.
- Releasing a value again gets 200, even while a term hides it. It's still listed too, and a look-up says `"released": true`.
- A release outlasts the officer who made it, and keeps their name.
- Retrying a removed file's upload gets the first reply again, with an id that now gets 404. After a day, when its `Idempotency-Key` has expired, the same upload is a new file.
- A download or a listing that began before a removal was acknowledged may still finish with that file.
- What's deleted can stay in the store's files for up to a day. The reply to an upload with an `Idempotency-Key` has the file's name, and isn't deleted until that key expires.
