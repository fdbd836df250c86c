# Notes

## Open questions
- **Are two spellings of an address equal values?** Values are compared byte for byte, so `Ann@example.com` and `ann@example.com` get different stand-ins. Folding them together could give one stand-in to two different passwords, and would hide a misspelling that an agent is looking for.
- **Is a host name a network address?** Only IPv4, IPv6 and MAC addresses are found. The officer can list a host name as a term.
- **May employees get their own files back?** No. The spec gives originals to the officer and copies to agents, and names nobody else.

## Rules that must always hold
1. Only a privacy officer gets an original, and an employee never sees another's ticket.
2. No byte of a detected value is in an agent's copy, even where detections overlap.
3. Every byte outside the detected values is in the copy, unchanged and in order.
4. Within a ticket, equal values have the same stand-in and different values have different ones, and a value's stand-in never changes.
5. A file that can't be read as text never reaches an agent.
6. Once a term is listed, every later copy hides it, however old the file is.
7. A file that was accepted is kept, byte for byte, until its ticket is deleted.

## Other rules
- Detections that overlap become one value, with a stand-in of its own. So a term or a secret that's added later can take in a value that an earlier copy showed separately.
- A secret of 6 to 2,048 bytes is hidden wherever else it occurs in its ticket, even in an earlier file or inside a word. A shorter or longer one is hidden only where it's set.
- In doubt, more is hidden: a version such as `1.2.3.4` counts as an address, and `expired` in `token: expired` as a secret.
- A setting that begins its line has the rest of the line as its value, up to ` # ` or another `name=`. In the middle of a line, a value without quotes is one word.
- An email address needs a dot in its domain, so `root@localhost` isn't one.
- Text means UTF-8, so UTF-16 and Latin-1 files are withheld. A withheld file is still listed, with its name scrubbed.
- Stand-ins are numbered in the order that they're first needed, and each keeps its first label. Text in a file that merely looks like a stand-in is left as it is.
- No list shows a file's size, since it would give away the length of a hidden value.
- Agents and officers can't open tickets or attach files, and an account's role never changes. Someone who needs two roles has two accounts.
- Terms apply to every ticket. One has 2 to 500 bytes, once the spaces around it are dropped. Removing a term shows it in later copies again.
- An officer can remove another officer or reset their password, but not their own account. A removed employee's tickets stay.
- A download may have to save new stand-ins, so it can fail while the disk is full.
- What's deleted can stay in the store's files for up to a day.
