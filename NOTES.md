# Notes

## Open questions
- **Are two spellings of an address equal values?** Values are compared byte for byte, so `Ann@example.com` and `ann@example.com` get different stand-ins. Folding them together could give one stand-in to two different passwords, and would hide a misspelling that an agent is looking for.
- **Is a host name a network address?** Only IPv4, IPv6 and MAC addresses are found. The officer can list a host name as a term.
- **May employees get their own files back?** No. The spec gives originals to the officer and copies to agents, and names nobody else.

## Rules that must always hold
1. Only a privacy officer gets an original, and an employee never sees another's ticket.
2. No byte of a detected value is in an agent's copy, even where detections overlap.
3. Every byte outside the detected values is in the copy, unchanged and in order.
4. Within a ticket, equal values have the same stand-in and different values have different ones, and a value's stand-in never changes.
5. A file that can't be read as text never reaches an agent.
6. Once a term is listed, every later copy hides it, however old the file is.
7. A file that was accepted is kept, byte for byte, until its ticket is deleted.
