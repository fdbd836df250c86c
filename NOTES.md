# Notes

## Open questions
- **Should the braces around a password of 4 or 5 bytes stay?** Today `Server=db;Pwd={abcd}` gives `Server=db;Pwd=[SECRET-1]`. With its braces the password is long enough to be followed, as it always has been, so keeping them would show `{abcd}` in the ticket's other files.

## Rules that must always hold
1. Only a privacy officer gets an original, and an employee never sees another's ticket.
2. No byte of a detected value is in an agent's copy, even where detections overlap, but for the two exceptions in rule 13.
3. Every byte outside the detected values is in the copy, unchanged and in order.
4. Within a ticket, equal values have the same stand-in and different values have different ones, and a value's stand-in never changes.
5. A file that can't be read as text never reaches an agent.
6. Once a term is listed, every later copy hides it, as the file is written and as it reads, however old the file is. No release and no harmless address ever shows it.
7. A file that was accepted is kept, byte for byte, until it's removed or its ticket is deleted.
8. A value inside a JSON string is hidden whole, or under rule 13 shown whole, whatever escapes are in it or beside it.
9. The same bytes get the same stand-in in a JSON log and in a plain file of the same ticket.
10. No escape is cut in two, and one that's outside a value is left unchanged.
11. A followed secret is hidden throughout its ticket, however old the file that sets it and even once that's removed, but for the exceptions in rule 13.
12. Adding color codes to a log never shows a value that the same log hides without any, but for the exceptions in rule 13.
13. A stand-in is only ever replaced by exactly its own value. That value is either released in that ticket, or a harmless address that no secret overlaps there.
14. Only an officer can look up a value or make one show, and taking that back counts from the very next copy.
15. A release or a harmless address that was acknowledged is kept until an officer takes it back, or the release's ticket is deleted.
16. Only a ticket's owner or an officer can remove a file, and no other file's original changes.
17. Once a removal is acknowledged, nobody can list or download that file, even after a crash.

Rules 2, 4, 8, 9 and 11 are about the values that are found. README.md's "What's missed" gives the limits of that.

## Other rules
- Values are compared byte for byte as they're written, so `Ann@example.com` and `ann@example.com` get different stand-ins.
- A release or a harmless address is for one spelling, so the same value with an escape or a color code inside it stays hidden.
- A color code just inside a value's quotes isn't part of the value, and stays in the copy.
- A host name is hidden only if it's a listed term.
- Employees don't get their files back.
- Detections that overlap become one value, with a stand-in of its own. So a term or a secret that's added later can take in a value that an earlier copy showed separately.
- A secret of 6 to 2,048 bytes is hidden wherever else it occurs in its ticket, even in an earlier file or inside a word. A shorter or longer one is hidden only where it's set. In a JSON string, an escape counts as the bytes of its character.
- Where a term or a followed secret would cut an escape, the whole escape is part of the value, so `"CORP\robert"` has another stand-in than `robert`.
- A value that begins in a JSON string with escapes ends with that string, unless it's a private key or opens a quote, a bracket or an XML element that isn't closed there. Then it goes on in the later strings, as it would in a plain log's later lines, and the JSON between them is hidden with it. So does a YAML block, or a line that ends in a backslash, while each next string with escapes ends with a line break.
- Some parts of a value count as secrets too: the first word of one that has the rest of its line or string, what's before the first `&` or `;` of one without quotes, each string that a list begins with, what's after the last colon of a MySQL password, and a connection string's password where it begins the value. A quoted one's part before its first `;` counts too. The other parts of a block or an object aren't followed.
- A setting inside another's value is usually followed too, but not where both are words, lists or blocks, as in `INFO token=abc,password=x` and `{"credentials":{"apiKeys":["x"]}}`.
- A URL's password may have a `<` or a `>` only where that's written as a JSON escape.
- A secret that's set with a color code in it is followed both with and without it. One that has 6 bytes only with the codes just inside its quotes is followed, and hidden, along with those.
- In doubt, more is hidden: a version such as `1.2.3.4` counts as an address, and `expired` in `token: expired` as a secret.
- A setting that begins its line has the rest of the line as its value, up to ` # ` or another `name=`. One that begins a quoted string has the rest of that in the same way. In the middle of a line, a value without quotes is one word, unless it's in brackets or a connection string.
- In a connection string, `&amp;`, `&lt;`, `&gt;`, `&quot;`, `&apos;` and numbered entities never end a password. Another `&name;` does if a space, the string's end or a `name=` follows it, as in `Pwd=a&bc;User Id=ann`. A field after `&amp;` is taken for a query's, and ends at any `;`.
- Braces or `&quot;` stay in the copy only around a whole password in a later field. One that isn't closed is hidden with the rest of its line or string. A doubled `&quot;` is part of the password, as `}}` is.
- A YAML mapping needs no dash to pair its name and value, and an XML name's prefix, as in `android:name`, doesn't count. Where the same name field comes twice with nothing around each record, a record ends where its first field comes again.
- An XML element that has a `<value>` child keeps any text of its own that has a line break, since that's more likely a log's prefix.
- Where bytes can be read in two ways, a value's first or last character may be taken for syntax, and show, as in `token=>abc` and `token=abc, next`. A value that begins with a quote ends at the next one, unless a letter or a digit follows that, or a shell spelled it as `'\''`. A backslash escapes a quote in any syntax.
- A URL's password runs to the last `@` before the query, even if that takes in a port and a path. But in an `http` or `ws` URL, one with a plain `/`, `?` or `#` may be missed, as in `https://app:123/abc@host`, or cut short.
- These show in whole or in part: a password in an address with no `://`, `@tcp(` or `@unix(`, as in `app:x@db`; an XML value whose element is cut short; and in YAML, a block, a list or an item that's commented out, and the rest of a setting's value without quotes that wraps or follows a quoted name.
- An email address needs a dot in its domain, so `root@localhost` isn't one. It takes in any letters that touch it, as Chinese text does. Its name has only letters, digits and `._%+-'`, so `r&d@example.com` shows `r&`.
- A term's spaces and punctuation have to match as they were listed, so `Ann Lee` doesn't find `Ann%20Lee`, or the name with a no-break space.
- Text means UTF-8, so UTF-16 and Latin-1 files are withheld. A withheld file is still listed, with its name scrubbed.
- Stand-ins are numbered in the order that they're first needed, and each keeps its first label. Text in a file that merely looks like a stand-in is left as it is.
- No list shows a file's size, since it would give away the length of a hidden value.
- Agents and officers can't open tickets or attach files, and an account's role never changes. Someone who needs two roles has two accounts.
- Terms apply to every ticket. One has 2 to 500 bytes, once the spaces around it are dropped. Removing a term shows it in later copies again.
- A value that shows still takes its number, so it can be looked up and released. A harmless address doesn't count as `released`.
- A stand-in's name has to be written as it was given out, so `ip-3` and `IP-03` get 404.
- A value that reads as a term only inside a JSON string has that term wherever it's written. With `Müller` listed, `M\u00fcller1` can't be released, and goes back behind its stand-in, even in a plain file.
- Releasing a value again gets 200, even while a term hides it. It's still listed too, and a look-up says `"released": true`.
- A release outlasts the officer who made it, and keeps their name.
- A harmless address is taken as it's sent, so one with a space around it gets 400. One that has a listed term is accepted, and stays hidden.
- An officer can remove another officer or reset their password, but not their own account. A removed employee's tickets stay.
- A download may have to save new stand-ins, so it can fail while the disk is full.
- A removed file counts toward its ticket's limits and its employee's until the ticket is deleted.
- Retrying a removed file's upload gets the first reply again, with an id that now gets 404. After a day, when its `Idempotency-Key` has expired, the same upload is a new file.
- A download or a listing that began before a removal was acknowledged may still finish with that file.
- What's deleted can stay in the store's files for up to a day. The reply to an upload with an `Idempotency-Key` has the file's name, and isn't deleted until that key expires.
