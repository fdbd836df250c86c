# Scrubbed Support Attachments

An HTTP attachment store for a help desk. Employees attach logs and settings files to tickets. Support agents download copies in which each email address, network address, sensitive setting and listed term has a stand-in, which is the same throughout the ticket. A privacy officer can fetch the originals, list the terms that were missed, and show agents a value that they need.

## Running it

    stet build
    OFFICER_NAME=olga OFFICER_PASSWORD='a long password' tmp/main

It listens on `HOST` and `PORT` (127.0.0.1:8080), and keeps its data in the folder `DATA` (data). The two settings above add the first officer, who adds everyone else. The originals aren't encrypted, so put the data on an encrypted disk, and serve it behind TLS. In another shell:

    url=http://127.0.0.1:8080
    field() { python3 -c "import json, sys; print(json.load(sys.stdin)['$1'])"; }
    login() { curl -s $url/login --json "{\"name\": \"$1\", \"password\": \"a long password\"}" | field token; }

    officer="Authorization: Bearer $(login olga)"
    curl $url/people -H "$officer" --json '{"name": "eve", "password": "a long password", "role": "employee"}'
    curl $url/people -H "$officer" --json '{"name": "abe", "password": "a long password", "role": "agent"}'
    employee="Authorization: Bearer $(login eve)"
    agent="Authorization: Bearer $(login abe)"

    ticket=$url/tickets/$(curl -s -X POST $url/tickets -H "$employee" | field id)
    file=$ticket/attachments/$(printf 'password=hunter2\nann@example.com sent hunter2 to Falcon at 10.0.0.1\n' |
      curl -s "$ticket/attachments?name=app.log" -H "$employee" --data-binary @- | field id)
    curl $url/terms -H "$officer" --json '{"term": "falcon"}'
    curl $file -H "$agent"

The last command prints:

    password=[SECRET-1]
    [EMAIL-2] sent [SECRET-1] to [TERM-3] at [IP-4]

## Routes

| Route | Who | What |
|-|-|-|
| `POST /login` | anyone | Takes `name` and `password`, and returns a bearer `token` |
| `POST /logout`, `POST /password` | signed in | The second takes `password` and `new_password` |
| `POST /tickets` | employee | Opens a ticket |
| `GET /tickets`, `GET /tickets/:id` | owner, agent, officer | Newest first |
| `DELETE /tickets/:id` | owner, officer | Deletes it with all its files |
| `POST /tickets/:id/attachments?name=…` | owner | The body is the file itself, and not a form |
| `GET /tickets/:id/attachments` | owner, agent, officer | An agent gets the names scrubbed |
| `GET /tickets/:id/attachments/:file` | agent, officer | The scrubbed copy, or 403 `withheld` if the file isn't text |
| `DELETE /tickets/:id/attachments/:file` | owner, officer | Removes one file. The removal is logged, without the name |
| `GET /tickets/:id/attachments/:file/original` | officer | The original. The fetch is logged |
| `GET /tickets/:id/stand-ins/:name` | officer | The `stand_in`, its `value` as it's written, and whether it's `released`. `:name` is like `IP-3` |
| `PUT /tickets/:id/releases/:name`, `DELETE` of the same | officer | Lets the value show in this ticket, or withdraws that. 409 `has_term` if it has a listed term |
| `GET /tickets/:id/releases` | owner, agent, officer | Oldest first. Each has `stand_in`, `by` and `at` |
| `GET /harmless`, `POST /harmless`, `DELETE /harmless/:id` | officer | A new one is `{"address": "…"}`, with one email, IP or MAC address |
| `GET /terms`, `POST /terms`, `DELETE /terms/:id` | officer | A new one is `{"term": "…"}` |
| `GET /people`, `POST /people`, `DELETE /people/:id` | officer | A new one has a `name`, a `password` and a `role`: `employee`, `agent` or `officer` |
| `PUT /people/:id/password` | officer | Takes `password` |
| `GET /healthz` | anyone | A readiness check |

The lists of tickets, terms, harmless addresses and people come in pages: pass a reply's `next` as `from`, and up to 200 as `limit`. An upload can be retried safely for a day under an `Idempotency-Key` header.

A file may have 8 MiB, a ticket 100 files and 32 MiB, and an employee 10,000 tickets and 1 GiB. There may be 10,000 terms, 10,000 harmless addresses, and 1,000 releases in each ticket. A copy of an 8 MiB log takes about a second, or two if it has color codes. A full ticket of nothing but different secrets takes about 5 seconds for each copy, and up to 1.2 GB of memory. Secrets that resemble each other take about as long. The slowest ticket that we could craft, with color codes and overlaps throughout, takes 15 seconds. A ticket's copies are made one at a time, and tickets of 64 MiB in all are worked on at once, so give the server 3 GB. Some 24 crafted uploads of 8 MiB at once can use that up, and one then gets 413 or 500, isn't stored, and can be retried. A request that waits too long for its turn gets 503.

**A file whose secrets overlap too much is refused with 422,** and isn't stored. Count each different secret that it gives to be followed as its length plus 32 bytes. These may add up to 10 times the file's size, plus 1 MiB. An ordinary log's seldom come to twice its size.

## Removing a file

A removal deletes the file's name and its original, and leaves the other files' copies as they were. For that, **some of its values stay in the store until the ticket is deleted:** its followed secrets, and whatever it was given stand-ins for. Agents can't see those, but an officer can still look up a stand-in, whose value may be much of the file. The file also counts toward the limits until then.

A file that's scanned again for each copy, as an earlier release's may be, gets a last scan as it's removed. That takes about a second for 8 MiB, and waits for memory as a copy does. Later scanners can't find more in a removed file. A release from before files could be removed won't start on data that has one.

## Showing a value

An officer can look up a stand-in that a ticket has given out, and **release** its value there. Later copies and names in that ticket then have the value wherever its stand-in would have stood. A longer value that takes it in stays hidden, and a shorter one inside it shows there alone.

A **harmless address**, such as `127.0.0.1`, shows in every ticket where a value is exactly its bytes. It stays hidden wherever a secret overlaps it, unless it's also released there.

Terms win over both, so a value that has a listed term stays behind its stand-in for as long as that's listed. A value that shows still takes its number, and a withheld file stays withheld. Each look-up and change is logged with the officer's id, and without the value. A copy that's mostly released values with backslashes in them takes up to four times as long.

## What's found

- **Email addresses,** in any script, and with `%40` for the @.
- **IPv4, IPv6 and MAC addresses.**
- **The values of sensitive settings,** such as `password`, `DB_PASS`, `apiKey`, `Authorization` and `Cookie` (src/scan/setting_names.stet has the words), in INI, .env, YAML, JSON, XML, connection strings, headers, URLs, flags and logs' lines. That includes `define( 'NAME', 'x' )` and `password: string = "x"`, whose type is hidden too. So are a URL's password and a bearer token.
- **A flag's value in a list's next item,** in brackets or YAML, or after a backslash that continues the line, unless it begins with `--`.
- **A `value` or `param-value`** whose JSON object, YAML item or XML element has a sensitive `name`, `key` or `param-name`, in any case and order. Where that's an attribute, the element's own text is a value too.
- **A connection string's password,** past any XML entities, or inside its braces or `&quot;`.
- **Private keys** in the formats of PEM, PGP, SSH2 and PuTTY. One that's cut short takes the rest of its file.
- **The password in a MySQL address,** from the user's colon to `@tcp(` or `@unix(`. The address begins after the last space, or at the quote that opens its JSON string, and the user's colon is its first that doesn't begin `://`. So `DSN:app:x@tcp(db)` loses its user too, and a password shows in whole or in part if it has a space, begins with `//`, or has a `"` after `{`, `[`, `,` or `":`.
- **The officer's terms,** in any case, and inside longer words.

A term's case may change its letters, so `YILMAZ` finds `Yılmaz`, and `STRAUSS` finds `Strauß`.

**With no sign or quotes, a value has to be the last word of a line that begins as code does.** A `;` or a `#` comment may follow it. The line may begin with the name, as in `requirepass x`, or with one word before the name. That word needs a small letter, and either it has a `_` or an inner capital, as `fastcgi_param` and `SetEnv` do, or the name is in capitals and longer than three letters. Such a pair may also begin a string, or follow `;` or `{`. A line of nothing but a .netrc's fields counts too. The rule's limits:
- These show: `option password x`, `set $password x;`, `fastcgi_param PASSWORD x if_not_empty;`, `var password string = "x"`, and a line with a prefix, as `grep -n` adds.
- A sentence of that shape loses its last word, which is then followed, as in `Missing DB_PASSWORD variable` or `AuthService token refreshed`.

### What's missed

The scanners go by a value's shape or the name beside it. The officer can list what they miss as terms. NOTES.md has more limits, and REVIEWS.md has inputs for most of these.

- **Secrets that show:**
  - in a sentence, an encoding such as base64 or `\x22`, a CSV's column, `mysql -pPASSWORD`, `curl -u ann:x`, `IDENTIFIED BY 'x'` or `enable secret 0 x`
  - under a name that isn't known, such as `ENCRYPTION_KEY_OLD`, `STRIPE_KEY_LIVE`, `SSHPASS`, `adminpass` or `-storepass`, or one with encoded brackets, as in `user%5Bpassword%5D=x`
  - in a header that's logged as a pair, as in `[["Authorization","Basic x"]]` or `(b'x-api-key', b'x')`, or in a multipart form
  - beside a comment in `<password>`, in an XML list of secrets (where at most the first is hidden), or as a JSON number on the line after its name
  - in a value or a pair of several lines, where a log puts a prefix on each
  - in quotes, if it begins with `/`, a comma or a space and its line has a stray quote before it, as in `José's token='/x'`
- **Secrets that show in part:** a bearer token outside a header from its first `!` or `|`, and whole if that's in its first 16 bytes. So do the later words of a value on a line with a prefix, as in `+DB_PASSWORD=two words`.
- **Secrets that are hidden where they're set, but not followed,** because more than the secret was taken for the value: `password=x,domain=CORP`, `?password=x</url>`, `Set-Cookie: sid=x`, `{"apiKey":{"value":"x"}}`, and JSON in CSV. Nor are a withheld file's, apart from those in its name, so a password that's set in a UTF-16 file shows where a log repeats it.
- **Addresses:** a MAC address without leading zeros shows. What's just before an address may be taken for its start, as in `web01.10.20.30.40`, `12:aa:bb:cc:dd:ee:ff`, `%208.8.8.8` and `N'ann@example.com'`. It then has another stand-in, and its end may show, so two may look alike. Email addresses that are joined by `%2C` are one value.
- **Terms** are missed where a syntax escapes them, as in `O''Brien`, `Smith &amp; Sons`, `u="CORP\\ann"` and `msg="M\u00fcller"`, or where capitals drop an accent, as in Greek. One that's pasted with an invisible character is accepted, and misses the word.
- **Too much is hidden** where an error opens a quote, a bracket or a key, as `Unexpected token ' in JSON` does. That can make the rest of a file one value.

### Color codes

Whatever would be found with the color codes (`ESC[…m` and `ESC[K`) taken out is found with them in, as in the output of `grep --color=always`, and in JSON strings too. A code inside a value is hidden with it, and one before or after it stays. Values are compared as they're written, so a highlighted one may have its own stand-in.

A file is also read with each code as spaces, since a code may be all that parts two words. That can hide more: with `PASS` highlighted at the start of a line, all of `WORD=hunter22` is taken for its value. A value is missed if it needs one code read as a space and another taken out. A terminal's other codes are only read as spaces, so a value with one inside it can show.

### JSON logs

Inside a JSON string, each escape counts as the character that it stands for, so `\n` ends a line and `M\u00fcller` is the term `Müller`. The copy is still made from the file's own bytes: an escape in a value is hidden with it, and one beside it stays as it was. Values are compared as they're written, so two spellings of one get two stand-ins. A string that ends with `\n` is taken for whole lines, so a container's log, which has one for each line, is read as the plain log would be. In any other string, a setting at its start has the rest of the string as its value, so all three words of `{"msg":"token=abc was refused"}` are hidden. Such a string isn't otherwise a whole line, so a collector that strips line breaks shows `{"log":"requirepass hunter2"}`, and a YAML block's later lines.

**A JSON string begins at a double quote that's first on its line or follows `{`, `[`, `,` or `":`, and runs to its closing quote or the end of the line.** Blanks and a terminal's codes before the quote don't count. If it has a backslash that begins no escape, it isn't one, unless that's an escape that the end of the line has cut short. So a line may have a timestamp before its JSON, or lack its end. The rule's limits:
- Escapes outside JSON strings aren't read, so `msg="a\ntoken=x"` shows `x`. That goes for `msg: "…"` too, and for a string that follows a timestamp by itself or has lost its opening quote.
- A quoted field of CSV looks like JSON, so in `1,"CORP\nina"` the `\n` is a line break to the scanners. The term `nina` is still hidden there, and the backslash with it.
- An object or an element that begins inside what's taken for a string, and ends outside it, may be missed.
- One level of escapes is read. JSON within a JSON string is scanned as plain text is, so its `"password":"…"` is hidden, but its own `\n` is a backslash and a letter.

**Files that an earlier release stored** get the same copies as new ones, and their secrets are hidden throughout their tickets. Each is scanned again at each of its ticket's copies and listings, which adds about half a second for each 8 MiB, and up to two if it's full of secrets and color codes. A stand-in that was given out keeps its value, so where that had too much or too little, as in `hunter22\n`, later copies have another for `hunter22`. Once a new file has been attached, a release from before `Attachment.scanned_by` won't start on the data. Nor will one from before values could be shown, once a value has been released or an address listed.

## What's proved, and what's tested

The numbers are those of the rules in NOTES.md. A *followed secret* is a sensitive setting's value that's also hidden wherever else it occurs in its ticket.

The proofs are about calls that return, and take the store's word for what it saves. They share three gaps, which are only tested:
- **Finding the values.** Nothing proves that the scanners find a password or an address, or all of it, or the same bytes in each syntax. "What's missed" has cases where they don't.
- **Joining the parts.** Each part below is proved by itself. That a route calls the right ones for the right ticket, and sends what they return, isn't.
- **Accounts.** The proofs take the caller's role as given. Signing in, and that only an officer adds people or resets their passwords, aren't part of them.

### Proved

- **A copy hides what was found, and keeps the rest (2, 3).** In a file or its name, each value that was found is replaced by its stand-in, unless it may show. Values that overlap are covered completely. Every other byte is unchanged and in order. *That nothing extra is counted as found is only tested.*
- **Only a released value or a harmless address shows (13, 14).** It shows whole, as its own bytes. Neither shows where a term overlaps it, and where a secret does, it takes a release. Otherwise each does show, if it has no backslash. Just the ticket's current releases and the listed addresses are loaded for a copy. *These are only tested: that a value isn't wrongly counted as overlapped, when one with a backslash shows, that one which shows still takes its number, the 409 for a term, and that only addresses can be listed.*
- **Every occurrence of a term is hidden, whatever is released or harmless (6).** That holds in any case of its ASCII letters, both as the file is written and with its JSON escapes undone. Every exact occurrence of a followed secret is hidden too, unless it's in a released value. All the listed terms are loaded for a copy, and so are the secrets saved with the ticket's files, even removed ones. *These are only tested: other letters' cases, accents, which secrets are saved, and the secrets of a file that has to be scanned again, such as an earlier release's.*
- **What's found without the color codes is found with them (12),** from its first byte to its last, given the same terms and followed secrets. A term or a secret in it still keeps it from showing, as above. *Which bytes are taken out as codes, and that a colored file's secrets are followed, are only tested.*
- **Stand-ins match values, and last (4, 9).** In a ticket, two values have the same stand-in exactly when their bytes are equal. Making a copy never changes a stand-in, and those that were saved load again as they were. A request saves its new ones only if no other has saved any meanwhile, and returns its copy only after that. *That what it saves is just the stand-ins that it made is only tested.*
- **Escapes are read rightly, and never cut (10, and part of 8).** In a string that's taken for JSON, each escape is read as the character that RFC 8259 gives it, or U+FFFD for half a surrogate pair. Nothing else is read as an escape. What's hidden has the characters that were found, and never begins or ends inside an escape. *Which strings are JSON, and where a value in one ends, are only tested.*
- **Only text gets a copy (5).** A file counts as text exactly when it's UTF-8 with no bytes below a space but those of a terminal's output. Every other file is withheld, and no text is.
- **No route can break a rule about what's stored (4, 7, 14, 15, 16).** An original, its secrets and a saved stand-in are never altered. They're deleted when their ticket is, and no sooner, except that removing a file deletes its original. Only a ticket's owner attaches to it, and only they or an officer delete it or remove a file from it. Only an officer changes the terms, the harmless addresses or the releases, though a ticket's releases are deleted with it. *That an upload stores the bytes that were sent is only tested.*
- **A removal takes its file, and no other (16, 17).** It succeeds exactly if the file exists, deletes its name and its original, and changes no other file's. Neither a copy nor the original can then be fetched. Its size and owner are kept until the ticket is deleted, and so are some of its values (see "Removing a file"). *These are only tested: that the lists leave it out, that the limits count it, and that a retried upload doesn't bring it back.*
- **Who gets what (1, 14).** Fetching an original succeeds exactly for an officer and a file that exists, and gives the stored bytes. Looking up a stand-in succeeds exactly for an officer and a stand-in that the ticket has saved, and gives its value. Finding a ticket never gives an employee another's. The compiler checks that only src/access.stet, src/batches.stet and src/scrubber.stet can unlock a stored file, name or value.

### Checked as it runs

- The quotas, at every change to the data. The proved rules about rows are checked then too.
- That a scanner's value is made of whole characters, that a ticket's batches have no gap, that no value was saved twice, that a new file doesn't have a removed one's id, that a file which needs a last scan has had one, and that the search for secrets takes the path that it was prepared for. If one of these were false, the request would get 500.

### Only tested

- The scanners: by examples, and by drawn addresses and secrets in each syntax, which have to be found and followed with exactly their own bytes. YAML blocks, directives, declarations, flags' lists, terminal codes and letters' cases are tried in their combinations. Objects, YAML items and XML elements are drawn with their neighbors, whose values have to stay.
- Color codes: drawn codes are put anywhere in drawn lines, plain or JSON, which are compared with the lines without them.
- JSON logs: drawn lines are compared with a plain file, both in one string and with a string for each line.
- That stored files are scanned again after an edit to the scanners (11): a test fails until `detect.version` is the hash of their code.
- The routes: each one's roles, and drawn uploads, downloads, removals, terms, releases, harmless addresses and restarts against a plain model.
- Releases: in drawn files, one changes nothing but its own stand-in, and no term can be read though every value is released. Look-ups and changes are logged, and values aren't.
- Removals: in drawn files, one changes no other file's copy. The name and the original leave the store's files within a day, and the name isn't logged.
- That an agent can't learn a value's length, or anything that's in a withheld file.
- That files, removals, stand-ins, releases and harmless addresses survive crashes, failing disks and simultaneous requests.
- The largest files and their removal, the most releases, and the refusal of overlapping secrets, on the built server (the scripts in test/).
- The heaviest tickets, secrets that resemble or overlap each other, many downloads or removals at once, and how much disk a file takes (slow/load.py, which the gate doesn't run).
