# Scrubbed Support Attachments

This is an HTTP service that stores a help desk's attachments, and keeps the passwords and addresses in them from its support agents.

Employees attach logs and settings files to tickets. Agents download copies in which each email address, network address, sensitive setting's value and listed term is replaced by a stand-in, such as `[IP-4]`. A value has the same stand-in throughout its ticket, so an agent can still follow events across files. A privacy officer can fetch the originals, list the terms that were missed, and show agents a value that they need.

This page begins with how to run it, and [what's proved and what's only tested](#whats-proved-and-whats-tested). The rest is for looking things up: the [routes](#routes), [sizes and speed](#sizes-and-speed), [removing a file](#removing-a-file), [showing a value](#showing-a-value), [upgrading](#upgrading), [what's found](#whats-found) and [the scanners' limits](#the-scanners-limits).

## Running it

Build the server and start it:

    stet build
    OFFICER_NAME=olga OFFICER_PASSWORD='a long password' tmp/main

It listens on `HOST` and `PORT` (127.0.0.1:8080), and keeps its data in the folder `DATA` (data). The two settings above add the first officer, who adds everyone else. The originals aren't encrypted, so put the data on an encrypted disk, and serve it behind TLS.

Then run this in another shell. It adds an employee and an agent, attaches a log, lists a term, and downloads the agent's copy.

    url=http://127.0.0.1:8080
    field() { python3 -c "import json, sys; print(json.load(sys.stdin)['$1'])"; }
    login() { curl -s $url/login --json "{\"name\": \"$1\", \"password\": \"a long password\"}" | field token; }

    officer="Authorization: Bearer $(login olga)"
    add() { curl -fsS -o /dev/null $url/$1 -H "$officer" --json "$2"; }
    add people '{"name": "eve", "password": "a long password", "role": "employee"}'
    add people '{"name": "abe", "password": "a long password", "role": "agent"}'
    employee="Authorization: Bearer $(login eve)"
    agent="Authorization: Bearer $(login abe)"

    ticket=$url/tickets/$(curl -s -X POST $url/tickets -H "$employee" | field id)
    file=$ticket/attachments/$(printf 'password=hunter2\nann@example.com sent hunter2 to Falcon at 10.0.0.1\n' |
      curl -s "$ticket/attachments?name=app.log" -H "$employee" --data-binary @- | field id)
    add terms '{"term": "falcon"}'
    curl -s $file -H "$agent"

It prints:

    password=[SECRET-1]
    [EMAIL-2] sent [SECRET-1] to [TERM-3] at [IP-4]

## What's proved, and what's tested

In short, it's proved that a copy hides each value that was found, unless an officer lets it show, and keeps every other byte. It's also proved that stand-ins match values, and that only an officer gets an original. **That the scanners find every password and address isn't proved, and they do miss some.**

The proofs are about calls that return, and take the store's word for what it saves. They share three gaps, which are only tested:
- **Finding the values.** Nothing proves that the scanners find a password or an address, or all of it, or the same bytes in each syntax. [The scanners' limits](#the-scanners-limits) include cases where they don't.
- **Joining the parts.** Each part below is proved by itself. That a route calls the right ones for the right ticket, and sends what they return, isn't.
- **Accounts.** The proofs take the caller's role as given. Signing in, and that only an officer adds people or resets their passwords, aren't part of them.

### Proved

The numbers are those of the rules in NOTES.md. A *followed secret* is a sensitive setting's value that's also hidden wherever else it occurs in its ticket. An officer can let a value show by *releasing* it in one ticket, or by listing it as a *harmless address* for all of them.

- **A copy hides what was found, and keeps the rest (2, 3).** In a file or its name, each value that was found is replaced by its stand-in, unless it may show. Values that overlap are covered completely. Every other byte is unchanged and in order. *That nothing extra is counted as found is only tested.*
- **Only a released value or a harmless address shows (10, 11).** It shows whole, as its own bytes. Neither shows where a term overlaps it, and where a secret does, it takes a release. Otherwise each does show, if it has no backslash. Just the ticket's current releases and the listed addresses are loaded for a copy. *These are only tested: that a value isn't wrongly counted as overlapped, when one with a backslash shows, that one which shows still takes its number, the 409 for a term, and that only addresses can be listed.*
- **Every occurrence of a term is hidden, whatever is released or harmless (6).** That holds in any case of its ASCII letters, both as the file is written and with its JSON escapes undone. Every exact occurrence of a followed secret is hidden too, unless it's in a released value. All the listed terms are loaded for a copy, and so are the secrets saved with the ticket's files, even removed ones. *These are only tested: other letters' cases, accents, which secrets are saved, and the secrets of a file that has to be scanned again, such as an earlier release's.*
- **What's found without the color codes is found with them (9),** from its first byte to its last, given the same terms and followed secrets. A term or a secret in it still keeps it from showing, as above. *Which bytes are taken out as codes, and that a colored file's secrets are followed, are only tested.*
- **Stand-ins match values, and last (4).** In a ticket, two values have the same stand-in exactly when their bytes are equal. Making a copy never changes a stand-in, and those that were saved load again as they were. A request saves its new ones only if no other has saved any meanwhile, and returns its copy only after that. *That what it saves is just the stand-ins that it made is only tested.*
- **Escapes are read rightly, and never cut (parts of 2 and 3).** In a string that's taken for JSON, each escape is read as the character that RFC 8259 gives it, or U+FFFD for half a surrogate pair. Nothing else is read as an escape. What's hidden has the characters that were found, and never begins or ends inside an escape. *Which strings are JSON, and where a value in one ends, are only tested.*
- **Only text gets a copy (5).** A file counts as text exactly when it's UTF-8 with no bytes below a space but those of a terminal's output. Every other file is withheld, and no text is.
- **No route can break a rule about what's stored (4, 7, 11, 12).** An original, its secrets and a saved stand-in are never altered. They're deleted when their ticket is, and no sooner, except that removing a file deletes its original. Only a ticket's owner attaches to it, and only they or an officer delete it or remove a file from it. Only an officer changes the terms, the harmless addresses or the releases, though a ticket's releases are deleted with it. *That an upload stores the bytes that were sent is only tested.*
- **A removal takes its file, and no other (7, 12).** It succeeds exactly if the file exists, deletes its name and its original, and changes no other file's. Neither a copy nor the original can then be fetched. Its size and owner are kept until the ticket is deleted, and so are some of its values (see [Removing a file](#removing-a-file)). *These are only tested: that the lists leave it out, that the limits count it, and that a retried upload doesn't bring it back.*
- **Who gets what (1, 11).** Fetching an original succeeds exactly for an officer and a file that exists, and gives the stored bytes. Looking up a stand-in succeeds exactly for an officer and a stand-in that the ticket has saved, and gives its value. Finding a ticket never gives an employee another's. The compiler checks that only src/access.stet, src/batches.stet and src/scrubber.stet can unlock a stored file, name or value.

### Checked as it runs

- The quotas are checked at every change to the data, and so are the proved rules about rows.
- The server checks that a scanner's value is made of whole characters, that a ticket's batches have no gap, that no value was saved twice, that a new file doesn't have a removed one's id, that a file which needs a last scan has had one, and that the search for secrets takes the path that it was prepared for. If one of these were false, the request would get 500.

### Only tested

A *drawn* input is one that a test generates at random.

- **The scanners** are tested by examples, and by drawn addresses and secrets in each syntax, which have to be found and followed with exactly their own bytes. YAML blocks, directives, declarations, flags' lists, terminal codes and letters' cases are tried in their combinations. Objects, YAML items and XML elements are drawn with their neighbors, whose values have to stay.
- **Color codes** are drawn and put anywhere in drawn lines, plain or JSON, which are compared with the lines without them.
- **JSON logs** of drawn lines are compared with a plain file, both in one string and with a string for each line.
- **Stored files are scanned again after the scanners change (8).** After any edit to their code, a test fails until the programmer sets a new `detect.version`, or records that the edit finds the same secrets. That record is taken on trust.
- **The routes** are each tried in every role. Drawn uploads, downloads, removals, terms, releases, harmless addresses and restarts are compared with a plain model.
- **A release** changes nothing but its own stand-in in drawn files, and no term can be read though every value is released. Look-ups and changes are logged, and values aren't.
- **A removal** of a drawn file changes no other file's copy. The name and the original leave the store's files within a day, and the name isn't logged.
- **An agent can't learn** a value's length, or anything that's in a withheld file.
- **What's stored survives** crashes, failing disks and simultaneous requests. That's tested for files, removals, stand-ins, releases and harmless addresses.
- **The built server** is given the largest files and their removal, the most releases, and overlapping secrets that it has to refuse, by the scripts in test/.
- **The heaviest loads** are in slow/load.py, which the gate doesn't run. It tries the heaviest tickets, secrets that resemble or overlap each other, and many downloads or removals at once, and measures how much disk a file takes.

## Routes

| Route | Who | What |
|-|-|-|
| `POST /login` | anyone | Takes `name` and `password`, and returns a bearer `token` |
| `POST /logout`, `POST /password` | signed in | The second takes `password` and `new_password` |
| `POST /tickets` | employee | Opens a ticket |
| `GET /tickets`, `GET /tickets/:id` | owner, agent, officer | Newest first |
| `DELETE /tickets/:id` | owner, officer | Deletes it with all its files |
| `POST /tickets/:id/attachments?name=…` | owner | The body is the file itself, and not a form |
| `GET /tickets/:id/attachments` | owner, agent, officer | An agent gets the names scrubbed |
| `GET /tickets/:id/attachments/:file` | agent, officer | The scrubbed copy, or 403 `withheld` if the file isn't text |
| `DELETE /tickets/:id/attachments/:file` | owner, officer | Removes one file. The removal is logged, without the name |
| `GET /tickets/:id/attachments/:file/original` | officer | The original. The fetch is logged |
| `GET /tickets/:id/stand-ins/:name` | officer | The `stand_in`, its `value` as it's written, and whether it's `released`. `:name` is like `IP-3` |
| `PUT /tickets/:id/releases/:name`, `DELETE` of the same | officer | Lets the value show in this ticket, or withdraws that. 409 `has_term` if it has a listed term |
| `GET /tickets/:id/releases` | owner, agent, officer | Oldest first. Each has `stand_in`, `by` and `at` |
| `GET /harmless`, `POST /harmless`, `DELETE /harmless/:id` | officer | A new one is `{"address": "…"}`, with one email, IP or MAC address |
| `GET /terms`, `POST /terms`, `DELETE /terms/:id` | officer | A new one is `{"term": "…"}` |
| `GET /people`, `POST /people`, `DELETE /people/:id` | officer | A new one has a `name`, a `password` and a `role`: `employee`, `agent` or `officer` |
| `PUT /people/:id/password` | officer | Takes `password` |
| `GET /healthz` | anyone | A readiness check |

Each route is only for the people that it names, so employees don't get their files back, and agents and officers can't open tickets or attach files.

The lists of tickets, terms, harmless addresses and people come in pages: pass a reply's `next` as `from`, and up to 200 as `limit`. An upload can be retried safely for a day under an `Idempotency-Key` header.

## Sizes and speed

A file may have 8 MiB, a ticket 100 files and 32 MiB, and an employee 10,000 tickets and 1 GiB. There may be 10,000 terms, 10,000 harmless addresses, and 1,000 releases in each ticket.

A copy of an 8 MiB log takes about a second, or two if it has color codes. A full ticket of nothing but different secrets takes about 5 seconds for each copy, and up to 1.2 GB of memory. Secrets that resemble each other take about as long. The slowest ticket that we could craft, with color codes and overlaps throughout, takes 15 seconds.

A ticket's copies are made one at a time, and tickets of 64 MiB in all are worked on at once, so give the server 3 GB. Some 24 crafted uploads of 8 MiB at once can use that up, and one then gets 413 or 500, isn't stored, and can be retried. A request that waits too long for its turn gets 503.

**A file whose secrets overlap too much is refused with 422,** and isn't stored. Count each different secret that it gives to be followed as its length plus 32 bytes. These may add up to 10 times the file's size, plus 1 MiB. An ordinary log's seldom come to twice its size.

## Removing a file

A removal deletes the file's name and its original, and leaves the other files' copies as they were. For that, **some of its values stay in the store until the ticket is deleted:** its followed secrets, and whatever it was given stand-ins for. Agents can't see those, but an officer can still look up a stand-in, whose value may be much of the file. The file also counts toward its ticket's limits and its employee's until then.

A file that's scanned again for each copy, as an earlier release's may be, gets a last scan as it's removed. That takes about a second for 8 MiB, and waits for memory as a copy does. Later scanners can't find more in a removed file.

## Showing a value

An officer can look up a stand-in that a ticket has given out, and **release** its value there. Later copies and names in that ticket then have the value wherever its stand-in would have stood. A longer value that takes it in stays hidden, and a shorter one inside it shows there alone.

A **harmless address**, such as `127.0.0.1`, shows in every ticket where a value is exactly its bytes. It stays hidden wherever a secret overlaps it, unless it's also released there.

Terms win over both, so a value that has a listed term stays behind its stand-in for as long as that's listed. A value that shows still takes its number, and a withheld file stays withheld. Each look-up and change is logged with the officer's id, and without the value. A copy that's mostly released values with backslashes in them takes up to four times as long.

## Upgrading

Files that an earlier release stored get the same copies as new ones, and their secrets are hidden throughout their tickets. If that release's scanners found other secrets than today's do, each such file is scanned again at each of its ticket's copies and listings, which adds about half a second for each 8 MiB, and up to two if it's full of secrets and color codes. A stand-in that was given out keeps its value, so where that had too much or too little, as in `hunter22\n`, later copies have another for `hunter22`.

Once a new file has been attached, a release from before `Attachment.scanned_by` won't start on the data. Nor will one from before values could be shown, once a value has been released or an address listed. Nor will one from before files could be removed, once a file has been.

## What's found

The scanners look for these values in each file and in its name:

- **Email addresses,** in any script, and with `%40` for the @.
- **IPv4, IPv6 and MAC addresses.**
- **The values of sensitive settings,** such as `password`, `DB_PASS`, `apiKey`, `Authorization` and `Cookie` (src/scan/setting_names.stet has the words), in INI, .env, YAML, JSON, XML, connection strings, headers, URLs, flags and logs' lines. That includes `define( 'NAME', 'x' )` and `password: string = "x"`, whose type is hidden too. So are a URL's password and a bearer token.
- **A flag's value in a list's next item,** in brackets or YAML, or after a backslash that continues the line, unless it begins with `--`.
- **A `value` or `param-value`** whose JSON object, YAML item or XML element has a sensitive `name`, `key` or `param-name`, in any case and order. Where that's an attribute, the element's own text is a value too.
- **A connection string's password,** past any XML entities, or inside its braces or `&quot;`.
- **Private keys** in the formats of PEM, PGP, SSH2 and PuTTY. One that's cut short takes the rest of its file.
- **The password in a MySQL address,** from the user's colon to `@tcp(` or `@unix(`.
- **The officer's terms,** in any case, and inside longer words.

## The scanners' limits

The scanners go by a value's shape or by the name beside it, so they miss some values and hide some harmless words. An officer can list what they miss as a term, and release what they hide by mistake. Look a limit up by its subject:

- For any file, see [spellings](#spellings), [followed secrets](#followed-secrets) and [hiding too much](#hiding-too-much).
- For a kind of value, see [addresses](#addresses), [terms](#terms), [settings' names](#settings-names) and [where a value ends](#where-a-value-ends).
- For a syntax, see [directives and .netrc files](#directives-and-netrc-files), [commands, requests and encodings](#commands-requests-and-encodings), [URLs and MySQL addresses](#urls-and-mysql-addresses), [connection strings](#connection-strings), [JSON, YAML and XML](#json-yaml-and-xml), [JSON logs](#json-logs) and [color codes](#color-codes).

### Spellings

- Values are compared byte for byte as they're written, so `Ann@example.com` and `ann@example.com` get different stand-ins. So does a value that's spelled with a JSON escape or a color code inside it.
- A release or a harmless address is for one spelling, and the others stay hidden.

### Followed secrets

- A secret of 6 to 2,048 bytes is hidden wherever else it occurs in its ticket, even in an earlier file or inside a word. A shorter or longer one is hidden only where it's set. In a JSON string, an escape counts as the bytes of its character.
- Some parts of a value count as secrets too: the first word of one that has the rest of its line or string, what's before the first `&` or `;` of one without quotes, each string that a list begins with, what's after the last colon of a MySQL password, and a connection string's password where it begins the value. A quoted one's part before its first `;` counts too. The other parts of a block or an object aren't followed.
- A setting inside another's value is usually followed too, but not where both are words, lists or blocks, as in `INFO token=abc,password=x` and `{"credentials":{"apiKeys":["x"]}}`.
- A secret is hidden where it's set, but isn't followed, if more than the secret was taken for the value. That happens in `password=x,domain=CORP`, `?password=x</url>`, `Set-Cookie: sid=x`, `{"apiKey":{"value":"x"}}`, and JSON in CSV.
- A withheld file's secrets aren't followed, apart from those in its name. So a password that's set in a UTF-16 file shows where a log repeats it.

### Hiding too much

- In doubt, more is hidden: a version such as `1.2.3.4` counts as an address, and `expired` in `token: expired` as a secret.
- An error may open a quote, a bracket or a private key, as `Unexpected token ' in JSON` does. That can make the rest of a file one value.

### Addresses

- A host name is hidden only if it's a listed term.
- An email address needs a dot in its domain, so `root@localhost` isn't one. It takes in any letters that touch it, as Chinese text does. Its name has only letters, digits and `._%+-'`, so `r&d@example.com` shows `r&`.
- Email addresses that are joined by `%2C` are one value.
- A MAC address without leading zeros, such as `a4:2b:b0:c:d1:9e`, shows.
- What's just before an address may be taken for its start, as in `web01.10.20.30.40`, `12:aa:bb:cc:dd:ee:ff`, `%208.8.8.8` and `N'ann@example.com'`. It then has another stand-in, and its end may show, so two may look alike.

### Terms

- A term's case may change its letters, so `YILMAZ` finds `Yılmaz`, and `STRAUSS` finds `Strauß`. But a term is missed where capitals drop an accent, as they do in Greek.
- A term's spaces and punctuation have to match as they were listed, so `Ann Lee` doesn't find `Ann%20Lee`, or the name with a no-break space.
- A term is missed where a syntax escapes it, as in `O''Brien`, `Smith &amp; Sons`, `u="CORP\\ann"` and `msg="M\u00fcller"`.
- A term that's pasted with an invisible character is accepted, and misses the word.

### Settings' names

- A secret shows under a name that isn't known, such as `ENCRYPTION_KEY_OLD`, `STRIPE_KEY_LIVE`, `SSHPASS`, `adminpass` or `-storepass`.
- It also shows under a name with encoded brackets, as in `user%5Bpassword%5D=x`, and in a sentence or a CSV's column.

### Where a value ends

- A setting that begins its line has the rest of the line as its value, up to ` # ` or another `name=`. One that begins a quoted string has the rest of that in the same way. In the middle of a line, a value without quotes is one word, unless it's in brackets or a connection string.
- On a line with a prefix, as in `+DB_PASSWORD=two words`, a value's later words show. A value or a pair of several lines shows where a log puts a prefix on each.
- Where bytes can be read in two ways, a value's first or last character may be taken for syntax, and show, as in `token=>abc` and `token=abc, next`. A value that begins with a quote ends at the next one, unless a letter or a digit follows that, or a shell spelled it as `'\''`. A backslash escapes a quote in any syntax.
- A value in quotes shows if it begins with `/`, a comma or a space and its line has a stray quote before it, as in `José's token='/x'`.

### Directives and .netrc files

**With no sign or quotes, a value has to be the last word of a line that begins as code does.** A `;` or a `#` comment may follow it. The line may begin with the name, as in `requirepass x`, or with one word before the name. That word needs a small letter, and either it has a `_` or an inner capital, as `fastcgi_param` and `SetEnv` do, or the name is in capitals and longer than three letters. Such a pair may also begin a string, or follow `;` or `{`. A line of a .netrc counts too, if it begins with `machine` or has nothing but a .netrc's fields.

- These show: `option password x`, `set $password x;`, `fastcgi_param PASSWORD x if_not_empty;`, `var password string = "x"`, `login ann password x macdef init`, and a line with a prefix, as `grep -n` adds.
- A sentence of that shape loses its last word, which is then followed, as in `Missing DB_PASSWORD variable` or `AuthService token refreshed`.

### Commands, requests and encodings

- The password shows in `mysql -pPASSWORD`, `curl -u ann:x`, `IDENTIFIED BY 'x'` and `enable secret 0 x`.
- A secret shows in a multipart form, and in a header that's logged as a pair, as in `[["Authorization","Basic x"]]` or `(b'x-api-key', b'x')`.
- A bearer token outside a header shows from its first `!` or `|`, and shows whole if that's in its first 16 bytes.
- A secret shows in an encoding such as base64 or `\x22`.

### URLs and MySQL addresses

- A URL's password runs to the last `@` before the query, even if that takes in a port and a path. But in an `http` or `ws` URL, one with a plain `/`, `?` or `#` may be missed, as in `https://app:123/abc@host`, or cut short.
- A URL's password may have a `<` or a `>` only where that's written as a JSON escape.
- A MySQL address begins after the last space, or at the quote that opens its JSON string, and the user's colon is its first that doesn't begin `://`. So `DSN:app:x@tcp(db)` loses its user too, and a password shows in whole or in part if it has a space, begins with `//`, or has a `"` after `{`, `[`, `,` or `":`.
- A password shows in whole or in part in an address with no `://`, `@tcp(` or `@unix(`, as in `app:x@db`.

### Connection strings

- In a connection string, `&amp;`, `&lt;`, `&gt;`, `&quot;`, `&apos;` and numbered entities never end a password. Another `&name;` does if a space, the string's end or a `name=` follows it, as in `Pwd=a&bc;User Id=ann`. A field after `&amp;` is taken for a query's, and ends at any `;`.
- Braces or `&quot;` stay in the copy only around a whole password in a later field. One that isn't closed is hidden with the rest of its line or string. A doubled `&quot;` is part of the password, as `}}` is.
- A password of 4 or 5 bytes is hidden and followed with its braces, since it's long enough to be followed only with them. So `Server=db;Pwd={abcd}` gives `Server=db;Pwd=[SECRET-1]`, and elsewhere `{abcd}` is hidden and `abcd` shows. If such a password has a `;`, its braces stay and it isn't followed.

### JSON, YAML and XML

- A YAML mapping needs no dash to pair its name and value, and an XML name's prefix, as in `android:name`, doesn't count. Where the same name field comes twice with nothing around each record, a record ends where its first field comes again.
- A JSON number shows if it's on the line after its name.
- In YAML, a block, a list or an item that's commented out shows in whole or in part. So does the rest of a setting's value without quotes that wraps or follows a quoted name.
- In XML, a secret beside a comment in `<password>` shows, and a value whose element is cut short shows in whole or in part. In a list of secrets, at most the first is hidden.
- An XML element that has a `<value>` child keeps any text of its own that has a line break, since that's more likely a log's prefix.

### JSON logs

Inside a JSON string, each escape counts as the character that it stands for, so `\n` ends a line and `M\u00fcller` is the term `Müller`. The copy is still made from the file's own bytes: an escape in a value is hidden with it, and one beside it stays as it was.

**A JSON string begins at a double quote that's first on its line or follows `{`, `[`, `,` or `":`, and runs to its closing quote or the end of the line.** Blanks and a terminal's codes before the quote don't count. If it has a backslash that begins no escape, it isn't one, unless that's an escape that the end of the line has cut short. So a line may have a timestamp before its JSON, or lack its end.

- Escapes outside JSON strings aren't read, so `msg="a\ntoken=x"` shows `x`. That goes for `msg: "…"` too, and for a string that follows a timestamp by itself or has lost its opening quote.
- A quoted field of CSV looks like JSON, so in `1,"CORP\nina"` the `\n` is a line break to the scanners. The term `nina` is still hidden there, and the backslash with it.
- Where a term or a followed secret would cut an escape, the whole escape is part of the value, so `"CORP\robert"` has another stand-in than `robert`.
- An object or an element that begins inside what's taken for a string, and ends outside it, may be missed.
- One level of escapes is read. JSON within a JSON string is scanned as plain text is, so its `"password":"…"` is hidden, but its own `\n` is a backslash and a letter.
- A string that ends with `\n` is taken for whole lines, so a container's log, which has one for each line, is read as the plain log would be.
- In any other string, a setting at its start has the rest of the string as its value, so all three words of `{"msg":"token=abc was refused"}` are hidden. Such a string isn't otherwise a whole line, so a collector that strips line breaks shows `{"log":"requirepass hunter2"}`, and a YAML block's later lines.
- A value that begins in a JSON string with escapes ends with that string, unless it's a private key or opens a quote, a bracket or an XML element that isn't closed there. Then it goes on in the later strings, as it would in a plain log's later lines, and the JSON between them is hidden with it. So does a YAML block, or a line that ends in a backslash, while each next string with escapes ends with a line break.

### Color codes

Whatever would be found with the color codes (`ESC[…m` and `ESC[K`) taken out is found with them in, as in the output of `grep --color=always`, and in JSON strings too.

- A code inside a value is hidden with it. One before or after it stays in the copy, even just inside its quotes.
- A secret that's set with a color code in it is followed both with and without it. One that has 6 bytes only with the codes just inside its quotes is followed, and hidden, along with those.
- A file is also read with each code as spaces, since a code may be all that parts two words. That can hide more: with `PASS` highlighted at the start of a line, all of `WORD=hunter22` is taken for its value.
- A value is missed if it needs one code read as a space and another taken out.
- A terminal's other codes are only read as spaces, so a value with one inside it can show.
