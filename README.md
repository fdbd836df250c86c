# Scrubbed Support Attachments

An HTTP attachment store for a help desk. Employees attach logs and settings files to tickets. Support agents download copies in which each email address, network address, sensitive setting and listed term has a stand-in, which is the same throughout the ticket. A privacy officer can fetch the originals, and list the terms that were missed.

## Running it

    stet build
    OFFICER_NAME=olga OFFICER_PASSWORD='a long password' tmp/main

It listens on `HOST` and `PORT` (127.0.0.1:8080), and keeps its data in the folder `DATA` (data). The two settings above add the first officer, who adds everyone else. The originals aren't encrypted, so put the data on an encrypted disk, and serve it behind TLS. In another shell:

    url=http://127.0.0.1:8080
    field() { python3 -c "import json, sys; print(json.load(sys.stdin)['$1'])"; }
    login() { curl -s $url/login --json "{\"name\": \"$1\", \"password\": \"a long password\"}" | field token; }

    officer="Authorization: Bearer $(login olga)"
    curl $url/people -H "$officer" --json '{"name": "eve", "password": "a long password", "role": "employee"}'
    curl $url/people -H "$officer" --json '{"name": "abe", "password": "a long password", "role": "agent"}'
    employee="Authorization: Bearer $(login eve)"
    agent="Authorization: Bearer $(login abe)"

    ticket=$url/tickets/$(curl -s -X POST $url/tickets -H "$employee" | field id)
    file=$ticket/attachments/$(printf 'password=hunter2\nann@example.com sent hunter2 to Falcon at 10.0.0.1\n' |
      curl -s "$ticket/attachments?name=app.log" -H "$employee" --data-binary @- | field id)
    curl $url/terms -H "$officer" --json '{"term": "falcon"}'
    curl $file -H "$agent"

The last command prints:

    password=[SECRET-1]
    [EMAIL-2] sent [SECRET-1] to [TERM-3] at [IP-4]

## Routes

| Route | Who | What |
|-|-|-|
| `POST /login` | anyone | Takes `name` and `password`, and returns a bearer `token` |
| `POST /logout`, `POST /password` | signed in | The second takes `password` and `new_password` |
| `POST /tickets` | employee | Opens a ticket |
| `GET /tickets`, `GET /tickets/:id` | owner, agent, officer | Newest first |
| `DELETE /tickets/:id` | owner, officer | Deletes it with all its files |
| `POST /tickets/:id/attachments?name=…` | owner | The body is the file itself, and not a form |
| `GET /tickets/:id/attachments` | owner, agent, officer | An agent gets the names scrubbed |
| `GET /tickets/:id/attachments/:file` | agent, officer | The scrubbed copy, or 403 `withheld` if the file isn't text |
| `GET /tickets/:id/attachments/:file/original` | officer | The original. The fetch is logged |
| `GET /terms`, `POST /terms`, `DELETE /terms/:id` | officer | A new one is `{"term": "…"}` |
| `GET /people`, `POST /people`, `DELETE /people/:id` | officer | A new one has a `name`, a `password` and a `role`: `employee`, `agent` or `officer` |
| `PUT /people/:id/password` | officer | Takes `password` |
| `GET /healthz` | anyone | A readiness check |

The lists of tickets, terms and people come in pages: pass a reply's `next` as `from`, and up to 200 as `limit`. An upload can be retried safely under an `Idempotency-Key` header.

A file may have 8 MiB, a ticket 100 files and 32 MiB, and an employee 10,000 tickets and 1 GiB. There may be 10,000 terms. A copy of an 8 MiB log takes about a second. A full ticket of nothing but different secrets takes about 5 seconds for each copy, and up to 1.2 GB of memory.

## What's found

- **Email addresses,** in any script, and with `%40` for the @.
- **IPv4, IPv6 and MAC addresses.**
- **The values of sensitive settings,** such as `password`, `DB_PASS`, `apiKey`, `Authorization` and `Cookie` (src/scan/setting_names.stet has the words), in INI, .env, YAML, JSON, XML, headers, URLs, flags and logs' lines. So are a URL's password, a bearer token and a private key.
- **The officer's terms,** in any case, and inside longer words.

The scanners go by a value's shape or the name in front of it. They miss a password in a sentence or in `mysql -pPASSWORD`, and a value that's encoded, as in base64. The officer can list those as terms. A term is found in capitals and in small letters, but not with a letter that neither has: `Yılmaz` finds `YILMAZ`, and `YILMAZ` doesn't find `Yılmaz`.

### JSON logs

Inside a JSON string, each escape counts as the character that it stands for, so `\n` ends a line and `M\u00fcller` is the term `Müller`. The copy is still made from the file's own bytes: an escape in a value is hidden with it, and one beside it stays as it was. Values are compared as they're written, so two spellings of one get two stand-ins. A string that ends with `\n` is taken for whole lines, so a container's log, which has one for each line, is read as the plain log would be.

**A JSON string begins at a double quote that's first on its line or follows `{`, `[`, `,` or `":`, and runs to its closing quote or the end of the line.** Blanks and color codes before the quote don't count. If it has a backslash that begins no escape, it isn't one, unless that's an escape that the end of the line has cut short. So a line may have a timestamp before its JSON, or lack its end. The rule's limits:
- Escapes in other quotes aren't read, as in `msg="a\ntoken=x"`, `msg: "…"` or a string that follows a timestamp by itself. Nor are those of a string that has lost its opening quote.
- A quoted field of CSV looks like JSON, so in `1,"CORP\nina"` the `\n` is a line break, and the term `nina` isn't found.
- One level of escapes is read. JSON within a JSON string is scanned as plain text is, so its `"password":"…"` is hidden, but its own `\n` is a backslash and a letter.

**Files that an earlier release stored,** before escapes or a container's lines were read, get the same copies as new ones, and their secrets are hidden throughout their tickets. One that has a backslash or `=;` is scanned again at each of its ticket's copies and listings, which adds up to half a second for each 8 MiB. A stand-in that was given out keeps its value, so where that had wrongly taken in an escape, as in `hunter22\n`, later copies have another for `hunter22`. Once a new file has been attached, an earlier release won't start on the data.

## What's proved, and what's tested

Proved, for any text and any detections:
- Joining detections that overlap covers exactly the bytes that they covered.
- A copy is the text with a stand-in in place of each joined detection, and every other byte unchanged and in order.
- In a ticket's table of stand-ins, two values have the same stand-in exactly when they're equal, and scrubbing never changes one that's there. Saving that table and loading it again is only tested.
- A file counts as text exactly when it's UTF-8 with no bytes below a space but those of a terminal's output, and the scrubber returns a file's copy only after that check has passed.
- The function that fetches an original succeeds only for an officer, and the one that finds a ticket never gives an employee another's. The compiler checks that only src/access.stet and src/scrubber.stet can look inside a stored file or name. That each route calls the right one is only tested.

Checked at every change to the data: an original or a saved stand-in is never altered, and is removed only with its ticket. Only a ticket's owner attaches to it, only an officer changes the terms, and the quotas hold.

Only tested: what the scanners find, including that a new term is hidden in older files; that JSON's escapes are read rightly and never cut in two, by comparing drawn lines in JSON with the same lines in a plain file; each route's roles; that an agent can't learn a value's length; that files and stand-ins survive crashes, failing disks and simultaneous requests; and the largest files, on the built server (test/run.py).
