# Reviews

These say what each review found at its commit. Since then, bugs 1 to 3 of the first have been fixed, and so have bugs 1 and 3 of the second and its HAR file. The owner has settled the rest as built, and README.md and NOTES.md give them as limits.

## 2027-01-07, at 4a5895f

Seven bugs were found. In each, an agent's copy shows all or part of a value that README.md's "What's found" says is hidden, and neither that page nor NOTES.md gives the case as a limit. None was found in storage, access, removals or releases.

### What was tried

All on the built server:
- About 160 ways to write a setting or an address, most with a second file that repeats the password.
- The routes for files, look-ups and releases with no token, as another employee and in each role. Odd file names and ids. Repeats under an `Idempotency-Key`, also after a removal and a restart.
- Copies, removals and a ticket's deletion at once, and two officers removing each other. Eight kills during uploads, copies and removals lost nothing and brought nothing back.
- About 40,000 drawn files of quotes, escapes, codes and brackets. None failed or was slow. In about 7,000, putting each stand-in's value back gave the original.
- 46 repetitive files of 8 MiB (at most 1.3 s each), full tickets of crafted secrets (at most 7 s for a copy), an employee's whole 1 GiB with a kill, and 60 uploads of 8 MiB at once.

Not tried: a full disk, an earlier release's data, and what happens after a day.

### Bugs, worst first

Each input is the only file of a new ticket, with no terms. `⏎` is a line break.

**1. A connection string's password shows from its first `;`, even where that's quoted or part of an XML entity.** The whole password should be hidden. A web.config has to write `&` as `&amp;`, and braces are how ODBC quotes a value. The copy looks scrubbed, so nobody is warned.

| Input | Copy |
|-|-|
| `<add connectionString="Server=db;User Id=app;Password=hun&amp;ter22;x=1"/>` | `…Password=[SECRET-1];ter22;x=1"/>` |
| `<add connectionString="Server=db;Password=&quot;hunter22&quot;"/>` | `…Password=[SECRET-1];hunter22&quot;"/>` |
| `Server=db;Uid=app;Pwd={a;hunter22};Encrypt=yes` | `…Pwd=[SECRET-1];hunter22};Encrypt=yes` |

**2. A flag's value shows when it's the next item of a list, or on a continued line.** `hunter22` should be hidden, as it is in `redis-server --requirepass hunter22`. These are how `docker inspect`, Python's errors, Kubernetes and shell scripts write a command.

| Input | Copy |
|-|-|
| `{"Cmd":["redis-server","--requirepass","hunter22"]}` | unchanged |
| `Command '['mysql', '--password', 'hunter22']' returned non-zero exit status 1.` | unchanged |
| `args:⏎  - --password⏎  - hunter22⏎` | unchanged |
| `mysql --password \⏎  hunter22⏎` | `mysql --password [SECRET-1]⏎  hunter22⏎` |

**3. A name and value pair shows if a comment or another field is between the two, or in some other usual forms.** `hunter22` should be hidden, as it is in `- name: DB_PASSWORD⏎  value: hunter22⏎`. NOTES.md excepts only an XML value that comes before its name. Each of these came back unchanged:
- `- name: DB_PASSWORD  # prod⏎  value: hunter22⏎`, and the same with the comment on a line of its own
- `- value: hunter22⏎  name: DB_PASSWORD⏎`
- `{"Name":"/prod/db/password","Type":"SecureString","Value":"hunter22"}`
- `<property name="password" type="string" value="hunter22"/>`
- `<property><name>db.password</name><description>x</description><value>hunter22</value></property>`
- `<context-param>⏎ <param-name>db.password</param-name>⏎ <param-value>hunter22</param-value>⏎</context-param>`
- `<entry type="s" key="password">hunter22</entry>`

**4. A password in a URL shows when its name has encoded brackets.** `GET /login?user%5Bpassword%5D=hunter22` came back unchanged. `hunter22` should be hidden, as it is after `?user[password]=`. A browser sends that field this way, and the value itself isn't encoded.

**5. A comment or a line break beside a value has it missed.** These came back unchanged, though each is plainly the value of `password`, and should be hidden:
- `<password>hunter22<!-- prod --></password>`, and the same with the comment first
- `{"password":⏎  87654321}`

**6. A MAC address without leading zeros shows.** `? (10.0.0.1) at a4:2b:b0:c:d1:9e on en0`, which is how `arp -a` prints on macOS, gave `? ([IP-1]) at a4:2b:b0:c:d1:9e on en0`. The address should be `[MAC-2]`.

**7. A number just before an address is taken for its start.** The address's end then shows, equal addresses get different stand-ins, and different ones get the same. Each should be hidden whole, and SPEC.md wants one stand-in for each value. The last two are how `grep -n` prints a line.

| Input | Copy |
|-|-|
| `web01.10.20.30.40 web01.10.20.30.41 10.20.30.40` | `web[IP-1].40 web[IP-1].41 [IP-2]` |
| `12:2001:db8:85a3:0:0:8a2e:370:7334⏎2001:db8:85a3:0:0:8a2e:370:7334` | `[IP-1]:7334⏎[IP-2]` |
| `12:aa:bb:cc:dd:ee:ff⏎13:aa:bb:cc:dd:ee:ff` | `[MAC-1]⏎[MAC-2]` |

### For the owner to decide

README.md or NOTES.md allows the first five. Each was seen, and could hurt someone.

1. **A password that's hidden where it's set can show in the ticket's other files.** A second file's `tried hunter22` came back unchanged beside each of these:
   - `username=ann,password=hunter22,domain=CORP`, as in a mount's options
   - `<url>jdbc:mysql://db/x?password=hunter22</url>`, whose copy also loses `</url>`
   - `Set-Cookie: sid=hunter22; Path=/`
   - `{"apiKey":{"value":"hunter22"}}`
   - `1,"{""password"":""hunter22""}"`, which is JSON in CSV
   - `password=hunter22` in a UTF-16 file
2. **A removed file's values can still be read by an officer** (the first question in NOTES.md). After a staff list was downloaded and removed, a look-up of `EMAIL-1` gave `lee@example.com`. Where an unclosed bracket had made the rest of the file one value, a look-up gave all of that.
3. **These show whole:** `mysql -phunter22`, `app:hunter22@db`, `https://app:123/hunter22@host`, `db://app:hun<ter22@db/x`, `{"log":"requirepass hunter22"}`, `msg="a\ntoken=hunter22"`, and `ann@example.com` with `ESC[0K` inside it.
4. **These show in part.** The output of `diff` or `grep -n`, as in `+DB_PASSWORD=two words`, shows `words`. `password: long⏎  hunter22⏎` shows its second line.
5. **A listed term shows in another spelling.** `Ann Lee` misses `Ann%20Lee`, and the name with a no-break space. `Müller` misses `msg="M\u00fcller"`.
6. **Crafted uploads can use up the 3 GB that README.md asks for.** Of 24 simultaneous 8 MiB files of different lines like `pw=00002a&b c`, two got 413 `over_memory`, and in a similar run one got 500. The refused files weren't stored, and a retry got 201, but a client may take 413 as final. Ordinary logs weren't affected.

## 2027-01-07, a second review, at 155eabf

Seven more bugs were found, all in finding values. Six show a secret to an agent, and one gives an address several stand-ins. None was found in upgrades, storage, accounts or lists. The code hasn't changed since the review above, so its bugs stand too.

### What was tried

On the built server:
- Data from five earlier releases, each alone and all in turn, then removals and a kill. Old stand-ins kept their values, secrets stayed hidden, and the earlier release then refused to start.
- Writes that fail at a limit on file size (507, and nothing lost), a journal cut short and a second server on the same data (both refuse to start), and uploads cut short (not stored).
- Odd names and passwords for accounts, sessions after a password's change or reset, and a new employee with a removed one's name. Odd headers on uploads and downloads, and odd or borrowed `from` values.
- 10,000 each of tickets, terms and harmless addresses, added eight at a time and paged through. With 10,000 accented terms of 500 bytes, a small copy takes about a second.
- About 300 more ways to write a value, and 19 odd terms. Also 1,069 files of Python's library: one was withheld, and in the rest, putting each stand-in's value back gave the original.

In a simulation: 60 hours with kills after a ticket's deletion, a retried upload at 23 and 25 hours, and a clock that's set back. All went as NOTES.md says.

Not tried: whether a removal gets through on a disk that's really full. The simulated one refused every write with 507, even signing in.

### Bugs, worst first

Each input is in a new ticket, with no terms. `⏎` is a line break.

**1. The password shows in some usual settings files.** `hunter22` should be hidden, since it's the value of a sensitive setting. The first is how WordPress writes every wp-config.php, and the second is a .netrc.

| Came back unchanged | Though this is hidden |
|-|-|
| `define( 'DB_PASSWORD', 'hunter22' );` | `define('DB_PASSWORD', 'hunter22');` |
| `machine example.com⏎  login ann password hunter22⏎` | the same on one line |
| `SetEnv DB_PASSWORD hunter22⏎`, `fastcgi_param DB_PASSWORD hunter22;⏎` | `ENV DB_PASSWORD hunter22⏎` |
| `requirepass hunter22 #prod⏎` | `requirepass hunter22 # prod` |

Also, `const password: string = "hunter22";` gave `const password: [SECRET-1] = "hunter22";`, which looks scrubbed.

**2. A password or a token shows in a logged request.** README.md says that these are found in JSON, headers and logs' lines, and that a bearer token is. Each should be hidden whole. The first is how a browser's HAR file has a form's field, and is hidden if the name is just `password`. The second is hidden without its `b`s.

| Input | Copy |
|-|-|
| `{"name":"user[password]","value":"hunter22"}` | unchanged |
| `[(b'x-api-key', b'hunter22')]` | unchanged |
| `[["Authorization","Basic hunter22"]]` | unchanged |
| `Content-Disposition: form-data; name="password"⏎⏎hunter22⏎--x`, with CRLF | unchanged |
| `sent Bearer [REDACTED]` | `sent Bearer [SECRET-1]!AQ8hunter22` |

`{"header":"Bearer [REDACTED]"}` came back unchanged too.

**3. A private key shows whole in PuTTY's format, and in SSH2's.** README.md says that a private key is found, and gives no limit on its format. Both came back unchanged:
- `PuTTY-User-Key-File-3: ssh-ed25519⏎Encryption: none⏎Comment: k⏎Public-Lines: 1⏎AAAAC3Nz⏎Private-Lines: 1⏎AAAAIHhunter22⏎Private-MAC: 0a1b⏎`
- `---- BEGIN SSH2 ENCRYPTED PRIVATE KEY ----⏎hunter22⏎---- END SSH2 ENCRYPTED PRIVATE KEY ----`

**4. An XML list of secrets has at most its first one hidden.** All should be, as in JSON or YAML.

| Input | Copy |
|-|-|
| `<apiKeys><string>hunter11</string><string>hunter22</string></apiKeys>` | `…<string>[SECRET-1]</string><string>hunter22</string>…` |
| `<passwords><item>hunter22</item></passwords>` | unchanged |

**5. A setting inside another's value isn't always followed.** NOTES.md says that "the value of a setting inside it" counts as a secret. So a second file's `tried hunter22` should have a stand-in.

| It came back unchanged beside | Though it's hidden beside |
|-|-|
| `INFO token=abc,password=hunter22` | `INFO user=abc,password=hunter22` |
| `{"credentials":{"apiKeys":["hunter22"]}}` | `{"db":{"apiKeys":["hunter22"]}}` |
| `credentials:⏎  password: \|⏎    hunter22⏎` | `db:⏎  password: \|⏎    hunter22⏎` |

**6. A stray quote earlier on its line shows a quoted secret that begins with `/`, a comma or a space.** `José's login failed: token='/hunter22'` came back unchanged, and so did `27" monitor token="/hunter22"`. The value should be hidden, as it is after `Jose's`. One base64 key in 64 begins with `/`.

**7. One address gets several stand-ins, or two get one.** SPEC.md wants equal values to have the same stand-in, and the bytes outside them unchanged. The first row is how SQL Server and Python quote a string. The first two should each have one stand-in three times, and the last should have Ann's twice.

| Input | Copy |
|-|-|
| `ann@example.com N'ann@example.com' b'ann@example.com'` | `[EMAIL-1] [EMAIL-2]' [EMAIL-3]'` |
| `q=ping%208.8.8.8 q=%228.8.8.8%22 8.8.8.8` | `q=ping%[IP-1] q=%[IP-2]%22 [IP-3]` |
| `?to=bob%40example.com%2Cann%40example.com&cc=ann%40example.com` | `?to=[EMAIL-1]&cc=[EMAIL-2]` |

### For the owner to decide

README.md or NOTES.md allows these. Each was seen, and could hurt someone.

1. **One ordinary error can hide a whole log.** A file had `SyntaxError: Unexpected token ' in JSON at position 1`, then 50,000 harmless lines, and then `WARN can't retry`. Its whole copy was `SyntaxError: Unexpected token '[SECRET-1]`. The lines `Unexpected token: {` and `expected -----BEGIN PRIVATE KEY----- header` each hide the rest of a file too.
2. **A term that's pasted with an invisible character is accepted, and misses the word.** With a zero-width space, a byte order mark or direction marks beside `falcon` in the term, `falcon` still shows. The officer isn't warned.
3. **A term shows where a file's syntax escapes it.** `O'Brien` misses SQL's `O''Brien`, `Smith & Sons` misses XML's `Smith &amp; Sons`, and `CORP\ann` misses `u="CORP\\ann"`. Also, `Οδυσσέας` misses `ΟΔΥΣΣΕΑΣ`, as Greek writes it in capitals.
4. **These names don't count as sensitive:** `ENCRYPTION_KEY_OLD` (though `ENCRYPTION_KEY` does), `STRIPE_KEY_LIVE`, `SSHPASS`, `adminpass` and `-storepass`.
5. **These show whole:** a CSV's password column, as in `user,password⏎ann,hunter22`, `curl -u ann:hunter22`, `IDENTIFIED BY 'hunter22'`, Cisco's `enable secret 0 hunter22`, and nginx's `{\x22password\x22:\x22hunter22\x22}`.
6. **A value of several lines shows in a log that puts a prefix on each,** as in `web-1  | - name: DB_PASSWORD⏎web-1  |   value: hunter22`, or a YAML block with timestamps.
