# Index Heading Lookup Server

This server shows an indexer how each volume of a work handled a subject. You give it a text file with each volume's index. You can then look up a heading to see its pages, cross-references and subheadings, or list the headings that fit a search. It speaks DICT, the dictionary protocol of RFC 2229, so any DICT client can ask it.

## A first lookup
Build the server, and start it on the three sample volumes:

    stet build
    tmp/main --listen 127.0.0.1:2628 sample/vol1.txt sample/vol2.txt sample/vol3.txt

In another terminal, ask how the first volume handled "steam engine":

    curl -s 'dict://127.0.0.1:2628/d:steam%20engine:vol1'

The answer has its pages and cross-references. The lines that begin with a number are the protocol's, and the first has a new id each time.

    220 index heading lookup server <> <29b21662095b5749@index-server>
    250 ok
    150 1 definitions retrieved
    151 "steam engine" vol1 "The Age of Steam, Volume I: Mines"
    steam engine
      Pages: 25-40, 77, 102-118
      See also: {Boulton, Matthew}
      See also: {Watt, James}
    .
    250 ok
    221 closing connection

Put `*` in place of `vol1` to ask every volume. To list the headings that begin with "steam", use `dict://127.0.0.1:2628/m:steam:*:prefix`.

Anyone who can reach the server's address can read every volume. There's no authentication and no MIME option.

## Searching
curl can't send a name with a colon in it by a `dict://` address, so the other examples type their commands to the server. Connect as follows, and press Ctrl-C when you've finished:

    curl telnet://127.0.0.1:2628

Type what comes after each `>`. `MATCH` lists the names that fit a search:

    > MATCH * prefix steam
    152 5 matches found
    vol1 "steam"
    vol1 "steam engine"
    vol2 "steam engine"
    vol2 "steamships"
    vol3 "steam engine"
    .
    250 ok

Each volume is one DICT database. A search names one of them, or `*` for every volume, or `!` for the first that has a match, in the order of the files. Searches ignore case and extra spaces.

| Command | What it gives |
|-|-|
| `DEFINE vol1 "steam engine"` | the heading's pages, cross-references and subheadings |
| `MATCH vol1 prefix steam` | the full names that fit, by the strategy `exact`, `prefix` or `words`. `.` means `prefix` |
| `SHOW DB`, `SHOW STRAT` | the volumes, or the strategies |
| `SHOW INFO vol1`, `SHOW SERVER`, `STATUS`, `HELP` | a description |
| `CLIENT text`, `QUIT` | an acknowledgment, or a goodbye |

### Subheadings
`DEFINE` shows a heading with all of its subheadings, in the file's order:

    > DEFINE vol3 "steam engine"
    150 1 definitions retrieved
    151 "steam engine" vol3 "The Age of Steam, Volume III: Patents and Mills"
    steam engine
      Pages: xii, 25-40, 203n
      See also: {Watt, James}
      - patents
        Pages: 102
        - extension of 1775
          Pages: 104-106
      - in mills
        See: {cotton mills}
    .
    250 ok

Searches go by full names. A heading's full name is its text. A subheading's is its parent's full name, a colon, a space and its own text, so `DEFINE vol3 "steam engine: patents"` shows just that part.

`MATCH` leaves out a subheading if something that it's under fits too, since that definition shows it. That's why the prefix "steam" listed no subheadings. Add the colon to list them:

    > MATCH vol3 prefix "steam engine:"
    152 2 matches found
    vol3 "steam engine: in mills"
    vol3 "steam engine: patents"
    .
    250 ok

### Searching by words
The `words` strategy finds a subject wherever it's filed. A full name fits if each word of the query begins some word of it, in any order:

    > MATCH * words patents
    152 1 matches found
    vol3 "steam engine: patents"
    .
    250 ok

    > MATCH * words "James Watt"
    152 2 matches found
    vol1 "Watt, James"
    vol3 "Watt, James"
    .
    250 ok

## Serving your own volumes
Write a file like this for each volume, and name the files when you start the server:

    # A comment.
    volume: vol1
    title: The Age of Steam, Volume I: Mines

    heading: steam engine
      pages: xii, 25-40, 203n
      see also: Watt, James
      subheading: patents
        pages: 102
        subsubheading: extension of 1775
          pages: 104-106

    heading: engines
      see: steam engine

The file is UTF-8, and begins with `volume:` and `title:`. Headings may come in any order, each with any number of `pages:`, `see:` and `see also:` lines. Commas always separate the locators in `pages:`, so `1,024` is two of them, and each cross-reference has a line of its own. Indenting means nothing.

A `subheading:` belongs to the latest heading, and a `subsubheading:` to that heading's latest `subheading:`. Pages and cross-references belong to the nearest heading or subheading above them.

The files are read once, at the start. If one has a mistake, the server names the line and doesn't start.

## The fine points

### Which spellings are alike
Searches read ’ as '. Otherwise accents and punctuation count, except in `words`. Case goes by Unicode's default rules, so Turkish ı doesn't match I or i.

Pasted text often has a soft hyphen (U+00AD), a zero-width space (U+200B), a word joiner (U+2060) or a byte-order mark (U+FEFF). Every search, and filing, treats these four invisible characters as if they had never been typed, in names and in queries. Any other invisible character counts. Names are still shown as they were written. But if a subheading's parent ends in spaces and those invisible characters, the subheading's full name leaves out the spaces before the colon.

### More about `words`
Pages and cross-references aren't searched, and a query with no word finds nothing.

A word is a run of letters, marks and numbers. Accents (U+0300 to U+036F) are dropped first, so "seguin" finds "Séguin", but "o" doesn't find "Ørsted". ʿ, ʻ and ʼ (U+02BF, U+02BB and U+02BC) are letters and not apostrophes, so "abd" doesn't find "ʿAbd al-Malik", which is filed after "Zola".

This strategy looks at every name, and other clients wait while it does. With 500,000 names that takes 10 to 100 ms, or a few seconds if they all share a hundred words with the query. The waits add up: with 100 clients searching 500,000 headings, a newcomer waited twelve seconds.

### The order of matches
Volumes come in the order of their files. Each volume's matches, by any strategy, are filed word by word, as in a printed index, and so are its definitions if DEFINE finds several. Names are shown as they were written, and inside a definition, subheadings stay in the file's order.

Two headings, or two subheadings of the same parent, are compared by their own text:
- The apostrophes ' and ’ are dropped, and then the words are taken as `words` finds them, with case folded and accents dropped. So "O'Brien" is filed as "obrien", though `words` still finds it by "brien".
- The first word that differs decides, by code point, and a word comes before a longer one that it begins. So "steam engine" comes before "steamships".
- A text that runs out of words comes first, so one with no word is first of all.
- Texts with the same words go by code point with just their case and spacing folded and ’ read as ', so "resume" comes before "résumé". If they still tie, as "resume" and "Resume" do, they keep the file's order.

All that's under a heading or subheading is filed straight after it, whether or not it's listed itself. So the subheadings of "steam" come before "steam engine". A heading with a colon in it is filed as any other is.

There are no rules for a language or for numbers, so "Ørsted" follows "Zola", and "A10" comes before "A4".

### More about a volume's file
Lines end in LF or CR LF, and a comment can't have any other line ending in it. The last line needn't end, so a file that was cut short may still load.

A subheading with nothing to belong to is a mistake, and so is a heading or subheading with nothing but spaces and the four invisible characters. So is the very same full name twice, even if the two differ in those characters, or in how their letters are composed (Unicode's canonical equivalence).

A volume's name has up to 64 ASCII letters, digits, `-`, `_` and `.`. A title has up to 150 characters, and a full name, locator or cross-reference up to 300, so that replies fit the protocol's lines. None of them may have a tab, any other of Unicode's control characters, or a line or paragraph separator.

A definition puts each cross-reference in braces, which DICT clients show as a link. One that has `{` or `}` in it is shown just as it's written, with no braces added. DICT has no way to escape a brace, so a client may still take a value's own pair of braces for a link.

### Time limits
A client may be silent for ten minutes between commands. It may leave a reply unread for ten minutes too, whether or not it's still sending, and the ten minutes start again when it reads on. After that it's dropped. A client that keeps reading at 1 KB a second or more is never dropped, as long as the server can see it read.

A full server may drop a client that hasn't finished its first command in five seconds. A stopping server is gone in four seconds, even with commands unanswered.

The server sees only what the client's system takes from it, which has two effects:
- Reading shows in steps, usually of 100 to 400 KB. A client has to read a step in each ten minutes, so after a long pause, 1 KB a second may be too slow. A client that sets itself a receive buffer of many MB can have steps too large for that speed.
- Once that system has taken the last of a reply, the time that the client spends reading it counts as silence. It gets all of that reply, but may find the connection closed afterwards.

### Memory
The server's memory limit is `STET_MEMORY`, as in `STET_MEMORY=512M`, or else the container's or the machine's. To serve, volumes take roughly 200 bytes for each heading or subheading and 40 for each locator, plus four times the size of their files. That can be out by a quarter either way. To load, they need up to about half as much again, which `STET_MEMORY` doesn't limit, so the container or the machine has to have it. For example, 500,000 headings with two locators each, in a file of 25 MB, take 186 MB to serve, and about 280 MB to load.

It sets aside an eighth of that limit, 4.5 MB more, and what its volumes take. It lets in a client for each 384 KB that's left, up to one for each MB of the limit, and tells the rest 420. So in 256 MB it lets in 256 clients with small volumes, and about 90 with volumes that take 186 MB. If there's no room for even one, it says so and exits with 1, without listening.

That 384 KB for each client is an estimate. A stalled client holds 100 to 200 KB, and a little more for each volume, so the rule is good for up to about 4,000 volumes. It leaves out the system's own memory for sockets, so in a container, set `STET_MEMORY` to about two thirds of the container's limit.

## What's proved, and what's tested
It's proved that a search finds just the entries that fit, each with its own pages, and that the server writes the right reply to each line that it reads, in order. Which spellings are alike, the time limits and the memory rule are only tested. The lists below give the details.

The proofs cover any files and any command lines, but they don't say that the work finishes. A panic could end one connection, or keep the server from starting. A connection is also reset, even partway through a reply, if memory runs short or its search computes for ten seconds.

### Proved
- **Loading** (volume_file.stet, main.stet). If a file is accepted, it has just one `volume:` and one `title:`, at its top. Its volume has every heading and subheading in it, each with just the pages and cross-references that are written under it, in order. No two volumes share a name.
- **Subheadings** (entry.stet, outline.stet). Each is under just what it was written under, and its full name is its parent's, less any spaces at the end, then a colon, a space and its own text. Finding those spaces is only tested.
- **Syntax** (syntax.stet, command.stet). A line is split at spaces and tabs, with quotes keeping a phrase together and a backslash escaping the next byte. It gets 500 if its first word isn't a command, 502 if that command is left out, and 501 if its parameters are malformed or don't fit the command. Any other line is read as the command that it spells.
- **Codes** (reply.stet). A search gets the first of these that applies: 550 for an unknown database, 551 for an unknown strategy, or 552 if nothing fits. Otherwise it gets its results. Each other command gets its own kind of reply.
- **Searching** (searching.stet, lookup.stet, outline.stet, word_search.stet). DEFINE shows each entry that fits in the chosen volumes, once and in filing order, and no other. So does MATCH, but it leaves out a subheading if something that it's under fits too. Such a subheading is under exactly one entry that's listed. `DEFINE` with a volume and a quoted full name, as MATCH lists them, finds that very entry.
- **Filing** (filing.stet). However a file is arranged, its filing order has each entry once. Headings, and subheadings of one parent, go word by word, then by their full names with case and spacing folded, and only then by the file's order. All that's under an entry comes straight after it.
- **Writing** (wire.stet). The bytes written for a reply are just those that layout.stet describes, with the right count. A definition has each subheading that's under it, once and in the file's order, and each entry has its own pages and cross-references.
- **Framing** (framing.stet). Nothing in a volume can put a CR or an LF inside a line, or end a text early. Wrapping loses no locator.
- **Links** (framing.stet). Braces that the server adds to a cross-reference hold all of it, just as it was written, and are the only braces on their line. A cross-reference that has no brace of its own always gets them.
- **Order** (talk.stet). A connection writes the right reply to each line that it reads, once, before it reads the next. A line that's too long gets 500. The server chooses to hang up only after QUIT, when the client stalls, or when a read, a write or a wait fails, as it does on a timeout or a shutdown.
- **Waiting** (talk.stet, delivery.stet). Waiting for a client to read between commands loses none of them, and sends nothing. After QUIT or ten minutes' silence, whatever the client sends is ignored.

### Where the proofs stop
- Whether an entry fits is judged on the folded forms of full names and queries. Filing is judged on the words of each text. Folding case and spaces, reading ’ as ', ignoring the four invisible characters, when a space at the end of a prefix counts, dropping accents and apostrophes, and which characters make a word are only tested.
- They begin with the bytes that Stet's server library reads from a client. Each line that's answered is just as it arrived, but which bytes are dropped with a line that's too long, and the limit of 6144 bytes, are only tested.
- They end where a reply's bytes are handed on for sending (`Output.flush`). That those bytes reach the client, with nothing added, is only tested. So are the 220 greeting, and the 420 and 421 goodbyes.
- They don't cover the time limits. That a slow reader gets every answer, and that a stalled one is dropped, are only tested.
- They don't cover memory. That there's room for each client that's let in is only tested.
- They say what an accepted file gives. That a good file is accepted, that a repeated name and other mistakes are refused, which one is reported, and that volumes are searched in the order of the files are only tested.

### Tested
- DEFINE and MATCH are compared, line by line, with a plain model (src/model.tests) on generated files, and on headings that are long, blank or repeated. So is the whole server, with generated batches that arrive in generated pieces.
- Rearranging a generated file that has no ties doesn't change its lists. The built server files 500,000 headings that begin with accents and punctuation, and answers as many searches for two at opposite ends.
- A batch is cut at every byte. The built server gets 16 MB of commands at once, with 500,000 headings loaded, and serves a hundred clients together. It also defines and searches a heading with 500,000 subheadings.
- The built server, with 32 MB of memory, is filled with clients that all stall on each kind of large reply, and each of them then gets every answer. It's also filled in the least memory that it accepts for a large volume, and at three larger limits. With less, it exits without listening, and suggests a limit in which it does serve.
- Typing ’ for ', or adding the four invisible characters, doesn't change whether a generated name fits or where it's filed. Pairs of spellings are refused just if they're the same name.
- The longest values that a file may have fit RFC 2229's lines.
- A value may have any character but a control or a line or paragraph separator, and no other line ending can hide a line of a file.
- The time limits are tested with generated clients that pause, send, read slowly, quit and close their sending side. slow/readers.stet checks them on real sockets. It takes thirteen minutes, so it's run by hand.
- Tests check a full server's 420, a stopping server's 421, and the exit codes.
- The commands that are typed in this page's examples get the answers that are shown.

### Checked at run time
A volume's types refuse control characters, line and paragraph separators, and a bad name, whatever code builds one. The framing proofs rely on that.
