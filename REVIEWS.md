# Reviews
The bug below has since been fixed, and the owner has settled every question. README.md and NOTES.md say what holds today.

## 2027-01-06, at 76e353b
One bug, which needs a full server that's short of memory.

### Bug: a full server resets clients that it let in, partway through a list
**Input.** Make a volume of 500,000 headings (25 MB), and serve it in 256 MB, of which it uses 186:

    python3 -c "
    print('volume: v\ntitle: T')
    for i in range(500000): print(f'heading: subject {i:06}, a note on it\npages: 1, 2')" > v.txt
    STET_MEMORY=256M tmp/main --listen 127.0.0.1:2628 v.txt

A batch is `MATCH v prefix "subject 0"` and then `STATUS` 5,000 times, with CR LF endings (40 KB). One client sends it, reads the answers and leaves. A few seconds later, 256 clients connect, 20 ms apart. Each gets its 220, sends the batch and closes its sending side. Three seconds after the last has connected, they all begin to read.

**Right answer.** Each gets what the first client got: 100,000 matches, `250 ok` and 5,000 210s. Rules 4 and 7 in NOTES.md promise every answer to a client that pauses for under ten minutes, and one that has closed its sending side "keeps its place until it has its replies". A client that there's no room for should get 420 instead of 220.

**What it did.** 68 of the 256 got the `152` line and part of the list, and then a reset. The server logged "task stopped: Memory" and carried on. That happened in four runs out of four, one of them with a pause of 20 seconds.

The case is narrow. Every client got its answers when the batch had 0, 1,000 or 20,000 `STATUS` lines, when it ended with `QUIT` and the sending side stayed open, or when the limit was 300 or 400 MB.

### For the owner to decide
1. **Should the server refuse to start when its volumes leave no memory for clients?** With the volume above and `STET_MEMORY=200M`, it says that it's listening, but resets the first client after its 220, and greets no later one. At 128M it greets nobody. Only its log says why, and README.md doesn't say how much memory a volume needs.
2. **May `words` go on holding up other clients?** README.md names this gap, but the waits add up. With 500,000 names and 100 clients that each sent `MATCH * words zzz` ten times, another client's `STATUS` took 2.5 to 5 seconds. A search that computes for ten seconds gets a reset and no answer. I reached that only with a contrived input: three volumes of 500,000 names, all sharing 145 words with the query.
3. **Should an invisible character in a name be ignored, or refused?** Text that's pasted from a typeset index may have them. With a soft hyphen (U+00AD) after its "steam", "steamships" gets 552 from `DEFINE v steamships`, `MATCH v prefix steams` and `MATCH v words steamships`, and is filed before "steamboats". A zero-width space before "coal" hides it from DEFINE too.
4. **Does a locator ever need a comma?** Commas always separate locators, as README.md says, so `pages: 1,024, 12 (figs 3,4)` loads with no warning and is shown as `1, 024, 12 (figs 3, 4)`.
5. **Should a file's last line have to end?** A file that was cut short inside `pages: 102-118` loads, and shows `102-1`. Requiring a line ending would catch that, but would also refuse whole files from some editors.

### What I tried, with no fault found
- 90,000 searches of 900 random volumes, compared byte for byte with a Python model of the rules. They had all strategies, DEFINE, `*` and `!`, subheadings, ties, quotes, apostrophes, accents, Greek, Hangul and kana.
- Bad syntax, bad UTF-8, HTTP, lines of 6,141 to 6,146 bytes with each ending, a line of 50 MB, and curl.
- A hundred clients sending a byte at a time, a million commands before any read, a minute's batch of `words` searches, and 3,000 volumes.
- The ten minutes on real sockets, at 590 and 612 seconds, with clients that were idle, partway through a line, stalled, half closed or had quit.
- Stopping while 300 clients searched (gone in under four seconds), and restarting on the same port after a kill.
- Files that were empty, UTF-16, joined together, given twice, reached through a link or replaced while served, and headings that look like a reply or a field.

## 2027-01-06, at 62cf1ca
A second look, where the first didn't go. No new bug. The code hasn't changed, so the bug and the questions above still stand.

### For the owner to decide
The first two fall short of what NOTES.md says. I don't count them as bugs, since they're the server library's way of holding off callers and of stopping.

1. **May a full server drop a client that's still sending its first command?** NOTES.md says that only one that "has sent nothing" gives way. With `STET_MEMORY=32M` and 31 other clients, one sent `DEFINE vol1 ` a byte every 0.6 seconds. When a newcomer arrived after six seconds, it got 420 and no answer. A client that had finished one command kept its place.
2. **May a stopping server leave commands unanswered, though the client is reading?** NOTES.md says that it "first answers the commands that have arrived", but the four seconds win. With the volume of 500,000 headings above, a client sent `MATCH v words zzz` 2,000 times just before SIGTERM. It got about 400 answers and then 421. With `MATCH * prefix ""` 100 times, it got about 40 lists, part of the next, and a reset.
3. **Should README.md say that curl can't define a subheading?** It's the only client that README.md names, and version 7.88 splits its URL at every colon, even `%3A`. So `d:steam%20engine%3A%20patents:v` gets 550, and `m:steam%20engine%3A:v:prefix` gets 551. The server is right to refuse what curl sends. With curl, a user has to define the heading instead.
4. **Should ʿ, ʻ and ʼ (U+02BF, U+02BB and U+02BC) count as apostrophes?** Transliterated names have them, and Unicode calls them letters. So `MATCH v words abd` gets 552 for "ʿAbd al-Malik", which is filed after "Zola", and "OʼBrien" is filed after "Owen".
5. **Should ' find ’ in `exact` and `prefix`?** Punctuation counts there, as you decided, but these two look alike, and filing treats them alike. With the heading "O’Connell, Daniel", `DEFINE v "O'Connell, Daniel"` and `MATCH v prefix "O'C"` get 552. `words` finds it.
6. **Should Turkish ı match I?** README.md says that searches ignore case, but Unicode's rules don't pair those two. So `DEFINE v DIYARBAKIR` gets 552 for "Diyarbakır", and `words` finds "Işık" by neither "ışık" nor "isik".

One more fact for the earlier question on memory: loading needs more than serving, and `STET_MEMORY` doesn't limit it. The volume above peaks at about 265 MB, even with a limit of 220.

### What I tried, with no fault found
- A heading for each of 144,695 characters, which is all of Unicode 14 that a value may have, apart from private use. They were filed as a Python model files them. Each was found as written, in upper, lower and title case, composed and decomposed, except for ı.
- 2,000,000 locators on one line, 1,000,000 cross-references, 262,144 headings that differ only in case, 200,000 subheadings of a long heading, and names of 290 accents. Each loaded in under four seconds, and was answered in under one.
- One client that sent 3,000,000 blank lines, a line of 1 GB, or a long batch of searches or lists. No other client waited over 50 ms.
- 48,000 clients that closed or reset at odd moments, which leaked no memory or descriptors, and 5,000 in a row through a server with 32 places.
- Full servers of 32 to 256 MB with a small volume, whose clients all stalled with nearly the largest backlog. Also 30 to 200 stalled clients with the large volume, in 220 to 300 MB. The bug above showed in none of these.
- Clients of a full server that paused for nine minutes, partway through a later command or with a list unread, while newcomers kept arriving.
- Stopping with a batch that ended in half a line, a line that was too long, or QUIT. SIGINT, and suspending the server for 15 seconds during a search.
- A volume from a pipe or standard input, a folder, a missing file, odd file names, IPv6, and options among the files.
