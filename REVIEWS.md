# Reviews

## 2027-01-06, at 76e353b
One bug, which needs a full server that's short of memory.

### Bug: a full server resets clients that it let in, partway through a list
**Input.** Make a volume of 500,000 headings (25 MB), and serve it in 256 MB, of which it uses 186:

    python3 -c "
    print('volume: v\ntitle: T')
    for i in range(500000): print(f'heading: subject {i:06}, a note on it\npages: 1, 2')" > v.txt
    STET_MEMORY=256M tmp/main --listen 127.0.0.1:2628 v.txt

A batch is `MATCH v prefix "subject 0"` and then `STATUS` 5,000 times, with CR LF endings (40 KB). One client sends it, reads the answers and leaves. A few seconds later, 256 clients connect, 20 ms apart. Each gets its 220, sends the batch and closes its sending side. Three seconds after the last has connected, they all begin to read.

**Right answer.** Each gets what the first client got: 100,000 matches, `250 ok` and 5,000 210s. Rules 4 and 7 in NOTES.md promise every answer to a client that pauses for under ten minutes, and one that has closed its sending side "keeps its place until it has its replies". A client that there's no room for should get 420 instead of 220.

**What it did.** 68 of the 256 got the `152` line and part of the list, and then a reset. The server logged "task stopped: Memory" and carried on. That happened in four runs out of four, one of them with a pause of 20 seconds.

The case is narrow. Every client got its answers when the batch had 0, 1,000 or 20,000 `STATUS` lines, when it ended with `QUIT` and the sending side stayed open, or when the limit was 300 or 400 MB.

### For the owner to decide
1. **Should the server refuse to start when its volumes leave no memory for clients?** With the volume above and `STET_MEMORY=200M`, it says that it's listening, but resets the first client after its 220, and greets no later one. At 128M it greets nobody. Only its log says why, and README.md doesn't say how much memory a volume needs.
2. **May `words` go on holding up other clients?** README.md names this gap, but the waits add up. With 500,000 names and 100 clients that each sent `MATCH * words zzz` ten times, another client's `STATUS` took 2.5 to 5 seconds. A search that computes for ten seconds gets a reset and no answer. I reached that only with a contrived input: three volumes of 500,000 names, all sharing 145 words with the query.
3. **Should an invisible character in a name be ignored, or refused?** Text that's pasted from a typeset index may have them. With a soft hyphen (U+00AD) after its "steam", "steamships" gets 552 from `DEFINE v steamships`, `MATCH v prefix steams` and `MATCH v words steamships`, and is filed before "steamboats". A zero-width space before "coal" hides it from DEFINE too.
4. **Does a locator ever need a comma?** Commas always separate locators, as README.md says, so `pages: 1,024, 12 (figs 3,4)` loads with no warning and is shown as `1, 024, 12 (figs 3, 4)`.
5. **Should a file's last line have to end?** A file that was cut short inside `pages: 102-118` loads, and shows `102-1`. Requiring a line ending would catch that, but would also refuse whole files from some editors.

### What I tried, with no fault found
- 90,000 searches of 900 random volumes, compared byte for byte with a Python model of the rules. They had all strategies, DEFINE, `*` and `!`, subheadings, ties, quotes, apostrophes, accents, Greek, Hangul and kana.
- Bad syntax, bad UTF-8, HTTP, lines of 6,141 to 6,146 bytes with each ending, a line of 50 MB, and curl.
- A hundred clients sending a byte at a time, a million commands before any read, a minute's batch of `words` searches, and 3,000 volumes.
- The ten minutes on real sockets, at 590 and 612 seconds, with clients that were idle, partway through a line, stalled, half closed or had quit.
- Stopping while 300 clients searched (gone in under four seconds), and restarting on the same port after a kill.
- Files that were empty, UTF-16, joined together, given twice, reached through a link or replaced while served, and headings that look like a reply or a field.
