# Notes

## Open questions
- Should a client get more than ten minutes, to allow for reading that the server can't see? TCP shows reading only in steps, which I measured at 100 to 400 KB. So a client that pauses for 9 minutes 55 seconds and then reads 1 KB a second looks, at 10 minutes 5 seconds, just like one that has read nothing. Rule 7 would keep the first, the ten-minute limit drops the second, and today both are dropped. A limit of about 17 minutes would keep both.
- Should silence be allowed for longer after a large reply? A client's system can take 2 MB or more at once, and the server can't tell reading that from silence. A client that takes over ten minutes on it gets all of it, but then finds the connection closed. Allowing for that would also keep a client that read quickly and went quiet, for a second for each KB.

## Rules that must always hold
1. A search gives me every heading that fits my strategy, and no other.
2. I get headings only from the volumes that I chose, each with its own pages and cross-references.
3. A phrase that I quote is one query, and I can look up any heading just as the server listed it.
4. Every command that I send gets one whole answer, in order, however the bytes arrive.
5. No match is 552, an unknown database is 550, an unknown strategy is 551, and bad syntax is 500 or 501.
6. Nothing in a volume's file can break an answer. A file with a mistake is refused, and never served in part.
7. If I never keep the server waiting for ten minutes, and I read at 1 KB a second or more when I do read, I get every answer whole and in order.
8. Where the server adds braces, they hold one whole cross-reference, just as I wrote it.

## Other rules
- Case is folded by Unicode's full rules, so "STRASSE" finds "Straße". An accented letter may be typed as one character or two.
- Accents and punctuation count in `exact` and `prefix`, so "resume" doesn't find "résumé".
- A prefix is compared by the characters of its folded form, so "e" doesn't find "école", and "i" finds "İzmir".
- A space at the end of a prefix counts, so "new " finds "New York" and not "Newton". An empty prefix lists every heading.
- Headings that differ only in case or spacing, such as "Bath" and "bath", are separate entries, and a search finds both. The very same heading twice in one file is a mistake.
- Results come volume by volume, in the code point order of their folded headings. Ties keep the file's order.
- There are no subheadings. Each is written as a heading of its own, such as "steam engine: patents".
- A heading may have no pages or cross-references. Locators are free text, and a cross-reference needn't name a heading that's loaded.
- A definition wraps its locators at 72 characters.
- The names of commands, databases and strategies may be in any case, and the last two may be quoted.
- A command's syntax is judged first, then its database, and then its strategy.
- A blank line gets 500. So does a line of over 6144 bytes, which is dropped whole. An unclosed quote, as in `DEFINE * O'Brien`, gets 501, and so does a parameter with bad UTF-8, or with an ASCII control character that has no backslash before it. The connection stays open.
- A control character after a backslash is accepted, and is never sent back.
- The server doesn't hang up on a web browser. Each line of an HTTP request gets its code.
- AUTH, SASLAUTH, SASLRESP and OPTION get 502. `SHOW INFO *` and `SHOW INFO !` get 550.
- A line may end in LF alone. One that has no ending when the client closes isn't answered.
- A client may send 16 MiB of commands before it reads any reply. That's a 256th of the memory limit if the limit is under 4 GiB, and less if the server is short of memory. After that, the server reads more only as the client reads.
- A client that has quit, or closed its sending side, keeps its place until it has its replies, with the same ten minutes to read on. Whatever it sends after QUIT is ignored.
- If a stalled client asks for more, and those replies fill the server's socket, its ten minutes start again from then. That happens only once until it reads on.
- A client that's dropped with a reply unread gets a reset, and no message. A full server says 420, and one that's stopping says 421.
- The server lets in one client for each MiB of its memory limit, which is `STET_MEMORY`, or else the container's or the machine's.
- When the server is full, a client that has sent nothing in its first five seconds is told 420 and gives way to a new one. In a flood, that can happen sooner.
- A server that's stopping first answers the commands that have arrived. A client that hasn't read those replies in about 3.4 seconds is cut off, so that the server is gone in four.
- The server exits with 2 for a bad option, and with 1 if it can't load a file or listen.
