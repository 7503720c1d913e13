# Index Heading Lookup Server

A DICT server (RFC 2229) for the indexes of a multivolume work.
