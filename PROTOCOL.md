# The protocol
A listener opens a stream, and then sends a report every 100 ms. The server sends only in answer to a request.

    listener                                server
    open "biology" at my bookmark       ->
                                        <-  opened at phrase 4, packet 10
    report: have < 10, room for < 13    ->
                                        <-  audio 10, audio 11 (lost), audio 12
                                        <-  status: sent < 13
    report: have < 11, missing 11       ->
                                        <-  audio 11, status
    report: have < 13, buffer is low    ->
                                        <-  status: play phrase 4 after 900 ms of silence

## Datagrams
Each is `WAP1`, a letter for its kind, its fields, and a CRC-32 (as in zip) of all of that. Anything else, or anything over 1,200 bytes, is dropped.

Numbers are big-endian and unsigned, and take 4 bytes unless a size is given. Text is a byte for its length, and then UTF-8. Lengths of time are in samples, at 8,000 a second. Phrases and packets are numbered from 0 through the whole book.

| Kind | From | Fields |
|-|-|-|
| `O` open | listener | nonce (8), token (text), book (text), place, and optionally `S`, the stream (16) that it replaces and that stream's recording (16) |
| `o` opened | server | stream (16), nonce (8), first phrase, first packet, number of phrases in the book, recording (16) |
| `x` refused | server | nonce (8), reason (1): 1 bad token, 2 try later, 3 no such book, 4 no such phrase, 5 the recording has changed, 6 no such page |
| `R` report | listener | stream (16), serial, acknowledged, wanted, permitted, buffered, overrun, playing, missing |
| `D` dated report | listener | stream (16), began (8), and then the rest of an `R` |
| `a` audio | server | stream (16), packet, and 1 to 512 samples, which are signed, 16-bit and little-endian |
| `s` status | server | stream (16), serial, sent, and up to 32 permits of: phrase, pause, end packet |
| `d` dated status | server | stream (16), time (8), and then the rest of an `s` |
| `Q` question | listener | stream (16), and a question |
| `f` finding | server | stream (16), and what was found |
| `u` unknown stream | server | stream (16) |

## Opening, moving and resuming
Repeat an open, with the same nonce, until it's answered. The place is one of:
- `B`: the student's bookmark, or else the start.
- `P` and a phrase. That may be the number of phrases, for a stream with nothing left to send.
- `G` and a print page's number: the phrase with which that page begins.

To move, ask where the student's moves lead (see Questions), and begin no phrase meanwhile. Then drop what's buffered, and open another stream at that phrase, with a new nonce. If every move was refused, just go on playing.

A stream works only from the address and port that opened it, and its first report closes the earlier ones from there. After `u`, go on playing, and open a stream at the first phrase that has no permit.

In each open after your first, name the last stream that you had, and the server closes it. Your address may have changed without your knowing, and a late `R` from the old one would move the bookmark back.

## When a recording changes
A recording is named by the first 16 bytes of the SHA-256 of all its samples, pauses included, as signed, 16-bit, little-endian numbers. The headings and the rest of the WAV file don't count.

Phrase and packet numbers mean nothing in another recording. So with the stream that an open replaces, send the recording from that stream's `o`. If the book's is different, the server opens no stream, and refuses with 5. It checks that after the token and the book, and before the place. Play the phrases that have permits, and then tell the student.

## Reports
| Field | Meaning |
|-|-|
| began | Only a `D` has this. It's the date of the phrase that began last, or 0 before any (see The bookmark). |
| serial | It rises from 1 with each report. |
| acknowledged | Every packet below this has arrived. |
| wanted | There's room for the packets below this. Raise it no faster than the link delivers. |
| permitted | The permit for every phrase below this has arrived. |
| buffered | What's left to play of those phrases and their pauses. |
| overrun | The total by which this stream's finished pauses outlasted their permits, leaving out any silence for which the student held the book. |
| playing | A byte of 0, or of 1 and then the phrase that began last (see The bookmark). |
| missing | Up to 8 packets to send again. |

The server answers with up to 8 packets, repairs first, and then a status with the report's serial. A packet below `sent` that hasn't arrived by then can be taken as lost. A report that's repeated or overtaken, or that can't be true, gets no answer.

Statuses and findings wait in a link's queue behind the packets. So when statuses slow down, keep fewer packets on their way, and don't take the delay for a longer link unless it lasts once they have all come.

A permit clears a phrase, whose packets run from the last phrase's end up to `end packet`. Play it once there has been at least `pause` of silence, counting any time spent waiting for it. Each status repeats the permits that the listener hasn't confirmed.

The server isn't told of a hold. Just begin no phrase, and go on reporting.

## The bookmark
A `D` is answered with a `d`, which gives the server's time in milliseconds. That's never earlier than the date of the student's bookmark. Count on from it by a steady clock, and catch up with any later `d` that's ahead, but never go back.

As a phrase begins, give it a date just after that time, and after your last phrase's. Send that as `began`, or 0 before any phrase, and keep it unchanged until another begins, even in a new stream. `playing` becomes the bookmark only if its date is later than the bookmark's. So naming an old phrase brings back a place that a crash lost, but never undoes what was read on another device.

An `R` is for listeners that don't date their phrases, and gets an `s`. Its `playing` becomes the bookmark whenever it's new to the stream, so such a listener can take the bookmark back. A date above 2^56 counts as none.

## Questions
A question is about its stream's book. It changes nothing, so repeat it until it's answered, and go on reporting meanwhile. It counts toward the quota and may get `u`, as a report does. One that names a phrase which the book doesn't have gets no answer.

| Question | Finding |
|-|-|
| `M`, earlier, phrase, left, and up to 200 moves | `M`, earlier, and a destination for each move |
| `W`, phrase | `W`, phrase, and the line that `w` prints, as up to 1,000 bytes of UTF-8 with no length |

`left` and each destination are a byte of 0, or of 1 and then a phrase. The first move starts from `phrase`, and each later one from where the last led. A refused move has no destination, and counts for nothing. A move is a letter and a number:

| Move | Leads to |
|-|-|
| `n`, 1 to 6 | The next heading of level 1 up to that one, or else the same phrase. |
| `p`, 1 to 6 | The nearest such heading before the phrase, or else phrase 0. |
| `g`, a page | That page's first phrase. It's refused if there's no such page. |
| `b`, 1 to 999 | That many phrases earlier, or else phrase 0. |
| `r`, 0 | `left`. It's refused if there's none. |

A `g` or an `r` that isn't refused sets `left` to the phrase that it started from.

The server only echoes `earlier`. Set it to the number of moves whose destinations you already have, and drop a finding with any other, so that each move counts once. You may add moves to a question as you repeat it, so a finding may cover just the first few.

A `W` finding can be nearly as large as a packet. So that it doesn't crowd out the sound, send the question just before a report, and repeat it only once the status of that report or a later one has come. On a slow link, do the same with an `M` of many moves.
