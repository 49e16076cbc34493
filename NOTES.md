# Notes

## Rules that must always hold
1. I hear exactly once of every message in what I follow, and of no others, whatever order the mail and ATTACHes come in. Following a customer covers every conversation that they've written in. A notice is repeated only if I ask to read it again. The exceptions are README.md's known limits, and mail that's refused, unless it's sent again and accepted.
2. Whatever the broker has confirmed or announced is still there after a crash, along with every notice that it brings me.
3. When conversations merge, I still follow all that I followed.
4. Only references join conversations, whether they come in a mail or by ATTACH. A shared subject or sender never does, and nor does anything in a closed quote or comment.
5. No message is its own ancestor, however broken its references are.
6. A reply is threaded the same whether or not its references are encoded, and whatever unrelated fields stand beside them.
7. The separate chains in a reply to several messages are never read as one from that reply's own header.
8. Once an ATTACH gets `OK`, TREE shows the reply directly under that parent, and nothing later moves it. One that's refused changes nothing.
9. Messages that never came can't keep an ordinary reply out of a deal. An ordinary reply is one that adds at most 3 places, counting its own.
10. Whether a mail or an ATTACH is accepted never depends on who follows what. Only a real lack of memory or disk may give it `ERR down`.
11. Only a feeder can publish or attach, and nobody else can read my notices or change what I follow.
12. FIND counts each matching conversation exactly once, after any merges. It shows nothing of what other people follow, changes nothing, and holds up no mail.

## Other rules
### Follows and notices
- A person has one follow for each identifier, and following it again sets its scope. After a merge they may have several on one conversation, and hear of it until they've ended them all.
- A follow of a customer is separate from one of a message whose identifier is spelled the same, and a follow of an address from one of its domain.
- Ending a follow takes back no notice, and following again announces only what the person hasn't heard.
- A listener's request is answered after the notices that are waiting for it. So a second LISTEN on one connection repeats any that were sent after its number. A client that stops reading is disconnected.
- Notices that are made together are in the order that their messages arrived, whatever their dates say.
- Tokens are read at startup. A person's follows and notices go by their name, so they outlast a change of token.

### Threading
- A mail's parent is the last of its References. The parent in In-Reply-To is added after those, unless In-Reply-To has that last one. A reference to the mail itself is skipped, but still counts as an item when In-Reply-To's parent is picked.
- If In-Reply-To has several items and no word before any, its parent is the first, or the last if text leads up to the first, as in `bo@x <bo@x> <id>`. If nothing but commas separates them, the others join the conversation too.
- A reply to several messages is only in the branch of its parent. Each message that its In-Reply-To lists ends a chain in its References. What comes next there begins a new chain, and that mail says nothing about what's above it. A parent that isn't in References ends the last chain there.
- When references disagree, a message's own word about its parent beats what others say of it. If messages' own words form a loop, the last to arrive isn't believed. Otherwise the earlier mail wins.
- An ATTACH counts as the reply's own word about its parent, given when the ATTACH came. So if the parent arrives later and names the reply as its own parent, it isn't believed.
- A place that other mails' References had put above an attached reply goes above its new parent, where it can, just as if the reply's header had named that parent. That place's branch followers then hear of the parent too, and perhaps of its whole deal.
- A reply whose own word wasn't believed has no parent of its own, and can be attached. One that's under the parent only by other mails' References is fixed there by an ATTACH.
- References that are too broken to make a link still join conversations. So TREE may show several roots. Roots and replies are in the order of their identifiers.
- If several places are above a missing message in an unknown order, TREE shows it under the first that was named, until later references name one that's known by then to be nearer. It is in the branches of them all, but none of them is in another's branch until mail shows which is higher.

### Reading a header
- An unindented line begins a field if it has a name and a colon, and the name has no angle bracket. Spaces and bytes outside ASCII are allowed in it. Any other line continues the field before it. Of a field that's repeated, the first counts.
- References and In-Reply-To are read as if their encoded words were written out, and adjacent ones joined. One inside a plainly written item, closed quote or closed comment stays as it is. An encoded identifier keeps its bytes outside ASCII, as a plain one does.
- A word's letter may be of any script, and bytes that aren't UTF-8 count as letters. An item that's cut short ends at the next whitespace or item. Case is ignored in the old wordings of In-Reply-To.
- A `<`, a `(` or a `"` that's never closed hides nothing in References or In-Reply-To. A Message-ID isn't taken from after such a `(`.
- Date, From and Subject are cut to 256 bytes, and their control characters become spaces. No other field is kept. The sender is read before From is cut.
- A sender whose address can't be named as a customer, because it's too long, or the part before its domain isn't ASCII or has a space or an `@` in quotes, still belongs to its domain. An address with quotes, such as `"jo"@acme.example`, can be followed with them or without.
- In From, a group's name and a mailbox with no `@` are passed over. If the first with an `@` isn't an address, the mail is nobody's.
- Mail that's saved stays as it was read, even if its header would be read differently now. If that goes for its Message-ID, it counts as new when it's sent again, and new replies don't find the saved one.

### Identifiers
- An identifier runs to the `>` that matches its `<`, in Message-ID, References and In-Reply-To. `<<d@x>>` is `<d@x>`. A Message-ID with a `>` left over outside comments gets `ERR no_id`.
- Identifiers are compared exactly, once whitespace is dropped, and each inner angle bracket or byte outside ASCII is written as `%XX`. So `<é@x>` and `<%C3%A9@x>` are the same. A command has to write inner brackets as `%3C` and `%3E`. One may have 512 bytes, as it's then written. A longer Message-ID gets `ERR no_id`.
- Angle brackets in a quote give a mail its Message-ID only if the quote is the whole field, as in `"<a@x>"`.
- A Message-ID without angle brackets is accepted if the field has an `@`, and no `<` or unclosed `(` outside its quotes and comments. It keeps its parentheses, as in `b(1)@x` and `b@x(1)`, except for a comment at either end that has whitespace beside it or within.

### Commands
- FIND's words are separated by ASCII whitespace, and quotes mean nothing special. `ß` doesn't match `ss`, and a letter with an accent doesn't match the same letter followed by a combining accent.
- A line that isn't UTF-8 isn't a command, even a FIND, except that FOLLOW CUSTOMER, UNFOLLOW CUSTOMER and a feeder's ATTACH get `ERR args`.
- A feeder's PUBLISH or QUIT with more words after it isn't a command. A staff command with the wrong words after it gets `ERR args`.
- A client has 60 s to sign in, and may then stay silent. A request may pause for 30 s, and take 2 minutes in all.

### Quotas and costs
- A header may have 256 KiB, counting one byte for each line's ending and nothing for the empty line, or it gets `ERR too_large`. A command may have 2,048 bytes.
- A mail is accepted if its conversation would then have at most 10,000 places. If it would have more, it must have at most 10,000 messages that have arrived, and at most 3 more places than the largest of the conversations that the mail touches had before. The mail's own place, newly held places and the places of smaller conversations that it merges all count toward the 3. Any other mail gets `ERR too_many` and changes nothing, and may be sent again later. A duplicate always gets `OK duplicate`.
- An ATTACH has the same limit, but adds no message. So a conversation with 10,000 messages still takes one that brings in no others.
- A person may have 1,000 follows, of which each customer is one. One more gets `ERR too_many` and changes nothing.
- FIND reads all the mail, as it was when the request came. For 100,000 messages and a few words, that takes about 0.1 s, or 0.5 s with the longest fields. Hundreds of words take a few seconds.
- One mail or ATTACH may bring any number of notices. Other writes wait for it, and reads go on meanwhile.
  - The largest merge has 10,000 messages in about 39,700 places. For 100 followers, it takes about 7 s and 700 MB with identifiers of 40 bytes, or 20 to 30 s and 4.4 GB with the longest (slow/largest_merge.py, on 4 cores). Both grow in step with the followers, and the memory limit should be twice the figure.
  - An ATTACH that makes that merge costs the same. A conversation can pass 39,700 places by at most one for each ATTACH to a parent that nothing had named.
  - Reads pause only while the notices are written to disk, which for those two is 0.1 s and 1.5 s. For 250 followers and the longest identifiers, it was 18 s.
  - A mail that takes over two minutes is worked out twice.
  - Hostile mail in the largest conversation takes about 10 s, or 30 s and 3.6 GB if 100 people each follow a different branch that it moves.
- Mail and notices are kept forever, and all of them are in memory. When memory or the disk is nearly full, writes get `ERR down`, and so does a mail whose notices don't fit.
