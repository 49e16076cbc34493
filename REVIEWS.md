# Reviews
Still open from the two reviews below: the first's bug 4, for a Message-ID with no `@`, and the second's bugs 3 to 6.

## 2027-01-08, at 1905e0f
All of this was seen on the built broker.

### Bugs, worst first
1. **Mails with different Message-IDs are taken for one, and the second is lost.** Ann follows the customer `@acme.example`. Two mails from `sales@acme.example` are published, with `Message-ID: <1001.Acme <sales@acme.example>>` and `Message-ID: <1002.Acme <sales@acme.example>>`, as from a script that builds its identifiers out of From.
   - Right: two messages and two notices, since NOTES.md says that identifiers are compared exactly. If they're unusable, `ERR no_id` would at least warn the feeder.
   - Seen: `OK new <sales@acme.example>`, then `OK duplicate <sales@acme.example>`. Ann never hears of the second, and FIND doesn't have it.
   - It's the same with `<1001@<host>>` and `<1002@<host>>` (both `<host>`), with the quoted `<"a>1"@x>` and `<"a>2"@y>` (both `<"a>`), and with the bare `b(1)@x` and `b(2)@x` (both `<b@x>`).
2. **An address that follows the parent in In-Reply-To is taken for the parent.** Ann follows the conversation of `<q3@x>`. These are published: `<q3@x>`, `<q4@x>`, `<r3@x>` with `In-Reply-To: Message <q3@x> by Bo <bo@shop.example>`, and `<r4@x>` with `In-Reply-To: Message <q4@x> by Bo <bo@shop.example>`.
   - Right: each reply goes under its own parent, and Ann hears of `<r3@x>`. NOTES.md says that the parent is the first identifier unless the wording puts the sender first. The words tell the two apart, so rule 2's exception doesn't apply.
   - Seen: Ann doesn't hear of `<r3@x>`. The two unrelated replies are merged for good, under `<bo@shop.example> missing`. `ATTACH <r3@x> <q3@x>` gets `ERR has_parent`.
   - The address is also taken in `Your message <id> to Sales <address>` and `Ihre Nachricht <id> von Bo <address>`.
3. **A reply to two threads puts all of one thread in a branch of the other.** Ann follows the branch of `<a2@x>`. These are published: `<a1@x>` and its reply `<a2@x>`, then `<b1@x>` and its replies `<b2@x>` and `<b3@x>`. Then `<j@x>` answers both threads, with `In-Reply-To: <a2@x> <b2@x>` and `References: <a1@x> <a2@x> <b1@x> <b2@x>`. Then `<b4@x>` answers `<b3@x>`.
   - Right: the conversations merge, and Ann hears only of `<a2@x>`. NOTES.md says that a reply to several messages is only in the branch of its parent, here `<b2@x>`, and rule 2 has no exception for it. Unlike in the ATTACH ticket's case 4, In-Reply-To shows that these References aren't one chain.
   - Seen: TREE has `<b1@x>` under `<a2@x>`. Ann hears of `<b1@x>`, `<b2@x>`, `<b3@x>`, `<j@x>` and `<b4@x>`.
4. **Some Message-IDs without angle brackets are refused.** Publish `Message-ID: 12345.abc`, or `Message-ID: c@x (added by <pm@relay>)`.
   - Right: `OK new <12345.abc>` and `OK new <c@x>`, since NOTES.md says that one without angle brackets is accepted.
   - Seen: `ERR no_id` for each, so nobody can hear of them.

### For the owner to decide
These look deliberate, or need unlikely mail, but could hurt a user.
- **A wrong guess outlives the ATTACH that corrects it, and spreads.** `<g@x>` and `<m@x>` have no references, and another mail wrongly has `References: <g@x> <m@x>`. A separate deal `<d@x>` has the replies `<p@x>` and `<o@x>`. After `ATTACH <m@x> <p@x>`, TREE has `<d@x>` under `<g@x>`, whose branch follower hears of all three. NOTES.md mentions only the parent, and the ticket says that ATTACH beats what References have suggested.
- **ATTACH can't mend a reply whose In-Reply-To is only an address.** The address counts as its own parent, so it gets `ERR has_parent`.
- **Made-up identifiers can keep a stray thread out.** Once 100 mails have filled a deal's 10,000 places, attaching a stray reply that has three replies of its own gets `ERR too_many`. With two, it gets `OK`.
- **A stranger can still shut a deal,** by sending 9,999 replies. The next honest one gets `ERR too_many`.
- **References written as encoded words aren't read.** A reply with `References: =?utf-8?Q?=3Cq3@x=3E?=` stays apart until it's attached. If the brackets aren't encoded, and the identifier is split over two words, it goes under a parent that doesn't exist.
- **A very deep thread that's fed newest first is slow if its branch is followed.** Each mail named the root and its parent. A chain of 2,000 took 79 s with 100 followers of the root's branch, and one of 10,000 took 98 s with three. With followers of the conversation, they took 2 s and 3 s. A chain of 500 with ten followers of the branch took 0.5 s.

### Tried, with no bug found
- 12,000 random PUBLISHes, ATTACHes and follows of each kind, with looping references and kills, against a separate model of the replies, TREE, notices and FIND.
- Four feeders racing to attach 8,000 replies to two parents, through kills and a shutdown. Each reply ended under one parent, and was announced once.
- Wrong tokens and roles, bad arguments, a second broker on the same data through a link, each data file cut short, altered or removed, and a log that can't grow.
- Names and subjects in 18 charsets, fields of 260 KB of hostile text, and headers on both sides of the size limit.
- 100 FINDs at once on 100,000 messages while mail came, 100 TREEs at once of the largest conversation, a listener that doesn't read, and connections that were silent for over two minutes.
- The follower of a sixth place above a missing message hears nothing, which the owner has accepted.

## 2027-01-08, a second review, at aaeefdb
All of this was seen on the built broker. The code is as it was for the review above, whose bugs are still open.

### Bugs, worst first
1. **An address in References merges unrelated deals for good.** Ann follows the conversation of `<q1@x>`. `<q1@x>` and `<q2@x>` are published. Then `<r1@x>` is, with `References: <q1@x> "Bo <bo@shop.example>"`, and `<r2@x>` with `References: <q2@x> "Bo <bo@shop.example>"`.
   - Right: two conversations, and Ann hears only of `<q1@x>` and `<r1@x>`. RFC 5322 (4.5.4) allows a quoted phrase there, and says to ignore it. Rule 2's exception for addresses covers only In-Reply-To.
   - Seen: one conversation, with both replies under `<bo@shop.example> missing`. Ann hears of all four. `ATTACH <r1@x> <q1@x>` gets `ERR has_parent`.
   - They also merge if each has a correct In-Reply-To, and with `References: <id>; from Bo <bo@shop.example> on Monday`, a wording that's read rightly in In-Reply-To.
2. **What comes before the parent in In-Reply-To is taken for it.** This is the reverse of bug 2 above. With the same follow and mails, the replies have only `In-Reply-To: <bo@shop.example> wrote in <q1@x>`, and the same for `<q2@x>`.
   - Right: each goes under its own parent, as it does with `Bo <bo@shop.example> wrote in <id>`. NOTES.md says that the parent is the last identifier if the wording puts the sender first.
   - Seen: Ann doesn't hear of `<r1@x>`. The two replies merge under `<bo@shop.example> missing`, and ATTACH gets `ERR has_parent`.
   - It's the same with `Message from Bo <address> from Monday <id>`. With `Your message "<EXT> Quote from Acme" <id>` they merge under `<EXT>`, though `"<EXT> Quote for Acme"` is read rightly.
3. **TREE shows the wrong parent for honest mail that's out of order.** The true chain is `<a@x>`, `<b@x>`, `<m@x>`, and `<m@x>` never comes. These are published in order: `<a@x>`, `<r1@x>` with References `<a@x> <m@x>`, `<r2@x>` with References `<b@x> <m@x>`, and `<b@x>` with References `<a@x>`.
   - Right: `0 <a@x>`, `1 <b@x>`, `2 <m@x>`, and both replies at depth 3, as in the five other orders of the last three mails. NOTES.md lets the first place named stand in if the order is unknown, but `<b@x>`'s own header has settled it.
   - Seen: `1 <b@x>` with nothing below it, and `1 <m@x>` beside it. Yet the follower of `<b@x>`'s branch hears of both replies, so TREE and the notices disagree.
   - In 4 of 300 random honest threads, TREE ended with a place under one that the mail showed wasn't the nearest.
4. **FIND resets the connection with no reply when it runs out of memory, which it can do in a store that's far from full.** With `STET_MEMORY=100M`, publish 100,000 mails with no references and subjects such as `forty chairs for the office 7`. The log puts the data at 20 MB. Send one `FIND chairs`.
   - Right: `OK 50 100000`, or at least an `ERR` or a `BYE`. README.md says that each request gets a reply, and that the broker says `BYE` when it ends a connection. NOTES.md says only that writes fail, and when memory is nearly full.
   - Seen: a reset each time, also after a restart, while new mail is still accepted. It works with `128M`.
   - With `300M`, and deals of five mails published until they got `ERR down`, it was reset each time too.
5. **A reply that names itself first in In-Reply-To loses its parent.** Ann follows the branch of `<q@x>`, which is published. Then `<r@x>` is, with `In-Reply-To: <r@x> <q@x>`.
   - Right: it goes under `<q@x>` and Ann hears of it, as when References has that text. NOTES.md says that references to the mail itself are skipped.
   - Seen: TREE has two roots, and Ann doesn't hear of it. It's the same with `In-Reply-To: <> <q@x>`.
6. **A display name or a comment can count as the sender.** Ann follows the customer `jo@acme.example`. A mail has `From: =? "???= <jo@acme.example>" <eve@evil.example>`, or `From: =? (???= <jo@acme.example>) <eve@evil.example>`.
   - Right: no notice. Both are well formed and from `eve@evil.example`, and README.md says that display names and comments never count.
   - Seen: Ann hears of each, as `customer jo@acme.example`. It takes a hostile sender, but unlike plain forgery, the true address in From is the sender's own.

### For the owner to decide
- **A stranger's mail can run ATTACH if the feeder and the broker disagree on where a header ends.** The broker ends it at an empty line with either line ending. A feeder that cuts mail at `\n\n` would pass on `Message-ID: <e@x>\n\r\nATTACH <4> <5>\n\n` as one header. That ATTACH got `OK`, and merged two deals for good. README.md doesn't warn the feeder's author.
- **After a backup is restored, LISTEN can skip notices with no warning.** The backup had Ann's notice 1, and she had handled 3. Two new mails took the numbers 2 and 3, and then the two lost mails were sent again. `LISTEN 3` repeated the two that she knew, and left out the new ones. She gets `ERR ahead` only if she reconnects before the numbers catch up. README.md suggests a backup as the way to go back.
- **A field with an odd name spoils the field before it,** since it's read as a continuation. `X-Spam Score: 1` or `X-Prüfung: ok` after `From: jo@acme.example` makes the mail nobody's. `X-Empfänger: Sales <sales@shop.example>` after References makes that address the parent, and merges all such deals.
- **A placeholder such as `In-Reply-To: <null>` merges all the mail that has it.**
- **When memory is full, more than new mail stops.** With `100M`, TREE of 3,000 messages waited 30 s and got `BYE full`. UNFOLLOW CUSTOMER of a customer who had written all the mail got `ERR down`.
- **Some foreign customers are hard to find or follow.** `FIND izmir` misses `İzmir`, and `FIND yılmaz` misses `YILMAZ`. No customer's follow covers `jo@bücher.example`: its domain gets `ERR args`, and `@xn--bcher-kva.example` doesn't match it.

### Tried, with no bug found
- Random mail and follows saved by the builds at 74018c6 and 400e052, then 59 kills while this build started on each, and then ATTACHes and more mail. Replies, trees and notices matched those of a store that only this build had written.
- 277,000 mails streamed on one connection for 150 s, through a rewrite of the log. Six listeners each got every notice once, though they read slowly, sent requests a byte at a time, or reconnected 13,000 times.
- The branch followers of 300 honest threads of 30 messages, with shortened References, lost mail and ATTACHes, against a separate model.
- Both sides of the three time limits and of a command's length, clients that close their sending side, a header that's cut off, and 400 strangers' connections with 256 file descriptors.
- Raw Japanese and Latin-1 names, wrongly declared charsets, a character split between encoded words, and odd lists of tokens.
- The data folder removed or moved while in use, after which writes get `ERR down`.
- 30 people following a customer with 100,000 messages at once (19 s in all), and a mail to a conversation with 100,000 follows (0.1 s).
