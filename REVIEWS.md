# Reviews

## 2027-01-08, at 1905e0f
All of this was seen on the built broker.

### Bugs, worst first
1. **Mails with different Message-IDs are taken for one, and the second is lost.** Ann follows the customer `@acme.example`. Two mails from `sales@acme.example` are published, with `Message-ID: <1001.Acme <sales@acme.example>>` and `Message-ID: <1002.Acme <sales@acme.example>>`, as from a script that builds its identifiers out of From.
   - Right: two messages and two notices, since NOTES.md says that identifiers are compared exactly. If they're unusable, `ERR no_id` would at least warn the feeder.
   - Seen: `OK new <sales@acme.example>`, then `OK duplicate <sales@acme.example>`. Ann never hears of the second, and FIND doesn't have it.
   - It's the same with `<1001@<host>>` and `<1002@<host>>` (both `<host>`), with the quoted `<"a>1"@x>` and `<"a>2"@y>` (both `<"a>`), and with the bare `b(1)@x` and `b(2)@x` (both `<b@x>`).
2. **An address that follows the parent in In-Reply-To is taken for the parent.** Ann follows the conversation of `<q3@x>`. These are published: `<q3@x>`, `<q4@x>`, `<r3@x>` with `In-Reply-To: Message <q3@x> by Bo <bo@shop.example>`, and `<r4@x>` with `In-Reply-To: Message <q4@x> by Bo <bo@shop.example>`.
   - Right: each reply goes under its own parent, and Ann hears of `<r3@x>`. NOTES.md says that the parent is the first identifier unless the wording puts the sender first. The words tell the two apart, so rule 2's exception doesn't apply.
   - Seen: Ann doesn't hear of `<r3@x>`. The two unrelated replies are merged for good, under `<bo@shop.example> missing`. `ATTACH <r3@x> <q3@x>` gets `ERR has_parent`.
   - The address is also taken in `Your message <id> to Sales <address>` and `Ihre Nachricht <id> von Bo <address>`.
3. **A reply to two threads puts all of one thread in a branch of the other.** Ann follows the branch of `<a2@x>`. These are published: `<a1@x>` and its reply `<a2@x>`, then `<b1@x>` and its replies `<b2@x>` and `<b3@x>`. Then `<j@x>` answers both threads, with `In-Reply-To: <a2@x> <b2@x>` and `References: <a1@x> <a2@x> <b1@x> <b2@x>`. Then `<b4@x>` answers `<b3@x>`.
   - Right: the conversations merge, and Ann hears only of `<a2@x>`. NOTES.md says that a reply to several messages is only in the branch of its parent, here `<b2@x>`, and rule 2 has no exception for it. Unlike in the ATTACH ticket's case 4, In-Reply-To shows that these References aren't one chain.
   - Seen: TREE has `<b1@x>` under `<a2@x>`. Ann hears of `<b1@x>`, `<b2@x>`, `<b3@x>`, `<j@x>` and `<b4@x>`.
4. **Some Message-IDs without angle brackets are refused.** Publish `Message-ID: 12345.abc`, or `Message-ID: c@x (added by <pm@relay>)`.
   - Right: `OK new <12345.abc>` and `OK new <c@x>`, since NOTES.md says that one without angle brackets is accepted.
   - Seen: `ERR no_id` for each, so nobody can hear of them.

### For the owner to decide
These look deliberate, or need unlikely mail, but could hurt a user.
- **A wrong guess outlives the ATTACH that corrects it, and spreads.** `<g@x>` and `<m@x>` have no references, and another mail wrongly has `References: <g@x> <m@x>`. A separate deal `<d@x>` has the replies `<p@x>` and `<o@x>`. After `ATTACH <m@x> <p@x>`, TREE has `<d@x>` under `<g@x>`, whose branch follower hears of all three. NOTES.md mentions only the parent, and the ticket says that ATTACH beats what References have suggested.
- **ATTACH can't mend a reply whose In-Reply-To is only an address.** The address counts as its own parent, so it gets `ERR has_parent`.
- **Made-up identifiers can keep a stray thread out.** Once 100 mails have filled a deal's 10,000 places, attaching a stray reply that has three replies of its own gets `ERR too_many`. With two, it gets `OK`.
- **A stranger can still shut a deal,** by sending 9,999 replies. The next honest one gets `ERR too_many`.
- **References written as encoded words aren't read.** A reply with `References: =?utf-8?Q?=3Cq3@x=3E?=` stays apart until it's attached. If the brackets aren't encoded, and the identifier is split over two words, it goes under a parent that doesn't exist.
- **A very deep thread that's fed newest first is slow if its branch is followed.** Each mail named the root and its parent. A chain of 2,000 took 79 s with 100 followers of the root's branch, and one of 10,000 took 98 s with three. With followers of the conversation, they took 2 s and 3 s. A chain of 500 with ten followers of the branch took 0.5 s.

### Tried, with no bug found
- 12,000 random PUBLISHes, ATTACHes and follows of each kind, with looping references and kills, against a separate model of the replies, TREE, notices and FIND.
- Four feeders racing to attach 8,000 replies to two parents, through kills and a shutdown. Each reply ended under one parent, and was announced once.
- Wrong tokens and roles, bad arguments, a second broker on the same data through a link, each data file cut short, altered or removed, and a log that can't grow.
- Names and subjects in 18 charsets, fields of 260 KB of hostile text, and headers on both sides of the size limit.
- 100 FINDs at once on 100,000 messages while mail came, 100 TREEs at once of the largest conversation, a listener that doesn't read, and connections that were silent for over two minutes.
- The follower of a sixth place above a missing message hears nothing, which the owner has accepted.
