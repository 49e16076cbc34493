# Follow This Email Conversation

This broker lets sales staff follow a few deals in a crowded shared inbox. A *feeder*, which is a program of yours that reads the inbox, sends it each mail's header over TCP. The broker threads the mail into conversations, and tells each person once about every message in the deals that they follow.

Mail may arrive in any order. The broker holds a *place* for each message that's mentioned but hasn't come, and merges two conversations when a message links them. Followers then hear of the earlier messages too. Everything is saved, so staff who were away can catch up.

## A first run
Build the broker and start it, with one feeder and one member of staff:

    stet build
    export FEEDERS=inbox:feeder-secret-0123456789 STAFF=ann:ann-secret-0123456789
    tmp/main --listen 127.0.0.1:7000 --data data

FEEDERS and STAFF list `name:token` pairs, separated by commas. In real use, make each token from 16 random bytes or more. The broker has no TLS, so reach it from other machines through a tunnel.

Any TCP client can talk to it. In a second terminal that runs bash, define one that sends its input and prints the replies:

    talk() { { cat >&3; cat <&3; } 3<>/dev/tcp/127.0.0.1/7000; }

The feeder publishes an enquiry and an order. Each header ends with an empty line. The order answers a quote that hasn't arrived, so nothing links the two yet:

    talk <<'END'
    FEEDER feeder-secret-0123456789
    PUBLISH
    Message-ID: <enquiry@acme.example>
    From: Jo <jo@acme.example>
    Subject: 40 chairs

    PUBLISH
    Message-ID: <order@acme.example>
    In-Reply-To: <quote@shop.example>
    From: Al <al@acme.example>
    Subject: Our order

    QUIT
    END

The broker answers each request in turn:

    OK
    OK new <enquiry@acme.example>
    OK new <order@acme.example>
    OK

Ann looks for the deal about chairs, follows it, and asks for her notices:

    talk <<'END'
    STAFF ann-secret-0123456789
    FIND chairs
    FOLLOW CONVERSATION <enquiry@acme.example>
    LISTEN 0
    QUIT
    END

So far, the deal has just the enquiry:

    OK
    OK 1 1
    1 unfollowed <enquiry@acme.example> "" "Jo <jo@acme.example>" "40 chairs"
    OK
    OK 1
    NOTICE 1 existing <enquiry@acme.example> conversation <enquiry@acme.example> "" "Jo <jo@acme.example>" "40 chairs"
    OK

Now the missing quote arrives. Had Ann stayed connected, she would hear of it at once. Instead, she comes back and asks for the notices after number 1:

    talk >/dev/null <<'END'
    FEEDER feeder-secret-0123456789
    PUBLISH
    Message-ID: <quote@shop.example>
    References: <enquiry@acme.example>
    From: Bo <bo@shop.example>
    Subject: Re: 40 chairs

    QUIT
    END
    talk <<'END'
    STAFF ann-secret-0123456789
    LISTEN 1
    QUIT
    END

She hears of the quote, and of the order, which is now known to belong to her deal:

    OK
    OK 3
    NOTICE 2 found <order@acme.example> conversation <enquiry@acme.example> "" "Al <al@acme.example>" "Our order"
    NOTICE 3 new <quote@shop.example> conversation <enquiry@acme.example> "" "Bo <bo@shop.example>" "Re: 40 chairs"
    OK

To follow every deal that Acme writes in, she would send `FOLLOW CUSTOMER @acme.example`.

## Connecting
Lines end in LF or CR LF. The first is `FEEDER token` or `STAFF token`, and anyone may end with `QUIT`. Each request gets `OK …` or `ERR word`, in order, unless memory is short. src/rejection.stet explains each `ERR` word. After `ERR down` or no reply, send the request again, which is always safe.

The broker closes the connection after a failed sign-in or a line that isn't one of the caller's commands. When it ends one for its own reasons, it normally says `BYE` and `full`, `idle`, `too_long` or `shutdown`. NOTES.md has the quotas and the finer rules.

## What staff can do
All staff may see all of the shared inbox, but each person's follows and notices are their own.

| Request | What it does | Reply |
|-|-|-|
| `FIND word word …` | It lists the conversations that have those words. | `OK n total`, and n lines of `count state <id> date from subject` |
| `FOLLOW CONVERSATION <id>` | It follows all that references connect to that message, which needn't have arrived. | `OK` |
| `FOLLOW BRANCH <id>` | It follows that message and the replies below it. | `OK` |
| `FOLLOW CUSTOMER customer` | It follows all of each conversation that has a message from that customer, now or later. | `OK` |
| `UNFOLLOW <id>` or `UNFOLLOW CUSTOMER customer` | It ends just that follow. | `OK` |
| `FOLLOWING` | It lists your follows of messages and then of customers, each in byte order. | `OK n`, and n lines such as `branch <id>` or `customer @acme.example` |
| `TREE <id>` | It shows that message's whole conversation. | `OK n`, and n lines of `depth <id> date from subject` or `depth <id> missing` |
| `LISTEN number` | It sends your notices after that number, now and as they come, between replies. | `OK latest-number` |

An `<id>` is a mail's Message-ID. The date, from and subject are JSON strings.

### Finding a deal
FIND lists the conversations in which each word occurs within the From or the Subject of some message, as TREE shows them. Case is ignored, except in Turkish `İ` and `ı`, and accents count. With no words, every conversation that has a message matches. `total` counts the matches, and the lines are for the 50 that most recently got a message, latest first.

`count` is how many of the conversation's messages have arrived. `state` is `followed`, `partly` or `unfollowed`, as your own follows cover all, some or none of those. The rest of the line describes the last to arrive.

### Following a customer
A customer is an address, as in `jo@acme.example`, or every address at exactly one domain, as in `@acme.example`, without its subdomains. It's one word of at most 254 bytes of printable ASCII, with no angle bracket, and one `@`, which isn't last. Case is ignored.

A mail's sender is the first address in its From. Display names and comments don't count, apart from one [known limit](#known-limits), and a mail with no readable sender is nobody's. **A sender can be forged.** Anyone can put a customer's address in From, and that makes the customer's followers hear of the whole conversation.

### Reading notices
A notice is `NOTICE number reason <id> follow date from subject`. The follow is written as in FOLLOWING, and if several cover the message, it's any one of them. The reason is `new` for a mail that has just arrived, `found` for an earlier one that's now known to belong, or `existing` for one that was there when the follow began.

Each person's numbers count from 1. **Keep the last number that you handled, and give it to LISTEN when you reconnect.** You then get each notice exactly once, unless a backup has been restored.

## What a feeder can do
### PUBLISH
Send `PUBLISH`, then a mail's header, and then one empty line. The reply is `OK new <id>` once the mail is on disk. If a mail with that Message-ID has come before, the first one counts, and the reply is `OK duplicate <id>`.

**A header ends at its first empty line, with either line ending,** and the broker reads what follows as commands. So a feeder has to cut each mail at the first `\n\n` or `\n\r\n`, and to skip a mail that begins with an empty line. One that cuts only at `\n\n` lets a stranger's mail run ATTACH.

A mail joins the conversations of the messages that its References and In-Reply-To name. A merge can't be undone, and anyone who knows a message's identifier can cause one by sending mail.

### ATTACH
Some systems send replies with no references. When the feeder learns where one belongs, `ATTACH <reply> <parent>` puts it directly under that parent, along with its own replies, whatever other mails' References have suggested. It gets `OK` once that's on disk. The two conversations merge, and followers get `found` notices of what they now cover. The parent needn't have arrived. An ATTACH isn't an arrival, so it doesn't make a conversation more recent in FIND. **It can't be undone, and nothing later moves the reply.**

If the reply's own header, or an earlier ATTACH, has put it under that parent already, it gets `OK` and nothing changes. Otherwise it may get the first of these refusals that fits, which changes nothing and leaves the connection open:

| `ERR` | When |
|-|-|
| `args` | It has anything but two identifiers, written as for FOLLOW. |
| `no_message` | The reply hasn't arrived. |
| `has_parent` | The reply's own header, or an earlier ATTACH, has put it under another parent. |
| `loop` | The parent is the reply itself, or is below it by messages' own headers and ATTACHes alone. |
| `too_many` | The conversation would be over its limit, which NOTES.md gives. |

## Odd headers and old data
### Addresses among references
Some programs put a sender's address in References or In-Reply-To, in angle brackets like an identifier. A wrong merge can't be undone, so the broker would rather leave a reply stray, for ATTACH to mend.

An *item* is anything in angle brackets. A *word* is a closed quote, whatever it holds, or other text with a letter and no `@`. Closed comments are ignored, and an item that's cut short is no word.
- In References, an item is skipped if there's a word between it and the item before, even if it's a true identifier.
- An In-Reply-To with several items, and a word before any of them, gives no reference. Only three old wordings with two items still give `<id>`:
  - `<id> from … <address>`, also with `;` before `from`, or `Your message` in front
  - `Message from … <address> … <id>`
  - `… <address>'s message … <id>`
- An address that those rules let through is still taken for a reference, and all the replies that have it merge. That happens with `In-Reply-To: Bo <address>`, `References: Bo <address> <id>`, and `<id> <address>` in either field.

### A malformed From
A mail with a malformed From is nobody's, since a guess could take a display name for the sender. A quote or a comment that isn't closed runs to the end of the field, so `"Jo <jo@acme.example>` has no sender. Nor have `Jo <jo@acme.example` and `Jo jo@acme.example`. A customer's follow only covers such a mail if the customer has another in its conversation.

### Data from before customers could be followed
For mail that was saved then, the sender is read from From as TREE shows it, which is decoded and cut to 256 bytes. So an address after a long name may be lost, and one in an encoded name may be taken for the sender.

Such data opens as it is, but the build that wrote it can't open it again afterwards. Take a backup first if you may go back, and see the known limit on restoring one.

## Known limits
**Running the broker**
- A feeder that cuts mail only at `\n\n` lets a stranger run ATTACH, as the warning beside PUBLISH explains.
- After a backup is restored, notice numbers are used again, so LISTEN can skip mail. `LISTEN 0` reads all of the notices again.
- When memory is short, FIND can reset the connection, TREE can get `BYE full`, and UNFOLLOW CUSTOMER can get `ERR down`.
- A stranger's replies can fill a deal's 10,000 messages, and then honest replies get `ERR too_many`. Made-up references can fill its places, and then a stray thread of more than three can't join it.
- A very deep thread that's fed newest first is slow if its branch is followed. A chain of 2,000 takes over a minute with 100 followers.

**Trees and branches**
- TREE can leave a missing message under a place that isn't the nearest above it.
- Five places of unknown order are kept above one missing message. Whoever follows the branch of a sixth misses that message and its replies.
- A place that other mails' References had put above an attached reply can come to cover the whole deal that the reply joins.
- A mail with its References backward can put a deal's first message below a reply. Branch followers then hear the wrong mail until the messages between those two arrive.
- References that hold several threads are read as one chain, unless that mail's own In-Reply-To lists their ends. So a later answer that copies the References of a reply to two threads puts the second thread in a branch of the first.

**Reading headers**
- Wording can't always tell an address from an identifier. A reference that may be an address is skipped, and an address that no word gives away is taken for a reference.
- `In-Reply-To: <itself> <parent>`, or `<> <parent>`, joins the parent's conversation but not its branch.
- All mail with `In-Reply-To: <null>` merges, and ATTACH can't mend it. The same goes for an address that's taken for the parent.
- Of more than 100 references, the first and the last 99 are used, and a list in In-Reply-To adds at most 100 more. Whoever follows one of the rest doesn't hear of that mail until another links the two.
- A reference doesn't count if it has no angle brackets, or more than 512 bytes. So a reply that has no others stays apart.
- A Message-ID without angle brackets needs an `@`. `Message-ID: 1001.Acme <sales@acme.example>` is read as that address, so the next such mail is a duplicate.

**Customers and FIND**
- A name or a comment that overlaps what looks like an encoded word can count as the sender. So `From: =? "???= <jo@acme.example>" <eve@evil.example>` counts as Jo's.
- FIND doesn't fold Turkish `İ` and `ı`, so `izmir` misses `İzmir`.
- A domain outside ASCII can't be followed.

## What's proved
The heart of the broker is proved: each person gets exactly one notice of every message in what they follow, a merge keeps everyone's follows, only references join conversations, and no message is its own ancestor. Reading headers, guessing links and surviving a crash are only tested. `stet prove --thorough` checks the proofs, and `stet test --thorough --scripts` runs the tests.

The proofs take the store library's word for how its tables work, and don't cover panics, or running out of memory or time. Those about saved data hold for every change to a store that began empty. Nothing checks data that an earlier build saved.

The rules below share five gaps. Each of these jobs is only tested:
- **Reading requests and writing replies.** The proofs start from the identifiers and the sender that were read from a header. A mail that's misread can still be taken for a duplicate, or join the wrong deal. What TREE shows, and the wording of every line, aren't proved either.
- **Guessed links.** A message's own parent comes from its header or an ATTACH. All other links are guessed from other mails' References. A branch is all that's linked below its top, so a wrong guess can bring its followers the wrong mail, or leave some out. That no guess crosses between the chains of a reply to several messages isn't proved.
- **The limit on a conversation.** "No room" below means that the broker's test for room says so. It isn't proved that this test is the limit in NOTES.md, or that it lets anything in.
- **The order of arrival.** FIND and notices go by a number that each message is given. It isn't proved that later mail gets a higher one.
- **Saving.** Any write may get `ERR down`, which doesn't count as a refusal below. Its change may or may not have been saved.

**Threads**
- No message, or place held for one, is ever its own ancestor, and a branch lies within one conversation.
- A saved message is never changed or removed, and publishing its identifier again changes nothing.
- Once its header has been read, a new mail is refused only if there's no room, and then nothing changes. The test for room isn't given anyone's follows or notices.
- A new mail joins the conversations of all its references. It joins no others, whatever their subjects or senders are, and never splits one.
- A new reply is linked directly under its own parent, unless that parent is linked below the reply.
- Once a message is under its own parent, nothing later moves it from there.

**Attaching**
- An ATTACH that's accepted leaves the reply directly under that parent, as its own, whatever had been guessed. It may also change guessed links elsewhere in the two conversations.
- An ATTACH that's refused, or that repeats the reply's own parent, changes nothing.
- It gets `no_message`, `has_parent` and `loop` just as the table above says. Apart from those and bad arguments, it's refused only if there's no room.
- It joins the two conversations and no others, and splits none. It changes no message, nor their order of arrival.

**Who hears of what**
- After every change, merges and ATTACHes included, each person has a notice of every message in what they follow.
- A notice is only made of a message that has arrived. It names one of that person's follows, which covers the message at that time. Its reason, and the order of notices that are made together, are only tested.
- A customer's follow covers just the conversations that have a message from that customer.
- PUBLISH and ATTACH never add or remove anyone's follow, or change its scope.

**Finding**
- FIND matches just the conversations that have a message and all of the words, and each of them once. It searches only the 256 bytes that are kept of each From and Subject. Case is folded by the Unicode library.
- Each match comes with its latest message, and the matches are listed latest first.
- Each of the first 50 is rightly marked `followed`, `partly` or `unfollowed` for the person who asks. Its count of messages is only tested.

**Never twice**
- A person's saved notice of a message is never changed or removed. Notices are keyed by person and message, so there can't be a second one.
- Each person's numbers run from 1, with no gap and no repeat.
- Each batch for a listener has that person's next notices, with none skipped or repeated. It's empty only if there are no more, and it's handed to the connection once. That the first starts at LISTEN's number, that a listener keeps its place across other requests, and that it's woken for news are only tested.

**Whose it is**
- A connection is served as a feeder, or under a person's name, only once the token library has accepted a token from that list, with that name. It then follows, unfollows, lists, finds and listens only as that person. The limits in package.stet let only the feeder's code publish or attach.
- FOLLOW and UNFOLLOW change the one follow that they name, and leave the mail, and everyone else's follows and notices, as they were. Apart from bad arguments, they're refused only for the person's own quota, or for a follow that isn't there.
- Someone else's FOLLOW or UNFOLLOW makes no difference to what FOLLOWING, TREE, FIND or LISTEN would then give me, or to whether my own would be refused (src/privacy.stet). That it makes none to the order and wording of my later notices is only tested. The proof leaves out timing, and what everyone shares: memory and the disk.

Every change is also checked as it runs: it may not alter or remove a message or a notice, or give two of a person's notices the same number.

## What's only tested
- Generated headers have to give the same identifiers in any field and charset, with their references encoded or not, and among any stray lines, unclosed marks and unrelated fields. An identifier has to keep whatever it nests. A standard header has to join just the messages that it names.
- Among generated words, quotes and comments, References and In-Reply-To have to give just the items that the rules above allow.
- A generated reply to several messages has to merge them all, link each one's chain, and give no message a false ancestor.
- In generated fields, each item, comment and quote has to end where a plain search says.
- Generated display names and comments, full of other addresses, may not change a mail's sender.
- Honest mail in generated orders has to give the true tree. When some of it never comes, a branch's follower has to hear just what the rest shows to be in that branch, in any order of arrival, and nothing outside the true branch. That includes replies that come with no references and are attached later.
- On generated mail with broken references, and ATTACHes among it, conversations, notices for each kind of follow, and FIND's replies are compared with a plain model. That model takes its branches from the broker's links, and checks those only against the parents that messages and ATTACHes name.
- Under small limits, generated mail and ATTACHes have to be accepted just as a plain model of the limit says, and no number of made-up identifiers may keep a reply out.
- Generated runs of the whole broker have to look the same to one person with and without other people's requests, and with and without power failures.
- That what's confirmed or announced outlasts a crash is only tested, with simulated crashes and disk faults during PUBLISH, ATTACH, FOLLOW and UNFOLLOW. So are races, wrong tokens, and requests in the middle of a backlog.
- test/run.py runs the built broker with 100 listeners, and at the largest sizes. test/moves.py runs a mail that moves a large branch many times. test/merges.py runs the largest conversation, and a crash straight after a large merge. test/attach.py does so for ATTACH, and attaches a chain of 10,000. test/memory.py runs a merge that doesn't fit in memory. test/customers.py runs FIND and customers' follows on 100,000 messages, and mail during the longest FIND. test/old_data.py opens data from before customers could be followed.
- `slow/run.sh slow/*.py` runs 100 followers of the largest merge, and a merge that takes minutes. The gate leaves those out.
