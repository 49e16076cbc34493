# Notes

## Open questions
SPEC.md is a brief, so these are our choices. The owner may want others.

- **What does a new follower hear of the messages that are there already?** Each is announced once, as `existing`.
- **Is reading a notice again "announcing it twice"?** We say no. A person has one numbered list of notices, and a message is in it once. A client says which number it has read up to, so it gets a notice again only by asking for it.
- **Who may connect?** Mail headers are private, and "one person" needs a name, so everyone signs in with a token. All staff may see all of the shared inbox.
- **Two mails have the same Message-ID. Which counts?** The first. So a feeder can safely retry, and a later forgery can't rewrite a message.
- **References disagree. Who is believed?** A message's own word about its parent beats what other messages say of it. If messages' own words form a loop, the last to arrive isn't believed. Otherwise the earlier mail wins. So one mail with its References backward can put a deal's first message below a reply, and branch followers hear the wrong mail until the messages between those two arrive. We could instead believe a message about all of its ancestors.
- **References have gaps. Is a message in a branch that it only might be in?** No. A notice can't be taken back. If one mail puts A somewhere above a missing message and another puts B there, that message and its replies are in both branches. But neither A nor B is in the other's until mail shows which is higher.
- **Should there be a limit on those?** To bound the work, five places of unknown order are kept above one missing message, and more are ignored. A sixth's branch follower then misses replies that rule 2 promises. Honest mail seldom has more than two.
- **Is a reply to several messages in all of their branches?** No. It merges their conversations, but is only in the branch of its parent, since a tree has one.
- **Does a reference without angle brackets count?** No, though a Message-ID without them does. It may be an address, which would join unrelated deals. So a reply that only has such references stays apart.
- **Can an address still be taken for a parent?** Yes, if In-Reply-To has nothing else in angle brackets, or no words to tell the two apart. All such replies to one sender then merge.
- **Should every reference count, however many there are?** Of more than 100, the first and the last 99 are used. Someone who follows one of the others doesn't hear of that mail until another links the two.
- **May one person's follows get a mail refused?** Only together with others'. The quota on one mail's notices is shared, so it takes 11 followers of the largest merge, or 100 of one with 1,001 messages, and then nobody hears of that mail. We could instead accept it and make its notices in later batches.
- **Can a wrong merge be undone?** No. Anyone who knows a message's identifier can send mail that joins its conversation to another, or fills it to its quota so that further replies are refused.
- **How long may one mail hold up other writes?** Only the quotas limit it. Hostile mail in the largest conversation takes about 3 s, or 9 s and 800 MB if 100 people each follow a different branch that it moves. Reads go on meanwhile. Smaller quotas would shorten that.
- **How long is mail kept?** Forever, as are notices, and all of it is in memory. When memory or the disk is nearly full, writes get `ERR down`.

## Rules that must always hold
1. I'm never told about the same message twice.
2. I hear about every message in what I follow, whatever order the mail arrives in, and about no others.
3. When conversations merge, I still follow all that I followed.
4. Only references join conversations. A shared subject never does.
5. No message is its own ancestor, however broken its references are.
6. Whatever the broker has confirmed or announced is still there after a crash.
7. Only a feeder can publish, and nobody else can read my notices or change what I follow.

## Other rules
- A person has one follow for each identifier, and following it again sets its scope. After a merge they may have several on one conversation, and hear of it until they've ended them all.
- Ending a follow takes back no notice, and following again announces only what the person hasn't heard.
- A listener's request is answered after the notices that are waiting for it. So a second LISTEN on one connection repeats any that were sent after its number. A client that stops reading is disconnected.
- Notices that are made together are in the order that their messages arrived, whatever their dates say.
- A mail's parent is the last of its References. The parent in In-Reply-To is added after those, unless In-Reply-To has that last one. References to the mail itself are skipped.
- The parent in In-Reply-To is its first identifier, or its last if the wording puts the sender first, as in `Message from Bo <address> of Monday <id>`. If it's just a list of identifiers, up to 100 others join the conversation too.
- A header's line that doesn't begin a field continues the field before it. Of a field that's repeated, the first counts.
- References that are too broken to make a link still join conversations. So TREE may show several roots. Roots and replies are in the order of their identifiers.
- If several places are above a missing message in an unknown order, TREE shows it under the first that was named, until later references name a nearer one. It is in the branches of them all.
- Identifiers are compared exactly, once whitespace is dropped and each byte outside ASCII is written as `%XX`. So `<é@x>` and `<%C3%A9@x>` are the same. One may have 512 bytes. A longer reference is skipped, and a longer Message-ID gets `ERR no_id`.
- Date, From and Subject are cut to 256 bytes, and their control characters become spaces. No other field is kept.
- A header may have 256 KiB, or it gets `ERR too_large`. A command may have 2,048 bytes.
- A conversation may have 10,000 places, one mail may cause 100,000 notices, and a person may have 1,000 follows. Beyond that, the request gets `ERR too_many` and changes nothing.
- A client has 60 s to sign in, and may then stay silent. A request may pause for 30 s, and take 2 minutes in all.
- Tokens are read at startup. A person's follows and notices go by their name, so they outlast a change of token.
