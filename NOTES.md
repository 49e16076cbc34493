# Notes

## Open questions
SPEC.md is a brief, so these are our choices. The owner may want others.

- **What does a new follower hear of the messages that are there already?** Each is announced once, as `existing`.
- **Is reading a notice again "announcing it twice"?** We say no. A person has one numbered list of notices, and a message is in it once. A client says which number it has read up to, so it gets a notice again only by asking for it.
- **Who may connect?** Mail headers are private, and "one person" needs a name, so everyone signs in with a token. All staff may see all of the shared inbox.
- **Two mails have the same Message-ID. Which counts?** The first. So a feeder can safely retry, and a later forgery can't rewrite a message.
- **References disagree. Who is believed?** A message's own word about its parent beats what other messages say of it. If messages' own words form a loop, the last to arrive isn't believed.
- **References have gaps. Is a message in a branch that it only might be in?** No. If one mail puts A somewhere above a missing message and another puts B there, the first stands until the order is known. A notice can come late, but can't be taken back.

## Rules that must always hold
1. I'm never told about the same message twice.
2. I hear about every message in what I follow, whatever order the mail arrives in, and about no others.
3. When conversations merge, I still follow all that I followed.
4. Only references join conversations. A shared subject never does.
5. No message is its own ancestor, however broken its references are.
6. Whatever the broker has confirmed or announced is still there after a crash.
7. Only a feeder can publish, and nobody else can read my notices or change what I follow.
