# Domain Names and Handoffs

This is a web page for changing DNS records that nobody dares touch. It lays your names out as a folding tree, shows which record answers a lookup, and tells you what a change would break before you make it for real. It has no server, and your records stay in your browser.

To start it, run `stet run --watch` and open http://127.0.0.1:8080. That needs Node 22.15 or later. The first visit shows a made-up company, with a plan that goes wrong. The page is written in Stet, whose pages are experimental, and it has only been tried in Chromium.

## An example

This example renames one branch, which is a name with all that's beneath it, and delegates another, which means that another server answers for it.

1. Press **Paste records**, paste this zone, and press **Use these records**.

   ```zone
   $ORIGIN acme.com.
   @        SOA   ns1.dns.example. admin 1 2h 15m 2w 5m
   @        NS    ns1.dns.example.
   vpn      CNAME gw.corp
   gw.corp  A     192.0.2.1
   shop.eu  A     192.0.2.2
   ```

2. Pick `corp` in the outline, press **Move**, and give `it` as its new name. To see what a mistake looks like, untick **Update the 1 record that points into this branch**. The form's preview has three figures: 0 records hidden, 1 alias dangling and 2 answers changed. A *hidden* record is one that a delegation keeps from answering, and a *dangling* alias is one whose target is gone. Press **Add to the plan**.
3. Pick `eu`, press **Delegate**, and give `ns1.far.example.` as its name server. The form hands the branch's records over to a new zone, so its preview says "Every name that answers now keeps its answer." That sentence is the *all-clear*. Press **Add to the plan**.
4. Read the report beside the outline, or choose **Download the report** from the ⋯ menu. It shows that the move has broken `vpn`.

   ```report
   # Plan for acme.com

   ## Steps
   1. Move corp to it (Aliases are left as they are).
   2. Delegate eu (To ns1.far.example, with its records).

   ## What it causes
   - [dangling] vpn.acme.com CNAME: Its target, gw.corp.acme.com, doesn't exist.

   ## Saved names
   None.

   ## Other names that change
   - [stops answering] gw.corp.acme.com A: 192.0.2.1 → No such name
   - [stops answering] vpn.acme.com A: 192.0.2.1 → No such name

   ## No longer found
   None.

   ## Already there
   None.
   ```

5. To mend that, pick `vpn` and press **Point it at gw.it**.
6. Open **Zone files**, and press **Download acme.com.zone**. There's a second file for `eu.acme.com`, which now has `shop`.

   ```file
   $ORIGIN acme.com.
   @                         3600 IN SOA   ns1.dns.example. admin.acme.com. 2 2h 15m 2w 5m
   @                         3600 IN NS    ns1.dns.example.
   eu                        3600 IN NS    ns1.far.example.
   gw.it                     3600 IN A     192.0.2.1
   vpn                       3600 IN CNAME gw.it.acme.com.
   ```

You can also drag a branch, take a delegation back, and add, change or delete records. Type any name (Ctrl+K) to trace it today and with the plan, and keep those that matter under **Saved names**. The plan is played over what you pasted, so you can drop any step, undo (Ctrl+Z), or paste fresher records and keep the plan.

## What's proved, and what's only tested

It's proved, for any records, that lookups follow the rules for wildcards, delegations and aliases, and that each step changes only what it should. It's also proved that the report lists every hidden record, dangling alias and changed answer, and that a step that changes an answer never gets the all-clear. The exceptions are given with each rule below.

Reading what you paste or type, the spelling of a zone file's lines, saving, and all that the page draws are only tested. The proofs don't rule out a crash or a long wait. They're about the page's own picture of DNS, so a step can get the all-clear and still break a name, in the ways that [Limits](#limits) gives.

**From here on, a point that begins with "Proved" is proved, and every other rule is only tested.**

## Pasting records

You can paste or open zone files, rows from a provider's dashboard, and exports from Route 53 or Cloudflare. The form shows how they were read.

- The pasted text and each file are read as each would be by itself, with the form's Domain. A line in the field marks where each one ends.
- The form names the lines and the files that it can't read, and uses nothing until you agree to leave them out. Agreeing doesn't cover a later one. A file stays named even once you've opened another of its name, since that may be a different file.
- Within one text, a zone begins at its SOA record, or at an `$ORIGIN` that's outside the zone before it. After a bad `$ORIGIN`, or a second `@ SOA` that has no `$ORIGIN` of its own, no record is read until a line names its zone.
- A child zone with no SOA record is taken for a branch of its parent if it follows the parent in one text, or if the form's Domain is the parent's. That's so even if it's opened as a file. To keep it apart, open it as a file with an `$ORIGIN` and leave the Domain empty, or paste it by itself with its own name as the Domain.
- A record with no TTL takes the last `$TTL` in its text, or else the last TTL, or else 3600.
- **Proved:** a paste with an SOA record for a zone that you've pasted before is never added by default. Any other paste is, except that the first one replaces the sample.
- The form names such a zone, and waits until you choose to add the records, to replace their zones, or to start over.

### Styles

A text has one of two *styles*. In a zone file, a name with no final dot is relative, and a semicolon begins a comment. In a dashboard's rows, such a name may be whole, a TXT value needs no quotes, and a row's first word is always its name.

- A style that you choose applies to the pasted text and to every file, so paste them one at a time if they need different ones. Otherwise each gets the style that it would get alone, and the form says what they were taken for.
- A text is only taken for a zone file if it has a `$` line, a blank name, or an SOA record at `@` or at a name with a final dot. So one of those can make rows a zone file, and a zone file's lines that have none are taken for rows, even if they say `IN`.
- A text that's taken for a zone file, but has no `$` line, is in doubt if it has a TXT or SPF value with no quotes, or a target with a dot but no final dot. An SOA record's mailbox counts as a target. The form names the first such line, and uses nothing until you choose a style. Nothing else puts a text in doubt.

### Route 53 and Cloudflare

To get a Route 53 zone, run `aws route53 list-resource-record-sets --hosted-zone-id ZONE_ID --output json > zone.json`, with one zone to a file. Its SOA record names the zone, or else the form's Domain does. Its names are whole, with or without a final dot. Its aliases have no TTL and are given 3600, and a text's octal codes become decimal ones. A set that can't be read is named, and is left out whole if you agree. An export that's broken JSON, or is cut short, is refused.

To get a Cloudflare zone, open the domain's DNS records in its dashboard, and choose Import and Export, and then Export. A record whose `cf_tags` have `cf-proxied:true` is marked "proxied", and is traced to its value, and not to Cloudflare's addresses. In a zone that has any `cf_tags`, a TTL of 1 shows as Auto, and is written as 1.

## Typing a name

A target, a name server, a lookup and a saved name all follow one rule:

- A name that ends in a dot or in one of your domains is whole. So is a web address's host, if it has a dot.
- A name with no dot is short, and gets the domain added. A record's target gets that record's zone. With several domains, a lookup and a saved name get the one that's on show, which at first isn't a reverse zone unless you have no other.
- Any other name is short only if all that follows its first part exists under the domain, today or with the plan. So `pr-7.preview` is short if you have `preview`, but `linear.app` is also taken for yours if you have `app`. A final dot, as in `linear.app.`, says otherwise.

A record's own name and a move's new name have to be yours, so they're short whenever their last part is a branch of the domain. A name that the page puts into a field stays the same name if you leave it alone, which is why targets, name servers and outside lookups are given their final dot.

## Lookups

- **Proved:** a wildcard never answers for a name that exists in its zone, even one that only has children. It does answer for a missing name beneath its parent, if no name between them exists.
- **Proved:** no record at or beneath a delegation answers from the parent zone. A name is answered by whoever answers for its parent, unless it's delegated itself or begins a domain, so a pasted child zone only answers if its parent delegates to it. The zone that answers gives every record that it has there.
- **Proved:** a name is *unchecked* if it's outside your zones, or is delegated to a zone that you haven't pasted. A trace never calls it missing, or gives it an answer.
- **Proved:** a trace always ends, has no limit on its length, skips no alias, and is called a loop exactly when it comes back to a name that it has been to. That holds up to the first name that has choices, which are explained below.
- If a name has an alias and other records, a trace follows the first CNAME, or else the first provider alias that covers its type.

### Provider aliases

A *provider alias* is an alias that a provider's own servers follow, for just the types that it covers.

| It's pasted as | It covers | It's shown as |
|-|-|-|
| The type ALIAS, which the record form has too | A and AAAA | ALIAS |
| Route 53's `AliasTarget` | Its own type, A or AAAA | A ALIAS, or AAAA ALIAS |
| A CNAME at the top of its zone, with `cf_tags` | A and AAAA | CNAME, marked "flattened" |

- **Proved:** a lookup of a type that it doesn't cover doesn't follow it, and gets the name's own records.
- Only pasting makes a CNAME flattened. One that you rename in the form is an ordinary CNAME, unless its new name is a zone's top.

### Choices

A *choice* is a Route 53 set that has a `SetIdentifier`, and a name that has choices is *routed*. A choice is labelled with its identifier and its policy, as in "blue, weight 90". It's known by the identifier alone, so a plan still fits a fresh export with other weights. Equal values in different choices aren't duplicates.

- **Proved:** the answer gives each choice of the first routed name with all that it can end in, failures included, and nothing else. That includes a loop exactly if the choice can come to one.
- A trace follows every choice, through further routed names too, and shows each loop in full. A choice that leads back to a routed name can end in a loop, and in whatever that name's other choices end in.
- Plain records beside choices are traced as one more, called "no choice".

## Steps

- **Proved:** a plan is played in order. Each step does what it would do by itself, or is marked as skipped and changes nothing. After each, records that have become exact duplicates are merged.
- **Proved:** a record keeps its choice, its tags and its set's other fields through every step. If it merges with a duplicate, those of just one of them are kept, as with their TTLs.
- **Proved:** no two records share an id, and a new record never gets the id of one that a step removed. That's how a record is known to be the same.
- **Proved:** adding, changing and deleting touch only the record or branch that they name. A change sets a TTL only if its step has one, and otherwise the record keeps the TTL that it has when the step is played.
- A change has a TTL only if you made it differ from what the form showed, so "Point it at" never has one. The plan and the report give that TTL.

### Moving a branch

- **Proved:** a move changes only names. It renames the records in the branch, and if its box is ticked, the targets that point into it. It loses no record, and never merges into names that exist.
- **Proved:** a move is refused only if the branch is empty or is a whole domain, or its new name is taken, is inside it or isn't beneath one of your domains. It's also refused if it would take a name past 253 characters, even in a target or an SPF record, or make a wildcard a delegation or a zone.

### The names in SPF records

An SPF record is a TXT or SPF record whose first word is `v=spf1`, once its strings are joined and escapes such as `\032` are read. Its names are those in its `include:`, `a:`, `mx:`, `ptr:`, `exists:`, `redirect=` and `exp=` terms. A term may have a qualifier, such as `~`, and a length, such as `/28` or `/28//64`. Case never matters, and the names are always whole, with or without a final dot.

- A move's box updates these names too. It counts each record once, and is offered even if only SPF records point into the branch.
- **Proved:** with the box ticked, each name in the branch is replaced by its new name, unless it has a `%`. The rest of its term stays the same, as does every other word. A record with no name in the branch keeps its text exactly, and so does every record if the box is unticked. The proof is about a record's words, once they've been found. It leaves out finding a name that has capitals, and a domain with a slash in its last part.
- The spaces stay as they're written. The new name is in lower case, with a final dot only if it had one. Its term is written without needless escapes, in the string that it began in, and a string that outgrows 255 bytes is cut into several. That the new strings read back as the right words is checked on every rewrite. The new text is a changed answer.
- These names aren't traced or checked for dangling, and "Pointed at by" leaves them out. So nothing warns of one that's left behind by a deletion, by a move with the box unticked, or because it has a `%`, which the box doesn't count.

### Delegating a branch

A delegation can *hand over* the branch's records to a new zone, which lookups then follow, or leave them behind, where they're hidden. The parent still has a use for the delegation's NS records, for its *DS records*, which vouch for the child's DNSSEC keys, and for *glue*, which is the address of a server that the zone's NS records name. A provider alias is never glue.

- **Proved:** delegating loses no record, apart from the NS records that it replaces in the parent and the child. It lists each server, and adds nothing else but glue and an SOA record. The new NS records have the lowest TTL of those that they replace, in the parent and the child separately, or else 3600.
- **Proved:** a handover keeps every answer, in the branch and out of it, of every type but NS, SOA and DS. A routed lookup comes to the same names and loops, and finds the same records there. That's for a branch that exists, is answered by one of your zones, and has no zone of its own yet. Any other handover can change answers.
- **Proved:** a delegation is refused only if it has no server, is of a wildcard, or isn't beneath one of your domains.
- **Proved:** taking a delegation back removes only its NS, DS and SOA records, and puts the child zone's other records into the parent.
- A paste can't delegate a wildcard either, or make one the top of a zone.

## The report

The report sets the plan against today. It has the answers that change, and *findings*, which are things that are wrong or risky. A finding is under "What it causes", "Already there" or "No longer found". The three figures count only the changed answers, and the hidden records and dangling aliases that the plan causes.

A form's preview sets its step against the plan so far, except that it shows the [risks](#risks) that the step would add to the report. It gives the all-clear only if the step causes no finding and changes no answer.

- **Proved:** a plan with no steps is blamed for nothing.

### Changed answers

An answer is its values, so a change of TTL or of order isn't a change. An alias counts by what it leads to.

- **Proved:** a saved name always gets its two answers.
- **Proved:** every other name that loses or changes an answer has a row, and every row is a real change. A name that exists neither today nor with the plan is covered by a row above it with the same change, such as `*.eu`. So a step that changes an answer never gets the all-clear. The proof leaves these out:
  - A lookup that gets no answer today has no row, unless it's routed.
  - CNAME, SOA and DS lookups aren't compared.
  - If a lookup ends at someone else's name, or is routed and has no values, its change may share a row with the name's other types. A lookup of A always has its own. For other types, a row is only proved for a name that exists today.
  - A name that doesn't exist isn't covered if it's beneath a literal `*`, as `x.*.eu` is, or is too long to be legal. None is covered if a wildcard is delegated or is a zone's top, which no step can cause.
  - A name that's already handed to someone else doesn't count as answering. That new servers for it get a row is only tested.
- **Proved:** a plan that changes where any choice ends never gets the all-clear, even if that choice fails today. That's for each choice that answers, and each type that's compared.
- A `*.` row is one changed answer for each type. It's left out if the same change is listed for a `*.` further up, and being handed to the same servers is the same change.
- A name that leads to someone else's, or is routed, has a row for A and for each type that it has values of. It has one for AAAA too if it meets Route 53's alias for that. Its other types share one row, and only if A has none. So turning a CNAME for an outside name into an ALIAS is one changed answer, listed as MX.
- In the report on screen and under Saved names, a routed name has a line for each choice that changes, with before and after, and just counts the others. If a name becomes routed or stops being so, every choice has a line. The downloaded report keeps them all.

### Hidden records and conflicts

- **Proved:** every hidden record is listed. The exceptions are a delegation's own NS and DS records, and glue. Telling when those are hidden too is only tested.
- **Proved:** every hidden record that comes back into use is listed, whether as an answer, a delegation or glue.
- **Proved:** every conflict is listed, even if it's hidden. A CNAME conflicts with any other record at its name, apart from another choice's CNAME. A provider alias conflicts with a CNAME, or with another record for a type that it covers, unless they're different choices. A plain record conflicts with choices of its type.
- The report also lists alias loops, name servers that can't be found because they have no glue, and empty names that block a wildcard.

### Dangling aliases

Any record with a target can dangle, and counts as an alias in the figures. So does one that's *masked*, which means that its target is gone but a wildcard answers in its place.

- **Proved:** every target that dangles, is masked or is unchecked is listed, and no other is said to be.
  - An MX, SRV or NS record dangles if its target has no address, and a provider alias if its target has none that it covers. That alias's own name then has no address but still exists, so a CNAME for it doesn't dangle, but an MX record does.
  - A CNAME only dangles if it ends at a name with no records at all. If its target loses its address but keeps a TXT record, that's just a changed answer.
  - A choice dangles by itself. A record that points at a routed name only dangles if every choice fails, but is unchecked if any is.
  - The targets of hidden records and SOA records aren't checked, and a name server isn't listed as unchecked. Nor does a record have any of these faults if it can lead to a loop.
- **Proved:** a hidden, dangling, masked or unchecked record is "Already there" exactly if it had that fault before, with one exception. If you edit a target and it then dangles or is masked, that's blamed on the plan, never gets the all-clear, and isn't also "No longer found". A target isn't edited if it's today's, or what the plan's moves have made of that.
- A record that can lead to a loop, by any choice, is listed as a loop instead.
- A finding that a choice dangles or is masked says which choice, in a preview too.

### Wrong servers

A *wrong server* is one that a parent names for a child zone, and that isn't among the NS records at the child's top. The child may list more. A hidden NS record isn't checked, nor is a child with no NS record at its top. A trace takes a child zone that the page has to answer, whichever servers its parent names.

- **Proved:** every wrong server is listed, and no other. It's "Already there" if that branch has it today too, even if a move has renamed the branch or the server. Otherwise it's blamed on the plan, even if it replaces another wrong one.
- **Proved:** a step that makes a parent name a wrong server never gets the all-clear, whether it changes the parent or the child. That includes a move that only renames one.
- If such a move would otherwise get the all-clear, its preview shows the finding. Deleting a wrong server and adding it again isn't blamed on the plan.

### Risks

A *risk* is a difference from today that can break a branch, even if every answer stays the same.

- **Proved:** the report lists each of these four, and the step that brings a plan its first risk never gets the all-clear.
  - **A DS record may not fit** if it's in use both today and with the plan, and keeps its value, but has another name or a new server. So may one that's deleted and added again, unless its name has a DS record and all of those servers today.
  - **A delegation is no longer signed** if it has DS records today, and remains with none, at its own name or where the moves took it.
  - **Glue changes** if a server has glue in a zone both today and with the plan, and its addresses there differ, at its own name or where the moves took it.
  - **New servers may not support** a provider alias, a choice or a proxied record that's in a zone with a new SOA record, or has gone down into a child zone under its own name.
- A DS record is known by its value, in either case and whatever its spaces, so copying it to another name counts. So does delegating a name that has a DS record already. A server is known by its name, so one that a move renames is new, and only dropping a server is no risk. The page leaves the DS record for you to change.
- An unsigned delegation is one finding. Taking it back or deleting its branch is none, unless that name is then delegated again.
- A server's changed glue is one finding, in which order and TTL don't count. An address that answers today is compared too, if a delegation makes glue of it, and so is glue that a step carries into another zone. A server that loses all its glue is one that can't be found.
- Each unsupported record is one finding, for as long as it's in the new zone. It may get there by a handover, by a later step, or by the record form's Zone field. Changing the servers of a child zone that you pasted hands nothing over.

## Zone files

- **Proved:** every zone gets a file, with one line for each of its records, and otherwise only its `$ORIGIN` and comments.
- **Proved:** a file has a warning exactly if its zone has no NS record at its top, and another exactly if it has a provider alias or a choice, which a standard server can't serve.
- The Zone files screen has those warnings too, but the report doesn't.
- A hidden record is written under a comment. A zone with no SOA record gets one that's marked as made up.
- An SOA record keeps its mailbox and timers. A changed zone's serial goes up by one, unless the plan edits it or brings in an SOA record with a later one.
- Pasting a file back gives the same records, marks and answers, since what a standard line can't say is in its comment, as below. If a step takes a tagged CNAME to or from a zone's top, its comment begins with `flattened=false` or `flattened=true`.

```
@    3600 IN ALIAS d1.cloudfront.net. ; route53={"Type":"A","AliasTarget":{"HostedZoneId":"Z2FDTNDATAQYW2"}}
edge   60 IN A     192.0.2.5 ; route53={"SetIdentifier":"east","Region":"us-east-1","HealthCheckId":"h1"}
app     1 IN A     192.0.2.7 ; cf_tags=cf-proxied:true
```

## Limits

The page asks no real server, and doesn't know about caches, which choice a visitor gets, or whether a health check passes.

**These can get the all-clear, or pass with no finding:**

- Two delegations can be left with their servers' addresses only in each other's zones, so that no resolver can reach either. Handing `eu` to `ns1.us` and `us` to `ns1.eu` does that.
- A provider alias is taken to reach its target even once that's in another zone, though Route 53 may not follow it there.
- A provider alias, a choice or a proxied record can change servers by a move into a pasted zone, or by taking a delegation back. No file warns that a standard server would publish the address that a proxy hid.
- A new answer, such as a wrong AAAA record for `www` or a first CAA record, has no row unless that lookup is saved or routed. Nor does swapping an alias for its target's records, or glue for a server that has no address today.
- CAA, DS, TLSA, SSHFP, HINFO and LOC values aren't validated, so any new DS value passes. An address that's given as a target is taken for a name, as in `NS 192.0.2.53`.
- A name server may be a CNAME, though RFC 2181 forbids that.
- Changing a name server's address in its child zone leaves the parent's glue stale. It's only a changed answer, and the step doesn't say which zone's copy it changed.
- Cloudflare's Auto becomes a real TTL of 1 second in a zone that's handed over.

**These can be misread, with no warning:**

- The page knows a zone by its name, so a public and a private zone of one name need separate plans. Adding one to the other mixes them, and so does putting both in one paste.
- In a dashboard's rows, write `@` for a blank name. Otherwise the row can't be read, or its TTL or `IN` is taken for its name. A row's name that's outside the Domain gets the Domain added, and a TTL in the last column becomes part of a TXT value.
- A web address with a user and a password, such as `https://app:secret@db.acme.com/`, is taken for the user's name and not its host. Under Saved names, a comma in an address begins another name.
- The record form drops what follows a semicolon that's outside quotes, as in `"v=DMARC1"; p=reject` or `192.0.2.7; 192.0.2.8`.

**These can't be read or written:**

- The page can't read `$INCLUDE`, `$GENERATE`, DNAME, DNSSEC's keys and signatures, or a provider's own types other than ALIAS, and says so for each line. DS records can't be looked up.
- It only reads files in UTF-8, which includes plain ASCII, and not in Latin-1 or UTF-16.
- It doesn't read CSV, Terraform, other providers' JSON, Cloudflare's API, or the AWS CLI's YAML, text and tables. It can't write Route 53's change batches.
- The forms can't make or edit choices or tags, or a set's other fields, even a `HostedZoneId` whose target you change.

**These may surprise you:**

- When a name is moved out of a child zone, its hidden copy moves with it, and answers beside it. The report says that it comes back.
- A serial is counted from today's, so a file that you download again after another step has the same one. A made-up SOA record loses its mark once its file is pasted back.
- Names that you save while the sample is on show are dropped by the first paste.
- A double click on "Drop this step" drops the next step too. Undo brings it back.
- Very wide routing is slow. Opening, moving and downloading took 15 s for 100 CNAME choices with 100 aliases to them, and 75 s for 20 names whose 400 choices all loop.
- In the outline, a name that doesn't fit is cut short, and shows whole under the pointer. A row with more marks than fit loses the last of them until the outline is made wider.
- In work that an older page saved, a change always sets the TTL that it was made with, and says so. A move updates SPF names too, unless its box was unticked, so a later step that named such a record by its old text is skipped. Records have lost their tags, so paste those zones again, after which a step that named a CNAME at their top is skipped.

## The code

`stet prove` proves the claims, `stet test` runs the tests, some of them in Chromium, and `stet release` writes the site to site/dist.

| In site/src | What's there |
|-|-|
| dns/ | Names, records, lookups, traces and following choices |
| plan/ | The steps, and playing them |
| report/ | Findings, their sections, changed answers and the outline's rows |
| text/ | Reading what's pasted or typed, each provider's format, the names in SPF records, and writing zones |
| workspace.stet, paste.stet | What's saved, and when a paste may be used |
| state.stet, focus.stet | What follows from the workspace, and what's on show |
| views/, forms/ | The screens and the dialogs |

The claims are beside the code. A file that has running code keeps its lemmas in its folder's proofs/. The claims' terms are defined in [rules](site/src/dns/rules.stet), [resolving](site/src/dns/resolving.stet), [reaching](site/src/dns/reaching.stet), [ends](site/src/report/ends.stet), [effects](site/src/plan/effects.stet), [faults](site/src/report/faults.stet), [handoffs](site/src/report/handoffs.stet) and [changes](site/src/report/changes.stet).

The proofs rely on these things, which are only tested:

- The page hands the right zones to the proved code.
- Different values are spelled differently, and their order is ignored, since the proofs compare answers by the code's own spelling.
- The plan's moves are found, and a name is followed through several. The rules on edited targets, wrong servers, signed delegations and glue rest on that.

Where a rule says only that everything of some sort is listed, that nothing else is listed is only tested. So are which zone a moved record lands in, and that a handover does add its glue and its SOA record. That a saved record's name is within its zone is checked each time that it's loaded.

Traces, changed answers and dangling targets are also compared with a second, slow resolver, on generated zones and plans that include provider aliases and choices. Traces are compared with the examples in RFC 4592, and moved SPF records and typed names with models. Generated files and rows are read together, and compared with each by itself. The files of generated plans are read back, but none has been loaded into a real name server or a provider. Page tests play the example above, use a thousand records, and get through each dialog by keyboard.

The page uses Stet's look, tree_view, panes, data_table, code_view, diff_view, undo, uploads and widgets. It leaves out two parts that might seem to fit. extra/sortable puts rows in order, but names sort themselves, so dragging is tree_view's. The combobox's MultiSelect only takes an entry once it's ended, but the preview of a delegation follows its servers as they're typed.
