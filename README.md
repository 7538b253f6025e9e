# Domain Names and Handoffs

A web page for changing DNS records that nobody dares touch. It lays your names out as a folding tree, shows which record answers a lookup, and tells you what a move, a delegation or a wildcard would hide before you do it for real. It has no server, and your records stay in your browser.

It's written in Stet, whose pages are experimental. It has only been tried in Chromium.

    stet run --watch    # serves it at http://127.0.0.1:8080, and needs Node 22.15 or later
    stet prove          # proves the claims
    stet test           # runs the tests, some of them in Chromium
    stet release        # writes the site to site/dist

## Using it

The first visit shows a made-up company, with a plan that goes wrong.

1. **Paste records**, from zone files, from an export of Route 53's or Cloudflare's, or from a dashboard's rows. You see how they were read, and a line or a file that can't be read is only left out if you agree.
2. **Pick a name** in the outline, or type any name (Ctrl+K), to trace it today and with the plan.
3. **Move or delegate a branch**, by its buttons or by dragging it. The form shows what would break as you type. You can also take a delegation back, and add, change or delete records.
4. **Read the report.** It lists the records that become hidden, the aliases left dangling and the answers that change, apart from what was already wrong. It also warns of servers that a child zone doesn't list, DS records that may no longer fit, branches that are left unsigned, glue that changes and records that new servers may not support. Keep the names that matter under **Saved names**.
5. **Download the zone files**, and the report from the ⋯ menu.

The plan is a list of steps that's played over what you pasted. So you can drop any step, undo (Ctrl+Z), or paste fresher records and keep the plan.

## Route 53 and Cloudflare

**To get a Route 53 zone,** run `aws route53 list-resource-record-sets --hosted-zone-id ZONE_ID --output json > zone.json`, and paste or open that, one zone to a file. Its SOA record names the zone, or else the form's domain does. Its names are whole, with or without a final dot. A set that can't be read is named, and is left out whole if you agree. An export that's broken JSON, or is cut short, is refused.

**To get a Cloudflare zone,** open the domain's DNS records in its dashboard, and choose Import and Export, and then Export. A record keeps its `cf_tags` through every step. With `cf-proxied:true` it's marked "proxied", and a trace still follows its value. In a zone that has any `cf_tags`, a TTL of 1 shows as Auto, and is written as 1.

**A provider alias** is followed by a lookup of a type that it covers, and ignored by any other.

| It's pasted as | It covers | It's shown as |
|-|-|-|
| The type ALIAS, which the record form has too | A and AAAA | ALIAS |
| Route 53's `AliasTarget` | Its own type, A or AAAA | A ALIAS, or AAAA ALIAS |
| A CNAME at the top of its zone, with `cf_tags` | A and AAAA | CNAME, marked "flattened" |

- It dangles if its target has no address that it covers. Its own name then has no address, but still exists.
- It conflicts only with a CNAME, or with another record for a type that it covers. It's never glue.
- Only pasting makes a CNAME flattened, so a handover or taking one back doesn't change which it is. One that you rename in the form is an ordinary CNAME, unless its new name is a zone's top.

**A choice** is a Route 53 set that has a `SetIdentifier`. It's labelled with that and its policy, as in "blue, weight 90", and a record keeps its choice through every step.

- Choices of one name and type don't conflict, and equal values in them aren't duplicates. A plain record of that type beside them does conflict.
- A trace follows every choice, through further routed names too, and shows each loop in full.
- The answer gives, by label, all that each choice of the first routed name can end in, failures included. It changes if any of those does.
- On screen, in the report and under Saved names, a changed answer has a line for each choice that changes, with before and after, and just counts the others. If a name becomes routed or stops being so, every choice has a line. The downloaded report keeps them all.
- A finding that a choice dangles, or is masked by a wildcard, says which choice. So does a form's preview.

**Handing over** a provider alias, a choice or a proxied record is a finding, since the new servers may not support it. It rules out the all-clear, and no figure counts it.

**Zone files** keep all of this, with a set's other fields, so pasting them back gives the same records, marks and answers. A zone with a provider alias or a choice has a warning, in its file and on the Zone files screen, that a standard server can't serve it as it is. What a standard line can't say is in its comment:

    @    3600 IN ALIAS d1.cloudfront.net. ; route53={"Type":"A","AliasTarget":{"HostedZoneId":"Z2FDTNDATAQYW2"}}
    edge   60 IN A     192.0.2.5 ; route53={"SetIdentifier":"east","Region":"us-east-1","HealthCheckId":"h1"}
    app     1 IN A     192.0.2.7 ; cf_tags=cf-proxied:true

If a step takes a tagged CNAME to or from a zone's top, its comment begins with `flattened=false` or `flattened=true`.

## SPF records

A move's box, which updates the records that point into the branch, updates the names in SPF records too. It counts each record once, and is offered even if only they point into the branch.

- **An SPF record** is a TXT or SPF record whose text has `v=spf1` as its first word. Its text is its strings joined, with an escape such as `\032` read as the character that it stands for.
- **Its names** are those in its `include:`, `a:`, `mx:`, `ptr:`, `exists:`, `redirect=` and `exp=` terms. A term may have a qualifier, such as `~`, and a length, such as `/28` or `/28//64`. Case never matters. The names are always whole, with or without a final dot, and one that has a `%` is left alone.
- **With the box ticked,** each name at or beneath the branch is replaced by its new name, in lower case, with a final dot only if it had one. The rest of the text stays the same, and the new text is a changed answer. With the box unticked, no text changes.
- A term that changes is written without needless escapes, in the string that it began in. A string that outgrows 255 bytes is cut into several. A move that would take a name past 253 characters is refused, as it is for a target.

## Pasting several zones

The pasted text and each file that you open are read as each would be by itself, with the form's domain. A line in the field marks where each one ends, so what you paste after a file is no part of it. In one pasted text, a zone begins at its SOA record, or at an `$ORIGIN` that's outside the zone before it. So a child with no SOA record has to be opened as a file or pasted by itself, or it's taken for a branch of its parent.

After a bad `$ORIGIN`, or a second `@ SOA` that has no `$ORIGIN` of its own, no record is read until a line names its zone. A record with no TTL takes the last `$TTL` in its text, or else the last TTL, or else 3600.

The form names every file that it can't read, and the rest can't be used until you agree to leave those out. Agreeing doesn't cover a later one. A file stays named even once you've opened another of its name, since that may be a different file.

If a paste has an SOA record for a zone that you've pasted before, the form names that zone. It uses nothing until you choose to add the records, to replace their zones, or to start over. Any other paste is added unless you say otherwise, and the first one replaces the sample.

**A public and a private zone of one name need separate plans.** The page knows a zone by its name, so adding one to the other mixes them, and so does putting both in one paste.

## A paste's style

In a zone file, a name with no final dot is relative, and a semicolon begins a comment. In a dashboard's rows, such a name may be whole, and a TXT value needs no quotes.

- Unless you choose a style, the pasted text and each file get the style that each would get alone, and the form says what they were taken for.
- A text that's taken for a zone file, but has no `$` line, is in doubt if it has a TXT or SPF value with no quotes, or a target with a dot but no final dot. An SOA record's mailbox counts as a target. The form names the first such line, and uses nothing until you choose either style.

## Typing a name

A name with no final dot can be read two ways, so a target, a name server, a lookup and a saved name all follow one rule:

- A name that ends in a dot or in one of your domains is whole. So is a web address's host, if it has a dot.
- A name with no dot is short, and gets the domain added. A record's target gets that record's zone, which differs only in a child zone. With several domains, a lookup and a saved name get the one that's on show. At first that isn't a reverse zone, unless you have no other.
- Any other name is short only if all that follows its first part is a name that exists under the domain, today or with the plan. So `pr-7.preview` is short if `preview` exists, and `promo.netlify.app` is whole unless `netlify.app` exists there too.

The rule has a limit: `linear.app` is taken for yours if you have `app`. A final dot, as in `linear.app.`, says otherwise.

A name that the page puts into a field stays the same name if you leave it as it is. That's why it gives targets, name servers and outside lookups their final dot.

A record's own name and a move's new name have to be yours, so they're short whenever their last part is a branch of the domain. Pasted records are read as the paste form says.

## The rules that it keeps

These rules are proved for any records, apart from the parts that are said to be only tested. The proofs don't rule out a crash or a long wait. The claims are beside the code, and their terms are defined in [rules](site/src/dns/rules.stet), [resolving](site/src/dns/resolving.stet), [reaching](site/src/dns/reaching.stet), [ends](site/src/report/ends.stet), [effects](site/src/plan/effects.stet), [faults](site/src/report/faults.stet), [handoffs](site/src/report/handoffs.stet) and [changes](site/src/report/changes.stet).

They're about the page's own picture of DNS, which trusts two things that real servers may not bear out. So a step can get the all-clear and still break a name:

- A child zone that the page has is taken to answer, whichever servers its parent's NS records name. One that the child doesn't list is a finding, unless the child lists none.
- A provider alias is taken to reach its target, even once that's in another zone.

**Lookups**

- **A wildcard never answers for a name that exists** in its zone, even one that only has children. It does answer for a missing name beneath its parent, if no name between them exists.
- **No record at or beneath a delegation answers from the parent zone.** However delegations are nested, a name is answered by whoever answers for its parent, unless it's delegated itself or begins a domain. That zone gives every record that it has there.
- **A provider alias never answers, or hides, a lookup of a type that it doesn't cover.** Such a lookup doesn't follow it, and gets the name's own records.
- **An alias loop is found whole.** A trace always ends, has no limit on its length, skips no alias, and is called a loop exactly when it comes back to a name that it has been to. That holds up to the first routed name, which is one that has choices.
- **From there, each choice is given with all that it can end in, and nothing else.** That includes a loop exactly if it can come to one. The path that's shown for such a loop is only tested.
- **A name that's outside your zones is unchecked,** and so is one that's delegated to a zone that you haven't pasted. A trace never calls either missing, or gives it an answer.

**The report, and a form's preview**

- **Every name that loses or changes an answer has a row,** and every row is a real change. A name that exists neither before nor after is covered by a `*.` row above it with the same change. So a form only gives the all-clear, "Every name that answers now keeps its answer", if its step changes none. The proof leaves these out:
  - A lookup that gets no answer today has no row, even if the plan gives it one, unless it's routed.
  - CNAME, SOA and DS lookups aren't compared. An alias counts by what it leads to.
  - If a lookup ends at someone else's name, or is routed and has no values, its change may share a row with the name's other types. A lookup of A always has its own. For other types, a row is only proved for a name that exists today.
  - A name that doesn't exist isn't covered if it's beneath a literal `*`, or is too long to be legal. None is covered if a wildcard is delegated or is a zone's top. No step can cause that, and refusing it in a paste is only tested.
  - A name that's already handed to someone else doesn't count as answering. That new servers for it get a row is only tested.
- **A plan that changes where any choice ends never gets the all-clear,** even if that choice fails today. That's for each choice that answers, and each type but CNAME, SOA and DS.
- **A saved name always shows its two answers,** with none of those limits. Picking out the choices that change, for the screen, is only tested.
- **Every hidden record is listed.** The exceptions are a delegation's own NS and DS records, and glue, which is the address of a server that the zone's NS records name. Telling when those are hidden too is only tested.
- **Every hidden record that comes back is listed,** whether as an answer, a delegation or glue. That no other is said to come back is only tested.
- **Every conflict is listed,** even if it's hidden: each alias that shares its name with a record that it can't be beside, and each plain record beside choices of its type. That no other is listed is only tested.
- **Every dangling alias is listed,** and so is every target that's masked by a wildcard or is unchecked. No other record is said to have these faults.
  - A CNAME only dangles if it ends at a name with no records at all. If its target loses its address but keeps a TXT record, that's just a changed answer.
  - A record that can lead to a loop is listed as a loop instead, which is only tested.
  - The targets of hidden records and SOA records aren't checked, nor are the names in SPF records. A name server isn't listed as unchecked.
- **A hidden, dangling, masked or unchecked record is "already there" exactly if it had that fault before,** unless it dangles or is masked and its target has been edited. Otherwise it's blamed on the plan.
- **An edited target that dangles or is masked never gets the all-clear,** and neither fault is listed as no longer found. A target that has only followed a move doesn't count as edited.
- **A step that makes a parent name a server that its child zone doesn't list never gets the all-clear,** whether it changes the parent or the child. The report lists each such server, under "Already there" if that branch has it today too. That it lists no other is only tested. A hidden NS record isn't checked, nor is a child with no NS record at its top.
- **The report lists each of these four risks,** and the step that brings a plan its first risk never gets the all-clear. That a preview shows later risks, and that no false one is listed, are only tested.
  - **A DS record that keeps its value, but has another name or a new server,** if it's handed out with a delegation both today and with the plan. So is one that's deleted and added again, unless its name has a DS record and all of those servers today.
  - **A signed delegation that remains with no DS record,** at its own name or where the moves took it.
  - **A server whose glue in a zone has different addresses,** at its own name or where the moves took it.
  - **A provider alias, a choice or a proxied record** that's in a zone with a new SOA record, or has gone down into a child zone under its own name. That those are the ones that a delegation hands over is only tested. One that changes servers by a move into a pasted zone, or by taking a delegation back, isn't listed.
- **A plan with no steps is blamed for nothing.**
- **No two records share an id,** and a new record never gets the id of one that a step removed. That's how a record is known to be the same.

**Steps**

- **A plan is played in order.** Each step does what it would do by itself, or is marked as skipped and changes nothing. After each, records that have become exact duplicates are merged.
- **A record keeps its choice, its tags and its set's other fields** through every step. If it merges with an exact duplicate, those of just one of them are kept, as with their TTLs.
- **A move changes only names.** It renames the records in the branch, and the targets and SPF names that point into it if you ask. It loses none, and never merges into names that exist. Which zone the moved records land in is only tested.
- **With the box ticked, no name in an SPF record is left in the old branch, unless it has a `%`.** Each is replaced by its new name, and the rest of its term stays the same. The proof leaves out a domain with a slash in its last part.
- **No other word of an SPF record is rewritten.** A record with no name in the branch keeps its text exactly, and so does every record if the box is unticked.
  - Both SPF rules are proved of a record's words. That its new strings read back as those words is checked on every rewrite.
  - These are only tested: telling which records are SPF, joining their strings, reading escapes, knowing the seven keywords, finding a name that has capitals, keeping the spaces, and the box's count.
- **Delegating loses no record,** apart from the NS records that it replaces in the parent and the child. It lists each server, and adds nothing else but glue and an SOA record. That it does add those two is only tested.
- **The NS records that delegating adds have the lowest TTL of those that they replace,** in the parent and the child separately, or 3600 where they replace none.
- **Handing a branch's records over keeps every answer,** in the branch and out of it, of every type but NS, SOA and DS. A routed lookup comes to the same names and loops, and finds the same records there. That's for a branch that exists, is answered by one of your zones, and has no zone of its own yet. Any other handover can change answers, and the report lists them.
- **Taking a delegation back** removes only its NS, DS and SOA records, and puts the child zone's other records into the parent.
- **Adding, changing and deleting** touch only the record or branch that they name.
- **A change sets a TTL only if its step has one.** Otherwise the record keeps the TTL that it has when the step is played. These are only tested: a step has one only if you made it differ from what the form showed, "Point it at" never has one, and the plan and the report give it.
- **A move is refused only if** the branch is empty or is a whole domain, or its new name is taken, is inside it or isn't beneath one of your domains. It's also refused if it would make a name too long, or make a wildcard a delegation or a zone.
- **A delegation is refused only if** it has no server, is of a wildcard, or isn't beneath one of your domains. When the other steps are refused is only tested.

**Pasting**

- **A paste with an SOA record for a zone that you've pasted before is never added by default.** Any other is, unless it replaces the sample. That the form waits for a choice, and names the zone, is only tested.

**Zone files**

- **Every zone gets a file, with one line for each of its records,** and otherwise only its `$ORIGIN` and comments. That a line gives its record's name, TTL, type and value rightly is only tested. So is that an SOA record keeps its mailbox and timers, and that its serial goes up.
- **A file has a warning exactly if its zone has no NS record at its top,** and another exactly if it has a provider alias or a choice. That the Zone files screen says so too is only tested.

The rest is only tested:

- Reading pasted text, and both providers' exports. The files of generated plans are read back, and their records, marks and answers compared, but none has been loaded into a real name server or a provider. Generated files and rows are read together, and compared with each by itself. Generated rows also test when a style is in doubt.
- That the paste form names each file that it can't read, and waits for your agreement, or for a style that's in doubt.
- Reading a typed name. Generated names are compared with the rule above, as lookups, as saved names and as each kind of target.
- That a name that the page fills in stays the same name.
- That different values are spelled differently, and that their order is ignored. The proofs compare answers by the code's own spelling.
- Finding the plan's moves and following a name through several, which the rules on edited targets, wrong servers, signed delegations and glue rely on.
- Listing loops, missing glue, blocked wildcards and what's no longer found, whether those and conflicts were already there, and counting the hidden and the dangling.
- That the page hands the right zones to the proved code, and all that it draws and downloads, including loops and the "unchecked" marks.
- Saving, Undo, and getting through each dialog by keyboard.

That a saved record's name is within its zone is checked each time that it's loaded.

Traces, changed answers and dangling targets are also compared with a second, slow resolver, on generated zones and plans with several types of record, and with provider aliases and choices. Traces are compared with the examples in RFC 4592 too, and moved SPF records with a model, on generated texts that are cut into strings of any size. Two page tests use a thousand records.

## What it decides, where the brief is silent

- A delegation can hand its records over to a new zone, which lookups then follow, or leave them behind, where they're hidden. A pasted child zone only answers if its parent delegates to it. Taking a delegation back removes its DS records too. A wildcard can't be delegated, or be the top of a zone.
- MX, SRV and other records with a target can dangle too, and count as aliases in the report's figures. So does an alias whose target is gone but is masked by a wildcard. If you edit a target and it then dangles or is masked, that's blamed on the plan, even if it had that fault before, and it isn't also "No longer found". It stays under "Already there" if its target is today's, or what the plan's moves have made of that.
- Each server that a parent names for a child zone, and that isn't among the NS records at the child's top, is a "wrong server", which no figure counts. The child may list more. It's known by its branch and its name, so swapping it for another wrong one is blamed on the plan, and deleting it and adding it again isn't. It stays under "Already there" if a move renames either, but that move's preview shows it in place of an all-clear.
- A DS record that's in use today and with the plan is a finding if it keeps its value but has another name, or if its delegation has a server that it doesn't have today. Only dropping a server is no finding. It's known by its value, in either case and whatever its spaces, so adding it again or copying it to another name counts. So does delegating a name that has a DS record already. A server is known by its name, so one that a move renames is new. The page never edits or removes a DS record because of this.
- A delegation that has DS records today, and remains with none, is one finding. Taking it back or deleting its branch isn't, unless that name is then delegated again.
- If a server has glue in a zone both today and with the plan, and its addresses there differ, that's one finding, even if the plan also moves it. Order and TTL don't count. An address that answers today is compared too, if a delegation makes glue of it, and so is glue that a step carries into another zone. A server that loses all its glue is one that can't be found.
- A form's preview sets its step against the plan so far. But DS records and glue are always set against today, and it shows the findings about them that the step would add to the report. The three figures don't count those.
- An answer is its values, so a change of TTL or of order isn't a change. Besides the saved names, every name in the zones is checked for each type that it answered with, apart from SOA and DS. An alias counts by what it leads to.
- A name that leads to someone else's, or is routed, has a row for A and for each type that it has values of. It has one for AAAA too if it meets Route 53's alias for that. Its other types share one row, and only if A has none. So turning a CNAME for an outside name into an ALIAS is one changed answer, listed as MX.
- A choice dangles by itself. A record that points at a routed name only dangles if every choice fails, but is in a loop or unchecked if any is. A CNAME for a dangling provider alias doesn't dangle, since that name exists, but an MX record does.
- A choice that leads back to a routed name can end in a loop, and in whatever that name's other choices end in. Plain records beside choices are traced as one more, called "no choice".
- A choice is known by its `SetIdentifier`, so a plan still fits a fresh export with other weights. Route 53's aliases have no TTL, and are given 3600. A text's octal codes become a zone file's decimal ones.
- The finding for a handover is one for each record, for as long as it's in the new zone. A later step that puts such a record into that zone, or the form's Zone field that puts one into a child, has it too. Changing the servers of a child zone that you pasted hands nothing over.
- The names that a wildcard answers for are checked too, though they exist neither today nor with the plan. If those beneath `eu` lose or change their answer, that's one changed answer for each type, listed as `*.eu`. It's left out if the same change is listed for a `*.` further up, and being handed to the same servers is the same change. Names beneath a literal `*`, such as `x.*.eu`, aren't checked unless they exist.
- Hidden records are still written to the zone file, under a comment. A changed zone's serial goes up by one, unless the plan edits it or brings in an SOA record with a later one. A zone with no SOA record gets one that's marked as made up. One with no NS record at its top only gets a warning, in its file and on the Zone files screen, and not in the report.
- If a name has an alias and other records, a trace follows the first CNAME, or else the first provider alias that covers its type.

## Limits

- A new answer, such as an AAAA record that's added to `www`, has no row unless that lookup is saved or routed. Nor does swapping an alias for its target's records. The all-clear's other limits are under "The report, and a form's preview".
- When a name is moved out of a child zone, its hidden copy moves with it, and answers beside it. The report says that it comes back.
- CAA, DS, TLSA, SSHFP, HINFO and LOC values are taken as they're written, and aren't validated. So a DS record with a new value is no finding, and neither is glue for a server that has no address today.
- `linear.app` is taken for yours if you have `app`, as "Typing a name" says. Names that an older page saved stay as they're stored.
- A `*.` row stands for the names beneath it that don't exist, but not for those beneath a literal `*`.
- The names in SPF records aren't traced, or checked for dangling, and "Pointed at by" leaves them out. So nothing warns of one that's left behind by a deletion, or by a move with the box unticked.
- An SPF name that has a `%`, such as `%{i}.corp.acme.com`, never follows a move, and the box doesn't count it.
- A change that an older page saved always sets the TTL that it was made with, and says so.
- A move that an older page saved updates SPF names too, unless its box was unticked. A later step that changed or deleted such a record by its old text is then skipped, and the plan says so.
- Very wide routing is slow. Opening, moving and downloading took 15 s for 100 CNAME choices with 100 aliases to them, and 75 s for 20 names whose 400 choices all loop.
- In the outline, a name that doesn't fit is cut short, and shows whole under the pointer. A row with more marks than fit loses the last of them until the outline is made wider.
- A style that you choose applies to the pasted text and to every file. If they need different ones, paste them one at a time. As a dashboard's, a row's first word is always its name, so write `@` for a blank one: otherwise the row can't be read, or its TTL or `IN` is taken for its name.
- Rows are only in doubt for their TXT values and targets. If they have none in doubt, an SOA row or a blank name still makes them a zone file, and so does pasting them into the text of one.
- It doesn't ask any real server, or know about caches.
- It can't read `$INCLUDE`, `$GENERATE`, DNAME, DNSSEC's keys and signatures, or a provider's own types other than ALIAS, and says so for each line. DS records are kept, but can't be looked up.
- It only reads files in UTF-8, which includes plain ASCII. Save one that's in Latin-1 or UTF-16 as UTF-8 first.
- It reads no other format of export: not CSV, Terraform, other providers' JSON, Cloudflare's API, or the AWS CLI's YAML, text and tables. It only writes zone files, so it can't make Route 53's change batches.
- It doesn't know which choice a visitor gets, or whether a health check passes. The forms can't make or edit choices or tags, and a set's other fields stay as they came, even a `HostedZoneId` whose target you change. A proxied name is traced to its value, and not to Cloudflare's addresses.
- Records that an older page saved have lost their tags, so paste those zones again. A step that named such a zone's CNAME at the top is then skipped.

## The code

| In site/src | What's there |
|-|-|
| dns/ | Names, records, lookups, traces and following choices |
| plan/ | The steps, and playing them |
| report/ | Findings, changed answers and the outline's rows, with their lemmas in proofs/ |
| text/ | Reading what's pasted or typed, each provider's format, the names in SPF records, and writing zones |
| state.stet, focus.stet | What's saved, and what's on show |
| views/, forms/ | The screens and the dialogs |

It uses Stet's look, tree_view, panes, data_table, code_view, diff_view, undo, uploads and widgets. It leaves out two parts that might seem to fit. extra/sortable puts rows in order, but names sort themselves, so dragging is tree_view's. The combobox's MultiSelect only takes an entry once it's ended, but the preview of a delegation follows its servers as they're typed.
