# Domain Names and Handoffs

A web page for changing DNS records that nobody dares touch. It lays your names out as a folding tree, shows which record answers a lookup, and tells you what a move, a delegation or a wildcard would hide before you do it for real. It has no server, and your records stay in your browser.

It's written in Stet, whose pages are experimental. It has only been tried in Chromium.

    stet run --watch    # serves it at http://127.0.0.1:8080, and needs Node 22.15 or later
    stet prove          # proves the claims
    stet test           # runs the tests, some of them in Chromium
    stet release        # writes the site to site/dist

## Using it

The first visit shows a made-up company, with a plan that goes wrong.

1. **Paste records**, from zone files or from a dashboard's rows. You see how they were read, and a line that can't be read is only left out if you agree.
2. **Pick a name** in the outline, or type any name (Ctrl+K), to trace it today and with the plan.
3. **Move or delegate a branch**, by its buttons or by dragging it. The form shows what would break as you type. You can also take a delegation back, and add, change or delete records.
4. **Read the report.** It lists the records that become hidden, the aliases left dangling and the answers that change, apart from what was already wrong. It also warns of DS records that may no longer fit, branches that are left unsigned and glue that changes. Keep the names that matter under **Saved names**.
5. **Download the zone files**, and the report from the ⋯ menu.

The plan is a list of steps that's played over what you pasted. So you can drop any step, undo (Ctrl+Z), or paste fresher records and keep the plan.

## Route 53 and Cloudflare

**To get a Route 53 zone,** run `aws route53 list-resource-record-sets --hosted-zone-id ZONE_ID --output json > zone.json`, and paste or open that, one zone to a file. Its SOA record names the zone, or else the form's domain does. Its names are whole, with or without a final dot. A set that can't be read is named, and is left out whole if you agree. An export that's broken JSON, or is cut short, is refused.

**To get a Cloudflare zone,** open the domain's DNS records in its dashboard, and choose Import and Export, and then Export. A record keeps its `cf_tags` through every step. With `cf-proxied:true` it's marked "proxied", and a trace still follows its value. In a zone that has any `cf_tags`, a TTL of 1 shows as Auto, and is written as 1.

**A provider alias** is followed by a lookup of a type that it covers, and ignored by any other.

| It's pasted as | It covers | It's shown as |
|-|-|-|
| The type ALIAS, which the record form has too | A and AAAA | ALIAS |
| Route 53's `AliasTarget` | Its own type, A or AAAA | A ALIAS, or AAAA ALIAS |
| A CNAME at the top of its zone, with `cf_tags` | A and AAAA | CNAME, marked "flattened" |

- It dangles if its target has no address that it covers. Its own name then has no address, but still exists.
- It conflicts only with a CNAME, or with another record for a type that it covers. It's never glue.
- Only pasting makes a CNAME flattened, so a handover or taking one back doesn't change which it is.

**A choice** is a Route 53 set that has a `SetIdentifier`. It's labelled with that and its policy, as in "blue, weight 90", and a record keeps its choice through every step.

- Choices of one name and type don't conflict, and equal values in them aren't duplicates. A plain record of that type beside them does conflict.
- A trace follows every choice, through further routed names too, and shows each loop in full.
- The answer gives, by label, all that each choice of the first routed name can end in, failures included. It changes if any of those does.

**Handing over** a provider alias, a choice or a proxied record is a finding, since the new servers may not support it. It rules out the all-clear, and no figure counts it.

**Zone files** keep all of this, with a set's other fields, so pasting them back gives the same records, marks and answers. A zone with a provider alias or a choice has a warning, in its file and on the Zone files screen, that a standard server can't serve it as it is.

## Pasting several zones

Each file that you open is read as it would be by itself, with the form's domain and style. In one pasted text, a zone begins at its SOA record, or at an `$ORIGIN` that's outside the zone before it. So a child with no SOA record has to be opened as a file or pasted by itself, or it's taken for a branch of its parent.

After a bad `$ORIGIN`, or a second `@ SOA` that has no `$ORIGIN` of its own, no record is read until a line names its zone. A record with no TTL takes the last `$TTL` in its text, or else the last TTL, or else 3600.

## Typing a name

A name with no final dot can be read two ways, so a target, a name server, a lookup and a saved name all follow one rule:

- A name that ends in a dot or in one of your domains is whole. So is a web address's host, if it has a dot.
- A name with no dot is short, and gets the domain added. A record's target gets that record's zone, which differs only in a child zone. With several domains, a lookup and a saved name get the one that's on show. At first that isn't a reverse zone, unless you have no other.
- Any other name is short only if all that follows its first part is a name that exists under the domain, today or with the plan. So `pr-7.preview` is short if `preview` exists, and `promo.netlify.app` is whole unless `netlify.app` exists there too.

The rule has a limit: `linear.app` is taken for yours if you have `app`. A final dot, as in `linear.app.`, says otherwise.

A name that the page puts into a field stays the same name if you leave it as it is. That's why it gives targets, name servers and outside lookups their final dot.

A record's own name and a move's new name have to be yours, so they're short whenever their last part is a branch of the domain. Pasted records are read as the paste form says.

## The rules that it keeps

These are proved for any records, of calls that return. The claims are beside the code, in the words of six files that never run: [rules](site/src/dns/rules.stet), [resolving](site/src/dns/resolving.stet), [effects](site/src/plan/effects.stet), [faults](site/src/report/faults.stet), [handoffs](site/src/report/handoffs.stet) and [changes](site/src/report/changes.stet).

**Lookups**

- **A wildcard never answers for a name that exists** in its zone, even one that only has children. It does answer for a missing name beneath its parent, if no name between them exists.
- **No record at or beneath a delegation answers from the parent zone.** However delegations are nested, a name is answered by whoever answers for its parent, unless it's delegated itself or begins a domain. That zone gives every record that it has there.
- **An alias loop is found whole.** A trace always ends, has no limit on its length, skips no alias, and is called a loop exactly when it comes back to a name that it has been to.
- **A name that's outside your zones is unchecked,** and so is one that's delegated to a zone that you haven't pasted. A trace never calls either missing, or gives it an answer.

**The report, and a form's preview**

- **Every name that loses or changes an answer has a row,** and every row is a real change. A name that exists neither before nor after is covered by a `*.` row above it with the same change. So when a form says "Every name that answers now keeps its answer", that's true. The proof stops at these:
  - A lookup that gets no answer today has no row, even if the plan gives it one.
  - CNAME, SOA and DS lookups aren't compared. An alias counts by what it leads to, and if that's someone else's name, it's compared once, as type A.
  - A name that doesn't exist isn't covered if it's beneath a literal `*`, or is too long to be legal. Nor is it if a wildcard is delegated or is a zone's top. No step can bring that about, but that a paste can't is only tested.
  - A name that's already handed to someone else doesn't count as answering. That new servers for it get a row is only tested.
- **A saved name always shows its two answers,** with none of those limits.
- **Every hidden record is listed.** Only a delegation's own NS and DS records can be excused, and the address of a server that an NS record in the same zone names, if no delegation hides that record. Which of those are excused is only tested.
- **Every hidden record that comes back is listed,** whether as an answer, a delegation or glue. That no other is said to come back is only tested.
- **Every alias that shares its name with another record in its zone is listed,** even if it's hidden. That no other is listed is only tested.
- **Every dangling alias is listed,** and so is every target that's masked by a wildcard or is unchecked. No other record is said to have these faults. A hidden record's target isn't checked, nor is an SOA record's, and a name server isn't listed as unchecked.
- **A hidden, dangling, masked or unchecked record is "already there" exactly if it had that fault before,** unless it dangles or is masked and its target has been edited. Otherwise it's blamed on the plan.
- **An edited target that dangles or is masked never gets the all-clear,** and neither fault is listed as no longer found. It counts as edited if it's neither the target that the record had, nor what the moves made of that. Finding the plan's moves, and following a name through several, are only tested.
- **The report lists each of these three.** That it lists no others is only tested. If it has none so far, a step that brings one about never gets the all-clear. That a preview shows every one that its step adds is only tested.
  - **A DS record that keeps its value, but has another name or a new server,** if it's handed out with a delegation both today and with the plan. So is one that's deleted and added again, unless its name has a DS record and all of those servers today.
  - **A signed delegation that remains with no DS record,** at its own name or where the moves took it.
  - **A server whose glue in a zone has different addresses,** at its own name or where the moves took it.
- **A plan with no steps is blamed for nothing.**
- **No two records share an id,** and a new record never gets the id of one that a step removed. That's how a record is known to be the same.

**Steps**

- **A plan is played in order.** Each step does what it would do by itself, or is marked as skipped and changes nothing. After each, records that have become exact duplicates are merged.
- **A move changes only names.** It renames the records in the branch, and the targets that point into it if you ask. It loses none, and never merges into names that exist. Which zone the moved records land in is only tested.
- **Delegating loses no record,** apart from the NS records that it replaces in the parent and the child. It lists each server, and adds nothing else but glue and an SOA record. That it does add those two is only tested.
- **The NS records that delegating adds have the lowest TTL of those that they replace,** in the parent and the child separately, or 3600 where they replace none.
- **Handing a branch's records over keeps every answer,** in the branch and out of it, of every type but NS, SOA and DS. That's for a branch that exists, is answered by one of your zones, and has no zone of its own yet. Any other handover can change answers, and the report lists them.
- **Taking back, adding, changing and deleting** touch only the records that they name.
- **A move or a delegation is refused only for the reasons** in `can_move` and `can_delegate`. When the other steps are refused is only tested.

**Zone files**

- **Every zone gets a file, with one line for each of its records,** and otherwise only its `$ORIGIN` and comments. Only an SOA record can differ from the plan's, in the words after its server. How a line is spelled, that just the serial differs, and that it goes up are only tested.
- **A file has a comment that warns of it exactly if its zone has no NS record at its top.** That the Zone files screen says so too is only tested.

The rest is only tested:

- Reading pasted text. The files of generated plans are read back and compared, but none has been loaded into a real name server. Generated files are read together, and compared with each by itself.
- Reading a typed name. Generated names are compared with the rule above, as lookups, as saved names and as each kind of target.
- That a name that the page fills in stays the same name.
- That different values are spelled differently, and that their order is ignored. The proofs compare answers by the code's own spelling.
- Listing loops, missing glue, blocked wildcards and what's no longer found, whether those and conflicts were already there, and counting the hidden and the dangling.
- That the page hands the right zones to the proved code, and all that it draws and downloads, including loops and the "unchecked" marks.
- Saving, Undo, and getting through each dialog by keyboard.

One rule is checked at run time: a saved record's name has to be within its zone when it's loaded.

Traces, changed answers and dangling targets are also compared with a second, slow resolver, on generated zones and plans with several types of record. Traces are compared with the examples in RFC 4592 too. One page test uses a thousand records.

## What it decides, where the brief is silent

- A delegation can hand its records over to a new zone, which lookups then follow, or leave them behind, where they're hidden. A pasted child zone only answers if its parent delegates to it. Taking a delegation back removes its DS records too. A wildcard can't be delegated, or be the top of a zone.
- MX, SRV and other records with a target can dangle too, and count as aliases in the report's figures. So does an alias whose target is gone but is masked by a wildcard. If you edit a target and it then dangles or is masked, that's blamed on the plan, even if it had that fault before, and it isn't also "No longer found". It stays under "Already there" if its target is today's, or what the plan's moves have made of that.
- A DS record that's in use today and with the plan is a finding if it keeps its value but has another name, or if its delegation has a server that it doesn't have today. Only dropping a server is no finding. It's known by its value, in either case and whatever its spaces, so adding it again or copying it to another name counts. So does delegating a name that has a DS record already. A server is known by its name, so one that a move renames is new. The page never edits or removes a DS record because of this.
- A delegation that has DS records today, and remains with none, is one finding. Taking it back or deleting its branch isn't, unless that name is then delegated again.
- If a server has glue in a zone both today and with the plan, and its addresses there differ, that's one finding, even if the plan also moves it. Order and TTL don't count. An address that answers today is compared too, if a delegation makes glue of it, and so is glue that a step carries into another zone. A server that loses all its glue is one that can't be found.
- A form's preview sets its step against the plan so far. But DS records and glue are always set against today, and it shows the findings about them that the step would add to the report. The three figures don't count those.
- An answer is its values, so a change of TTL or of order isn't a change. Besides the saved names, every name in the zones is checked for each type that it answered with, apart from SOA and DS. An alias counts by what it leads to.
- The names that a wildcard answers for are checked too, though they exist neither today nor with the plan. If those beneath `eu` lose or change their answer, that's one changed answer for each type, listed as `*.eu`. It's left out if the same change is listed for a `*.` further up, and being handed to the same servers is the same change. Names beneath a literal `*`, such as `x.*.eu`, aren't checked unless they exist.
- Hidden records are still written to the zone file, under a comment. A changed zone's serial goes up by one, unless the plan edits it or brings in an SOA record with a later one. A zone with no SOA record gets one that's marked as made up. One with no NS record at its top only gets a warning, in its file and on the Zone files screen, and not in the report.
- If a name has an alias and other records, a trace follows the first alias.

## Limits

- A new answer, such as an AAAA record that's added to `www`, has no row unless that lookup is saved. Nor does swapping an alias for its target's records. The all-clear's other limits are under "The report, and a form's preview".
- When a name is moved out of a child zone, its hidden copy moves with it, and answers beside it. The report says that it comes back.
- CAA, DS, TLSA, SSHFP, HINFO and LOC values are taken as they're written, and aren't validated. So a DS record with a new value is no finding, and neither is glue for a server that has no address today.
- `linear.app` is taken for yours if you have `app`, as "Typing a name" says. Names that an older page saved stay as they're stored.
- A `*.` row stands for the names beneath it that don't exist, but not for those beneath a literal `*`.
- It doesn't ask any real server, or know about caches.
- It can't read `$INCLUDE`, `$GENERATE`, DNAME, DNSSEC's keys and signatures, or a provider's own types such as ALIAS, and says so for each line. DS records are kept, but can't be looked up.

## The code

| In site/src | What's there |
|-|-|
| dns/ | Names, records, lookups and traces |
| plan/ | The steps, and playing them |
| report/ | Findings, changed answers and the outline's rows, with their lemmas in proofs/ |
| text/ | Reading what's pasted or typed, and writing zones |
| state.stet, focus.stet | What's saved, and what's on show |
| views/, forms/ | The screens and the dialogs |

It uses Stet's look, tree_view, panes, data_table, code_view, diff_view, undo, uploads and widgets. It leaves out two parts that might seem to fit. extra/sortable puts rows in order, but names sort themselves, so dragging is tree_view's. The combobox's MultiSelect only takes an entry once it's ended, but the preview of a delegation follows its servers as they're typed.
