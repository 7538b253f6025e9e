# Domain Names and Handoffs

A web page for changing DNS records that nobody dares touch. It lays your names out as a folding tree, shows which record answers a lookup, and tells you what a move, a delegation or a wildcard would hide before you do it for real. It has no server, and your records stay in your browser.

It's written in Stet, whose pages are experimental. It has only been tried in Chromium.

    stet run --watch    # serves it at http://127.0.0.1:8080, and needs Node 22.15 or later
    stet prove          # proves the claims
    stet test           # runs the tests, some of them in Chromium
    stet release        # writes the site to site/dist

## Using it

The first visit shows a made-up company, with a plan that goes wrong.

1. **Paste records**, from zone files or from a dashboard's rows. You see how they were read, and a line that can't be read is only left out if you agree.
2. **Pick a name** in the outline, or type any name (Ctrl+K), to trace it today and with the plan.
3. **Move or delegate a branch**, by its buttons or by dragging it. The form shows what would break as you type. You can also take a delegation back, and add, change or delete records.
4. **Read the report.** It lists the records that become hidden, the aliases left dangling and the answers that change, apart from what was already wrong. Keep the names that matter under **Saved names**.
5. **Download the zone files**, and the report from the ⋯ menu.

The plan is a list of steps that's played over what you pasted. So you can drop any step, undo (Ctrl+Z), or paste fresher records and keep the plan.

## Typing a name

A name with no final dot can be read two ways, so a target, a name server, a lookup and a saved name all follow one rule:

- A name that ends in a dot or in one of your domains is whole. So is a web address's host, if it has a dot.
- A name with no dot is short, and gets the domain added. A record's target gets that record's zone, which differs only in a child zone.
- Any other name is short only if all that follows its first part is a name that exists under the domain, today or with the plan. So `pr-7.preview` is short if `preview` exists, and `promo.netlify.app` is whole unless `netlify.app` exists there too.

The rule has a limit: `linear.app` is taken for yours if you have `app`. A final dot, as in `linear.app.`, says otherwise.

A name that the page puts into a field stays the same name if you leave it as it is. That's why it gives targets, name servers and outside lookups their final dot.

A record's own name and a move's new name have to be yours, so they're short whenever their last part is a branch of the domain. Pasted records are read as the paste form says.

## The rules that it keeps

These are proved for any records. The claims are beside the code, in the words of [rules.stet](site/src/dns/rules.stet).

- **A wildcard never answers for a name that exists** in its zone, even one that only has children. It does answer for a missing name beneath its parent, if no name between them exists.
- **No record at or beneath a delegation answers from the parent zone.** Otherwise, the zone that answers for a name gives every record that it has there.
- **An alias loop is found whole.** A trace always ends, has no limit on its length, skips no alias, and is called a loop exactly when it comes back to a name that it has been to.
- **A name that's outside your zones is unchecked,** and so is one that's delegated to a zone that you haven't pasted. A trace never calls either missing, or gives it an answer.
- **Every hidden record has a finding.** Only a delegation's own NS and DS records, and a name server's address, are excused.
- **A move changes only names.** It renames the records in the branch, and the targets that point into it if you ask. It loses none, and never merges into names that exist.
- **Delegating loses no record,** apart from the NS records that it replaces. After any step, records that have become exact duplicates are merged.

The rest is only tested:

- Reading pasted text, and writing zone files. The files of generated plans are read back and compared, but none has been loaded into a real name server.
- Reading a typed name. Generated names are compared with the rule above, as lookups, as saved names and as each kind of target.
- That a name that the page fills in stays the same name.
- Which zone answers when one delegation is beneath another.
- That a move or a delegation is accepted when it should be, which zone its records land in, and the other kinds of step.
- Finding dangling aliases, conflicts, missing glue and blocked wildcards, telling new findings from inherited ones, and finding the answers that change.
- That no name loses or changes a wildcard's answer without a row that covers it. Generated plans are checked against every name in a small world.
- All that the page draws, including loops and the "unchecked" marks, and saving and Undo.

Traces are also compared with a second, slow resolver on generated zones, and with the examples in RFC 4592. One page test uses a thousand records.

## What it decides, where the brief is silent

- A delegation can hand its records over to a new zone, which lookups then follow, or leave them behind, where they're hidden. A pasted child zone only answers if its parent delegates to it.
- MX, SRV and other records with a target can dangle too, and count as aliases in the report's figures. So does an alias whose target is gone but is masked by a wildcard.
- An answer is its values, so a change of TTL or of order isn't a change. Besides the saved names, every name in the zones is checked for each type that it answered with. An alias counts by what it leads to.
- The names that a wildcard answers for are checked too, though they exist neither today nor with the plan. If those beneath `eu` lose or change their answer, that's one changed answer for each type, listed as `*.eu`. It's left out if the same change is listed for a `*.` further up, and being handed to the same servers is the same change. Names beneath a literal `*`, such as `x.*.eu`, aren't checked unless they exist.
- Hidden records are still written to the zone file, under a comment. A changed zone's serial goes up by one. A zone with no SOA record gets one that's marked as made up.
- If a name has an alias and other records, that's reported, and a trace follows the first alias.

It doesn't ask any real server, or know about caches. It can't read `$INCLUDE`, `$GENERATE`, DNAME, DNSSEC's keys and signatures, or a provider's own types such as ALIAS, and says so for each line. DS records are kept, but can't be looked up.

## The code

| In site/src | What's there |
|-|-|
| dns/ | Names, records, lookups and traces |
| plan/ | The steps, and playing them |
| report/ | Findings, changed answers and the outline's rows |
| text/ | Reading what's pasted or typed, and writing zones |
| state.stet, focus.stet | What's saved, and what's on show |
| views/, forms/ | The screens and the dialogs |

It uses Stet's look, tree_view, panes, data_table, code_view, diff_view, undo, uploads and widgets. It leaves out two parts that might seem to fit. extra/sortable puts rows in order, but names sort themselves, so dragging is tree_view's. The combobox's MultiSelect only takes an entry once it's ended, but the preview of a delegation follows its servers as they're typed.
