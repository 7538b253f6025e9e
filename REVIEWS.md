# Reviews

Bugs 1 to 4 have since been fixed, and a second copy of a zone now waits for a choice. Bugs 5 and 6 are open.

## 2027-01-09, at 48aa040

Three bugs were found, all in Chromium, and none breaks a claim. Each zone below is `acme.com`.

### What was tried

- **The proved rules.** 1,558 random zones and plans went through the built page, with wildcards, child zones, ALIAS records and SPF records, but no choices. Its report and files were compared with a resolver written for this review: changed answers, hidden records, dangling CNAMEs and moved SPF text. Nothing differed.
- **Pastes:** the same file twice, a child inside its parent, a file cut short, CRLF with a byte order mark, two formats at once, and SPF text with odd escapes and empty strings.
- **Saved work:** dropping an earlier step, a fresh paste under a plan, starting over and undoing it, two tabs, and Ctrl+Z in a dialog. The ticket's cases 6 and 7 are right.
- **Size.** The page opened in 1.8 s with 10,000 records, 2.4 s with 200 steps over 2,000 records, 0.4 s with 300 zones, and 4.1 s with a loop of 300 aliases. These are single runs.

### Bugs, worst first

**1. Opening a zone file beside a dashboard's rows spoils the rows, with no warning.** In Paste records, give the domain `acme.com` and paste these, which are read rightly:

    @      TXT   v=spf1 include:_spf.google.com -all
    _dmarc TXT   v=DMARC1; p=reject
    www    CNAME shop.myshopify.com

Then drop this file on the form:

    $ORIGIN eu.acme.com.
    @ SOA ns1.dns.example. admin 1 1 1 1 1
      IN NS ns1.dns.example.

- *Right:* the rows stay as they were read, or the form objects. They're no part of the file, and README.md says that each file is read as it would be by itself. It adds "with the form's style", but nobody chose one.
- *Seen:* the style switches by itself, and no line is flagged. The downloaded zone has `_dmarc TXT "v=DMARC1"`, so the policy is lost, and `"v=spf1" "include:_spf.google.com" "-all"`, which joins with no spaces and is no longer SPF. `www` points at `shop.myshopify.com.acme.com.`. The preview's table does show these values, but the report says nothing of either text.
- Switching the style back spoils the file instead, again unflagged: its NS record lands at a name `in.eu.acme.com`.
- Rows alone are spoiled in the same way if one is `@ 3600 SOA ns1.dns.example admin.dns.example 1 7200 900 1209600 300`. A Cloudflare export whose SOA record's name has no final dot can't be opened beside such a file either: one style refuses its lines, and the other gives `in.eu.acme.com`.

**2. Pointing a delegation at the wrong server gets the all-clear, if the child zone is pasted.** Paste this, look up `eu`, and use the pencil to change the NS record that's in `acme.com` to `ns1.typo.example.`:

    $ORIGIN acme.com.
    @   SOA ns1.dns.example. admin 1 1 1 1 1
    @   NS  ns1.dns.example.
    eu  NS  ns1.good.example.
    $ORIGIN eu.acme.com.
    @   SOA ns1.good.example. admin 1 1 1 1 1
    @   NS  ns1.good.example.
    www A   192.0.2.1

- *Right:* a finding or a changed answer. Every lookup in `eu` now goes to a server that the child zone doesn't list. The same edit is a changed answer if the child isn't pasted, and so is the same typo under "Change servers".
- *Seen:* "Every name that answers now keeps its answer.", figures of 0, 0 and 0, and an empty report. The parent's file names only `ns1.typo.example.`, and the child's only `ns1.good.example.`.

**3. A step that changes only a value also puts back an old TTL, and the plan doesn't say so.** Paste `www 86400 A 192.0.2.1`, and change its value to `192.0.2.2`, leaving the TTL alone. Then paste `www 60 A 192.0.2.1` with "Replace their zones, and keep the plan", as someone would who has lowered her TTLs for the migration.

- *Right:* `www 60 IN A 192.0.2.2`, since no step asked for a TTL. At the least, the step should say that it sets one.
- *Seen:* the file has `www 86400 IN A 192.0.2.2`, so a rollback would take a day. The plan and the report only say "Change www A (To A 192.0.2.2)".
- "Point it at", which has no TTL field, does the same. And if step 1 changes the TTL to 60 and step 2 the value, dropping step 1 leaves the TTL at 60. A step that changes both on purpose doesn't mention its TTL either.

### For the owner to decide

Each of these was seen, may be deliberate, and could hurt someone.

- **A Route 53 alias whose target is handed over gets the all-clear.** `www` is an `AliasTarget` for `lb.eu` in its own zone, and `eu` is delegated with its records. As far as I know, Route 53 only follows such an alias within one hosted zone, so `www` would stop answering. That couldn't be tried here.
- **A proxied record can change servers with no finding,** by a move into a pasted child zone or by taking its zone back. No file warns of it, so a standard server would publish the address that the proxy hid.
- **A new answer gets the all-clear,** even if it's a wrong AAAA for `www`, or a first CAA of `0 issue ";"`, which stops all certificates.
- **A DS value changed to `oops` gets the all-clear,** since DS values aren't validated. An address is also taken for a name: `NS 192.0.2.53` is written as `192.0.2.53.`.
- **SPF records that a plan breaks aren't named.** Deleting `_s` under `include:_s.acme.com`, or moving `corp` under `exists:%{i}._spf.corp.acme.com`, only lists the name that's gone.
- **A CNAME isn't counted as dangling** if its target loses its address but keeps a TXT record. It's only a changed answer.
- **A hidden copy comes back when its name is moved out of a child zone,** and answers beside the live record. The preview does say so.
- **Names that are saved while the sample is on show are dropped by the first paste,** and the form doesn't say so.
- **The record form can silently drop what follows a semicolon.** `"v=DMARC1"; p=reject` becomes `"v=DMARC1"`, and `192.0.2.7; 192.0.2.8` becomes one address.
- **A made-up SOA record loses its warning** once its file is pasted back.

## 2027-01-09, a second review, at 5a0f5fe

Three more bugs were found, all in Chromium, and none breaks a claim. The code hasn't changed since the review above, so its bugs are still open. Each zone below is `acme.com`, unless it says otherwise.

### What was tried

- **Choices and provider aliases.** 414 random zones, with up to three steps each, went through the built page's forms and buttons. The answers of 48 saved lookups for each, today and with the plan, were compared with a resolver written for this review, which read the downloaded files. Nothing differed, and none of the 25 all-clears changed a value that those lookups got. Findings weren't compared.
- **Mangled text.** 197 pastes of 14 lines each, with stray quotes, escapes, brackets and characters outside ASCII, were moved, downloaded and pasted back. Nothing panicked, and each file came back the same.
- **The page.** Opening and dropping several files, other encodings, web addresses as names, dragging with the mouse, shortcuts, double clicks, a phone's width, full storage and damaged storage.
- **Size.** No paste, step or keystroke took much over 1.5 s, with 6,000 records hidden or moved, 500 signed delegations with glue, 3,000 saved names, or 500 aliases into 32 nested choices. These are single runs.

### Bugs, worst first

**4. A file that can't be read is left out with no warning, if a good one comes after it.** Save this in Latin-1, or in UTF-16 with a byte order mark:

    ; maintained by René
    $ORIGIN acme-shop.com.
    @   SOA   ns1.dns.example. admin 1 1 1 1 1
    @   NS    ns1.dns.example.
    vpn CNAME vpn.corp.acme.com.

In Paste records, open or drop two files at once: that one, and then a good `acme.com` file that has `vpn.corp A 192.0.2.1`. Use the records, and move `corp` to `it`.

- *Right:* the form says that a file wasn't read, as it does if that file is alone or last. README.md says that even one line "is only left out if you agree".
- *Seen:* there's no message, only "3 records in acme.com." The move offers no box and counts 0 aliases dangling, though it leaves `vpn.acme-shop.com` dangling. With the file in UTF-8, the box offers to update that record.
- If the bad file is last, the message is "That file isn't text.", which doesn't say which file.

**5. Two delegations that can only be reached through each other get the all-clear.** Paste these with an SOA and an NS record:

    ns1.eu A 192.0.2.1
    ns1.us A 192.0.2.2
    www.eu A 192.0.2.3

Delegate `eu` to `ns1.us`, and then `us` to `ns1.eu`, handing the records over each time.

- *Right:* the parent keeps glue, or there's a finding under "Name servers that can't be found". Each server's address is now only in the zone that the other one serves, so no resolver can reach either branch. RFC 9471 calls this cyclic sibling glue. Unlike bug 2, parent and child agree on their servers.
- *Seen:* the second step says "Every name that answers now keeps its answer.", the report is empty, and `www.eu` is traced to 192.0.2.3. The parent's file has `eu NS ns1.us.acme.com.` and `us NS ns1.eu.acme.com.`, and no address at all.

**6. A web address with a user and a password is taken for the user's name, and not its host.** Paste `app A 192.0.2.1` and `db.corp A 192.0.2.2`. Under Saved names, save `https://app:secret@db.corp.acme.com/`. Then move `corp` to `it`.

- *Right:* `db.corp.acme.com` is saved and stops answering, or the line is refused. The field asks for "names or web addresses", and README.md says that an address's host is read whole.
- *Seen:* `app.acme.com` is saved with no message, and shows as unchanged, at 192.0.2.1. `db.corp` is only under "Other names that change". The lookup field traces `app.acme.com` too, and `postgres://app:pw@db.corp.acme.com:5432/x` is saved in the same way.
- A comma in an address, as in `https://grafana.corp.acme.com/d?v=a,b`, also saves `b.acme.com`.

**Bug 1 has another way in.** Among a dashboard's rows, give one a blank name for the domain's top: a tab, and then `MX 10 aspmx.l.google.com`. The style switches by itself, and nothing is flagged. That MX record lands on the row before it, `v=DMARC1; p=reject` is cut short, and outside targets get the domain added. With the dashboard's style chosen by hand, only that row is refused.

### For the owner to decide

Each of these was seen, may be deliberate, and could hurt someone.

- **A second zone of the same name is mixed into the first,** since "Add them" is the default. Pasting Route 53's public `acme.com` and then its private one gives one file with both sets of NS records, and `db` at both 192.0.2.1 and 10.0.0.1. Nothing is flagged.
- **Changing a name server's address in its child zone leaves the parent's glue stale,** with no finding. It's only a changed answer, and the step doesn't say which zone's copy it changed.
- **Delegating to a server whose name is a CNAME gets the all-clear,** though RFC 2181 forbids it.
- **Cloudflare's Auto becomes a real TTL of 1 second in a zone that's handed over,** with the all-clear, if the records aren't proxied.
- **Two different files can have the same serial.** Download a zone, add a step and download it again: both have today's serial plus one, so secondaries that loaded the first won't fetch the second.
- **Lines from a zone file that have no SOA record or directive are read as a dashboard's,** even with `IN`. `api 300 IN CNAME lb.prod` points at the outside name `lb.prod.` though `lb.prod.acme.com` exists, and `t 300 IN TXT hello ; note` keeps its comment as text.
- **A dashboard's row can be misread with no flag.** With the domain `acme.com`, `acme.net A 192.0.2.2` lands at `acme.net.acme.com`. A TTL in the last column joins the text, as in `"v=spf1 -all 3600"`.
- **A child zone with no SOA record is merged into its parent even when it's opened as a file,** if the form's Domain is filled in, as the parent's file may need. Its records are then called hidden. README.md gives opening it as a file as the way to avoid that.
- **A double click on "Drop this step" drops the next step too.** Undo brings it back.
