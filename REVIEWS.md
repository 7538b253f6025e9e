# Reviews

## 2027-01-09, at 48aa040

Three bugs were found, all in Chromium, and none breaks a claim. Each zone below is `acme.com`.

### What was tried

- **The proved rules.** 1,558 random zones and plans went through the built page, with wildcards, child zones, ALIAS records and SPF records, but no choices. Its report and files were compared with a resolver written for this review: changed answers, hidden records, dangling CNAMEs and moved SPF text. Nothing differed.
- **Pastes:** the same file twice, a child inside its parent, a file cut short, CRLF with a byte order mark, two formats at once, and SPF text with odd escapes and empty strings.
- **Saved work:** dropping an earlier step, a fresh paste under a plan, starting over and undoing it, two tabs, and Ctrl+Z in a dialog. The ticket's cases 6 and 7 are right.
- **Size.** The page opened in 1.8 s with 10,000 records, 2.4 s with 200 steps over 2,000 records, 0.4 s with 300 zones, and 4.1 s with a loop of 300 aliases. These are single runs.

### Bugs, worst first

**1. Opening a zone file beside a dashboard's rows spoils the rows, with no warning.** In Paste records, give the domain `acme.com` and paste these, which are read rightly:

    @      TXT   v=spf1 include:_spf.google.com -all
    _dmarc TXT   v=DMARC1; p=reject
    www    CNAME shop.myshopify.com

Then drop this file on the form:

    $ORIGIN eu.acme.com.
    @ SOA ns1.dns.example. admin 1 1 1 1 1
      IN NS ns1.dns.example.

- *Right:* the rows stay as they were read, or the form objects. They're no part of the file, and README.md says that each file is read as it would be by itself. It adds "with the form's style", but nobody chose one.
- *Seen:* the style switches by itself, and no line is flagged. The downloaded zone has `_dmarc TXT "v=DMARC1"`, so the policy is lost, and `"v=spf1" "include:_spf.google.com" "-all"`, which joins with no spaces and is no longer SPF. `www` points at `shop.myshopify.com.acme.com.`. The preview's table does show these values, but the report says nothing of either text.
- Switching the style back spoils the file instead, again unflagged: its NS record lands at a name `in.eu.acme.com`.
- Rows alone are spoiled in the same way if one is `@ 3600 SOA ns1.dns.example admin.dns.example 1 7200 900 1209600 300`. A Cloudflare export whose SOA record's name has no final dot can't be opened beside such a file either: one style refuses its lines, and the other gives `in.eu.acme.com`.

**2. Pointing a delegation at the wrong server gets the all-clear, if the child zone is pasted.** Paste this, look up `eu`, and use the pencil to change the NS record that's in `acme.com` to `ns1.typo.example.`:

    $ORIGIN acme.com.
    @   SOA ns1.dns.example. admin 1 1 1 1 1
    @   NS  ns1.dns.example.
    eu  NS  ns1.good.example.
    $ORIGIN eu.acme.com.
    @   SOA ns1.good.example. admin 1 1 1 1 1
    @   NS  ns1.good.example.
    www A   192.0.2.1

- *Right:* a finding or a changed answer. Every lookup in `eu` now goes to a server that the child zone doesn't list. The same edit is a changed answer if the child isn't pasted, and so is the same typo under "Change servers".
- *Seen:* "Every name that answers now keeps its answer.", figures of 0, 0 and 0, and an empty report. The parent's file names only `ns1.typo.example.`, and the child's only `ns1.good.example.`.

**3. A step that changes only a value also puts back an old TTL, and the plan doesn't say so.** Paste `www 86400 A 192.0.2.1`, and change its value to `192.0.2.2`, leaving the TTL alone. Then paste `www 60 A 192.0.2.1` with "Replace their zones, and keep the plan", as someone would who has lowered her TTLs for the migration.

- *Right:* `www 60 IN A 192.0.2.2`, since no step asked for a TTL. At the least, the step should say that it sets one.
- *Seen:* the file has `www 86400 IN A 192.0.2.2`, so a rollback would take a day. The plan and the report only say "Change www A (To A 192.0.2.2)".
- "Point it at", which has no TTL field, does the same. And if step 1 changes the TTL to 60 and step 2 the value, dropping step 1 leaves the TTL at 60. A step that changes both on purpose doesn't mention its TTL either.

### For the owner to decide

Each of these was seen, may be deliberate, and could hurt someone.

- **A Route 53 alias whose target is handed over gets the all-clear.** `www` is an `AliasTarget` for `lb.eu` in its own zone, and `eu` is delegated with its records. As far as I know, Route 53 only follows such an alias within one hosted zone, so `www` would stop answering. That couldn't be tried here.
- **A proxied record can change servers with no finding,** by a move into a pasted child zone or by taking its zone back. No file warns of it, so a standard server would publish the address that the proxy hid.
- **A new answer gets the all-clear,** even if it's a wrong AAAA for `www`, or a first CAA of `0 issue ";"`, which stops all certificates.
- **A DS value changed to `oops` gets the all-clear,** since DS values aren't validated. An address is also taken for a name: `NS 192.0.2.53` is written as `192.0.2.53.`.
- **SPF records that a plan breaks aren't named.** Deleting `_s` under `include:_s.acme.com`, or moving `corp` under `exists:%{i}._spf.corp.acme.com`, only lists the name that's gone.
- **A CNAME isn't counted as dangling** if its target loses its address but keeps a TXT record. It's only a changed answer.
- **A hidden copy comes back when its name is moved out of a child zone,** and answers beside the live record. The preview does say so.
- **Names that are saved while the sample is on show are dropped by the first paste,** and the form doesn't say so.
- **The record form can silently drop what follows a semicolon.** `"v=DMARC1"; p=reject` becomes `"v=DMARC1"`, and `192.0.2.7; 192.0.2.8` becomes one address.
- **A made-up SOA record loses its warning** once its file is pasted back.
